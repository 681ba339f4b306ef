// What the screen shows, and what each key does.
import extra/term_ui as ui
import extra/tui { Run, Style }
import ./app { App, Question }
import ./cut { Cut, Refusal }
import ./diagram
import ./hair { misses_hair }
import ./head { Section }
import ./legend { Entry, verdict_style }
import ./lesson_file { FileStatus }
import ./target { Verdict }
import ./words

// In a smaller terminal, verdicts would be cut off.
const min_columns = 80
const min_rows = 24

// With Shift, or by a page key, the line moves this many steps.
const long_slide = 6

// Room for "+20.0 cm" and a gap.
const verdict_width = 9

// Room for the help's widest sample and a gap.
const sample_width = 9

const hold_keys: List<(Text, Text)> = [
  ("1-8", "section"),
  ("v", "view"),
  ("↑↓", "lift"),
  ("←→", "line"),
  ("PgUp PgDn", "faster"),
  (", .", "tilt"),
  ("Enter", "cut"),
]

const other_keys: List<(Text, Text)> = [
  ("s", "suggested cut"),
  ("u", "undo"),
  ("n", "new head"),
  ("t", "target"),
  ("c", "card"),
  ("?", "help"),
  ("q", "quit and print"),
]

const card_keys: List<(Text, Text)> = [
  ("↑↓ PgUp PgDn", "scroll"),
  ("c", "back"),
  ("q", "quit and print"),
]

// This runs again after every key, so the state changes only inside a handler.
pub fn show(edit app: App, file: FileStatus?) {
  // Only a yes gives up the steps that a lesson was opened with.
  claim before App.confirm_undo(_) { last ui.is_pressed(:char('y')) returned true }
  claim before App.start_over(_) { last ui.is_pressed(:char('y')) returned true }

  ui.with_size((columns, rows) => {
    if columns < min_columns or rows < min_rows {
      too_small(app)
    } else {
      current_screen(edit app, file)
    }
  })
}

fn too_small(app: App) {
  ui.text("Make the terminal at least {min_columns} by {min_rows}.")
  ui.intercept_keys(event => event is not :key(:char('q'), _) | :key(:char('c'), :ctrl))
  if ui.is_pressed(:char('q')) { ui.quit() }

  // A list that isn't drawn forgets how far it was scrolled, so the card is drawn with no room.
  if app.screen is :card(lines) { ui.column(height: :fixed(0), () => card_list(lines)) }
}

fn current_screen(edit app: App, file: FileStatus?) {
  match app.screen {
    :board => board(edit app)
    :asking(question) => {
      board(edit app)
      ask(edit app, question, file)
    }
    :card(_) => card_screen(edit app)
    :help => help_screen(edit app)
  }

  if file?.save_failure is some(reason) {
    ui.label("NOT SAVED: {reason}", style: Style { color: :yellow, reverse: true })
  }
}

fn card_list(lines: [Text]) {
  ui.scroll_list("card", lines.size, row => ui.label(lines[row]))
}

// If the lines were a parameter beside `app`, a long card would be copied at every pass.
fn card_screen(edit app: App) {
  if app.screen is :card(lines) { card_list(lines) }
  key_line(card_keys)
  if ui.is_pressed(:char('q')) { ui.quit() }
  if ui.is_pressed(:char('c')) or ui.is_pressed(:escape) { app.screen = :board }
}

fn help_screen(edit app: App) {
  ui.intercept_keys(event => {
    if event is not :key(_, _) or event is :key(:char('c'), :ctrl) { return false }
    app.screen = :board
    true
  })

  ui.column(height: :fill, gap: 1, () => {
    explain("In the pictures", legend.in_pictures())
    explain("In the list of sections", legend.in_sections())
    ui.label("Below the list, cyan is the held cut, green a suggestion and yellow a warning.")
  })

  key_line([("Any key", "back")])
}

fn explain(heading: Str, entries: [Entry]) {
  ui.column(() => {
    ui.label(heading, style: Style { bold: true })
    for entry in entries {
      gap = " ".repeat(sample_width - entry.sample.text.char_count())
      ui.styled_text([entry.sample, Run { text: gap + entry.meaning }], wraps: false)
    }
  })
}

fn board(edit app: App) {
  ui.intercept_keys(_ => {
    app.notice.clear()
    false
  })

  pictures(app)
  sections(app)
  ui.label("Holding:   {words.summary(app.hold)}", style: Style { color: :cyan })
  ui.label(suggestion(app), style: Style { color: :green })
  ui.label(warning(app), style: Style { color: :yellow })
  ui.label(app.notice, style: Style { color: :yellow })
  key_line(hold_keys)
  key_line(other_keys)
  handle_keys(edit app)
}

// A question's words. `yes` and `no` are shown beside their keys.
data Wording { title: Text, detail: Text, file_will_be: Text, yes: Text, no: Text }

fn wording_of(question: Question) -> Wording {
  match question {
    :undo(step) => Wording {
      title: "Take this step out of the file?",
      detail: words.summary(step),
      file_will_be: "changed",
      yes: "take it out",
      no: "keep it",
    }
    :new_head => Wording {
      title: "Start again on a new head?",
      detail: "Your cuts so far will be lost.",
      file_will_be: "emptied",
      yes: "start again",
      no: "keep them",
    }
  }
}

fn ask(edit app: App, question: Question, file: FileStatus?) {
  wording = wording_of(question)

  // It's named by its title, so that one question doesn't open where the other was scrolled to.
  ui.dialog(wording.title, wording.title, () => {
    ui.text(wording.detail)
    if file?.name is some(name) { ui.text("The file will be {wording.file_will_be}: {name}") }
    if ui.is_pressed(:char('y'), help: wording.yes) {
      match question {
        :undo(_) => app.confirm_undo()
        :new_head => app.start_over()
      }
    }

    if ui.is_pressed(:escape, help: wording.no) or ui.is_pressed(:char('n')) { app.screen = :board }
    ui.key_help()
  })
}

fn pictures(app: App) {
  (hair, target, hold) = (app.work.hair, app.target, app.hold)
  ui.row(height: :fill, () => {
    picture(
      "Held",
      :percent(40),
      (columns, rows) => diagram.held(hair, target, hold, columns, rows),
    )
    picture("As it falls", :fill, (columns, rows) => {
      diagram.fallen(hair, target, hold.camera(), columns, rows, pending: hold)
    })

    if target is some(style) {
      picture("Target: {app.aim.title()}", :fill, (columns, rows) => {
        diagram.fallen(style.goal.hair, target, hold.camera(), columns, rows)
      })
    } else {
      turned = Cut { ..hold, view: hold.view.other() }
      picture("{app.aim.title()}: {turned.view.name} view", :fill, (columns, rows) => {
        diagram.fallen(hair, target, turned.camera(), columns, rows)
      })
    }
  })
}

fn picture(title: Str, width: ui.Length, draw: fn(Size, Size) -> tui.Frame) {
  ui.panel(title, width: width, height: :fill, border_style: Style { dim: true }, () => {
    ui.canvas((edit frame) => frame.put_frame(0, 0, draw(frame.columns, frame.rows)))
  })
}

fn sections(app: App) {
  for row in 0..2 {
    var runs = List<Run>()
    for pair in Section.all.chunks(2) {
      section = pair[row]
      name = "{section.digit()} {section.title}"
      padding = max(pair[0].title.size, pair[1].title.size) - section.title.size
      runs.push(Run { text: name, style: Style { reverse: section == app.hold.section } })
      runs.push(Run { text: " ".repeat(padding + 1) })
      runs.push(verdict_run(app.verdict(section)))
    }

    ui.styled_text(runs, wraps: false)
  }
}

fn verdict_run(verdict: Verdict?) -> Run {
  judged = verdict else return Run { text: " ".repeat(verdict_width) }
  Run { text: words.brief_verdict(judged).pad_end(verdict_width), style: verdict_style(judged) }
}

fn suggestion(app: App) -> Text {
  if app.suggestion() is some(suggested) {
    mark = if suggested.is_mirror { " (mirror)" } else { "" }
    return "Suggested: {words.summary(suggested.step)}{mark}"
  }

  if app.target is none { return "" }
  if Section.all.all(section => app.verdict(section) == :matches) {
    "Every section matches the target. Press c for your card."
  } else {
    "Nothing more to cut: what doesn't match is overcut."
  }
}

// What the trainee most needs to know about the section that she's holding.
fn warning(app: App) -> Text {
  section = app.hold.section
  if app.verdict(section) is some(verdict) and verdict is :overcut(_) {
    return "{section.title} is {words.verdict(verdict)}. Cut no more here."
  }

  if app.hold.refusal() is some(reason) { return refusal_warning(reason) }

  if app.target?.judge(app.work.hair.after(app.hold), section) is some(:overcut(by)) {
    return "Careful: this cut would leave hair {words.centimeters(by)} shorter than the target."
  }

  if misses_hair(app.hold) { words.missed_hair } else { "" }
}

table refusal_warning(reason: Refusal) -> Str {
  :unseen_lift => "This lift can't be seen from here. Press v to turn the head."
  :too_steep   => "This line is too steep to cut at this length. Tilt it less."
}

fn key_line(keys: [(Text, Text)]) {
  var runs = List<Run>()
  for at, (key, action) in keys {
    runs.push(Run { text: if at == 0 { key } else { "  {key}" }, style: Style { bold: true } })
    runs.push(Run { text: " {action}", style: Style { dim: true } })
  }

  ui.styled_text(runs, wraps: false)
}

fn handle_keys(edit app: App) {
  for section in Section.all {
    if ui.is_pressed(:char(section.digit())) { app.choose(section) }
  }

  if ui.is_pressed(:tab) { app.choose_next(1) }
  if ui.is_pressed(:tab, mods: :shift) { app.choose_next(-1) }
  if ui.is_pressed(:char('v')) { app.turn_head() }
  if ui.is_pressed(:up) { app.lift(1) }
  if ui.is_pressed(:down) { app.lift(-1) }
  if ui.is_pressed(:left) { app.slide_line(-1) }
  if ui.is_pressed(:right) { app.slide_line(1) }
  if ui.is_pressed(:page_up) or ui.is_pressed(:left, mods: :shift) { app.slide_line(-long_slide) }
  if ui.is_pressed(:page_down) or ui.is_pressed(:right, mods: :shift) { app.slide_line(long_slide) }
  if ui.is_pressed(:char(',')) { app.tilt_line(1) }
  if ui.is_pressed(:char('.')) { app.tilt_line(-1) }
  if ui.is_pressed(:enter) { app.snip() }
  if ui.is_pressed(:char('s')) { app.hold_suggestion() }
  if ui.is_pressed(:char('u')) { app.undo() }
  if ui.is_pressed(:char('n')) { app.screen = :asking(:new_head) }
  if ui.is_pressed(:char('c')) { app.screen = :card(app.card()) }
  if ui.is_pressed(:char('?')) { app.screen = :help }
  if ui.is_pressed(:char('t')) { app.next_style() }
  if ui.is_pressed(:char('q')) { ui.quit() }
}
