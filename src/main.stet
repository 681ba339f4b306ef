// haircut
//
// A board for practicing haircut diagrams, which fills the terminal. Quitting prints a card of the
// steps.
import cli
import file_changes
import io
import screen_io { ScreenIo }
import system
import terminal
import extra/term_ui as ui
import ./aim { Aim }
import ./app { App }
import ./card
import ./cut { Cut }
import ./hairstyle { Hairstyle }
import ./lesson { Lesson }
import ./view

// What --style takes, which is a built-in style or "none".
data StyleName { style: Hairstyle? }

StyleName is Shown {
  fn text(self) -> Text { (@style?.name else "none").replace("_", "-") }
}

StyleName is FromText {
  misfit = "has to be one of bob, a-line, stacked, long-layers, crop, none"

  fn read(text: Str) -> StyleName? {
    names = Hairstyle.all.map(style => StyleName { style }) + [StyleName { style: none }]
    names.first_where(name => name.text() == text.replace("_", "-"))
  }
}

// Lift sections of hair from a drawn head, cut them, and see how they fall.
data Options {
  // the first target: bob (the default), a-line, stacked, long-layers, crop or none
  style: StyleName?,
  target: cli.File?,  // aim for the haircut that this file's steps make
  lesson: cli.File?,  // keep your steps in this file, and go on from any that it has
  card: Bool,         // print the lesson's card, or else the trainer's, with no board
}
  where style is none or target is none, "--style and --target can't be used together",
    not (card and lesson is none and style is some(name) and name.style is none),
    "--card needs --lesson if there's no target"

Options is cli.Cli {
  style as "--style NAME", target as "--target FILE", lesson as "--lesson FILE"
}

// Why a file can't be used. The message begins with its name.
type BadFile { message: Text }

// How long the program has to finish after a signal such as SIGTERM.
const time_to_stop = 5s

// This is kept outside the App, which is put back after a panic in the view, so that the file is
// then put back too.
type LastSave {
  // The steps that the last save tried to write.
  steps: List<Cut>,
  // What this board last read or wrote in the file.
  contents: List<u8>?,
  // What it began to write, until it knows whether that reached the file.
  in_doubt: List<u8>? = none,
}

shared port Saves = LastSave { has_changed, is_own, begin_write, settle }

// This is true once for each change.
fn LastSave.has_changed(edit self, steps: [Cut]) -> Bool {
  if steps == @steps { return false }
  @steps = steps
  true
}

fn LastSave.is_own(self, found: [u8]) -> Bool { @contents == found }

fn LastSave.begin_write(edit self, contents: [u8]) { @in_doubt = contents }

// A write reached the file if that's what the file is then found to hold.
fn LastSave.settle(edit self, found: [u8]?) {
  if @in_doubt.take() is some(written) and found == written { @contents = written }
}

type Ending = quit | ctrl_c | signal

// Takes over the terminal, runs the view until it ends, and then puts the terminal back.
fn run_on_screen(edit app: App, lesson_file: cli.File?) -> Ending {
  (ending, received) = terminal.full_screen(time_to_stop, screen => {
    with ScreenIo = screen.io() {
      ui.run(edit app, ui.Options { uses_mouse: false }, (edit draft, edit provider) => {
        with ui.View = edit provider { view.show(edit draft) }
        if Saves.has_changed(draft.work.steps) { save(edit draft, lesson_file) }
      })
    }
  })

  // If a signal stopped the program, it exits by that signal once main has returned.
  if received is some(signal) { Signals.exit_with_signal(signal) }
  if ending is :quit { :quit } else if received is none { :ctrl_c } else { :signal }
}

// This replaces the file all at once, and finishes even if a signal is stopping the program.
fn save(edit app: App, lesson_file: cli.File?) {
  file = lesson_file else return
  as_cleanup(() => replace_own_file(file.path(), lesson.text(app.work.steps))) catch e {
    app.save_failure = if e.reason is :changed {
      "the file was changed by something else"
    } else {
      e.unquoted()
    }

    return
  }

  app.save_failure = none
}

// Fails with `changed` if the file holds anything but what this board last read or wrote there.
fn replace_own_file(path: Path, contents: [u8]) {
  claim never uses files except [files.read, io.save, file_changes.Snapshot.replace_if_unchanged]

  // A pipe or a device has no contents to lose, and reading one again could wait forever.
  if io.stat(path)?.kind is some(:pipe | :char_device) { return io.save(path, contents) }

  found = file_changes.snapshot(path)
  Saves.settle(found.bytes)
  if found.bytes is some(had) and not Saves.is_own(had) { fail io.error(path, :changed) }

  Saves.begin_write(contents)
  found.replace_if_unchanged(path, contents) catch e {
    // A disk can fail after the file has been replaced. If it can't be read either, the next save
    // finds out.
    left = if e.reason is :changed {
      none
    } else {
      file_changes.snapshot(path).bytes catch _ { fail e }
    }

    Saves.settle(left)
    fail e
  }

  Saves.settle(contents)
}

fn print_card(lines: [Text]) -> u8 {
  io.write_stdout(lines.join("\n") + "\n") catch e {
    return io.report(1, "haircut: can't print the card: {e}")
  }

  0
}

fn print_own_card(app: App) -> u8 {
  if app.work.steps.is_empty() { 0 } else { print_card(app.card()) }
}

// Tries a failed save once more. If that fails too, this prints the card, which is then the only
// record, says why, and returns false.
fn save_or_report(edit app: App, lesson_file: cli.File?) -> Bool {
  if app.save_failure is not none { save(edit app, lesson_file) }
  reason = app.save_failure else return true
  _ = print_own_card(app)
  Log.line("haircut: the lesson wasn't saved: {system.unquoted_line(reason)}")
  false
}

fn run_board(edit app: App, lesson_file: cli.File?) -> u8 {
  // The board stays on the terminal even if the card is going to a file or a printer.
  ending = terminal.take_over_output(() => run_on_screen(edit app, lesson_file)) catch e {
    return io.report(1, "haircut: can't use the terminal: {e}")
  }

  match ending {
    :quit => return if save_or_report(edit app, lesson_file) { print_own_card(app) } else { 1 }
    :ctrl_c => _ = save_or_report(edit app, lesson_file)
    :signal => {}
  }

  130  // as a shell reports Ctrl-C
}

fn parse_file(file: cli.File, contents: [u8]) -> Lesson {
  lesson.parse(contents) catch bad {
    fail BadFile { message: "{file.text()}, line {bad.number}: {bad.problem.reason}" }
  }
}

fn first_aim(options: Options) -> Aim {
  if options.style is some(name) { return :built_in(name.style else return :no_target) }
  file = options.target else return :built_in(:bob)
  contents = io.read(file.path()) catch e { fail BadFile { message: e.unquoted() } }
  taught = parse_file(file, contents)
  if taught.haircut.steps.is_empty() {
    fail BadFile { message: "{file.text()}: a target needs at least one step" }
  }

  :from_file(aim.title_of(file.setting().path_text()), taught)
}

// Also returns the bytes that it was read from, if there were any.
fn lesson_so_far(options: Options) -> (Lesson, List<u8>?) {
  file = options.lesson else return (Lesson.empty(), none)
  contents = io.read(file.path()) catch e {
    if e.reason is :missing and not options.card { return (Lesson.empty(), none) }
    fail BadFile { message: e.unquoted() }
  }

  (parse_file(file, contents), contents)
}

pub fn main() -> u8 {
  // A file is only ever replaced whole, and not until both files have been accepted.
  claim never uses files except [files.read, replace_own_file]
  claim before replace_own_file(_, _) { first_aim returned _ and lesson_so_far returned _ }

  options = cli.read<Options>("haircut") catch e { return cli.report(e) }
  (chosen, (so_far, contents)) = (first_aim(options), lesson_so_far(options)) catch bad {
    return io.report(1, "haircut: {system.unquoted_line(bad.message)}")
  }

  var app = App.new(chosen, so_far, options.lesson?.text())
  if options.card {
    if options.lesson is not none { return print_own_card(app) }
    target = app.target else panic("the options rule out a card for no target")
    return print_card(card.lines(app.aim.title(), target.goal, target))
  }

  with Saves = LastSave { steps: app.work.steps, contents } { run_board(edit app, options.lesson) }
}
