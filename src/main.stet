// haircut
//
// A board for practicing haircut diagrams, which fills the terminal. Quitting prints a card of the
// steps.
import cli
import io
import screen_io { ScreenIo }
import system
import terminal
import extra/term_ui as ui
import ./aim { Aim }
import ./app { App }
import ./card
import ./cut { Cut }
import ./hairstyle { Hairstyle }
import ./lesson { Lesson }
import ./view

// What --style takes, which is a built-in style or "none".
data StyleName { style: Hairstyle? }

StyleName is Shown {
  fn text(self) -> Text { (@style?.name else "none").replace("_", "-") }
}

StyleName is FromText {
  misfit = "has to be one of bob, a-line, stacked, long-layers, crop, none"

  fn read(text: Str) -> StyleName? {
    names = Hairstyle.all.map(style => StyleName { style }) + [StyleName { style: none }]
    names.first_where(name => name.text() == text.replace("_", "-"))
  }
}

// Lift sections of hair from a drawn head, cut them, and see how they fall.
data Options {
  // the first target: bob (the default), a-line, stacked, long-layers, crop or none
  style: StyleName?,
  target: cli.File?,  // aim for the haircut that this file's steps make
  lesson: cli.File?,  // keep your steps in this file, and go on from any that it has
  card: Bool,         // print the lesson's card, or else the trainer's, with no board
}
  where style is none or target is none, "--style and --target can't be used together",
    not (card and lesson is none and style is some(name) and name.style is none),
    "--card needs --lesson if there's no target"

Options is cli.Cli {
  style as "--style NAME", target as "--target FILE", lesson as "--lesson FILE"
}

// Why a file can't be used. The message begins with its name.
type BadFile { message: Text }

// How long the program has to finish after a signal such as SIGTERM.
const time_to_stop = 5s

// The steps that the last save tried to write. They're kept outside the App, which is put back
// after a panic in the view, so that the file is then put back too.
type LastSave { steps: List<Cut> }

shared port Saves = LastSave { has_changed }

// This is true once for each change.
fn LastSave.has_changed(edit self, steps: [Cut]) -> Bool {
  if steps == @steps { return false }
  @steps = steps
  true
}

// Takes over the terminal, runs the view until it ends, and then puts the terminal back.
fn run_on_screen(edit app: App, lesson_file: cli.File?) -> ui.Ending {
  (ending, received) = terminal.full_screen(time_to_stop, screen => {
    with ScreenIo = screen.io(), Saves = LastSave { steps: app.work.steps } {
      ui.run(edit app, ui.Options { uses_mouse: false }, (edit draft, edit provider) => {
        with ui.View = edit provider { view.show(edit draft) }
        if Saves.has_changed(draft.work.steps) { save(edit draft, lesson_file) }
      })
    }
  })

  // If a signal stopped the program, it exits by that signal once main has returned.
  if received is some(signal) { Signals.exit_with_signal(signal) }
  ending
}

// This replaces the file all at once, and finishes even if a signal is stopping the program.
fn save(edit app: App, lesson_file: cli.File?) {
  file = lesson_file else return
  as_cleanup(() => io.save(file.path(), lesson.text(app.work.steps))) catch e {
    app.save_failure = e.unquoted()
    return
  }

  app.save_failure = none
}

fn print_card(lines: [Text]) -> u8 {
  io.write_stdout(lines.join("\n") + "\n") catch e {
    return io.report(1, "haircut: can't print the card: {e}")
  }

  0
}

fn print_own_card(app: App) -> u8 {
  if app.work.steps.is_empty() { 0 } else { print_card(app.card()) }
}

// The card is printed even if the lesson can't be saved, since it's then the only record.
fn finish(edit app: App, lesson_file: cli.File?) -> u8 {
  if app.save_failure is not none { save(edit app, lesson_file) }
  exit_code = print_own_card(app)
  reason = app.save_failure else return exit_code
  io.report(1, "haircut: the lesson wasn't saved: {system.unquoted_line(reason)}")
}

fn parse_file(file: cli.File, contents: [u8]) -> Lesson {
  lesson.parse(contents) catch bad {
    fail BadFile { message: "{file.text()}, line {bad.number}: {bad.problem.reason}" }
  }
}

fn first_aim(options: Options) -> Aim {
  if options.style is some(name) { return :built_in(name.style else return :no_target) }
  file = options.target else return :built_in(:bob)
  contents = io.read(file.path()) catch e { fail BadFile { message: e.unquoted() } }
  taught = parse_file(file, contents)
  if taught.haircut.steps.is_empty() {
    fail BadFile { message: "{file.text()}: a target needs at least one step" }
  }

  :from_file(aim.title_of(file.setting().path_text()), taught)
}

fn lesson_so_far(options: Options) -> Lesson {
  file = options.lesson else return Lesson.empty()
  contents = io.read(file.path()) catch e {
    if e.reason is :missing and not options.card { return Lesson.empty() }
    fail BadFile { message: e.unquoted() }
  }

  parse_file(file, contents)
}

pub fn main() -> u8 {
  // A file is only ever replaced whole, and not until both files have been accepted.
  claim never uses files except [io.read, io.save]
  claim before io.save(_, _, _) { first_aim returned _ and lesson_so_far returned _ }

  options = cli.read<Options>("haircut") catch e { return cli.report(e) }
  var app = App.new(first_aim(options), lesson_so_far(options), options.lesson?.text()) catch bad {
    return io.report(1, "haircut: {system.unquoted_line(bad.message)}")
  }

  if options.card {
    if options.lesson is not none { return print_own_card(app) }
    target = app.target else panic("the options rule out a card for no target")
    return print_card(card.lines(app.aim.title(), target.goal, target))
  }

  // The board stays on the terminal even if the card is going to a file or a printer.
  ending = terminal.take_over_output(() => run_on_screen(edit app, options.lesson)) catch e {
    return io.report(1, "haircut: can't use the terminal: {e}")
  }

  match ending {
    :quit => finish(edit app, options.lesson)
    :interrupted => 130  // as a shell reports Ctrl-C
  }
}
