// haircut
//
// A board for practicing haircut diagrams, which fills the terminal. Quitting prints a card of the
// steps.
import cli
import io
import screen_io { ScreenIo }
import system
import terminal
import extra/term_ui as ui
import ./aim { Aim }
import ./app { App }
import ./card
import ./hairstyle { Hairstyle }
import ./lesson { Lesson }
import ./view

// What --style takes, which is a built-in style or "none".
data StyleName { style: Hairstyle? }

StyleName is Shown {
  fn text(self) -> Text { (@style?.name else "none").replace("_", "-") }
}

StyleName is FromText {
  misfit = "has to be one of bob, a-line, stacked, long-layers, crop, none"

  fn read(text: Str) -> StyleName? {
    names = Hairstyle.all.map(style => StyleName { style }) + [StyleName { style: none }]
    names.first_where(name => name.text() == text)
  }
}

// Lift sections of hair from a drawn head, cut them, and see how they fall.
data Options {
  // the first target: bob (the default), a-line, stacked, long-layers, crop or none
  style: StyleName?,
  target: cli.File?,  // aim for the haircut that this file's steps make
  lesson: cli.File?,  // keep your steps in this file, and go on from any that it has
  card: Bool,         // print the lesson's card, or else the trainer's, with no board
}
  where style is none or target is none, "--style and --target can't be used together",
    not (card and lesson is none and style is some(name) and name.style is none),
    "--card needs --lesson if there's no target"

Options is cli.Cli { style as "--style" }

// Why a file can't be used. The message begins with its name.
type BadFile { message: Text }

// How long the program has to finish after a signal such as SIGTERM.
const time_to_stop = 5s

// Takes over the terminal, runs the view until it ends, and then puts the terminal back.
fn run_on_screen(edit app: App) -> ui.Ending {
  (ending, received) = terminal.full_screen(time_to_stop, screen => with ScreenIo = screen.io() {
    ui.run(
      edit app,
      ui.Options { uses_mouse: false },
      (edit draft, edit provider) => with ui.View = edit provider { view.show(edit draft) },
    )
  })

  // If a signal stopped the program, it exits by that signal once main has returned.
  if received is some(signal) { Signals.exit_with_signal(signal) }
  ending
}

fn print_card(lines: [Text]) -> u8 {
  io.write_stdout(lines.join("\n") + "\n") catch e {
    return io.report(1, "haircut: can't print the card: {e}")
  }

  0
}

fn print_own_card(app: App) -> u8 {
  if app.work.steps.is_empty() { 0 } else { print_card(app.card()) }
}

fn parse_file(file: cli.File, contents: [u8]) -> Lesson {
  lesson.parse(contents) catch bad {
    fail BadFile { message: "{file.text()}, line {bad.number}: {bad.problem.reason}" }
  }
}

fn first_aim(options: Options) -> Aim {
  if options.style is some(name) { return :built_in(name.style else return :no_target) }
  file = options.target else return :built_in(:bob)
  contents = io.read(file.path()) catch e { fail BadFile { message: e.unquoted() } }
  taught = parse_file(file, contents)
  if taught.haircut.steps.is_empty() {
    fail BadFile { message: "{file.text()}: a target needs at least one step" }
  }

  :from_file(aim.title_of(file.setting().path_text()), taught)
}

fn lesson_so_far(options: Options) -> Lesson {
  file = options.lesson else return Lesson.empty()
  contents = io.read(file.path()) catch e {
    if e.reason is :missing and not options.card { return Lesson.empty() }
    fail BadFile { message: e.unquoted() }
  }

  parse_file(file, contents)
}

pub fn main() -> u8 {
  options = cli.read<Options>("haircut") catch e { return cli.report(e) }
  var app = App.new(first_aim(options), lesson_so_far(options)) catch bad {
    return io.report(1, "haircut: {system.unquoted_line(bad.message)}")
  }

  if options.card {
    if options.lesson is not none { return print_own_card(app) }
    target = app.target else panic("the options rule out a card for no target")
    return print_card(card.lines(app.aim.title(), target.goal, target))
  }

  // The board stays on the terminal even if the card is going to a file or a printer.
  ending = terminal.take_over_output(() => run_on_screen(edit app)) catch e {
    return io.report(1, "haircut: can't use the terminal: {e}")
  }

  match ending {
    :quit => print_own_card(app)
    :interrupted => 130  // as a shell reports Ctrl-C
  }
}
