// haircut
//
// A board for practicing haircut diagrams, which fills the terminal. Quitting prints a card of the
// steps.
import cli
import io
import screen_io { ScreenIo }
import system
import terminal
import extra/term_ui as ui
import ./aim { Aim }
import ./app { App }
import ./card
import ./lesson_file { OpenLesson }
import ./options { Options }
import ./reading
import ./view

// How long the program has to finish after a signal such as SIGTERM.
const time_to_stop = 5s

type Ending = quit | ctrl_c | signal

// Takes over the terminal, runs the view until it ends, and then puts the terminal back.
fn run_on_screen(edit app: App) -> Ending {
  (ending, received) = terminal.full_screen(time_to_stop, screen => {
    with ScreenIo = screen.io() {
      ui.run(edit app, ui.Options { uses_mouse: false }, (edit draft, edit provider) => {
        with ui.View = edit provider { view.show(edit draft, OpenLesson.status()) }
        lesson_file.save_if_changed(draft.work.steps)
      })
    }
  })

  // If a signal stopped the program, it exits by that signal once main has returned.
  if received is some(signal) { Signals.exit_with_signal(signal) }
  if ending is :quit { :quit } else if received is none { :ctrl_c } else { :signal }
}

fn print_card(lines: [Text]) -> u8 {
  io.write_stdout(lines.join("\n") + "\n") catch e {
    return io.report(1, "haircut: can't print the card: {e}")
  }

  0
}

fn print_own_card(app: App) -> u8 {
  if app.work.steps.is_empty() { 0 } else { print_card(app.card()) }
}

// Tries a failed save once more. If that fails too, this prints the card, which is then the only
// record, says why, and returns false.
fn save_or_report(app: App) -> Bool {
  reason = lesson_file.retry_failed_save(app.work.steps) else return true
  _ = print_own_card(app)
  Log.line("haircut: the lesson wasn't saved: {system.unquoted_line(reason)}")
  false
}

fn run_board(edit app: App) -> u8 {
  // The board stays on the terminal even if the card is going to a file or a printer.
  ending = terminal.take_over_output(() => run_on_screen(edit app)) catch e {
    return io.report(1, "haircut: can't use the terminal: {e}")
  }

  match ending {
    :quit => return if save_or_report(app) { print_own_card(app) } else { 1 }
    :ctrl_c => _ = save_or_report(app)
    :signal => {}
  }

  130  // as a shell reports Ctrl-C
}

fn first_aim(options: Options) -> Aim {
  if options.style is some(name) { return :built_in(name.style else return :no_target) }
  reading.target(options.target else return :built_in(:bob))
}

pub fn main() -> u8 {
  // A file is only ever replaced whole, and not until both files have been accepted.
  claim never uses files except [files.read, lesson_file.replace_own_file]
  claim before lesson_file.replace_own_file(_, _) {
    first_aim returned _ and lesson_file.open returned _
  }

  options = cli.read<Options>("haircut") catch e { return cli.report(e) }
  (chosen, file) = (
    first_aim(options),
    lesson_file.open(options.lesson, may_be_missing: not options.card),
  ) catch bad {
    return io.report(1, "haircut: {system.unquoted_line(bad.message)}")
  }

  var app = App.new(chosen, file.opened_with)
  if options.card {
    if options.lesson is not none { return print_own_card(app) }
    target = app.target else panic("the options rule out a card for no target")
    return print_card(card.lines(app.aim.title(), target.goal, target))
  }

  with OpenLesson = file { run_board(edit app) }
}
