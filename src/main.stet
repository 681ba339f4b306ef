// haircut
//
// A board for practicing haircut diagrams, which fills the terminal. Quitting prints a card of the
// steps.
import cli
import io
import screen_io { ScreenIo }
import terminal
import extra/term_ui as ui
import ./app { App }
import ./card
import ./hairstyle { Hairstyle }
import ./view

// Lift sections of hair from a drawn head, cut them, and see how they fall.
data Options {
  style: Hairstyle = :bob,  // the first target
  card: Bool,               // print the trainer's card for that style, with no board
}

Options is cli.Cli { style as "--style" }

// How long the program has to finish after a signal such as SIGTERM.
const time_to_stop = 5s

// Takes over the terminal, runs the view until it ends, and then puts the terminal back.
fn run_on_screen(edit app: App) -> ui.Ending {
  (ending, received) = terminal.full_screen(time_to_stop, screen => with ScreenIo = screen.io() {
    ui.run(
      edit app,
      ui.Options { uses_mouse: false },
      (edit draft, edit provider) => with ui.View = edit provider { view.show(edit draft) },
    )
  })

  // If a signal stopped the program, it exits by that signal once main has returned.
  if received is some(signal) { Signals.exit_with_signal(signal) }
  ending
}

fn print_card(lines: [Text]) -> u8 {
  io.write_stdout(lines.join("\n") + "\n") catch e {
    return io.report(1, "haircut: can't print the card: {e}")
  }

  0
}

fn main() -> u8 {
  options = cli.read<Options>("haircut") catch e { return cli.report(e) }
  var app = App.new(options.style)
  if options.card {
    return print_card(card.lines(app.style.title, app.target.goal, app.target))
  }

  // The board stays on the terminal even if the card is going to a file or a printer.
  ending = terminal.take_over_output(() => run_on_screen(edit app)) catch e {
    return io.report(1, "haircut: can't use the terminal: {e}")
  }

  match ending {
    :quit => if app.work.steps.is_empty() { 0 } else { print_card(app.card()) }
    :interrupted => 130  // as a shell reports Ctrl-C
  }
}
