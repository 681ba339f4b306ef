// Runs the board on the terminal, and saves the lesson as its steps change.
import screen_io { ScreenIo }
import terminal
import extra/term_ui as ui
import ./app { App }
import ./lesson_file { OpenLesson }
import ./view

// How long the program has to finish after a signal such as SIGTERM.
const time_to_stop = 5s

// A closed terminal counts as a signal.
pub type Ending = quit | ctrl_c | signal

// Takes over the terminal, runs the view until it ends, and then puts the terminal back.
pub fn run(edit app: App) -> Ending {
  // The board stays on the terminal even if the card is going to a file or a printer.
  terminal.take_over_output(() => run_full_screen(edit app))
}

fn run_full_screen(edit app: App) -> Ending {
  (ending, received) = terminal.full_screen(time_to_stop, screen => {
    with ScreenIo = screen.io() {
      ui.run(edit app, ui.Options { uses_mouse: false }, (edit draft, edit provider) => {
        with ui.View = edit provider { view.show(edit draft, OpenLesson.status()) }
        lesson_file.save_if_changed(draft.work.steps)
      })
    }
  })

  // If a signal stopped the program, it exits by that signal once main has returned.
  if received is some(signal) { Signals.exit_with_signal(signal) }
  if ending is :quit { :quit } else if received is none { :ctrl_c } else { :signal }
}
