// haircut
//
// A board for practicing haircut diagrams, which fills the terminal. Quitting prints a card of the
// steps.
import cli
import file_changes
import io
import screen_io { ScreenIo }
import system
import terminal
import extra/term_ui as ui
import ./aim { Aim }
import ./app { App }
import ./card
import ./cut { Cut }
import ./lesson { Lesson }
import ./options { Options }
import ./reading
import ./view

// How long the program has to finish after a signal such as SIGTERM.
const time_to_stop = 5s

// This is kept outside the App, which is put back after a panic in the view, so that the file is
// then put back too.
type LastSave {
  // The steps that the last save tried to write.
  steps: List<Cut>,
  // What this board last read or wrote in the file.
  contents: List<u8>?,
  // What it began to write, until it knows whether that reached the file.
  in_doubt: List<u8>? = none,
}

shared port Saves = LastSave { has_changed, is_own, begin_write, settle }

// This is true once for each change.
fn LastSave.has_changed(edit self, steps: [Cut]) -> Bool {
  if steps == @steps { return false }
  @steps = steps
  true
}

fn LastSave.is_own(self, found: [u8]) -> Bool { @contents == found }

fn LastSave.begin_write(edit self, contents: [u8]) { @in_doubt = contents }

// A write reached the file if that's what the file is then found to hold.
fn LastSave.settle(edit self, found: [u8]?) {
  if @in_doubt.take() is some(written) and found == written { @contents = written }
}

type Ending = quit | ctrl_c | signal

// Takes over the terminal, runs the view until it ends, and then puts the terminal back.
fn run_on_screen(edit app: App, lesson_file: cli.File?) -> Ending {
  (ending, received) = terminal.full_screen(time_to_stop, screen => {
    with ScreenIo = screen.io() {
      ui.run(edit app, ui.Options { uses_mouse: false }, (edit draft, edit provider) => {
        with ui.View = edit provider { view.show(edit draft) }
        if Saves.has_changed(draft.work.steps) { save(edit draft, lesson_file) }
      })
    }
  })

  // If a signal stopped the program, it exits by that signal once main has returned.
  if received is some(signal) { Signals.exit_with_signal(signal) }
  if ending is :quit { :quit } else if received is none { :ctrl_c } else { :signal }
}

// This replaces the file all at once, and finishes even if a signal is stopping the program.
fn save(edit app: App, lesson_file: cli.File?) {
  file = lesson_file else return
  as_cleanup(() => replace_own_file(file.path(), lesson.text(app.work.steps))) catch e {
    app.save_failure = if e.reason is :changed {
      "the file was changed by something else"
    } else {
      e.unquoted()
    }

    return
  }

  app.save_failure = none
}

// Fails with `changed` if the file holds anything but what this board last read or wrote there.
fn replace_own_file(path: Path, contents: [u8]) {
  claim never uses files except [files.read, io.save, file_changes.Snapshot.replace_if_unchanged]

  // A pipe or a device has no contents to lose, and reading one again could wait forever.
  if io.stat(path)?.kind is some(:pipe | :char_device) { return io.save(path, contents) }

  found = file_changes.snapshot(path)
  Saves.settle(found.bytes)
  if found.bytes is some(had) and not Saves.is_own(had) { fail io.error(path, :changed) }

  Saves.begin_write(contents)
  found.replace_if_unchanged(path, contents) catch e {
    // A disk can fail after the file has been replaced. If it can't be read either, the next save
    // finds out.
    left = if e.reason is :changed {
      none
    } else {
      file_changes.snapshot(path).bytes catch _ { fail e }
    }

    Saves.settle(left)
    fail e
  }

  Saves.settle(contents)
}

fn print_card(lines: [Text]) -> u8 {
  io.write_stdout(lines.join("\n") + "\n") catch e {
    return io.report(1, "haircut: can't print the card: {e}")
  }

  0
}

fn print_own_card(app: App) -> u8 {
  if app.work.steps.is_empty() { 0 } else { print_card(app.card()) }
}

// Tries a failed save once more. If that fails too, this prints the card, which is then the only
// record, says why, and returns false.
fn save_or_report(edit app: App, lesson_file: cli.File?) -> Bool {
  if app.save_failure is not none { save(edit app, lesson_file) }
  reason = app.save_failure else return true
  _ = print_own_card(app)
  Log.line("haircut: the lesson wasn't saved: {system.unquoted_line(reason)}")
  false
}

fn run_board(edit app: App, lesson_file: cli.File?) -> u8 {
  // The board stays on the terminal even if the card is going to a file or a printer.
  ending = terminal.take_over_output(() => run_on_screen(edit app, lesson_file)) catch e {
    return io.report(1, "haircut: can't use the terminal: {e}")
  }

  match ending {
    :quit => return if save_or_report(edit app, lesson_file) { print_own_card(app) } else { 1 }
    :ctrl_c => _ = save_or_report(edit app, lesson_file)
    :signal => {}
  }

  130  // as a shell reports Ctrl-C
}

fn first_aim(options: Options) -> Aim {
  if options.style is some(name) { return :built_in(name.style else return :no_target) }
  reading.target(options.target else return :built_in(:bob))
}

// Also returns the bytes that it was read from, if there were any.
fn lesson_so_far(options: Options) -> (Lesson, List<u8>?) {
  file = options.lesson else return (Lesson.empty(), none)
  contents = reading.contents(file, may_be_missing: not options.card)
  (reading.steps_in(file, contents), contents)
}

pub fn main() -> u8 {
  // A file is only ever replaced whole, and not until both files have been accepted.
  claim never uses files except [files.read, replace_own_file]
  claim before replace_own_file(_, _) { first_aim returned _ and lesson_so_far returned _ }

  options = cli.read<Options>("haircut") catch e { return cli.report(e) }
  (chosen, (so_far, contents)) = (first_aim(options), lesson_so_far(options)) catch bad {
    return io.report(1, "haircut: {system.unquoted_line(bad.message)}")
  }

  var app = App.new(chosen, so_far, options.lesson?.text())
  if options.card {
    if options.lesson is not none { return print_own_card(app) }
    target = app.target else panic("the options rule out a card for no target")
    return print_card(card.lines(app.aim.title(), target.goal, target))
  }

  with Saves = LastSave { steps: app.work.steps, contents } { run_board(edit app, options.lesson) }
}
