// haircut
//
// A board for practicing haircut diagrams, which fills the terminal. Quitting prints a card of the
// steps.
import cli
import io
import system
import ./aim { Aim }
import ./app { App }
import ./board { Ending }
import ./card
import ./lesson_file { OpenLesson }
import ./options { Options }
import ./reading

fn print_card(lines: [Text]) -> u8 {
  io.write_stdout(lines.join("\n") + "\n") catch e {
    return io.report(1, "haircut: can't print the card: {e}")
  }

  0
}

fn print_own_card(app: App) -> u8 {
  if app.work.steps.is_empty() { 0 } else { print_card(app.card()) }
}

// Returns the exit code.
fn leave(app: App, ending: Ending) -> u8 {
  unsaved = if ending is :signal { none } else { lesson_file.retry_failed_save(app.work.steps) }
  if unsaved is some(reason) {
    _ = print_own_card(app)  // It's now the only record of her steps.
    Log.line("haircut: the lesson wasn't saved: {system.unquoted_line(reason)}")
  }

  match ending {
    :quit => if unsaved is none { print_own_card(app) } else { 1 }
    :ctrl_c | :signal => 130  // as a shell reports Ctrl-C
  }
}

fn run_board(edit app: App) -> u8 {
  ending = board.run(edit app) catch e {
    return io.report(1, "haircut: can't use the terminal: {e}")
  }

  leave(app, ending)
}

fn first_aim(options: Options) -> Aim {
  if options.style is some(name) { return :built_in(name.style else return :no_target) }
  reading.target(options.target else return :built_in(:bob))
}

pub fn main() -> u8 {
  // A file is only ever replaced whole, and not until both files have been accepted.
  claim never uses files except [files.read, lesson_file.replace_own_file]
  claim before lesson_file.replace_own_file(_, _) {
    first_aim returned _ and lesson_file.open returned _
  }

  options = cli.read<Options>("haircut") catch e { return cli.report(e) }
  (chosen, file) = (
    first_aim(options),
    lesson_file.open(options.lesson, may_be_missing: not options.card),
  ) catch bad {
    return io.report(1, "haircut: {system.unquoted_line(bad.message)}")
  }

  var app = App.new(chosen, file.opened_with)
  if options.card {
    if options.lesson is not none { return print_own_card(app) }
    target = app.target else panic("the options rule out a card for no target")
    return print_card(card.lines(app.aim.title(), target.goal, target))
  }

  with OpenLesson = file { run_board(edit app) }
}
