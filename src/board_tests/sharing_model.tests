// Two boards and an editor take generated turns at one lesson, and are compared with a model. Keep
// the model apart from the code that it checks.
import server/scenarios { HostProcess, read_file, remove_file, wait, write_file }
import ../keyboard { ctrl_c, left }
import ../machine { bottom_row, changed_reason, exit_code_after, on_empty_disk, open_board }
import ../pupil

with scenarios

// A plain model of a lesson's file. Each step is a cut of the nape, and is known by its length.
data ModelFile { lengths: List<Int>, blank_lines: Size = 0 }

fn ModelFile.text(self) -> Text {
  steps = @lengths.map(length => {
    "Nape, side view: lift 0°, line at {length / 10}.{length % 10} cm, tilt 0°\n"
  })

  steps.join("") + "\n".repeat(@blank_lines)
}

data ModelBoard {
  process: HostProcess,
  lengths: List<Int>,
  held: Int,
  last_read_or_written: ModelFile?,
  is_saved: Bool = true,
}

fn open_model_board(file: ModelFile?) -> ModelBoard {
  lengths = file?.lengths else []
  ModelBoard {
    process: open_board("--style none --lesson shared.txt"),
    lengths,
    held: lengths.last() else 100,
    last_read_or_written: file,
  }
}

fn ModelBoard.save(edit self, edit file: ModelFile?) {
  @is_saved = file is none or file == @last_read_or_written
  if not @is_saved { return }
  file = ModelFile { lengths: @lengths }
  @last_read_or_written = file
}

type Change = cut | undo | new_head

fn ModelBoard.make(edit self, change: Change, edit file: ModelFile?) {
  before = @lengths.size
  match change {
    :cut => {
      @process.type_text("{left}\r")
      @held -= 5
      @lengths.push(@held)
    }
    :undo => {
      @process.type_text("uy")
      @held = @lengths.pop() else @held
    }
    :new_head => {
      @process.type_text("ny")
      (@lengths, @held) = ([], 100)
    }
  }

  if @lengths.size != before { @save(edit file) }
  wait(100ms)
}

// A screen, and the keys that leave the program from it.
table Exit           | keys: Text  | is_ctrl_c: Bool {
  q_on_board         | "q"         | false
  q_on_card          | "cq"        | false
  ctrl_c_on_board    | ctrl_c      | true
  ctrl_c_on_card     | "c{ctrl_c}" | true
  ctrl_c_on_help     | "?{ctrl_c}" | true
  ctrl_c_at_question | "n{ctrl_c}" | true
}

// Either her steps end up saved, or she's told why not and has their card.
fn ModelBoard.leave(edit self, exit: Exit, edit file: ModelFile?) {
  if not @is_saved { @save(edit file) }
  exit_code = if exit.is_ctrl_c { 130 } else if @is_saved { 0 } else { 1 }
  expect exit_code_after(@process, exit.keys) == exit_code
  expect read_file("shared.txt") == file?.text()

  told = @process.terminal_output().contains("haircut: the lesson wasn't saved: {changed_reason}")
  expect told == not @is_saved
  printed = pupil.cuts_on(@process.stdout()).map(step => Int(step.length))
  expect printed == if exit.is_ctrl_c and @is_saved { [] } else { @lengths }
}

type Seat = first | second
type Action = change(Seat, Change) | reopen(Seat, Exit) | add_blank_line | empty | put_back | delete
type Actions = List<Action> where it.size <= 12

test "whatever two boards and an editor do, no work is overwritten, or lost without a word" (
  has_file: Bool,
  actions: Actions,
  exit: Exit,
) {
  on_empty_disk(() => {
    var file: ModelFile? = if has_file { ModelFile { lengths: [95], blank_lines: 1 } } else { none }
    if file is some(first) { write_file("shared.txt", first.text()) }
    var boards = Seat.all.map(_ => open_model_board(file)), before_edit = copy file
    for action in actions + [:change(:first, :cut), :change(:second, :cut)] {
      if action is :change(seat, change) {
        boards[Int(seat)].make(change, edit file)
      } else if action is :reopen(seat, by) {
        boards[Int(seat)].leave(by, edit file)
        boards[Int(seat)] = open_model_board(file)
      } else {
        edited: ModelFile? = match action {
          :add_blank_line => file.map(had => ModelFile { ..had, blank_lines: had.blank_lines + 1 })
          :empty => ModelFile { lengths: [] }
          :put_back => before_edit
          else => none
        }

        before_edit = replace(edit file, edited)
        if file is some(now) {
          write_file("shared.txt", now.text())
        } else {
          remove_file("shared.txt")
        }
      }

      expect read_file("shared.txt") == file?.text()
      for board in boards {
        expect (bottom_row(board.process) == "NOT SAVED: {changed_reason}") == not board.is_saved
      }
    }

    for edit board in boards { board.leave(exit, edit file) }
  })
}
