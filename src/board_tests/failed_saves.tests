// A save that fails, and what `q`, Ctrl-C and a signal then do.
import server/scenarios { HostProcess, becomes_true, read_file, set_disk_fault, write_file }
import ../keyboard { ctrl_c, page_up }
import ../machine {
  bottom_row, changed_reason, exit_code_after, nape_line, on_empty_disk, open_board, pixie_file,
  press, screen, undo_question, with_pixie,
}
import ../practice { edited_pixie_text, pixie }
import ../pupil

with scenarios

const unsaved_line = "Nape, side view: lift 0°, line at 7.0 cm, tilt 0°\n"

// No save succeeds until the lesson's folder is made.
fn board_with_no_folder() -> HostProcess { open_board("--lesson later/mine.txt") }

fn make_folder() { write_file("later/other.txt", "") }

// Its one cut, which is `unsaved_line`, overcuts the nape.
fn unsaved_board() -> HostProcess {
  board = board_with_no_folder()
  press(board, "{page_up}\r", "NOT SAVED")
  board
}

test "a failed save is made good by the next one" {
  on_empty_disk(() => {
    write_file("mine.txt", nape_line)
    board = open_board("--lesson mine.txt")
    set_disk_fault(:full)
    press(board, "s\r", "NOT SAVED")
    expect read_file("mine.txt") == nape_line
    set_disk_fault(:error)
    press(board, "uuy", "Nape +5.8 cm")
    expect screen(board).contains("NOT SAVED")

    set_disk_fault(:ok)
    board.type_text("sv\r")
    expect becomes_true(1s, () => not screen(board).contains("NOT SAVED"))
    expect read_file("mine.txt") == nape_line.replace("back", "side")
  })
}

test "a failed save shows beside any warning and notice, and q reports it after the card" {
  on_empty_disk(() => {
    board = unsaved_board()
    press(board, "\r", "The scissors missed")
    for shown in ["NOT SAVED", "Nape is overcut by 1.0 cm. Cut no more here.", "q quit"] {
      expect screen(board).contains(shown)
    }

    press(board, "c", "TEACHING CARD")
    expect screen(board).contains("NOT SAVED")
    expect exit_code_after(board, each("q", "cq")) == 1
    expect board.stdout().starts_with("TEACHING CARD: Blunt bob, 1 step\n")
    expect board.terminal_output().contains("haircut: the lesson wasn't saved: later/mine.txt")
  })
}

test "q reports an unsaved lesson that has no steps, and prints no card" {
  on_empty_disk(() => {
    write_file("mine.txt", nape_line)
    board = open_board("--lesson mine.txt")
    write_file("mine.txt", nape_line + "\n")
    press(board, "uy", "NOT SAVED")
    expect bottom_row(board) == "NOT SAVED: {changed_reason}"

    expect exit_code_after(board, "q") == 1 and board.stdout() == ""
    expect board.terminal_output().contains("haircut: the lesson wasn't saved: {changed_reason}\r")
    expect read_file("mine.txt") == nape_line + "\n"
  })
}

test "Ctrl-C prints the card of a lesson that can't be saved, and says why" {
  on_empty_disk(() => {
    // Ctrl-C comes straight after the cut, with no wait for "NOT SAVED".
    board = board_with_no_folder()
    expect exit_code_after(board, "s\r{ctrl_c}") == 130
    expect board.stdout().starts_with("TEACHING CARD: Blunt bob, 1 step\n")
    expect board.terminal_output()
      .contains("haircut: the lesson wasn't saved: later/mine.txt: no such file or folder")
  })
}

test "Ctrl-C reports an unsaved lesson at the question before an undo, or in a small terminal" {
  with_pixie(() => {
    board = open_board("--lesson '{pixie_file}'")
    write_file(pixie_file, edited_pixie_text)
    press(board, "4\ruu", undo_question)
    board.resize(each(80, 79), 24)
    expect exit_code_after(board, ctrl_c) == 130 and pupil.cuts_on(board.stdout()) == pixie
    expect board.terminal_output().contains("haircut: the lesson wasn't saved: {changed_reason}")
  })
}

test "q tries a failed save once more" {
  on_empty_disk(() => {
    board = unsaved_board()
    make_folder()
    expect exit_code_after(board, "q") == 0
    expect read_file("later/mine.txt") == unsaved_line
  })
}

test "Ctrl-C tries a failed save once more, and prints nothing if that works" {
  on_empty_disk(() => {
    board = unsaved_board()
    make_folder()
    expect exit_code_after(board, ctrl_c) == 130 and read_file("later/mine.txt") == unsaved_line
    expect board.stdout() == "" and not board.terminal_output().contains("haircut:")
  })
}

test "a signal leaves an unsaved lesson as it is, and prints nothing" {
  on_empty_disk(() => {
    board = unsaved_board()
    make_folder()
    board.signal(each(:term, :hup))
    expect board.wait_for_exit(10s) is not none and read_file("later/mine.txt") is none
    expect board.stdout() == ""
  })
}
