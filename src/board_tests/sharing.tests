// A lesson's file that an editor or another board changes too. sharing_model.tests tries the same
// in generated turns.
import server/scenarios { read_file, remove_file, set_disk_fault, write_file }
import ../machine {
  back_line, bottom_row, changed_reason, crown_line, exit_code_after, nape_line, on_empty_disk,
  open_board, press, screen,
}
import ../practice { pixie_keys, pixie_text }

with scenarios

test "a lesson that's edited while it's open isn't saved until it's put back or deleted" {
  on_empty_disk(() => {
    board = open_board("--lesson mine.txt")
    press(board, "s\r", "Nape ✓")
    edited = nape_line.replace("8.0", "9.0")
    write_file("mine.txt", edited)
    press(board, "s\r", "NOT SAVED")
    expect read_file("mine.txt") == edited

    write_file("mine.txt", nape_line)
    press(board, "s\r", "Crown  ✓")
    expect read_file("mine.txt") == nape_line + back_line + crown_line
    expect not screen(board).contains("NOT SAVED")

    remove_file("mine.txt")
    press(board, "s\r", "Left side ✓")
    expect read_file("mine.txt")?.lines().size == 4
  })
}

test "someone else's change goes unreported if there's nothing to save" {
  on_empty_disk(() => {
    write_file("mine.txt", nape_line)
    board = open_board("--lesson mine.txt")
    write_file("mine.txt", nape_line + "\n")
    press(board, "2t", "Target: A-line bob")
    expect not screen(board).contains("NOT SAVED")

    expect exit_code_after(board, "q") == 0 and not board.terminal_output().contains("haircut:")
    expect board.stdout().starts_with("TEACHING CARD: A-line bob, 1 step\n")
    expect read_file("mine.txt") == nape_line + "\n"
  })
}

test "someone else's change is kept even if it's what a failed save would have written" {
  on_empty_disk(() => {
    board = open_board("--lesson mine.txt")
    set_disk_fault(:full)
    press(board, "s\r", "NOT SAVED")
    set_disk_fault(:ok)
    write_file("mine.txt", nape_line)
    press(board, "u", "NOT SAVED: {changed_reason}")
    expect read_file("mine.txt") == nape_line
  })
}

test "a board's own save that failed partway isn't taken for someone else's change" {
  on_empty_disk(() => {
    board = open_board("--lesson mine.txt")
    press(board, "s\r", "Nape ✓")

    // The new file is synced and takes its place, and then its folder can't be synced.
    set_disk_fault(:error_after(1))
    press(board, "s\r", "NOT SAVED")
    expect read_file("mine.txt") == nape_line + back_line

    set_disk_fault(:ok)
    expect exit_code_after(board, "s\rq") == 0
    expect read_file("mine.txt") == nape_line + back_line + crown_line
  })
}

test "a second board doesn't overwrite the first one's steps" {
  on_empty_disk(() => {
    (first, second) = (open_board("--lesson two.txt"), open_board("--lesson two.txt"))
    expect exit_code_after(first, "s\rs\rs\rq") == 0
    press(second, "\r", "Nape +2.0 cm")
    expect read_file("two.txt") == nape_line + back_line + crown_line
    expect bottom_row(second) == "NOT SAVED: {changed_reason}"

    expect exit_code_after(second, "q") == 1
    expect second.stdout().starts_with("TEACHING CARD: Blunt bob, 1 step\n")
    expect second.terminal_output().contains("haircut: the lesson wasn't saved: {changed_reason}\r")
    expect read_file("two.txt") == nape_line + back_line + crown_line
  })
}

test "two boards that save one lesson at the same time leave one's steps, and the other says so" {
  on_empty_disk(() => {
    (first, second) = (open_board("--lesson mine.txt"), open_board("--lesson mine.txt"))
    simulate(only: [], () => {
      first.type_text("s\rs\rq")
      second.type_text(pixie_keys + "q")
      expect first.wait_for_exit(1m) is not none and second.wait_for_exit(1m) is not none
    })

    outcome = (first.exit_code(), second.exit_code(), read_file("mine.txt"))
    expect outcome == (0, 1, nape_line + back_line) or outcome == (1, 0, pixie_text)
  })
}

test "of two boards that make the same cut at the same time, only one has saved it" {
  on_empty_disk(() => {
    boards = [open_board("--lesson mine.txt"), open_board("--lesson mine.txt")]
    simulate(only: [], () => {
      for board in boards { board.type_text("s\rs\rq") }
      expect boards.map(board => board.wait_for_exit(1m) else -1).sorted() == [0, 1]
    })

    expect read_file("mine.txt") == nape_line + back_line
  })
}
