// These tests run the real main on a simulated machine, with a disk and a terminal.
import server/scenarios { read_file }
import ./keyboard { ctrl_c }
import ./machine { exit_code_after, nape_line, on_empty_disk, open_board, press }

with scenarios

test "q and Ctrl-C work in a terminal that's too small" {
  on_empty_disk(() => {
    board = open_board("--lesson mine.txt")
    press(board, "s\r", "Nape ✓")
    board.resize(79, 24)
    press(board, "", "Make the terminal at least 80 by 24.")
    (key, exit_code) = each(("q", 0), (ctrl_c, 130))
    expect exit_code_after(board, "s\r{key}") == exit_code and read_file("mine.txt") == nape_line
    expect board.stdout().contains("TEACHING CARD: Blunt bob, 1 step") == (key == "q")
  })
}
