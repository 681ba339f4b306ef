// These tests run the real main on a simulated machine, with a disk and a terminal.
import server/scenarios { read_file, run_command, write_file }
import ./keyboard { ctrl_c, up }
import ./machine {
  exit_code_after, nape_line, on_empty_disk, open_board, pixie_file, press, with_pixie,
}
import ./practice { edited_pixie_text, pixie, pixie_keys, pixie_text }
import ./pupil

with scenarios

test "following a file's target gives the trainer's card, even if it was edited by hand" {
  with_pixie(() => {
    trainers = run_command("--target '{pixie_file}' --card")
    expect trainers.exit_code == 0 and pupil.cuts_on(trainers.stdout) == pixie
    expect trainers.stdout.starts_with("TEACHING CARD: House pixie, 3 steps\n")

    write_file(pixie_file, each(pixie_text, edited_pixie_text))
    expect run_command("--target '{pixie_file}' --card") == trainers
    board = open_board("--target '{pixie_file}'")
    press(board, "s\r".repeat(3), "Every section matches")
    expect exit_code_after(board, "q") == 0 and board.stdout() == trainers.stdout
  })
}

test "a style is invented with no target, and its file has just its steps" {
  on_empty_disk(() => {
    unused = open_board("--style none --lesson new.txt")
    expect exit_code_after(unused, "unyv{up}\rq") == 0 and read_file("new.txt") is none

    board = open_board("--style none --lesson new.txt")
    expect exit_code_after(board, pixie_keys + "q") == 0 and read_file("new.txt") == pixie_text
    card = board.stdout()
    expect card.starts_with("TEACHING CARD: No target, 3 steps\n")
      and card.contains("From the back")
    expect not ["overcut", "too long", "matches", "Don't copy"].any(word => card.contains(word))
  })
}

test "q and Ctrl-C work in a terminal that's too small" {
  on_empty_disk(() => {
    board = open_board("--lesson mine.txt")
    press(board, "s\r", "Nape ✓")
    board.resize(79, 24)
    press(board, "", "Make the terminal at least 80 by 24.")
    (key, exit_code) = each(("q", 0), (ctrl_c, 130))
    expect exit_code_after(board, "s\r{key}") == exit_code and read_file("mine.txt") == nape_line
    expect board.stdout().contains("TEACHING CARD: Blunt bob, 1 step") == (key == "q")
  })
}

test "the card goes by the last target that was chosen" {
  on_empty_disk(() => {
    board = open_board("")
    press(board, "5\r", "Left side is overcut by 5.5 cm.")
    expect exit_code_after(board, "ttttq") == 0
    card = board.stdout()
    expect card.starts_with("TEACHING CARD: Layered crop, 1 step\n")
    expect not card.contains("Don't copy this") and card.contains("Left side   too long by 8.0 cm")
  })
}
