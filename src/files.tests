// These tests run the real main on a simulated machine, with a disk and a terminal.
import file_details
import server/scenarios {
  CommandResult, HostProcess, becomes_true, main_host, read_file, run_command, set_disk_fault, wait,
  write_file,
}
import ./hairstyle { Hairstyle }
import ./keyboard { ctrl_c, escape, left, right, up }
import ./lesson
import ./machine {
  back_line, exit_code_after, failure, nape_line, on_empty_disk, open_board, pixie_file, press,
  screen, undo_question, with_pixie,
}
import ./practice { edited_pixie_text, pixie, pixie_keys, pixie_text }
import ./pupil

with scenarios

test "following a file's target gives the trainer's card, even if it was edited by hand" {
  with_pixie(() => {
    trainers = run_command("--target '{pixie_file}' --card")
    expect trainers.exit_code == 0 and pupil.cuts_on(trainers.stdout) == pixie
    expect trainers.stdout.starts_with("TEACHING CARD: House pixie, 3 steps\n")

    write_file(pixie_file, each(pixie_text, edited_pixie_text))
    expect run_command("--target '{pixie_file}' --card") == trainers
    board = open_board("--target '{pixie_file}'")
    press(board, "s\r".repeat(3), "Every section matches")
    expect exit_code_after(board, "q") == 0 and board.stdout() == trainers.stdout
  })
}

test "a bad line is reported with what to correct, and its file is left as it was" {
  with_pixie(() => {
    option = each("--target", "--lesson")
    for (line, reason) in [
      ("Crown, side view: lift 0°, line at 16.0 cm, tilt -75°", "this line is too steep"),
      ("Crown, back view: lift 45°, line at 6.5 cm, tilt 0°", "this lift can't be seen"),
      ("Fringe, back view: lift 0°, line at 9.5 cm, tilt 0°", "the fringe can't be held"),
      ("Crown, side view: lift 50°, line at 6.5 cm, tilt 0°", "this lift can't be held"),
      ("Crown, side view: lift 45°, line at 6.3 cm, tilt 0°", "this line can't be held"),
      ("Back, side view: lift 90°, line at 8.0 cm, tilt 0°", "this step takes nothing off"),
      ("Temple, side view", "this isn't a step"),
    ] {
      contents = "{pixie_text}\n{line}\n"
      write_file(pixie_file, contents)
      ended = run_command("{option} '{pixie_file}'", has_terminal: true)
      expect ended.exit_code == 1 and read_file(pixie_file) == contents
      expect (ended.stdout + ended.stderr).starts_with("haircut: {pixie_file}, line 5: {reason}")
    }
  })
}

test "a target needs a file with steps, and no --style" {
  with_pixie(() => {
    write_file("blank.txt", "\r\n")
    expect run_command("--target blank.txt")
      == failure(1, "blank.txt: a target needs at least one step")
    expect run_command("--target gone.txt") == failure(1, "gone.txt: no such file or folder")
    expect run_command("--target styles --card").exit_code == 1
    expect run_command("--target '{pixie_file}' --style {each("bob", "none")}").exit_code == 2
  })
}

test "a lesson opens with its cuts made and the last one held, and u goes back through them" {
  with_pixie(() => {
    board = open_board("--lesson '{pixie_file}' --style crop")
    lines = pixie_text.lines()
    press(board, "", "Holding:   {lines[2]}")
    press(board, "", "Nape +1.2 cm")
    press(board, "uyu", "Holding:   {lines[1]}")
    press(board, "u", "Holding:   {lines[0]}")
    press(board, "u", "There's no cut to undo.")
  })
}

test "--card marks a lesson as q would, and leaves its file as it was" {
  with_pixie(() => {
    marked = run_command("--lesson '{pixie_file}' --card")
    expect marked.exit_code == 0
      and marked.stdout.starts_with("TEACHING CARD: Blunt bob, 3 steps\n")
    amounts = marked.stdout.lines().filter_map(line => line.cut_text("it overcuts by ").1)
    expect amounts == ["5.8 cm.", "10.0 cm.", "12.0 cm."]

    board = open_board("--lesson '{pixie_file}'")
    expect exit_code_after(board, "q") == 0 and board.stdout() == marked.stdout

    as_crop = run_command("--lesson '{pixie_file}' --card --style crop").stdout
    expect not as_crop.contains("Don't copy") and as_crop.contains("Nape        too long by 1.2 cm")
    unjudged = run_command("--lesson '{pixie_file}' --card --style none").stdout
    expect unjudged.starts_with("TEACHING CARD: No target, 3 steps\n")
    expect read_file(pixie_file) == pixie_text
  })
}

test "a lesson has to be readable, and for --card it has to be there" {
  with_pixie(() => {
    expect run_command("--lesson styles") == failure(1, "styles: it's a folder")
    expect run_command("--lesson gone.txt --card") == failure(1, "gone.txt: no such file or folder")
    write_file("empty.txt", "")
    expect run_command("--lesson empty.txt --card") == CommandResult { exit_code: 0 }
  })
}

test "a style is invented with no target, and its file has just its steps" {
  on_empty_disk(() => {
    unused = open_board("--style none --lesson new.txt")
    expect exit_code_after(unused, "unyv{up}\rq") == 0 and read_file("new.txt") is none

    board = open_board("--style none --lesson new.txt")
    expect exit_code_after(board, pixie_keys + "q") == 0 and read_file("new.txt") == pixie_text
    card = board.stdout()
    expect card.starts_with("TEACHING CARD: No target, 3 steps\n")
      and card.contains("From the back")
    expect not ["overcut", "too long", "matches", "Don't copy"].any(word => card.contains(word))
  })
}

test "a lesson goes on after Ctrl-C, and its file follows an undo and a new head" {
  on_empty_disk(() => {
    expect exit_code_after(open_board("--lesson mine.txt"), "s\rs\r{ctrl_c}") == 130
    expect read_file("mine.txt") == nape_line + back_line

    board = open_board("--lesson mine.txt")
    for shown in ["Nape ✓", "Back ✓", "Holding:   {back_line.trim()}", "Suggested: Crown"] {
      expect screen(board).contains(shown)
    }

    press(board, "uy", "Back +5.8 cm")
    expect read_file("mine.txt") == nape_line
    press(board, "n", "The file will be emptied: mine.txt")
    expect read_file("mine.txt") == nape_line
    expect exit_code_after(board, "y{ctrl_c}") == 130 and read_file("mine.txt") == ""
    expect screen(open_board("--lesson mine.txt")) == screen(open_board(""))
  })
}

test "a lesson's file is left as it was written until the steps change" {
  with_pixie(() => {
    write_file(pixie_file, edited_pixie_text)
    board = open_board("--lesson '{pixie_file}'")
    expect exit_code_after(board, each("2tcq", "\rsnnq")) == 0
    expect read_file(pixie_file) == edited_pixie_text
  })
}

test "a file can be both the lesson and the target, which keeps what's undone" {
  with_pixie(() => {
    write_file(pixie_file, edited_pixie_text)
    board = open_board("--lesson '{pixie_file}' --target '{pixie_file}'")
    press(board, each("uy", "uytttttt"), "Left side +17.6 cm")
    lines = pixie_text.lines()
    expect screen(board).contains("Suggested: {lines[2]}")
    expect read_file(pixie_file) == "{lines[0]}\n{lines[1]}\n"
  })
}

test "a signal doesn't lose the cut that's being saved" {
  on_empty_disk(() => {
    board = open_board("--lesson mine.txt")
    set_disk_fault(:slow(1s))
    board.type_text("s\r")
    wait(100ms)
    board.signal(each(:term, :hup))
    expect board.wait_for_exit(10s) is not none and read_file("mine.txt") == nape_line
  })
}

test "however the program stops, the file holds one whole save" {
  on_empty_disk(() => {
    write_file("mine.txt", nape_line)
    board = open_board("--lesson mine.txt")
    exit_code = simulate(() => {
      board.type_text("s\ruuyq")
      board.wait_for_exit(1h)
    })

    saved = read_file("mine.txt") else panic("the file is gone")
    expect saved == "" or saved == nape_line or saved == nape_line + back_line

    // A fault may cost a key, as a panic in the view does, but the file has what the card has.
    if exit_code == 0 {
      expect run_command("--lesson mine.txt --card").stdout == board.stdout()
    }
  })
}

test "q and Ctrl-C work in a terminal that's too small" {
  on_empty_disk(() => {
    board = open_board("--lesson mine.txt")
    press(board, "s\r", "Nape ✓")
    board.resize(79, 24)
    press(board, "", "Make the terminal at least 80 by 24.")
    (key, exit_code) = each(("q", 0), (ctrl_c, 130))
    expect exit_code_after(board, "s\r{key}") == exit_code and read_file("mine.txt") == nape_line
    expect board.stdout().contains("TEACHING CARD: Blunt bob, 1 step") == (key == "q")
  })
}

test "only the last step is mirrored, whether it's last by a cut, an undo or opening the lesson" {
  on_empty_disk(() => {
    mirror_row = "Suggested: Left top, side view: lift 0°, line at 24.0 cm, tilt -10° (mirror)"
    board = open_board("--lesson mine.txt")
    press(board, "8{right.repeat(28)},,\r", mirror_row)
    press(board, "1v{left.repeat(28)}..\r", "Suggested: {nape_line.trim()}")
    expect read_file("mine.txt")
      == "Right top, side view: lift 0°, line at 24.0 cm, tilt +10°\n"
        + "Nape, back view: lift 0°, line at 10.0 cm, tilt 0°\n"

    press(board, "u", mirror_row)
    expect exit_code_after(board, "q") == 0
    expect screen(open_board("--lesson mine.txt")).contains(mirror_row)
  })
}

test "a style is invented from side to side, and a mirrored cut is an ordinary step" {
  on_empty_disk(() => {
    cut = "Left side, back view: lift 90°, line at 5.0 cm, tilt -15°"
    image = "Right side, back view: lift 90°, line at 5.0 cm, tilt +15°"
    board = open_board("--style none --lesson new.txt")
    opened = screen(board)
    expect opened.contains("s suggested cut")
    board.type_text("s")
    wait(1s)
    expect screen(board) == opened

    press(board, "5v{up.repeat(6)}{left.repeat(10)}...\r", "Suggested: {image} (mirror)")
    press(board, "s", "Holding:   {image}")
    expect read_file("new.txt") == "{cut}\n"
    board.type_text("\r")
    expect becomes_true(1s, () => not screen(board).contains("Suggested"))
    expect exit_code_after(board, "q") == 0 and read_file("new.txt") == "{cut}\n{image}\n"
    expect not board.stdout().contains("mirror")
    for verdict in ["✓", "×", "OVERCUT", "overcut", "Careful", "match", "too long"] {
      expect not (board.terminal_output() + board.stdout()).contains(verdict)
    }
  })
}

test "a lesson that opened with blank lines and Windows line ends still saves" {
  on_empty_disk(() => {
    write_file("mine.txt", each("", "\u{feff}") + "\r\n{nape_line.trim()}\r\n\r\n")
    expect exit_code_after(open_board("--lesson mine.txt"), "s\rq") == 0
    expect read_file("mine.txt") == nape_line + back_line
  })
}

test "a lesson can be thrown away, in /dev/null" {
  on_empty_disk(() => {
    expect exit_code_after(open_board("--lesson /dev/null"), "s\rs\rq") == 0
  })
}

// Writes the layered crop's eight steps to crop.txt, and opens that as the lesson.
fn open_crop() -> HostProcess {
  write_file("crop.txt", lesson.text(Hairstyle.crop.steps()))
  open_board("--style crop --lesson crop.txt")
}

fn lines_in_crop() -> Int? { read_file("crop.txt")?.lines().size }

test "u asks before it takes a saved step out of the file, and only until I say yes" {
  on_empty_disk(() => {
    board = open_crop()
    saved = read_file("crop.txt")
    press(board, "u".repeat(8), undo_question)
    expect screen(board).contains("crop.txt") and read_file("crop.txt") == saved

    press(board, escape, "Every section matches")
    expect becomes_true(1s, () => not screen(board).contains(undo_question))
    expect screen(board).count("✓") == 8
    press(board, "u", undo_question)
    press(board, "y", "Fringe +11.6 cm")
    expect screen(board).contains("Holding:   Fringe, side view: lift 135°, line at 4.5 cm")
    expect lines_in_crop() == 7

    press(board, "u", "Holding:   Right top")
    expect lines_in_crop() == 6
    expect exit_code_after(board, "q") == 0
    press(open_board("--lesson crop.txt"), "u", undo_question)
  })
}

test "u doesn't ask about my own cut, even after a new head" {
  on_empty_disk(() => {
    board = open_crop()
    press(board, "{left}\r", "Fringe is overcut by 0.5 cm.")
    expect lines_in_crop() == 9
    press(board, "u", "Fringe ✓")
    expect lines_in_crop() == 8 and not screen(board).contains(undo_question)

    press(board, "u", undo_question)
    press(board, "nn", "Start again on a new head?")
    expect lines_in_crop() == 8
    press(board, "ys\r", "Suggested: Back")
    expect lines_in_crop() == 1
    press(board, "u", "Nape +")
    expect lines_in_crop() == 0 and not screen(board).contains(undo_question)
  })
}

test "u never asks without a lesson, even if the target is a file" {
  with_pixie(() => {
    board = open_board("--target '{pixie_file}'")
    press(board, "s\ruu", "There's no cut to undo.")
    expect not board.terminal_output().contains("Take")
  })
}

test "a file's step may miss a row, and its board and its card say so" {
  on_empty_disk(() => {
    warning = "The line misses some hair that grows beyond it."
    write_file("short.txt", "Fringe, side view: lift 0°, line at 3.0 cm, tilt 0°\n")
    board = open_board("--target short.txt")
    expect not screen(board).contains(warning)
    press(board, "s", warning)

    card = run_command("--target short.txt --card")
    expect card.exit_code == 0 and card.stdout.contains(warning)
    expect not card.stdout.contains("Don't copy this")
  })
}

test "text after a good tilt is reported as that, and a bad tilt still is too" {
  on_empty_disk(() => {
    more = "there's more after the tilt, which may be invisible. End the line there."
    bad_tilt = "this tilt can't be held. Use -75° to +75°, in steps of 5°."
    start = "Right side, back view: lift 90°, line at 5.0 cm, tilt "
    for (ending, reason) in [
      ("+15° (mirror)", more),
      ("15 (mirror)", more),
      ("+15°\u{a0}", more),
      ("+15°\r{nape_line.trim()}", more),
      ("+80°", bad_tilt),
      ("+15.5°", bad_tilt),
    ] {
      write_file("own.txt", "{start}{ending}\n")
      expect run_command("--target own.txt --card") == failure(1, "own.txt, line 1: {reason}")
    }

    write_file("own.txt", "{start}+15°  \n")
    expect run_command("--target own.txt --card").exit_code == 0
  })
}

test "a lesson doesn't keep its target" {
  on_empty_disk(() => {
    expect exit_code_after(open_board("--style crop --lesson ana.txt"), "s\r".repeat(8) + "q") == 0
    as_bob = run_command("--lesson ana.txt --card").stdout
    expect as_bob.starts_with("TEACHING CARD: Blunt bob, 8 steps\n")
    expect as_bob.count("Don't copy this") == 8 and as_bob.contains("Nape        overcut by 6.9 cm")

    as_crop = run_command("--lesson ana.txt --card --style crop").stdout
    expect not as_crop.contains("Don't copy this") and as_crop.count(" matches\n") == 8
  })
}

test "a mistake in the options is reported first, then the target's, and then the lesson's" {
  on_empty_disk(() => {
    write_file("bad.txt", "Temple\n")
    write_file("mine.txt", "\nnape, side view: lift 0°, line at 8.0 cm, tilt 0°\n")
    options = run_command("--lesson mine.txt --target bad.txt --card --style bob")
    expect options.exit_code == 2 and options.stdout == "" and not options.stderr.contains(".txt")
    expect options.stderr.contains("--style and --target can't be used together")

    wording = "Word it like \"Nape, side view: lift 45°, line at 3.5 cm, tilt +10°\"."
    expect run_command("--lesson mine.txt --target bad.txt --card")
      == failure(1, "bad.txt, line 1: this isn't a step. {wording}")

    sections = "Nape, Back, Crown, Fringe, Left side, Left top, Right side or Right top"
    expect run_command("--lesson mine.txt --card")
      == failure(1, "mine.txt, line 2: this isn't a step. Its section has to be {sections}.")
  })
}

test "a file that's cut short is accepted if what's left is a good step" {
  on_empty_disk(() => {
    start = "Nape, back view: lift 0°, line at 8.0 cm, tilt -"
    write_file("own.txt", "{start}5")
    card = run_command("--target own.txt --card")
    expect card.exit_code == 0 and card.stdout.contains("tilted 5° clockwise.")

    write_file("own.txt", start)
    expect run_command("--target own.txt --card")
      == failure(1, "own.txt, line 1: this tilt can't be held. Use -75° to +75°, in steps of 5°.")
  })
}

test "a save goes through a link, and keeps the file's permissions" {
  on_empty_disk(() => {
    owner_only = 0o600
    write_file("real.txt", nape_line)
    main_host().run_function(() => {
      file_details.chmod("real.txt", owner_only)
      file_details.make_symlink("real.txt", "link.txt")
    })

    expect exit_code_after(open_board("--lesson link.txt"), "s\rq") == 0
    expect read_file("real.txt") == nape_line + back_line
    main_host().run_function(() => {
      expect file_details.link_target("link.txt") == "real.txt".bytes
      expect file_details.metadata("real.txt", follow: false)?.mode == owner_only
    })
  })
}

test "the card goes by the last target that was chosen" {
  on_empty_disk(() => {
    board = open_board("")
    press(board, "5\r", "Left side is overcut by 5.5 cm.")
    expect exit_code_after(board, "ttttq") == 0
    card = board.stdout()
    expect card.starts_with("TEACHING CARD: Layered crop, 1 step\n")
    expect not card.contains("Don't copy this") and card.contains("Left side   too long by 8.0 cm")
  })
}
