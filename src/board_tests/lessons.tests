// Opening a lesson, saving it and marking it, while nothing else changes its file.
import file_details
import server/scenarios { main_host, read_file, run_command, set_disk_fault, wait, write_file }
import ../app { App }
import ../keyboard { ctrl_c }
import ../lesson
import ../machine {
  back_line, exit_code_after, nape_line, on_empty_disk, open_board, pixie_file, press, screen,
  with_pixie,
}
import ../practice { edited_pixie_text, pixie_text }
import ../typing { Moves, app_after }

// Reopening and marking

test "a saved lesson reopens with exactly its steps and hair" (moves: Moves) {
  work = app_after(moves.map(move => move.keys + "\r").join("")).work
  reopened = App.new(:no_target, lesson.parse(lesson.text(work.steps)))
  expect reopened.work.steps == work.steps and reopened.work.hair == work.hair
  expect reopened.hold == (work.steps.last() else app_after("").hold)
}

test "a lesson goes on after Ctrl-C, and its file follows an undo and a new head" with scenarios {
  on_empty_disk(() => {
    expect exit_code_after(open_board("--lesson mine.txt"), "s\rs\r{ctrl_c}") == 130
    expect read_file("mine.txt") == nape_line + back_line

    board = open_board("--lesson mine.txt")
    for shown in ["Nape ✓", "Back ✓", "Holding:   {back_line.trim()}", "Suggested: Crown"] {
      expect screen(board).contains(shown)
    }

    press(board, "uy", "Back +5.8 cm")
    expect read_file("mine.txt") == nape_line
    press(board, "n", "The file will be emptied: mine.txt")
    expect read_file("mine.txt") == nape_line
    expect exit_code_after(board, "y{ctrl_c}") == 130 and read_file("mine.txt") == ""
    expect screen(open_board("--lesson mine.txt")) == screen(open_board(""))
  })
}

test "a lesson doesn't keep its target" with scenarios {
  on_empty_disk(() => {
    expect exit_code_after(open_board("--style crop --lesson ana.txt"), "s\r".repeat(8) + "q") == 0
    as_bob = run_command("--lesson ana.txt --card").stdout
    expect as_bob.starts_with("TEACHING CARD: Blunt bob, 8 steps\n")
    expect as_bob.count("Don't copy this") == 8 and as_bob.contains("Nape        overcut by 6.9 cm")

    as_crop = run_command("--lesson ana.txt --card --style crop").stdout
    expect not as_crop.contains("Don't copy this") and as_crop.count(" matches\n") == 8
  })
}

test "--card marks a lesson as q would, and leaves its file as it was" with scenarios {
  with_pixie(() => {
    marked = run_command("--lesson '{pixie_file}' --card")
    expect marked.exit_code == 0
      and marked.stdout.starts_with("TEACHING CARD: Blunt bob, 3 steps\n")
    amounts = marked.stdout.lines().filter_map(line => line.cut_text("it overcuts by ").1)
    expect amounts == ["5.8 cm.", "10.0 cm.", "12.0 cm."]

    board = open_board("--lesson '{pixie_file}'")
    expect exit_code_after(board, "q") == 0 and board.stdout() == marked.stdout

    as_crop = run_command("--lesson '{pixie_file}' --card --style crop").stdout
    expect not as_crop.contains("Don't copy") and as_crop.contains("Nape        too long by 1.2 cm")
    unjudged = run_command("--lesson '{pixie_file}' --card --style none").stdout
    expect unjudged.starts_with("TEACHING CARD: No target, 3 steps\n")
    expect read_file(pixie_file) == pixie_text
  })
}

// Saving

test "a lesson's file is left as it was written until the steps change" with scenarios {
  with_pixie(() => {
    write_file(pixie_file, edited_pixie_text)
    board = open_board("--lesson '{pixie_file}'")
    expect exit_code_after(board, each("2tcq", "\rsnnq")) == 0
    expect read_file(pixie_file) == edited_pixie_text
  })
}

test "a lesson that opened with blank lines and Windows line ends still saves" with scenarios {
  on_empty_disk(() => {
    write_file("mine.txt", each("", "\u{feff}") + "\r\n{nape_line.trim()}\r\n\r\n")
    expect exit_code_after(open_board("--lesson mine.txt"), "s\rq") == 0
    expect read_file("mine.txt") == nape_line + back_line
  })
}

test "a save goes through a link, and keeps the file's permissions" with scenarios {
  on_empty_disk(() => {
    owner_only = 0o600
    write_file("real.txt", nape_line)
    main_host().run_function(() => {
      file_details.chmod("real.txt", owner_only)
      file_details.make_symlink("real.txt", "link.txt")
    })

    expect exit_code_after(open_board("--lesson link.txt"), "s\rq") == 0
    expect read_file("real.txt") == nape_line + back_line
    main_host().run_function(() => {
      expect file_details.link_target("link.txt") == "real.txt".bytes
      expect file_details.metadata("real.txt", follow: false)?.mode == owner_only
    })
  })
}

test "a lesson can be thrown away, in /dev/null" with scenarios {
  on_empty_disk(() => {
    expect exit_code_after(open_board("--lesson /dev/null"), "s\rs\rq") == 0
  })
}

test "a signal doesn't lose the cut that's being saved" with scenarios {
  on_empty_disk(() => {
    board = open_board("--lesson mine.txt")
    set_disk_fault(:slow(1s))
    board.type_text("s\r")
    wait(100ms)
    board.signal(each(:term, :hup))
    expect board.wait_for_exit(10s) is not none and read_file("mine.txt") == nape_line
  })
}

test "however the program stops, the file holds one whole save" with scenarios {
  on_empty_disk(() => {
    write_file("mine.txt", nape_line)
    board = open_board("--lesson mine.txt")
    exit_code = simulate(() => {
      board.type_text("s\ruuyq")
      board.wait_for_exit(1h)
    })

    saved = read_file("mine.txt") else panic("the file is gone")
    expect saved == "" or saved == nape_line or saved == nape_line + back_line

    // A fault may cost a key, as a panic in the view does, but the file has what the card has.
    if exit_code == 0 {
      expect run_command("--lesson mine.txt --card").stdout == board.stdout()
    }
  })
}
