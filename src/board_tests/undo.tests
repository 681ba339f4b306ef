// Undo and a new head, and the questions that they ask first.
import extra/term_ui as ui
import server/scenarios { HostProcess, becomes_true, read_file, write_file }
import ../app { App }
import ../cut { Cut }
import ../hair { Hair }
import ../hairstyle { Hairstyle }
import ../keyboard { escape, left, page_down, up }
import ../lesson
import ../lesson_file { FileStatus }
import ../machine {
  exit_code_after, on_empty_disk, open_board, pixie_file, press, screen, undo_question, with_pixie,
}
import ../practice { edited_pixie_text, pixie, pixie_text }
import ../typing { app_after, render, screen_after, typed }

// Writes the layered crop's eight steps to crop.txt, and opens that as the lesson.
fn open_crop() -> HostProcess {
  write_file("crop.txt", lesson.text(Hairstyle.crop.steps()))
  open_board("--style crop --lesson crop.txt")
}

fn lines_in_crop() -> Int? { read_file("crop.txt")?.lines().size }

// Without a lesson

test "u takes back an overcut, and holds that cut again" {
  (app, screen) = typed("s\rs{left}\r5u")
  expect app.work.hair == app_after("s\r").work.hair and not screen.contains("OVERCUT")
  expect app.hold == Cut { section: :back, view: :back, length: 130 }
  expect screen_after("u").contains("no cut to undo")
}

test "a new head needs a yes, and keeps the target" {
  expect screen_after("ts\rn").contains("Start again on a new head?")
  expect app_after("ts\rn\ru{each("n", escape)}").work.steps.size == 1
  app = app_after("ts\rny")
  expect app.work.hair == Hair.uncut() and app.work.steps.is_empty()
  expect app.aim == :built_in(:a_line) and app.screen == :board
}

test "u never asks without a lesson, even if the target is a file" with scenarios {
  with_pixie(() => {
    board = open_board("--target '{pixie_file}'")
    press(board, "s\ruu", "There's no cut to undo.")
    expect not board.terminal_output().contains("Take")
  })
}

// With a lesson

test "a lesson opens with its cuts made and the last one held, and u goes back through them"
    with scenarios {
  with_pixie(() => {
    board = open_board("--lesson '{pixie_file}' --style crop")
    lines = pixie_text.lines()
    press(board, "", "Holding:   {lines[2]}")
    press(board, "", "Nape +1.2 cm")
    press(board, "uyu", "Holding:   {lines[1]}")
    press(board, "u", "Holding:   {lines[0]}")
    press(board, "u", "There's no cut to undo.")
  })
}

test "the question before an undo shows its step and file, and takes keys as a new head's does" {
  var app = App.new(:no_target, lesson.parse(pixie_text)), session = ui.Session.new((80, 24))
  file = FileStatus { name: "mine.txt" }
  session.send_keys("1")
  before = render(edit session, edit app, file)
  session.send_keys("u")
  asked = render(edit session, edit app, file)
  for shown in ["Take this step out of the file?", "Left side, back view: lift 90°", "mine.txt"] {
    expect asked.contains(shown) and not before.contains(shown)
  }

  session.send_keys("\ruYqcst?2 {up}{page_down}")
  expect render(edit session, edit app, file) == asked and not session.has_quit()
  session.send_keys(each("n", escape))
  expect render(edit session, edit app, file) == before and app.work.steps == pixie
}

test "u asks before it takes a saved step out of the file, and only until I say yes"
    with scenarios {
  on_empty_disk(() => {
    board = open_crop()
    saved = read_file("crop.txt")
    press(board, "u".repeat(8), undo_question)
    expect screen(board).contains("crop.txt") and read_file("crop.txt") == saved

    press(board, escape, "Every section matches")
    expect becomes_true(1s, () => not screen(board).contains(undo_question))
    expect screen(board).count("✓") == 8
    press(board, "u", undo_question)
    press(board, "y", "Fringe +11.6 cm")
    expect screen(board).contains("Holding:   Fringe, side view: lift 135°, line at 4.5 cm")
    expect lines_in_crop() == 7

    press(board, "u", "Holding:   Right top")
    expect lines_in_crop() == 6
    expect exit_code_after(board, "q") == 0
    press(open_board("--lesson crop.txt"), "u", undo_question)
  })
}

test "u doesn't ask about my own cut, even after a new head" with scenarios {
  on_empty_disk(() => {
    board = open_crop()
    press(board, "{left}\r", "Fringe is overcut by 0.5 cm.")
    expect lines_in_crop() == 9
    press(board, "u", "Fringe ✓")
    expect lines_in_crop() == 8 and not screen(board).contains(undo_question)

    press(board, "u", undo_question)
    press(board, "nn", "Start again on a new head?")
    expect lines_in_crop() == 8
    press(board, "ys\r", "Suggested: Back")
    expect lines_in_crop() == 1
    press(board, "u", "Nape +")
    expect lines_in_crop() == 0 and not screen(board).contains(undo_question)
  })
}

test "a file can be both the lesson and the target, which keeps what's undone" with scenarios {
  with_pixie(() => {
    write_file(pixie_file, edited_pixie_text)
    board = open_board("--lesson '{pixie_file}' --target '{pixie_file}'")
    press(board, each("uy", "uytttttt"), "Left side +17.6 cm")
    lines = pixie_text.lines()
    expect screen(board).contains("Suggested: {lines[2]}")
    expect read_file(pixie_file) == "{lines[0]}\n{lines[1]}\n"
  })
}
