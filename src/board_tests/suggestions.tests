// What the board suggests, and what `s` does. src/suggestion.tests has the rule's edge cases.
import extra/term_ui as ui
import server/scenarios { becomes_true, read_file, wait }
import ../app { App }
import ../cut { Cut }
import ../hair { Hair }
import ../hairstyle { Hairstyle }
import ../keyboard { keys_to_hold, left, right, up }
import ../machine { exit_code_after, nape_line, on_empty_disk, open_board, press, screen }
import ../pupil
import ../true_board { described, expect_true_boards, goal_of }
import ../typing { Move, Moves, app_after, invented, render, screen_after, suggested_row, typed }

const bobs_first_row = "Suggested: Nape, back view: lift 0°, line at 8.0 cm, tilt 0°"

// Following them

test "s holds the suggested cut, and doesn't make it" {
  (app, screen) = typed("s")
  expect screen.contains("Suggested: Nape, back view: lift 0°, line at 8.0 cm")
  expect screen.contains("Holding:   Nape, back view: lift 0°, line at 8.0 cm")
  expect app.work.hair == Hair.uncut()
}

test "s does nothing once there's no suggestion" {
  keys = "s{left}\r" + "s\r".repeat(7) + "3"
  expect app_after(keys + "s").hold == app_after(keys).hold
}

test "the suggestions lead to each style" {
  style = each(Hairstyle.all)
  (app, screen) = typed("t".repeat(Int(style)) + "s\r".repeat(style.steps().size))

  // A step on the right comes straight after its mirror image, and the rest keep their order.
  order = if style is :long_layers {
    [0, 1, 2, 3, 4, 5, 6, 7, 8, 10, 9, 11, 12][..]
  } else {
    [0, 1, 2, 3, 5, 4, 6, 7][..]
  }

  expect app.work.steps == order.map(at => style.steps()[at])
  expect app.target?.goal.hair == app.work.hair
  expect screen.count("✓") == 8 and screen.contains("Every section matches")
}

test "following the suggestions matches any file's target, and never overcuts" (inventing: Moves) {
  var app = App.new(invented(inventing)), session = ui.Session.new((80, 24))

  // Each of the trainer's steps may be followed by a mirror image that isn't one of them.
  for _ in 0..2 * goal_of(app.aim).steps.size {
    session.send_keys("s")
    if render(edit session, edit app).contains("Suggested:") { session.send_keys("\r") }
    expect not render(edit session, edit app).contains("OVERCUT")
  }

  expect render(edit session, edit app).count("✓") == 8
}

// Mirror images

test "the suggestions go from side to side" {
  (app, screen) = typed("s\r".repeat(4), :built_in(:a_line))
  expect described(app.work.steps[3]) == "Left side, side view: lift 0°, line at 15.5 cm, tilt +20°"
  expect suggested_row(screen)
    == "Suggested: Right side, side view: lift 0°, line at 15.5 cm, tilt -20° (mirror)"

  (done, finished) = typed("s\r".repeat(8), :built_in(:a_line))
  expect finished.count("✓") == 8
  expect pupil.cuts_on(done.card().join("\n")).map(step => step.section)
    == [:nape, :back, :crown, :left_side, :right_side, :left_top, :right_top, :fringe]
}

test "my own cut is mirrored, and nothing is cut until Enter" {
  keys = keys_to_hold(Cut { section: :right_top, length: 240, tilt: 10 }) + "\r"
  image = "Left top, side view: lift 0°, line at 24.0 cm, tilt -10°"
  expect suggested_row(screen_after(keys)) == "Suggested: {image} (mirror)"

  (app, held) = typed(keys + "s")
  expect held.contains("Holding:   {image}") and held.contains("Left top  +5.8 cm")
  expect app.work.steps.size == 1 and app.work.hair == app_after(keys).work.hair

  made = screen_after(keys + "s\r")
  expect made.contains("Left top  +3.4 cm") and made.contains("Right top  +3.4 cm")
  expect suggested_row(made) == bobs_first_row
}

test "only the last step is mirrored, whether it's last by a cut, an undo or opening the lesson"
    with scenarios {
  on_empty_disk(() => {
    mirror_row = "Suggested: Left top, side view: lift 0°, line at 24.0 cm, tilt -10° (mirror)"
    board = open_board("--lesson mine.txt")
    press(board, "8{right.repeat(28)},,\r", mirror_row)
    press(board, "1v{left.repeat(28)}..\r", "Suggested: {nape_line.trim()}")
    expect read_file("mine.txt")
      == "Right top, side view: lift 0°, line at 24.0 cm, tilt +10°\n"
        + "Nape, back view: lift 0°, line at 10.0 cm, tilt 0°\n"

    press(board, "u", mirror_row)
    expect exit_code_after(board, "q") == 0
    expect screen(open_board("--lesson mine.txt")).contains(mirror_row)
  })
}

test "a section that's already done isn't cut to match the other" {
  screen = screen_after(keys_to_hold(Cut { section: :right_side, length: 160 }) + "\r5{left}\r")
  expect screen.contains("Left side ✓") and screen.contains("Right side ✓")
  expect suggested_row(screen) == bobs_first_row
}

test "an overcut isn't suggested for the other side, until the target is one that it suits" {
  expect suggested_row(screen_after("5\r")) == bobs_first_row
  expect suggested_row(screen_after("5\rtttt"))
    == "Suggested: Right side, side view: lift 0°, line at 10.0 cm, tilt 0° (mirror)"
}

test "the longest suggestion fits" {
  cut = Cut { section: :left_side, view: :back, lift: 135, length: 140, tilt: -10 }
  expect suggested_row(typed(keys_to_hold(cut) + "\r", :built_in(:crop)).1)
    == "Suggested: Right side, back view: lift 135°, line at 14.0 cm, tilt +10° (mirror)"
}

test "the board is true after any move from a mirror image" {
  own_cut = keys_to_hold(Cut { section: :right_top, length: 240, tilt: 10 }) + "\r"
  expect_true_boards(:built_in(:bob), (80, 24), [own_cut, each(Move.all).keys, "s\r", "u"])
}

// With no target

test "with no target, the row is empty and s does nothing unless a mirror image takes hair off" {
  // The second cut on the sides is at 12.0 cm, and the nape's is tilted +25°.
  sides = "7\r5{right.repeat(4)}\r"
  nape = "1v{left.repeat(4)},,,,,\r"
  (keys, steps) = each((sides, 2), (sides + nape, 3))
  (app, screen) = typed(keys, :no_target)
  expect app.work.steps.size == steps and suggested_row(screen) == ""
  expect typed(keys + "s", :no_target).1 == screen
}

test "a style is invented from side to side, and a mirrored cut is an ordinary step"
    with scenarios {
  on_empty_disk(() => {
    cut = "Left side, back view: lift 90°, line at 5.0 cm, tilt -15°"
    image = "Right side, back view: lift 90°, line at 5.0 cm, tilt +15°"
    board = open_board("--style none --lesson new.txt")
    opened = screen(board)
    expect opened.contains("s suggested cut")
    board.type_text("s")
    wait(1s)
    expect screen(board) == opened

    press(board, "5v{up.repeat(6)}{left.repeat(10)}...\r", "Suggested: {image} (mirror)")
    press(board, "s", "Holding:   {image}")
    expect read_file("new.txt") == "{cut}\n"
    board.type_text("\r")
    expect becomes_true(1s, () => not screen(board).contains("Suggested"))
    expect exit_code_after(board, "q") == 0 and read_file("new.txt") == "{cut}\n{image}\n"
    expect not board.stdout().contains("mirror")
    for verdict in ["✓", "×", "OVERCUT", "overcut", "Careful", "match", "too long"] {
      expect not (board.terminal_output() + board.stdout()).contains(verdict)
    }
  })
}
