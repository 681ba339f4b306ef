// Aiming for a built-in style, a file's haircut or nothing, and changing the target with `t`.
import extra/term_ui as ui
import server/scenarios { read_file, run_command, write_file }
import ../aim { Aim }
import ../app { App }
import ../cut
import ../diagram
import ../drawing { glyphs }
import ../keyboard { left, page_up, up }
import ../lesson
import ../machine { exit_code_after, on_empty_disk, open_board, pixie_file, press, with_pixie }
import ../plane
import ../practice { edited_pixie_text, pixie, pixie_keys, pixie_text }
import ../pupil
import ../true_board { described, expect_true_boards, expected_mirror, missed_warning }
import ../typing { Moves, app_after, draw, invented, panels, screen_after, suggested_row, typed }

fn house_pixie() -> Aim { :from_file("House pixie", lesson.parse(pixie_text)) }

// A built-in style

test "each section shows how it compares with the target" {
  expect screen_after("").contains("1 Nape +5.8 cm")
  expect screen_after(left.repeat(4) + "\r").contains("1 Nape ✓")
  screen = screen_after(left.repeat(5) + "\r")
  expect screen.contains("1 Nape OVERCUT") and screen.count("OVERCUT") == 1 and screen.contains("×")
}

test "t changes the target, and the same hair is judged again" {
  expect screen_after("").contains("Target: Blunt bob")
  screen = screen_after(left.repeat(5) + "\rtttt")
  expect screen.contains("Target: Layered crop") and not screen.contains("OVERCUT")
  expect app_after("ttttt").aim == :built_in(:bob)
}

test "the card goes by the last target that was chosen" with scenarios {
  on_empty_disk(() => {
    board = open_board("")
    press(board, "5\r", "Left side is overcut by 5.5 cm.")
    expect exit_code_after(board, "ttttq") == 0
    card = board.stdout()
    expect card.starts_with("TEACHING CARD: Layered crop, 1 step\n")
    expect not card.contains("Don't copy this") and card.contains("Left side   too long by 8.0 cm")
  })
}

// A file's haircut

test "a file's target is judged and suggested as a built-in style is" {
  (_, screen) = typed("", house_pixie())
  expect screen.contains("Target: House pixie") and screen.count("✓") == 5
  for verdict in ["Nape +11.6 cm", "Back +15.7 cm", "Left side +17.6 cm"] {
    expect screen.contains(verdict)
  }

  (app, finished) = typed("s\r".repeat(3), house_pixie())
  expect finished.count("✓") == 8 and app.work.steps == pixie
  expect typed("4\r", house_pixie()).1.contains("Fringe is overcut by 3.8 cm.")
}

test "t goes from a file's target around the built-in styles, and back even after a new head" {
  expect typed("t", house_pixie()).1.contains("Target: Blunt bob")
  expect typed("ttttt", house_pixie()).1.contains("Target: Layered crop")
  expect typed(each("tttttt", "tts\rnytttt"), house_pixie()).1 == typed("", house_pixie()).1
}

test "the board is true for any file's target" (inventing: Moves, moves: Moves) {
  expect_true_boards(invented(inventing), (80, 24), moves.map(move => move.keys))
}

test "following a file's target gives the trainer's card, even if it was edited by hand"
    with scenarios {
  with_pixie(() => {
    trainers = run_command("--target '{pixie_file}' --card")
    expect trainers.exit_code == 0 and pupil.cuts_on(trainers.stdout) == pixie
    expect trainers.stdout.starts_with("TEACHING CARD: House pixie, 3 steps\n")

    write_file(pixie_file, each(pixie_text, edited_pixie_text))
    expect run_command("--target '{pixie_file}' --card") == trainers
    board = open_board("--target '{pixie_file}'")
    press(board, "s\r".repeat(3), "Every section matches")
    expect exit_code_after(board, "q") == 0 and board.stdout() == trainers.stdout
  })
}

// No target

test "with no target, nothing is judged, and only mirror images are suggested, after any keys" (
  moves: Moves,
) {
  var app = App.new(:no_target), session = ui.Session.new((80, 24))
  for keys in [pixie_keys] + moves.filter(move => move is not :next_style).map(move => move.keys) {
    session.send_keys(keys)
    frame = draw(edit session, edit app)
    for judgment in ["✓", "×", " cm  ", "vercut", "OVERCUT", "Careful", "more", "match"] {
      expect not frame.text().contains(judgment)
    }

    expected = expected_mirror(app).map(image => "Suggested: {described(image)} (mirror)") else ""
    expect suggested_row(frame.text()) == expected and frame.text().contains("s suggested cut")
    expect frame.text().contains(missed_warning) == plane.leaves_hair_beyond(app.hold)

    // That row is all that's green.
    runs = frame.runs().flat_map(row => row.filter(run => not run.text.is_blank()))
    expect runs.all(run => run.style.color is not :red)
    expect runs.filter(run => run.style.color is :green).map(run => run.text).join("").trim()
      == expected
  }
}

test "with no target, the third picture is my hair from the other view" {
  (keys, camera, title) = each(
    ("", cut.Camera.left, "No target: side view"),
    ("7", cut.Camera.right, "No target: side view"),
    ("v", cut.Camera.back, "No target: back view"),
    ("4", cut.Camera.back, "No target: back view"),
  )
  var app = App.new(:no_target), session = ui.Session.new((80, 24))
  session.send_keys(pixie_keys + keys)
  frame = draw(edit session, edit app)
  third = panels(frame)[2]
  expect app.work.steps == pixie and frame.text().contains(title)
  expect third == glyphs(diagram.fallen(app.work.hair, none, camera, third[0].size, third.size))
}

test "t goes from no target around the built-in styles, and back" {
  expect typed("{page_up}\rt", :no_target).1.contains("Nape OVERCUT")
  expect typed("t", :no_target).1.contains("Target: Blunt bob")
  expect typed("{page_up}\rtttttt", :no_target).1 == typed("{page_up}\r", :no_target).1
}

test "a style is invented with no target, and its file has just its steps" with scenarios {
  on_empty_disk(() => {
    unused = open_board("--style none --lesson new.txt")
    expect exit_code_after(unused, "unyv{up}\rq") == 0 and read_file("new.txt") is none

    board = open_board("--style none --lesson new.txt")
    expect exit_code_after(board, pixie_keys + "q") == 0 and read_file("new.txt") == pixie_text
    card = board.stdout()
    expect card.starts_with("TEACHING CARD: No target, 3 steps\n")
      and card.contains("From the back")
    expect not ["overcut", "too long", "matches", "Don't copy"].any(word => card.contains(word))
  })
}
