// A Session runs the view with no terminal.
import extra/term_ui as ui
import ./aim { Aim }
import ./app { App }
import ./cut
import ./diagram
import ./drawing { Glyph, glyphs }
import ./hairstyle { Hairstyle }
import ./keyboard { escape, left, page_down, page_up, up }
import ./lesson
import ./lesson_file { FileStatus }
import ./plane
import ./practice { pixie, pixie_keys, pixie_text }
import ./sketch { Ink }
import ./true_board { described, expect_true_boards, expected_mirror, missed_warning }
import ./typing {
  Moves, app_after, draw, invented, panels, render, screen_after, suggested_row, typed,
}

test "the board opens with the nape hanging, and all of it fits" {
  screen = screen_after("")
  expect screen.contains("Nape, side view: lift 0°, line at 10.0 cm, tilt 0°")
  expect screen.contains("8 Right top")
    and screen.contains("Enter cut")
    and screen.contains("q quit and print")
  expect not screen.contains("…")
}

test "each section shows how it compares with the target" {
  expect screen_after("").contains("1 Nape +5.8 cm")
  expect screen_after(left.repeat(4) + "\r").contains("1 Nape ✓")
  screen = screen_after(left.repeat(5) + "\r")
  expect screen.contains("1 Nape OVERCUT") and screen.count("OVERCUT") == 1 and screen.contains("×")
}

test "t changes the target, and the same hair is judged again" {
  expect screen_after("").contains("Target: Blunt bob")
  screen = screen_after(left.repeat(5) + "\rtttt")
  expect screen.contains("Target: Layered crop") and not screen.contains("OVERCUT")
  expect app_after("ttttt").aim == :built_in(:bob)
}

test "c shows the card, which scrolls, and leaves out a cut that was undone" {
  keys = "s\rs\rs\ruc"
  screen = screen_after(keys)
  expect screen.contains("TEACHING CARD: Blunt bob, 2 steps") and screen.contains("STEP 2: Back")
  expect screen_after(keys + page_down.repeat(3)).contains("Nape        matches")
  expect screen_after(keys + each("c", escape)).contains("Holding:")
}

test "keys on the card don't reach the hair" { expect app_after("sc\r").work.steps.is_empty() }

type Choices = List<u8> where it.size <= 40

test "no keys break the board at any size, and only undo or a new head brings hair back" (
  choices: Choices,
  columns: u8,
  rows: u8,
  has_room: Bool,
) {
  // Small numbers are drawn most often, and at those sizes keys don't reach the board.
  (width, height) = (Int(columns), Int(rows) / 4)
  size = if has_room { (80 + width, 24 + height) } else { (width, height) }
  var app = App.new(:built_in(:crop)), session = ui.Session.new(size)
  _ = render(edit session, edit app)
  for choice in choices {
    before = copy app.work.hair.lengths
    events = session.active_events()
    event = events[choice % events.size]
    session.send_event(event)
    _ = render(edit session, edit app)
    if session.has_quit() { return }
    if event is :key(:char('u' | 'y'), _) { continue }
    for strand, length in app.work.hair.lengths { expect length <= before[strand] }
    expect event is :key(:enter, _) or app.work.hair.lengths == before
  }
}

test "the board is true at each step of a lesson with one section overcut" {
  (style, mistake) = (each(Hairstyle.bob, Hairstyle.crop), each(0..8))
  var moves: List<Text> = [""]
  for at in 0..8 {
    moves.extend(if at == mistake { ["s{left}", "\r"] } else { ["s", "\r"] })
  }

  expect_true_boards(:built_in(style), (80, 24), moves + ["s", "u", "t"])
}

test "the board is true after any keys" (style: Hairstyle, is_large: Bool, moves: Moves) {
  size = if is_large { (131, 41) } else { (80, 24) }
  expect_true_boards(:built_in(style), size, moves.map(move => move.keys))
}

fn house_pixie() -> Aim { :from_file("House pixie", lesson.parse(pixie_text)) }

test "a file's target is judged and suggested as a built-in style is" {
  (_, screen) = typed("", house_pixie())
  expect screen.contains("Target: House pixie") and screen.count("✓") == 5
  for verdict in ["Nape +11.6 cm", "Back +15.7 cm", "Left side +17.6 cm"] {
    expect screen.contains(verdict)
  }

  (app, finished) = typed("s\r".repeat(3), house_pixie())
  expect finished.count("✓") == 8 and app.work.steps == pixie
  expect typed("4\r", house_pixie()).1.contains("Fringe is overcut by 3.8 cm.")
}

test "t goes from a file's target around the built-in styles, and back even after a new head" {
  expect typed("t", house_pixie()).1.contains("Target: Blunt bob")
  expect typed("ttttt", house_pixie()).1.contains("Target: Layered crop")
  expect typed(each("tttttt", "tts\rnytttt"), house_pixie()).1 == typed("", house_pixie()).1
}

test "the board is true for any file's target" (inventing: Moves, moves: Moves) {
  expect_true_boards(invented(inventing), (80, 24), moves.map(move => move.keys))
}

test "with no target, nothing is judged, and only mirror images are suggested, after any keys" (
  moves: Moves,
) {
  var app = App.new(:no_target), session = ui.Session.new((80, 24))
  for keys in [pixie_keys] + moves.filter(move => move is not :next_style).map(move => move.keys) {
    session.send_keys(keys)
    frame = draw(edit session, edit app)
    for judgment in ["✓", "×", " cm  ", "vercut", "OVERCUT", "Careful", "more", "match"] {
      expect not frame.text().contains(judgment)
    }

    expected = expected_mirror(app).map(image => "Suggested: {described(image)} (mirror)") else ""
    expect suggested_row(frame.text()) == expected and frame.text().contains("s suggested cut")
    expect frame.text().contains(missed_warning) == plane.leaves_hair_beyond(app.hold)

    // That row is all that's green.
    runs = frame.runs().flat_map(row => row.filter(run => not run.text.is_blank()))
    expect runs.all(run => run.style.color is not :red)
    expect runs.filter(run => run.style.color is :green).map(run => run.text).join("").trim()
      == expected
  }
}

test "with no target, the third picture is my hair from the other view" {
  (keys, camera, title) = each(
    ("", cut.Camera.left, "No target: side view"),
    ("7", cut.Camera.right, "No target: side view"),
    ("v", cut.Camera.back, "No target: back view"),
    ("4", cut.Camera.back, "No target: back view"),
  )
  var app = App.new(:no_target), session = ui.Session.new((80, 24))
  session.send_keys(pixie_keys + keys)
  frame = draw(edit session, edit app)
  third = panels(frame)[2]
  expect app.work.steps == pixie and frame.text().contains(title)
  expect third == glyphs(diagram.fallen(app.work.hair, none, camera, third[0].size, third.size))
}

test "t goes from no target around the built-in styles, and back" {
  expect typed("{page_up}\rt", :no_target).1.contains("Nape OVERCUT")
  expect typed("t", :no_target).1.contains("Target: Blunt bob")
  expect typed("{page_up}\rtttttt", :no_target).1 == typed("{page_up}\r", :no_target).1
}

const unsaved = FileStatus { name: "mine.txt", save_failure: "the disk is full" }

test "? is listed, and shows every color and mark, even beside a failed save" {
  expect screen_after("").contains("? help")

  var app = App.new(:built_in(:bob)), session = ui.Session.new((80, 24))
  session.send_keys("?")
  frame = draw(edit session, edit app, unsaved)
  for ink in Ink.all {
    expect glyphs(frame).any(row => row[0] == Glyph { char: '⠶', style: ink.style })
  }

  for mark in ["×", "✓", "+3.0 cm", "OVERCUT", "1 to 8", "yellow", "Any key", "NOT SAVED"] {
    expect frame.text().contains(mark)
  }

  expect not frame.text().contains("…")
}

test "the next key only closes the help" {
  var app = App.new(:built_in(:bob)), session = ui.Session.new((80, 24))
  session.send_keys("?" + each("\r", "q", "?", "c", "n", "x", "\t", escape, up))
  expect render(edit session, edit app) == screen_after("") and not session.has_quit()
  expect app_after("?x\r").work.steps.size == 1
}

test "a small terminal shows only a request, ignores keys, and comes back as it was" {
  var app = App.new(:built_in(:bob)), session = ui.Session.new((80, 24))
  session.send_keys(each("", "\r\r", "\rn", "?", "s\rs\rc{page_down}"))
  before = render(edit session, edit app, unsaved)

  session.resize(each((79, 24), (80, 23)))
  session.send_keys("2\ryutc?{up}{page_down}")
  expect render(edit session, edit app, unsaved).trim() == "Make the terminal at least 80 by 24."
  session.resize((80, 24))
  expect render(edit session, edit app, unsaved) == before and not session.has_quit()
}

test "a terminal that starts small ignores all but q" {
  var app = App.new(:built_in(:bob)), session = ui.Session.new((20, 5))
  session.send_keys("\rq")
  screen = render(edit session, edit app)
  expect session.has_quit() and app.work.steps.is_empty()
  expect screen.words().list().join(" ") == "Make the terminal at least 80 by 24."
}
