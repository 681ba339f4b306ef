// A Session runs the view with no terminal.
import extra/term_ui as ui
import ./aim { Aim }
import ./app { App }
import ./cut { Cut }
import ./diagram
import ./drawing { Glyph, glyphs }
import ./hair { Hair }
import ./hairstyle { Hairstyle }
import ./head { Section, roots }
import ./keyboard { escape, keys_to_hold, left, page_down, page_up, right, steep_hold, up }
import ./lesson
import ./lesson_file { FileStatus }
import ./plane
import ./practice { pixie, pixie_keys, pixie_text }
import ./pupil
import ./sketch { Ink }
import ./true_board {
  described, expect_true_boards, expected_mirror, goal_of, missed_warning, steep_warning,
  unseen_warning,
}
import ./typing {
  Move, Moves, app_after, draw, invented, panels, render, screen_after, suggested_row, typed,
}

const unseen_notice = "Not cut: turn the head to see the lift."
const steep_notice = "Not cut: the line is too steep."

test "the board opens with the nape hanging, and all of it fits" {
  screen = screen_after("")
  expect screen.contains("Nape, side view: lift 0°, line at 10.0 cm, tilt 0°")
  expect screen.contains("8 Right top")
    and screen.contains("Enter cut")
    and screen.contains("q quit and print")
  expect not screen.contains("…")
}

test "a lift that can't be seen asks for the other view, and Enter cuts nothing" {
  lift = up.repeat(each(15, 90, 165) / 15)
  expect screen_after("5{lift}").contains(unseen_warning)
  expect not screen_after("5v{lift}").contains(unseen_warning)
  expect app_after("5{lift}\r").work.hair == Hair.uncut()
}

test "hair that's held straight up can be cut in either view" {
  expect screen_after("5{up.repeat(12)}\r").contains("Left side is overcut by 9.1 cm.")
  expect app_after("5v{up.repeat(12)}\r").work.steps.size == 1
}

test "each section shows how it compares with the target" {
  expect screen_after("").contains("1 Nape +5.8 cm")
  expect screen_after(left.repeat(4) + "\r").contains("1 Nape ✓")
  screen = screen_after(left.repeat(5) + "\r")
  expect screen.contains("1 Nape OVERCUT") and screen.count("OVERCUT") == 1 and screen.contains("×")
}

test "t changes the target, and the same hair is judged again" {
  expect screen_after("").contains("Target: Blunt bob")
  screen = screen_after(left.repeat(5) + "\rtttt")
  expect screen.contains("Target: Layered crop") and not screen.contains("OVERCUT")
  expect app_after("ttttt").aim == :built_in(:bob)
}

test "s holds the suggested cut, and doesn't make it" {
  (app, screen) = typed("s")
  expect screen.contains("Suggested: Nape, back view: lift 0°, line at 8.0 cm")
  expect screen.contains("Holding:   Nape, back view: lift 0°, line at 8.0 cm")
  expect app.work.hair == Hair.uncut()
}

test "s does nothing once there's no suggestion" {
  keys = "s{left}\r" + "s\r".repeat(7) + "3"
  expect app_after(keys + "s").hold == app_after(keys).hold
}

test "the suggestions lead to each style" {
  style = each(Hairstyle.all)
  (app, screen) = typed("t".repeat(Int(style)) + "s\r".repeat(style.steps().size))

  // A step on the right comes straight after its mirror image, and the rest keep their order.
  order = if style is :long_layers {
    [0, 1, 2, 3, 4, 5, 6, 7, 8, 10, 9, 11, 12][..]
  } else {
    [0, 1, 2, 3, 5, 4, 6, 7][..]
  }

  expect app.work.steps == order.map(at => style.steps()[at])
  expect app.target?.goal.hair == app.work.hair
  expect screen.count("✓") == 8 and screen.contains("Every section matches")
}

test "there's a warning before an overcut, and no suggestion there after it" {
  expect not screen_after(left.repeat(4)).contains("Careful")
  expect screen_after(left.repeat(5)).contains("this cut would leave hair 0.5 cm shorter")

  // This leaves one side of the nape too short, and the other too long.
  overcut = "v,,,,\r"
  expect screen_after(overcut).contains("Cut no more here.")
  expect screen_after(overcut).contains("Suggested: Back")
  expect screen_after(overcut + "s\r".repeat(7)).contains("Nothing more to cut")
}

test "the warning before an overcut stays up after a key that does nothing" {
  screen = screen_after("4{left}{left}v")
  expect screen.contains("The fringe can't be seen from the back.")
  expect screen.contains("this cut would leave hair 0.5 cm shorter")
}

test "c shows the card, which scrolls, and leaves out a cut that was undone" {
  keys = "s\rs\rs\ruc"
  screen = screen_after(keys)
  expect screen.contains("TEACHING CARD: Blunt bob, 2 steps") and screen.contains("STEP 2: Back")
  expect screen_after(keys + page_down.repeat(3)).contains("Nape        matches")
  expect screen_after(keys + each("c", escape)).contains("Holding:")
}

test "keys on the card don't reach the hair" { expect app_after("sc\r").work.steps.is_empty() }

type Choices = List<u8> where it.size <= 40

test "no keys break the board at any size, and only undo or a new head brings hair back" (
  choices: Choices,
  columns: u8,
  rows: u8,
  has_room: Bool,
) {
  // Small numbers are drawn most often, and at those sizes keys don't reach the board.
  (width, height) = (Int(columns), Int(rows) / 4)
  size = if has_room { (80 + width, 24 + height) } else { (width, height) }
  var app = App.new(:built_in(:crop)), session = ui.Session.new(size)
  _ = render(edit session, edit app)
  for choice in choices {
    before = copy app.work.hair.lengths
    events = session.active_events()
    event = events[choice % events.size]
    session.send_event(event)
    _ = render(edit session, edit app)
    if session.has_quit() { return }
    if event is :key(:char('u' | 'y'), _) { continue }
    for strand, length in app.work.hair.lengths { expect length <= before[strand] }
    expect event is :key(:enter, _) or app.work.hair.lengths == before
  }
}

test "the board is true at each step of a lesson with one section overcut" {
  (style, mistake) = (each(Hairstyle.bob, Hairstyle.crop), each(0..8))
  var moves: List<Text> = [""]
  for at in 0..8 {
    moves.extend(if at == mistake { ["s{left}", "\r"] } else { ["s", "\r"] })
  }

  expect_true_boards(:built_in(style), (80, 24), moves + ["s", "u", "t"])
}

test "the board is true after any move from each of its warnings" {
  warned = each(
    "4{left}{left}",     // This would overcut.
    "4{left}{left}\r",   // This has.
    "5" + up.repeat(6),  // This lift can't be seen.
    steep_hold,          // This line is too steep.
  )
  expect_true_boards(:built_in(:bob), (80, 24), [warned, each(Move.all).keys])
}

test "the board is true after any keys" (style: Hairstyle, is_large: Bool, moves: Moves) {
  size = if is_large { (131, 41) } else { (80, 24) }
  expect_true_boards(:built_in(style), size, moves.map(move => move.keys))
}

test "hair that's lifted toward the viewer isn't cut until the head is turned" {
  keys = "tt2v{up.repeat(3)}{left.repeat(7)}"
  (refused, screen) = typed(keys + "\r")
  expect refused.work.steps.is_empty() and screen.contains("2 Back +13.1 cm")
  expect screen.contains(unseen_notice) and screen_after(keys).contains(unseen_warning)
  expect refused.hold == Cut { section: :back, view: :back, lift: 45, length: 65 }
  expect refused.hold.line() is none

  (turned, turned_screen) = typed(keys + "\rv\r")
  expect turned_screen.contains("2 Back ✓") and turned.work.steps.size == 1
  expect turned.card().any(line => line.ends_with("Look from the left side."))
}

test "in an overcut section, the warning stays and Enter says that the lift can't be seen" {
  keys = "{page_up}\rv{up}\r"
  screen = screen_after(keys)
  expect screen.contains("Nape is overcut by 1.0 cm. Cut no more here.")
  expect screen.contains(unseen_notice) and not screen.contains(unseen_warning)

  undone = app_after(keys + "u")
  expect undone.work.hair == Hair.uncut() and undone.work.steps.is_empty()
  expect undone.hold == Cut { section: :nape, length: 70 }
}

test "a line that would meet the measured strand too soon isn't cut" {
  (refused, screen) = typed(steep_hold + "\r")
  expect refused.work.steps.is_empty() and screen.contains("3 Crown  +5.8 cm")
  expect screen.contains(steep_notice) and screen_after(steep_hold).contains(steep_warning)
  expect refused.hold == Cut { section: :crown, length: 160, tilt: -75 }
  expect refused.hold.line() is not none

  // Half a centimeter further out, the line clears the top of the head.
  expect screen_after(steep_hold + right).contains("Careful")
  guide = roots.find_where(root => root.at == Section.crown.guide()) else panic("no guide")
  expect app_after(steep_hold + right + "\r").work.hair.lengths[guide] == 165
}

test "a line that meets the measured strand early, or grazes it, is refused in either view" {
  cut = each(
    Cut { section: :crown, length: 20, tilt: -45 },
    Cut { section: :crown, length: 25, tilt: -50 },  // This only grazes it.
    Cut { section: :left_top, view: :back, length: 160, tilt: 75 },
    Cut { section: :right_top, view: :back, length: 160, tilt: -75 },
  )
  (app, screen) = typed(each("", "tttt") + keys_to_hold(cut) + "\r")
  expect screen.contains(steep_warning) and screen.contains(steep_notice)
  expect app.work.hair == Hair.uncut() and app.work.steps.is_empty() and app.hold == cut
}

test "a steep line that ends the measured strand at its length is cut" {
  (style_keys, cut, by) = each(
    ("tttt", Cut { section: :crown, length: 20, tilt: -40 }, "5.7 cm"),
    ("", Cut { section: :left_top, view: :back, length: 160, tilt: -75 }, "5.0 cm"),
    ("", Cut { section: :right_top, view: :back, length: 160, tilt: 75 }, "5.0 cm"),
  )
  (app, screen) = typed(style_keys + keys_to_hold(cut) + "\r")
  expect app.work.steps == [cut] and screen.contains("{cut.section.title} is overcut by {by}.")
}

test "a line is too steep however short the hair is now, and Enter says so where it's overcut" {
  // The first cut leaves the measured strand half a centimeter long. The second line would meet it
  // at about three times that.
  keys = keys_to_hold(Cut { section: :crown, length: 5 }) + "\r{right.repeat(3)}{".".repeat(9)}\r"
  (app, screen) = typed(keys)
  expect app.hold == Cut { section: :crown, length: 20, tilt: -45 } and app.work.steps.size == 1
  expect screen.contains("Cut no more here.") and not screen.contains(steep_warning)
  expect screen.contains(steep_notice)
}

fn house_pixie() -> Aim { :from_file("House pixie", lesson.parse(pixie_text)) }

test "a file's target is judged and suggested as a built-in style is" {
  (_, screen) = typed("", house_pixie())
  expect screen.contains("Target: House pixie") and screen.count("✓") == 5
  for verdict in ["Nape +11.6 cm", "Back +15.7 cm", "Left side +17.6 cm"] {
    expect screen.contains(verdict)
  }

  (app, finished) = typed("s\r".repeat(3), house_pixie())
  expect finished.count("✓") == 8 and app.work.steps == pixie
  expect typed("4\r", house_pixie()).1.contains("Fringe is overcut by 3.8 cm.")
}

test "t goes from a file's target around the built-in styles, and back even after a new head" {
  expect typed("t", house_pixie()).1.contains("Target: Blunt bob")
  expect typed("ttttt", house_pixie()).1.contains("Target: Layered crop")
  expect typed(each("tttttt", "tts\rnytttt"), house_pixie()).1 == typed("", house_pixie()).1
}

test "the board is true for any file's target" (inventing: Moves, moves: Moves) {
  expect_true_boards(invented(inventing), (80, 24), moves.map(move => move.keys))
}

test "following the suggestions matches any file's target, and never overcuts" (inventing: Moves) {
  var app = App.new(invented(inventing)), session = ui.Session.new((80, 24))

  // Each of the trainer's steps may be followed by a mirror image that isn't one of them.
  for _ in 0..2 * goal_of(app.aim).steps.size {
    session.send_keys("s")
    if render(edit session, edit app).contains("Suggested:") { session.send_keys("\r") }
    expect not render(edit session, edit app).contains("OVERCUT")
  }

  expect render(edit session, edit app).count("✓") == 8
}

test "with no target, nothing is judged, and only mirror images are suggested, after any keys" (
  moves: Moves,
) {
  var app = App.new(:no_target), session = ui.Session.new((80, 24))
  for keys in [pixie_keys] + moves.filter(move => move is not :next_style).map(move => move.keys) {
    session.send_keys(keys)
    frame = draw(edit session, edit app)
    for judgment in ["✓", "×", " cm  ", "vercut", "OVERCUT", "Careful", "more", "match"] {
      expect not frame.text().contains(judgment)
    }

    expected = expected_mirror(app).map(image => "Suggested: {described(image)} (mirror)") else ""
    expect suggested_row(frame.text()) == expected and frame.text().contains("s suggested cut")
    expect frame.text().contains(missed_warning) == plane.leaves_hair_beyond(app.hold)

    // That row is all that's green.
    runs = frame.runs().flat_map(row => row.filter(run => not run.text.is_blank()))
    expect runs.all(run => run.style.color is not :red)
    expect runs.filter(run => run.style.color is :green).map(run => run.text).join("").trim()
      == expected
  }
}

test "with no target, the third picture is my hair from the other view" {
  (keys, camera, title) = each(
    ("", cut.Camera.left, "No target: side view"),
    ("7", cut.Camera.right, "No target: side view"),
    ("v", cut.Camera.back, "No target: back view"),
    ("4", cut.Camera.back, "No target: back view"),
  )
  var app = App.new(:no_target), session = ui.Session.new((80, 24))
  session.send_keys(pixie_keys + keys)
  frame = draw(edit session, edit app)
  third = panels(frame)[2]
  expect app.work.steps == pixie and frame.text().contains(title)
  expect third == glyphs(diagram.fallen(app.work.hair, none, camera, third[0].size, third.size))
}

test "with no target, cuts are still refused, and s does nothing on a new head" {
  (app, screen) = typed(steep_hold + "s\r", :no_target)
  expect screen.contains(steep_warning) and screen.contains(steep_notice)
  expect app.work.steps.is_empty()
  expect typed("v{up}", :no_target).1.contains(unseen_warning)
}

test "t goes from no target around the built-in styles, and back" {
  expect typed("{page_up}\rt", :no_target).1.contains("Nape OVERCUT")
  expect typed("t", :no_target).1.contains("Target: Blunt bob")
  expect typed("{page_up}\rtttttt", :no_target).1 == typed("{page_up}\r", :no_target).1
}

const unsaved = FileStatus { name: "mine.txt", save_failure: "the disk is full" }

test "? is listed, and shows every color and mark, even beside a failed save" {
  expect screen_after("").contains("? help")

  var app = App.new(:built_in(:bob)), session = ui.Session.new((80, 24))
  session.send_keys("?")
  frame = draw(edit session, edit app, unsaved)
  for ink in Ink.all {
    expect glyphs(frame).any(row => row[0] == Glyph { char: '⠶', style: ink.style })
  }

  for mark in ["×", "✓", "+3.0 cm", "OVERCUT", "1 to 8", "yellow", "Any key", "NOT SAVED"] {
    expect frame.text().contains(mark)
  }

  expect not frame.text().contains("…")
}

test "the next key only closes the help" {
  var app = App.new(:built_in(:bob)), session = ui.Session.new((80, 24))
  session.send_keys("?" + each("\r", "q", "?", "c", "n", "x", "\t", escape, up))
  expect render(edit session, edit app) == screen_after("") and not session.has_quit()
  expect app_after("?x\r").work.steps.size == 1
}

test "a small terminal shows only a request, ignores keys, and comes back as it was" {
  var app = App.new(:built_in(:bob)), session = ui.Session.new((80, 24))
  session.send_keys(each("", "\r\r", "\rn", "?", "s\rs\rc{page_down}"))
  before = render(edit session, edit app, unsaved)

  session.resize(each((79, 24), (80, 23)))
  session.send_keys("2\ryutc?{up}{page_down}")
  expect render(edit session, edit app, unsaved).trim() == "Make the terminal at least 80 by 24."
  session.resize((80, 24))
  expect render(edit session, edit app, unsaved) == before and not session.has_quit()
}

test "a terminal that starts small ignores all but q" {
  var app = App.new(:built_in(:bob)), session = ui.Session.new((20, 5))
  session.send_keys("\rq")
  screen = render(edit session, edit app)
  expect session.has_quit() and app.work.steps.is_empty()
  expect screen.words().list().join(" ") == "Make the terminal at least 80 by 24."
}

test "the suggestions go from side to side" {
  (app, screen) = typed("s\r".repeat(4), :built_in(:a_line))
  expect described(app.work.steps[3]) == "Left side, side view: lift 0°, line at 15.5 cm, tilt +20°"
  expect suggested_row(screen)
    == "Suggested: Right side, side view: lift 0°, line at 15.5 cm, tilt -20° (mirror)"

  (done, finished) = typed("s\r".repeat(8), :built_in(:a_line))
  expect finished.count("✓") == 8
  expect pupil.cuts_on(done.card().join("\n")).map(step => step.section)
    == [:nape, :back, :crown, :left_side, :right_side, :left_top, :right_top, :fringe]
}

const bobs_first_row = "Suggested: Nape, back view: lift 0°, line at 8.0 cm, tilt 0°"

test "my own cut is mirrored, and nothing is cut until Enter" {
  keys = keys_to_hold(Cut { section: :right_top, length: 240, tilt: 10 }) + "\r"
  image = "Left top, side view: lift 0°, line at 24.0 cm, tilt -10°"
  expect suggested_row(screen_after(keys)) == "Suggested: {image} (mirror)"

  (app, held) = typed(keys + "s")
  expect held.contains("Holding:   {image}") and held.contains("Left top  +5.8 cm")
  expect app.work.steps.size == 1 and app.work.hair == app_after(keys).work.hair

  made = screen_after(keys + "s\r")
  expect made.contains("Left top  +3.4 cm") and made.contains("Right top  +3.4 cm")
  expect suggested_row(made) == bobs_first_row
}

test "a section that's already done isn't cut to match the other" {
  screen = screen_after(keys_to_hold(Cut { section: :right_side, length: 160 }) + "\r5{left}\r")
  expect screen.contains("Left side ✓") and screen.contains("Right side ✓")
  expect suggested_row(screen) == bobs_first_row
}

test "the longest suggestion fits" {
  cut = Cut { section: :left_side, view: :back, lift: 135, length: 140, tilt: -10 }
  expect suggested_row(typed(keys_to_hold(cut) + "\r", :built_in(:crop)).1)
    == "Suggested: Right side, back view: lift 135°, line at 14.0 cm, tilt +10° (mirror)"
}

test "an overcut isn't suggested for the other side, until the target is one that it suits" {
  expect suggested_row(screen_after("5\r")) == bobs_first_row
  expect suggested_row(screen_after("5\rtttt"))
    == "Suggested: Right side, side view: lift 0°, line at 10.0 cm, tilt 0° (mirror)"
}

test "the board is true after any move from a mirror image" {
  own_cut = keys_to_hold(Cut { section: :right_top, length: 240, tilt: 10 }) + "\r"
  expect_true_boards(:built_in(:bob), (80, 24), [own_cut, each(Move.all).keys, "s\r", "u"])
}

test "with no target, the row is empty and s does nothing unless a mirror image takes hair off" {
  // The second cut on the sides is at 12.0 cm, and the nape's is tilted +25°.
  sides = "7\r5{right.repeat(4)}\r"
  nape = "1v{left.repeat(4)},,,,,\r"
  (keys, steps) = each((sides, 2), (sides + nape, 3))
  (app, screen) = typed(keys, :no_target)
  expect app.work.steps.size == steps and suggested_row(screen) == ""
  expect typed(keys + "s", :no_target).1 == screen
}

const missed_row = Cut { section: :fringe, length: 30 }

test "the board warns of a line that misses a row, and still makes the cut" {
  (cut, is_warned) = each(
    (missed_row, true),
    (Cut { ..missed_row, length: 35 }, true),
    (Cut { ..missed_row, length: 40 }, false),
    (Cut { ..missed_row, lift: 90 }, false),
    (Cut { section: :nape, view: :back, length: 15 }, true),
    (Cut { section: :nape, view: :back, length: 20 }, false),
  )
  expect typed(keys_to_hold(cut), :no_target).1.contains(missed_warning) == is_warned
  expect typed(keys_to_hold(cut) + "\r", :no_target).0.work.steps == [cut]
}

test "any hold is warned of just if it misses hair, however short the hair is now" (
  cut: Cut,
  is_made: Bool,
) {
  (app, screen) = typed(keys_to_hold(cut) + if is_made { "\r" } else { "" }, :no_target)
  expect screen.contains(missed_warning) == plane.leaves_hair_beyond(app.hold)
}

test "the board is true after any move from a line that misses a row" {
  short_fringe = Aim.from_file("Short", lesson.parse(lesson.text([missed_row])))
  expect_true_boards(short_fringe, (80, 24), ["s", each(Move.all).keys])
}

test "the card has the whole warning directly below the step's tilt" {
  rows = typed(keys_to_hold(missed_row) + "\rc", :no_target).1.lines().map(row => "{row}")
  tilt = rows.find_where(row => row.contains("square to the hair.")) else panic("there's no tilt")
  expect rows[tilt + 1].contains(missed_warning)
}

test "an overcut comes before a missed row on the board, and after it on the card" {
  screen = screen_after(keys_to_hold(missed_row))
  expect screen.contains("Careful: this cut would leave hair 6.5 cm shorter than the target.")
  expect not screen.contains(missed_warning)

  card = app_after(keys_to_hold(missed_row) + "\r").card().join("\n")
  (_, some(below)) = card.cut_text(missed_warning) else panic("the card doesn't warn")
  expect below.contains("× Don't copy this: it overcuts by 6.5 cm.")
}
