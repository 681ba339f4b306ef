// The board as a whole, the card, the help, and a terminal that's too small.
import extra/term_ui as ui
import server/scenarios { read_file }
import ../app { App }
import ../drawing { Glyph, glyphs }
import ../hairstyle { Hairstyle }
import ../keyboard { ctrl_c, escape, left, page_down, up }
import ../lesson_file { FileStatus }
import ../machine { exit_code_after, nape_line, on_empty_disk, open_board, press }
import ../sketch { Ink }
import ../true_board { expect_true_boards }
import ../typing { Moves, app_after, draw, render, screen_after }

const unsaved = FileStatus { name: "mine.txt", save_failure: "the disk is full" }

type Choices = List<u8> where it.size <= 40

// The board

test "the board opens with the nape hanging, and all of it fits" {
  screen = screen_after("")
  expect screen.contains("Nape, side view: lift 0°, line at 10.0 cm, tilt 0°")
  expect screen.contains("8 Right top")
    and screen.contains("Enter cut")
    and screen.contains("q quit and print")
  expect not screen.contains("…")
}

test "the board is true at each step of a lesson with one section overcut" {
  (style, mistake) = (each(Hairstyle.bob, Hairstyle.crop), each(0..8))
  var moves: List<Text> = [""]
  for at in 0..8 {
    moves.extend(if at == mistake { ["s{left}", "\r"] } else { ["s", "\r"] })
  }

  expect_true_boards(:built_in(style), (80, 24), moves + ["s", "u", "t"])
}

test "the board is true after any keys" (style: Hairstyle, is_large: Bool, moves: Moves) {
  size = if is_large { (131, 41) } else { (80, 24) }
  expect_true_boards(:built_in(style), size, moves.map(move => move.keys))
}

test "no keys break the board at any size, and only undo or a new head brings hair back" (
  choices: Choices,
  columns: u8,
  rows: u8,
  has_room: Bool,
) {
  // Small numbers are drawn most often, and at those sizes keys don't reach the board.
  (width, height) = (Int(columns), Int(rows) / 4)
  size = if has_room { (80 + width, 24 + height) } else { (width, height) }
  var app = App.new(:built_in(:crop)), session = ui.Session.new(size)
  _ = render(edit session, edit app)
  for choice in choices {
    before = copy app.work.hair.lengths
    events = session.active_events()
    event = events[choice % events.size]
    session.send_event(event)
    _ = render(edit session, edit app)
    if session.has_quit() { return }
    if event is :key(:char('u' | 'y'), _) { continue }
    for strand, length in app.work.hair.lengths { expect length <= before[strand] }
    expect event is :key(:enter, _) or app.work.hair.lengths == before
  }
}

// The card and the help

test "c shows the card, which scrolls, and leaves out a cut that was undone" {
  keys = "s\rs\rs\ruc"
  screen = screen_after(keys)
  expect screen.contains("TEACHING CARD: Blunt bob, 2 steps") and screen.contains("STEP 2: Back")
  expect screen_after(keys + page_down.repeat(3)).contains("Nape        matches")
  expect screen_after(keys + each("c", escape)).contains("Holding:")
}

test "keys on the card don't reach the hair" { expect app_after("sc\r").work.steps.is_empty() }

test "? is listed, and shows every color and mark, even beside a failed save" {
  expect screen_after("").contains("? help")

  var app = App.new(:built_in(:bob)), session = ui.Session.new((80, 24))
  session.send_keys("?")
  frame = draw(edit session, edit app, unsaved)
  for ink in Ink.all {
    expect glyphs(frame).any(row => row[0] == Glyph { char: '⠶', style: ink.style })
  }

  for mark in ["×", "✓", "+3.0 cm", "OVERCUT", "1 to 8", "yellow", "Any key", "NOT SAVED"] {
    expect frame.text().contains(mark)
  }

  expect not frame.text().contains("…")
}

test "the next key only closes the help" {
  var app = App.new(:built_in(:bob)), session = ui.Session.new((80, 24))
  session.send_keys("?" + each("\r", "q", "?", "c", "n", "x", "\t", escape, up))
  expect render(edit session, edit app) == screen_after("") and not session.has_quit()
  expect app_after("?x\r").work.steps.size == 1
}

// A small terminal

test "a small terminal shows only a request, ignores keys, and comes back as it was" {
  var app = App.new(:built_in(:bob)), session = ui.Session.new((80, 24))
  session.send_keys(each("", "\r\r", "\rn", "?", "s\rs\rc{page_down}"))
  before = render(edit session, edit app, unsaved)

  session.resize(each((79, 24), (80, 23)))
  session.send_keys("2\ryutc?{up}{page_down}")
  expect render(edit session, edit app, unsaved).trim() == "Make the terminal at least 80 by 24."
  session.resize((80, 24))
  expect render(edit session, edit app, unsaved) == before and not session.has_quit()
}

test "a terminal that starts small ignores all but q" {
  var app = App.new(:built_in(:bob)), session = ui.Session.new((20, 5))
  session.send_keys("\rq")
  screen = render(edit session, edit app)
  expect session.has_quit() and app.work.steps.is_empty()
  expect screen.words().list().join(" ") == "Make the terminal at least 80 by 24."
}

test "q and Ctrl-C work in a terminal that's too small" with scenarios {
  on_empty_disk(() => {
    board = open_board("--lesson mine.txt")
    press(board, "s\r", "Nape ✓")
    board.resize(79, 24)
    press(board, "", "Make the terminal at least 80 by 24.")
    (key, exit_code) = each(("q", 0), (ctrl_c, 130))
    expect exit_code_after(board, "s\r{key}") == exit_code and read_file("mine.txt") == nape_line
    expect board.stdout().contains("TEACHING CARD: Blunt bob, 1 step") == (key == "q")
  })
}
