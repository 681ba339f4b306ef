// A Session runs the view with no terminal.
import ./cut { Cut }
import ./hair { Hair }
import ./hairstyle { Hairstyle }

const up = "\x1b[A"
const down = "\x1b[B"
const right = "\x1b[C"
const left = "\x1b[D"
const page_up = "\x1b[5~"
const page_down = "\x1b[6~"
const shift_tab = "\x1b[Z"

fn render(edit session: ui.Session, edit app: App) -> Text {
  session.render((edit provider) => with ui.View = edit provider { show(edit app) }).text()
}

// The state and the screen after these keys are typed on a standard terminal.
fn typed(keys: Str) -> (App, Text) {
  var app = App.new(:bob), session = ui.Session.new((80, 24))
  session.send_keys(keys)
  screen = render(edit session, edit app)
  (app, screen)
}

fn app_after(keys: Str) -> App { typed(keys).0 }
fn screen_after(keys: Str) -> Text { typed(keys).1 }

test "the board opens with the nape hanging, and all of it fits" {
  screen = screen_after("")
  expect screen.contains("Nape, side view: lift 0°, line at 10.0 cm, tilt 0°")
  expect screen.contains("8 Right top")
    and screen.contains("Enter cut")
    and screen.contains("q quit and print")
  expect not screen.contains("…")
}

test "the keys choose a section, lift it and place the line" {
  hold = app_after("5v{up}{up}{up}{down}{left}{left}{right}{page_up},,,.").hold
  expect hold == Cut { section: :left_side, view: :back, lift: 30, length: 65, tilt: 10 }
}

test "Tab goes around the sections" {
  expect app_after("\t\t").hold.section == :crown
  expect app_after(shift_tab).hold.section == :right_top
  expect app_after("8\t").hold.section == :nape
}

test "the lift and the line stop at the ends of their ranges" {
  expect app_after(up.repeat(14) + page_down.repeat(9) + ",".repeat(17)).hold
    == Cut { section: :nape, lift: 180, length: 320, tilt: 75 }
  expect app_after(down + page_up.repeat(5) + ".".repeat(17)).hold
    == Cut { section: :nape, lift: 0, length: 5, tilt: -75 }
}

test "only Enter changes the hair" {
  keys = "2{up.repeat(6)}{page_up}"
  expect app_after(keys + down.repeat(6) + "v3,").work.hair == Hair.uncut()
  expect app_after(keys + "\r").work.hair
    == Hair.uncut().after(Cut { section: :back, lift: 90, length: 70 })
}

test "a cut that misses says so until the next key" {
  expect not screen_after("\r").contains("missed")
  expect screen_after("\r\r").contains("The scissors missed")
  expect not screen_after("\r\r{up}").contains("missed")
}

test "the fringe is only cut from the side" {
  expect app_after("v4").hold.view == :side
  expect app_after("4v").hold.view == :side and screen_after("4v").contains("can't be seen")
}

test "hair that points at the viewer asks for the other view" {
  expect screen_after("5" + up.repeat(6)).contains("points straight at you")
  expect not screen_after("5v" + up.repeat(6)).contains("points straight at you")
}

test "each section shows how it compares with the target" {
  expect screen_after("").contains("1 Nape +5.8 cm")
  expect screen_after(left.repeat(4) + "\r").contains("1 Nape ✓")
  screen = screen_after(left.repeat(5) + "\r")
  expect screen.contains("1 Nape OVERCUT") and screen.count("OVERCUT") == 1 and screen.contains("×")
}

test "t changes the target, and the same hair is judged again" {
  expect screen_after("").contains("Target: Blunt bob")
  screen = screen_after(left.repeat(5) + "\rtttt")
  expect screen.contains("Target: Layered crop") and not screen.contains("OVERCUT")
  expect app_after("ttttt").style == :bob
}

test "s holds the suggested cut, and doesn't make it" {
  (app, screen) = typed("s")
  expect screen.contains("Suggested: Nape, back view: lift 0°, line at 8.0 cm")
  expect screen.contains("Holding:   Nape, back view: lift 0°, line at 8.0 cm")
  expect app.work.hair == Hair.uncut()
}

test "the suggestions lead to each style" {
  style = each(Hairstyle.all)
  (app, screen) = typed("t".repeat(Int(style)) + "s\r".repeat(style.steps().size))
  expect app.work.hair == app.target.goal.hair
  expect screen.count("✓") == 8 and screen.contains("Every section matches")
}

test "each of a trainer's steps can be set by hand" {
  for step in each(Hairstyle.all).steps() {
    keys = "{step.section.digit()}"
      + (if step.view is :back { "v" } else { "" })
      + up.repeat(step.lift / 15)
      + (if step.length < 100 { left } else { right }).repeat((step.length - 100).abs() / 5)
      + (if step.tilt < 0 { "." } else { "," }).repeat(step.tilt.abs() / 5)
    expect app_after(keys).hold == step
  }
}

test "there's a warning before an overcut, and no suggestion there after it" {
  expect not screen_after(left.repeat(4)).contains("Careful")
  expect screen_after(left.repeat(5)).contains("this cut would leave hair 0.5 cm shorter")

  // This leaves one side of the nape too short, and the other too long.
  overcut = "v,,,,\r"
  expect screen_after(overcut).contains("Cut no more here.")
  expect screen_after(overcut).contains("Suggested: Back")
  expect screen_after(overcut + "s\r".repeat(7)).contains("Nothing more to cut")
}

test "u takes back an overcut, and holds that cut again" {
  (app, screen) = typed("s\rs{left}\r5u")
  expect app.work.hair == app_after("s\r").work.hair and not screen.contains("OVERCUT")
  expect app.hold == Cut { section: :back, view: :back, length: 130 }
  expect screen_after("u").contains("no cut to undo")
}

test "a new head needs a yes, and keeps the target" {
  expect screen_after("ts\rn").contains("Start again on a new head?")
  expect app_after("ts\rn\ru{each("n", "\x1b")}").work.steps.size == 1
  app = app_after("ts\rny")
  expect app.work.hair == Hair.uncut() and app.work.steps.is_empty()
  expect app.style == :a_line and app.screen == :board
}

test "c shows the card, which scrolls, and leaves out a cut that was undone" {
  keys = "s\rs\rs\ruc"
  screen = screen_after(keys)
  expect screen.contains("TEACHING CARD: Blunt bob, 2 steps") and screen.contains("STEP 2: Back")
  expect screen_after(keys + page_down.repeat(3)).contains("Nape        matches")
  expect screen_after(keys + each("c", "\x1b")).contains("Holding:")
}

test "keys on the card don't reach the hair" { expect app_after("sc\r").work.steps.is_empty() }

type Choices = List<u8> where it.size <= 40

test "no keys break the board at any size, and only undo or a new head brings hair back" (
  choices: Choices,
  columns: u8,
  rows: u8,
) {
  var app = App.new(:crop), session = ui.Session.new((Int(columns), Int(rows) / 4))
  _ = render(edit session, edit app)
  for choice in choices {
    before = copy app.work.hair.lengths
    events = session.active_events()
    event = events[choice % events.size]
    session.send_event(event)
    _ = render(edit session, edit app)
    if session.has_quit() { return }
    if event is :key(:char('u' | 'y'), _) { continue }
    for strand, length in app.work.hair.lengths { expect length <= before[strand] }
    expect event is :key(:enter, _) or app.work.hair.lengths == before
  }
}

test "v turns the head back again, and Shift moves the line further" {
  expect app_after("vv").hold.view == :side
  expect app_after("\x1b[1;2C").hold.length == 130 and app_after("\x1b[1;2D").hold.length == 70
}
