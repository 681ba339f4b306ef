// What the board has to show for any hair and hold, worked out apart from src/view.stet. Keep it
// apart from the code that it checks.
import extra/term_ui as ui
import extra/tui
import ./aim { Aim }
import ./app { App }
import ./cut { Cut }
import ./diagram
import ./drawing { glyphs }
import ./haircut { Haircut }
import ./head { Section }
import ./plane
import ./ruler
import ./typing { draw, panels, suggested_row }

pub const unseen_warning = "This lift can't be seen from here. Press v to turn the head."
pub const steep_warning = "This line is too steep to cut at this length. Tilt it less."
pub const missed_warning = "The line misses some hair that grows beyond it."

// Types each of these in turn, and checks the whole board after each.
pub fn expect_true_boards(aim: Aim, size: (Int, Int), moves: [Text]) {
  var app = App.new(aim), session = ui.Session.new(size)
  for keys in moves {
    session.send_keys(keys)
    frame = draw(edit session, edit app)
    expect_pictures(frame, app)
    expect_words(frame, app)
  }
}

pub fn goal_of(aim: Aim) -> Haircut { Haircut.new(aim.steps() else panic("there's no target")) }

fn expect_pictures(frame: tui.Frame, app: App) {
  (hair, hold, goal) = (app.work.hair, app.hold, goal_of(app.aim).hair)
  [held, falling, third] = panels(frame) else panic("there aren't three pictures")
  expect frame.text().contains("Target: {app.aim.title()}")
  expect held == glyphs(diagram.held(hair, app.target, hold, held[0].size, held.size))
  expect falling
    == glyphs(diagram.fallen(hair, app.target, hold.camera(), falling[0].size, falling.size, hold))
  expect third == glyphs(diagram.fallen(goal, app.target, hold.camera(), third[0].size, third.size))
}

// The verdicts are worked out here from the strands, and not by `judge`.
fn expect_words(frame: tui.Frame, app: App) {
  screen = frame.text().words().list().join(" ")
  goal = goal_of(app.aim).hair
  var unfinished = List<Section>(), overcut = List<Section>()
  for section in Section.all {
    errors = ruler.measure(app.work.hair, goal, section)
    verdict = if errors.is_overcut() {
      overcut.push(section)
      "OVERCUT"
    } else if errors.is_unfinished() {
      unfinished.push(section)
      "+{in_centimeters(errors.most)}"
    } else {
      "✓"
    }

    expect screen.contains("{Int(section) + 1} {section.title} {verdict} ")
  }

  section = app.hold.section
  highlighted = frame.runs().flat_map(runs => runs.filter(run => run.style.reverse))
  expect highlighted.map(run => run.text) == ["{Int(section) + 1} {section.title}"]
  expect screen.contains("Holding: {described(app.hold)}")

  expect screen.contains("Every section matches") == (unfinished.is_empty() and overcut.is_empty())
  expect screen.contains("Suggested:") == not unfinished.is_empty()
  if expected_mirror(app) is some(image) {
    expect suggested_row(frame.text()) == "Suggested: {described(image)} (mirror)"
  } else if app.target?.trainers_next_step(app.work.hair) is some(step) {
    expect suggested_row(frame.text()) == "Suggested: {described(step)}"
    expect unfinished.has(step.section)
  }

  // The warning depends only on the hair and the hold, whatever else the board has to say.
  expect screen.contains(app.notice)
  expect screen.contains(unseen_warning) == (app.hold.line() is none and not overcut.has(section))
  expect screen.contains(steep_warning)
    == (app.hold.refusal() == :too_steep and not overcut.has(section))
  least = ruler.measure(app.work.hair.after(app.hold), goal, section).least
  expect screen.contains("Cut no more here.") == overcut.has(section)
  expect screen.contains("Careful") == (least < 0 and not overcut.has(section))
  expect screen.contains(missed_warning) == (least >= 0 and plane.leaves_hair_beyond(app.hold))
  if least < 0 and not overcut.has(section) {
    expect screen.contains("leave hair {in_centimeters(-least)} shorter")
  }
}

// This goes by the sections' names and the strands, and not by `mirror` or `judge`.
pub fn expected_mirror(app: App) -> Cut? {
  last = try app.work.steps.last()
  (side, some(part)) = last.section.title.cut(' ') else return none
  title = "{if side == "Left" { "Right" } else { "Left" }} {part}"
  section = Section.all.first_where(other => other.title == title) else panic("no {title}")
  image = Cut { ..last, section, tilt: -last.tilt }
  (before, after) = (app.work.hair, app.work.hair.after(image))
  if after == before { return none }
  if app.aim is :no_target { return image }
  goal = goal_of(app.aim).hair
  (was, would_be) = (ruler.measure(before, goal, section), ruler.measure(after, goal, section))
  if was.is_unfinished() and not would_be.is_overcut() { image } else { none }
}

pub fn described(cut: Cut) -> Text {
  tilt = if cut.tilt > 0 { "+{cut.tilt}" } else { "{cut.tilt}" }
  "{cut.section.title}, {cut.view.name} view: lift {cut.lift}°, line at {in_centimeters(cut.length)}, tilt {tilt}°"
}

fn in_centimeters(millimeters: Int) -> Text { "{(F64(millimeters) / 10.0).to_fixed(1)} cm" }
