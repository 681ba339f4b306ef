// A haircut as the text of a file: one step on each line, worded as on the board.
import ./cut { Cut, Length, Tilt, View, length_step, lift_step, tilt_step }
import ./drape { Lift }
import ./haircut { Haircut, NotCut }
import ./head { Section }
import ./words

const digits = ascii_set("0123456789")

// Only this module makes one, so no file brings in a cut that couldn't be made by the keys.
pub type Lesson { pub readonly haircut: Haircut }
  claim @haircut.could_be_made_by_keys()

// What's wrong with a line, and how to correct it.
pub table Problem | reason: Str {
  not_utf8        | "this isn't UTF-8 text. Save the file as UTF-8."
  not_a_step      | "this isn't a step. Word it like \"Nape, side view: lift 45°, line at 3.5 cm, tilt +10°\"."
  unknown_section | "this isn't a step. Its section has to be Nape, Back, Crown, Fringe, Left side, Left top, Right side or Right top."
  unknown_view    | "this isn't a step. Its view has to be side or back."
  bad_lift        | "this lift can't be held. Use 0° to 180°, in steps of 15°."
  bad_length      | "this line can't be held. Use 0.5 to 32.0 cm, in steps of 0.5 cm, with one decimal place."
  bad_tilt        | "this tilt can't be held. Use -75° to +75°, in steps of 5°."
  more_after_tilt | "there's more after the tilt, which may be invisible. End the line there."
  hidden_fringe   | "the fringe can't be held in the back view. Use the side view."
  unseen_lift     | "this lift can't be seen from this view. Use the other view."
  too_steep       | "this line is too steep to cut at this length. Tilt it less."
  no_hair_cut     | "this step takes nothing off. Move its line toward the roots, or remove it."
}

// Lines count from 1, and include the blank ones.
pub data BadLine { number: Int, problem: Problem }

pub fn Lesson.empty() -> Lesson { Lesson { haircut: Haircut.new([]) } }

pub fn text(steps: [Cut]) -> Text { steps.map(step => words.summary(step) + "\n").join("") }

// Makes a file's cuts on a new head. It fails at the first line that the board wouldn't cut.
pub fn parse(contents: [u8]) -> Lesson {
  var haircut = Haircut.new([])
  for at, line in contents.utf8_lossy().lines() {
    if line.is_blank() { continue }
    step = parse_step(line.trim()) catch problem { fail BadLine { number: at + 1, problem } }
    haircut.add(step) catch reason {
      fail BadLine { number: at + 1, problem: problem_for(reason) }
    }
  }

  Lesson { haircut }
}

table problem_for(reason: NotCut) -> Problem {
  :refused(:unseen_lift) => :unseen_lift
  :refused(:too_steep)   => :too_steep
  :nothing_came_off      => :no_hair_cut
}

fn parse_step(line: Str) -> Cut {
  claim if succeeds { result.can_be_held() }

  // This stands for bytes that weren't UTF-8, such as the ° of an older Windows editor.
  if line.contains("\u{fffd}") { fail Problem.not_utf8 }

  (title, from_view) = split_at(line, ", ")
  (view_name, from_lift) = split_at(from_view, " view: lift ")
  (lift, from_length) = split_at(from_lift, ", line at ")
  (length, tilt) = split_at(from_length, " cm, tilt ")
  step = Cut {
    section: Section.all.first_where(section => section.title == title)
      else fail Problem.unknown_section,
    view: View.from_name(view_name) else fail Problem.unknown_view,
    lift: parse_lift(lift) else fail Problem.bad_lift,
    length: parse_length(length) else fail Problem.bad_length,
    tilt: parse_tilt(tilt) else fail why_not_a_tilt(tilt),
  }

  if not step.view.can_hold(step.section) { fail Problem.hidden_fringe }
  step
}

fn split_at(part: Str, separator: Str) -> (Str, Str) {
  (before, some(after)) = part.cut_text(separator) else fail Problem.not_a_step
  (before, after)
}

fn parse_lift(part: Str) -> Lift? {
  degrees = try part.trim_suffix("°").to_int()
  if degrees % lift_step == 0 { Lift.of(degrees) } else { none }
}

fn parse_length(part: Str) -> Length? {
  (whole, some(tenths)) = part.cut('.') else return none
  if whole.is_empty() or tenths.size != 1 { return none }
  millimeters = try "{whole}{tenths}".parse_digits(10)
  if millimeters > 0 and millimeters % length_step == 0 { Length.of(millimeters) } else { none }
}

fn parse_tilt(part: Str) -> Tilt? {
  degrees = try part.trim_suffix("°").to_int()
  if degrees % tilt_step == 0 { Tilt.of(degrees) } else { none }
}

// A tilt is good if the number that it starts with is. That includes any fraction, as in 15.5°.
fn why_not_a_tilt(part: Str) -> Problem {
  sign_size = if part.bytes is ['+' | '-', ..] { 1 } else { 0 }
  end = part.skip(sign_size, digits)
  has_fraction = part.bytes[end..] is ['.' | ',', '0'..='9', ..]
  if has_fraction or parse_tilt(part[..end]) is none { :bad_tilt } else { :more_after_tilt }
}
