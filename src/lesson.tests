import ./hairstyle { Hairstyle }
import ./holds { for_every_hold }
import ./practice { edited_pixie_text, pixie, pixie_text }

test "a file has one step on each line, worded as on the board" {
  expect text(pixie) == pixie_text and parse(pixie_text).haircut.steps == pixie
  expect text([]) == "" and parse(each("", "\n", " \t\r\n\n")).haircut.steps.is_empty()
}

test "a file may have been edited by hand" {
  edited = each(edited_pixie_text, "\u{feff}{pixie_text}", pixie_text.replace("\n", " \n\n\t"))
  expect parse(edited).haircut.steps == pixie
}

// What's wrong with a fifth line, below the pixie's three and a blank one.
fn problem_with(line: Str) -> Problem? {
  _ = parse("{pixie_text}\n{line}\n") catch bad {
    expect bad.number == 5
    return bad.problem
  }

  none
}

test problem_with {
  "Crown, side view: lift 45°, line at 6.5 cm, tilt 0°"       => none
  "Crown, side view: lift 0°, line at 16.0 cm, tilt -75°"     => :too_steep
  "Crown, back view: lift 45°, line at 6.5 cm, tilt 0°"       => :unseen_lift
  "Fringe, back view: lift 0°, line at 9.5 cm, tilt 0°"       => :hidden_fringe
  "Crown, side view: lift 50°, line at 6.5 cm, tilt 0°"       => :bad_lift
  "Crown, side view: lift 45°, line at 6.3 cm, tilt 0°"       => :bad_length
  "Back, side view: lift 90°, line at 8.0 cm, tilt 0°"        => :no_hair_cut
  "Back, side view: lift 90°, line at 6.0 cm, tilt 0°"        => :no_hair_cut
  "Temple, side view"                                         => :not_a_step
  "Temple, side view: lift 45°, line at 6.5 cm, tilt 0°"      => :unknown_section
  "Crown, top view: lift 45°, line at 6.5 cm, tilt 0°"        => :unknown_view
  "Crown, side view: lift 45°, line at 6.5 mm, tilt 0°"       => :not_a_step
  "Crown, side view: lift 45°, line at 6.5 cm, tilt 0° or 5°" => :more_after_tilt
}

test "a number that the keys can't reach is rejected, and never rounded" {
  huge = "9".repeat(30)
  for lift in ["-15", "195", "45.0", "45°", "", huge] {
    expect problem_with("Crown, side view: lift {lift}°, line at 6.5 cm, tilt 0°") == :bad_lift
  }

  for length in ["0.0", "32.5", "-0.5", "6.55", "6.05", "6.-5", "65", ".5", "6.", "{huge}.0"] {
    expect problem_with("Crown, side view: lift 0°, line at {length} cm, tilt 0°") == :bad_length
  }

  for tilt in ["80", "-80", "3", "-3", "+-5", "", "15.0", "15,5", "150", "−15", huge] {
    expect problem_with("Crown, side view: lift 0°, line at 6.5 cm, tilt {tilt}°") == :bad_tilt
  }
}

// A line with this character is reported as not being UTF-8.
type ValidText = Text where not it.contains("\u{fffd}")

test "whatever follows a tilt, the tilt is blamed just if the keys can't reach it" (
  degrees: i8,
  has_plus: Bool,
  has_degree_sign: Bool,
  more: ValidText,
) {
  plus = if has_plus and degrees >= 0 { "+" } else { "" }
  unit = if has_degree_sign { "°" } else { "" }
  step = "Crown, side view: lift 90°, line at 6.5 cm, tilt {plus}{degrees}{unit}"
  is_good = -75 <= degrees <= 75 and degrees % 5 == 0
  expected = if is_good { "there's more after the tilt" } else { "this tilt can't be held" }
  for gap in [" (", "\u{a0}", "\u{200b}", "\rN", "\tx", ". x", ", x", "°°", "x"] {
    expect problem_with("{step}{gap}{more}")?.reason.starts_with(expected) == true
  }
}

test "the first bad line is the one that's reported, whatever is wrong further down" {
  misses = "Nape, side view: lift 0°, line at 32.0 cm, tilt 0°"
  expect parse(concat(["\r\n{misses}\r\nTemple\r\n", [u8(0xb0)]])) fails BadLine {
    number: 2,
    problem: :no_hair_cut,
  }

  expect parse(concat([pixie_text, "Crown, side view: lift 0", [u8(0xb0)]])) fails BadLine {
    number: 4,
    problem: :not_utf8,
  }
}

test "every hold that the keys can reach is read back from its words" {
  for_every_hold(step => {
    if step.section is :fringe and step.view is :back { return }
    expect parse_step(words.summary(step)) == step
  })
}

test "each built-in style could be kept in a file" {
  steps = each(Hairstyle.all).steps()
  expect parse(text(steps)).haircut.steps == steps
}

test "a slip of one byte is rejected at its own line, or leaves three steps that can be held" {
  byte = each("057-+. \n\x00".bytes + [0xff])
  for at in 0..pixie_text.size - 1 {
    var damaged = copy pixie_text.bytes
    damaged[at] = byte
    steps = parse(damaged).haircut.steps catch bad {
      line = pixie_text.bytes[..at].count(before => before == '\n') + 1
      expect bad.number == line or byte == '\n' and bad.number == line + 1
      continue
    }

    expect steps.size == 3
    expect steps.all(step => step.lift % 15 == 0 and step.length % 5 == 0 and step.tilt % 5 == 0)
  }
}
