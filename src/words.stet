// How lengths and cuts are put into words.
import ./cut { Cut, Tilt }
import ./target { Verdict }

// This fits beside a step's diagram on the card.
pub const missed_hair = "The line misses some hair that grows beyond it."

pub fn centimeters(millimeters: Size) -> Text { "{millimeters / 10}.{millimeters % 10} cm" }

pub fn tilt(degrees: Tilt) -> Text {
  if degrees == 0 { return "square to the hair" }
  "tilted {degrees.abs()}° {if degrees > 0 { "counterclockwise" } else { "clockwise" }}"
}

// This fits on one row of the board.
pub fn summary(cut: Cut) -> Text {
  sign = if cut.tilt > 0 { "+" } else { "" }
  "{cut.section.title}, {cut.view.name} view: lift {cut.lift}°, line at {centimeters(cut.length)}, tilt {sign}{cut.tilt}°"
}

pub fn verdict(judged: Verdict) -> Text {
  match judged {
    :overcut(by) => "overcut by {centimeters(by)}"
    :too_long(by) => "too long by {centimeters(by)}"
    :matches => "matches"
  }
}

pub fn brief_verdict(judged: Verdict) -> Text {
  match judged {
    :overcut(_) => "OVERCUT"
    :too_long(by) => "+{centimeters(by)}"
    :matches => "✓"
  }
}

test centimeters {
  0   => "0.0 cm"
  5   => "0.5 cm"
  208 => "20.8 cm"
}

test summary {
  Cut { section: :nape, length: 80, tilt: -5 }                        => "Nape, side view: lift 0°, line at 8.0 cm, tilt -5°"
  Cut { section: :crown, view: :back, lift: 45, length: 5, tilt: 15 } => "Crown, back view: lift 45°, line at 0.5 cm, tilt +15°"
}
