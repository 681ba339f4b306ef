// How lengths and cuts are put into words.
import ./cut { Cut, Tilt }
import ./target { Verdict }

pub fn centimeters(millimeters: Size) -> Text { "{millimeters / 10}.{millimeters % 10} cm" }

pub fn tilt(degrees: Tilt) -> Text {
  if degrees == 0 { return "square to the hair" }
  "tilted {degrees.abs()}° {if degrees > 0 { "counterclockwise" } else { "clockwise" }}"
}

pub fn hold(cut: Cut) -> Text { "{cut.section.title}, {cut.view.name} view" }

pub fn setting(cut: Cut) -> Text {
  "lift {cut.lift}°, line at {centimeters(cut.length)}, {tilt(cut.tilt)}"
}

pub fn verdict(judged: Verdict) -> Text {
  match judged {
    :overcut(by) => "overcut by {centimeters(by)}"
    :too_long(by) => "too long by {centimeters(by)}"
    :matches => "matches"
  }
}

pub fn brief_verdict(judged: Verdict) -> Text {
  match judged {
    :overcut(_) => "OVERCUT"
    :too_long(by) => "+{centimeters(by)}"
    :matches => "✓"
  }
}

test centimeters {
  0   => "0.0 cm"
  5   => "0.5 cm"
  208 => "20.8 cm"
}

test tilt {
  0  => "square to the hair"
  15 => "tilted 15° counterclockwise"
  -5 => "tilted 5° clockwise"
}
