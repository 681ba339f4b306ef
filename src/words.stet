// How lengths and cuts are put into words.
import ./cut { Cut, Tilt }

pub fn centimeters(millimeters: Size) -> Text { "{millimeters / 10}.{millimeters % 10} cm" }

pub fn tilt(degrees: Tilt) -> Text {
  if degrees == 0 { return "square to the hair" }
  "tilted {degrees.abs()}° {if degrees > 0 { "counterclockwise" } else { "clockwise" }}"
}

pub fn hold(cut: Cut) -> Text { "{cut.section.title}, {cut.view.name} view" }

pub fn setting(cut: Cut) -> Text {
  "lift {cut.lift}°, line at {centimeters(cut.length)}, {tilt(cut.tilt)}"
}

test centimeters {
  0   => "0.0 cm"
  5   => "0.5 cm"
  208 => "20.8 cm"
}

test tilt {
  0  => "square to the hair"
  15 => "tilted 15° counterclockwise"
  -5 => "tilted 5° clockwise"
}
