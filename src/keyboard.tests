// What a terminal sends for the keys that aren't characters. Enter is "\r", and Tab is "\t".
import ./cut { Cut }

pub const up: Text = "\x1b[A"
pub const down: Text = "\x1b[B"
pub const right: Text = "\x1b[C"
pub const left: Text = "\x1b[D"
pub const shift_right: Text = "\x1b[1;2C"
pub const shift_left: Text = "\x1b[1;2D"
pub const page_up: Text = "\x1b[5~"
pub const page_down: Text = "\x1b[6~"
pub const shift_tab: Text = "\x1b[Z"
pub const escape: Text = "\x1b"
pub const ctrl_c: Text = "\x03"

// Crown in the side view, hanging, with the line at 16.0 cm and tilted -75°.
pub const steep_hold: Text = "3{page_down.repeat(2)}{".".repeat(15)}"

// This starts from the hold that the board opens with.
pub fn keys_to_hold(cut: Cut) -> Text {
  "{cut.section.digit()}"
    + (if cut.view is :back { "v" } else { "" })
    + up.repeat(cut.lift / 15)
    + (if cut.length < 100 { left } else { right }).repeat((cut.length - 100).abs() / 5)
    + (if cut.tilt < 0 { "." } else { "," }).repeat(cut.tilt.abs() / 5)
}
