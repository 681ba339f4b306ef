// A trainee's attempt at the blunt bob, which has some of everything that a picture can show.
import ./cut { Cut }
import ./head { Section }

pub const attempt: List<Cut> = [
  // A millimeter too short.
  Cut { section: :nape, view: :back, length: 79 },
  // Too short at one end, and too long at the other.
  Cut { section: :left_side, length: 160, tilt: 20 },
  // Just within the allowance.
  Cut { section: :right_side, length: 159 },
  // Layers that are far too short, in two cuts.
  Cut { section: :back, lift: 90, length: 90 },
  Cut { section: :back, lift: 135, length: 70, tilt: -45 },
  // Still too long.
  Cut { section: :right_top, view: :back, lift: 15, length: 240, tilt: -10 },
]

pub type FewCuts = List<Cut> where it.size <= 6

// A square cut, in the view that shows the lift.
pub fn lifted(section: Section, lift: Int, length: Int) -> Cut {
  view = if section is :nape | :back | :crown | :fringe { cut.View.side } else { cut.View.back }
  Cut { section, view, lift, length }
}
