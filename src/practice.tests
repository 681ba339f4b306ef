// A trainee's attempt at the blunt bob, which has some of everything that a picture can show.
import ./cut { Cut }

pub const attempt: List<Cut> = [
  // A millimeter too short.
  Cut { section: :nape, view: :back, length: 79 },
  // Too short at one end, and too long at the other.
  Cut { section: :left_side, length: 160, tilt: 20 },
  // Just within the allowance.
  Cut { section: :right_side, length: 159 },
  // Layers that are far too short, in two cuts.
  Cut { section: :back, lift: 90, length: 90 },
  Cut { section: :back, lift: 135, length: 70, tilt: -45 },
  // Still too long.
  Cut { section: :right_top, lift: 15, length: 240, tilt: -10 },
]

pub type FewCuts = List<Cut> where it.size <= 6
