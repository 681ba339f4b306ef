// Sample targets and haircuts for the other tests.
import ./cut { Cut, View }
import ./hairstyle { Hairstyle }
import ./head { Section }
import ./keyboard { left, right, up }
import ./target { Target }

pub const bob = Target.new(Hairstyle.bob.steps())

// A trainee's attempt at the blunt bob, which has some of everything that a picture can show.
pub const attempt: List<Cut> = [
  // A millimeter too short.
  Cut { section: :nape, view: :back, length: 79 },
  // Too short at one end, and too long at the other.
  Cut { section: :left_side, length: 160, tilt: 20 },
  // Just within the allowance.
  Cut { section: :right_side, length: 159 },
  // Layers that are far too short, in two cuts.
  Cut { section: :back, lift: 90, length: 90 },
  Cut { section: :back, lift: 135, length: 70, tilt: -45 },
  // Still too long.
  Cut { section: :right_top, view: :back, lift: 15, length: 240, tilt: -10 },
]

// Only these can be a haircut's steps.
pub type AllowedCut = Cut where it.refusal() is none

pub type FewCuts = List<AllowedCut> where it.size <= 6

// The view that shows how far a section is lifted.
pub fn view_of_lift(section: Section) -> View {
  if section is :nape | :back | :crown | :fringe { :side } else { :back }
}

// A trainer's own style, as its file has it and as cuts.
pub const pixie_text: Text = """
  Nape, side view: lift 45°, line at 3.5 cm, tilt +10°
  Back, side view: lift 90°, line at 6.0 cm, tilt 0°
  Left side, back view: lift 90°, line at 5.0 cm, tilt -15°

  """

pub const pixie: List<Cut> = [
  Cut { section: :nape, lift: 45, length: 35, tilt: 10 },
  Cut { section: :back, lift: 90, length: 60 },
  Cut { section: :left_side, view: :back, lift: 90, length: 50, tilt: -15 },
]

// The keys that make those cuts on a new board.
pub const pixie_keys: Text = "{up.repeat(3)}{left.repeat(13)},,\r"
  + "2{up.repeat(3)}{right.repeat(5)}..\r"
  + "5v{left.repeat(2)}...\r"

// The same file after an edit on Windows, by someone who couldn't find the ° key.
pub const edited_pixie_text: Text =
  "\r\n" + pixie_text.trim_end().replace("\n", "\r\n").replace("°", "").replace("+", "")
