// The styles that a trainee can aim for. Each is just the cuts that a trainer makes on a new head,
// so each can be matched exactly.
import ./cut { Cut }

pub table Hairstyle | title: Str {
  bob               | "Blunt bob"
  a_line            | "A-line bob"
  stacked           | "Stacked bob"
  long_layers       | "Long layers"
  crop              | "Layered crop"
}

// The last has none.
pub fn Hairstyle.next(self) -> Hairstyle? { Hairstyle.all.get(Int(self) + 1) }

pub fn Hairstyle.steps(self) -> List<Cut> {
  claim every step in result { step.can_be_held() }

  match self {
    :bob => bob
    :a_line => a_line
    :stacked => stacked
    :long_layers => long_layers
    :crop => crop
  }
}

// Nothing is lifted, so everything falls to one level at the jaw.
const bob: List<Cut> = [
  Cut { section: :nape, view: :back, length: 80 },
  Cut { section: :back, view: :back, length: 135 },
  Cut { section: :crown, view: :back, length: 210 },
  Cut { section: :left_side, length: 155 },
  Cut { section: :left_top, length: 210 },
  Cut { section: :right_side, length: 155 },
  Cut { section: :right_top, length: 210 },
  Cut { section: :fringe, length: 95 },
]

// One sloping line, from the nape down to the chin.
const a_line: List<Cut> = [
  Cut { section: :nape, length: 50, tilt: 20 },
  Cut { section: :back, length: 105, tilt: 20 },
  Cut { section: :crown, length: 180, tilt: 20 },
  Cut { section: :left_side, length: 155, tilt: 20 },
  Cut { section: :left_top, length: 210, tilt: 20 },
  Cut { section: :right_side, length: 155, tilt: -20 },
  Cut { section: :right_top, length: 210, tilt: -20 },
  Cut { section: :fringe, length: 95 },
]

// A low lift stacks the ends above the nape.
const stacked: List<Cut> = [
  Cut { section: :nape, lift: 45, length: 35 },
  Cut { section: :back, lift: 45, length: 65 },
  Cut { section: :crown, lift: 45, length: 140 },
  Cut { section: :left_side, view: :back, lift: 30, length: 130 },
  Cut { section: :left_top, view: :back, lift: 30, length: 185 },
  Cut { section: :right_side, view: :back, lift: 30, length: 130 },
  Cut { section: :right_top, view: :back, lift: 30, length: 185 },
  Cut { section: :fringe, lift: 30, length: 90 },
]

// The hem is cut first, to a V at the back. A high lift then adds layers without raising it.
const long_layers: List<Cut> = [
  Cut { section: :nape, view: :back, length: 135, tilt: 25 },
  Cut { section: :nape, view: :back, length: 135, tilt: -25 },
  Cut { section: :back, view: :back, length: 190, tilt: 25 },
  Cut { section: :back, view: :back, length: 190, tilt: -25 },
  Cut { section: :left_side, length: 165 },
  Cut { section: :right_side, length: 165 },
  Cut { section: :back, lift: 120, length: 135 },
  Cut { section: :crown, lift: 180, length: 140 },
  Cut { section: :left_side, view: :back, lift: 135, length: 140 },
  Cut { section: :left_top, view: :back, lift: 180, length: 140 },
  Cut { section: :right_side, view: :back, lift: 135, length: 140 },
  Cut { section: :right_top, view: :back, lift: 180, length: 140 },
  Cut { section: :fringe, lift: 45, length: 105 },
]

// Each section is held straight out from the scalp, so the lengths are nearly even.
const crop: List<Cut> = [
  Cut { section: :nape, lift: 60, length: 25 },
  Cut { section: :back, lift: 105, length: 35 },
  Cut { section: :crown, lift: 150, length: 55 },
  Cut { section: :left_side, view: :back, lift: 105, length: 35 },
  Cut { section: :left_top, view: :back, lift: 150, length: 55 },
  Cut { section: :right_side, view: :back, lift: 105, length: 35 },
  Cut { section: :right_top, view: :back, lift: 150, length: 55 },
  Cut { section: :fringe, lift: 135, length: 45 },
]
