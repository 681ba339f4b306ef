// The line cuts at every depth, so it's a plane. This works that out in three dimensions from the
// rules in NOTES.md, without the cameras or `Cut.line`.
import vectors { vec3 }
import ./cut { Cut }
import ./drape { Path }
import ./hair { Hair }
import ./head { Point, roots }

pub data Blade { through: Point, normal: Point }

pub fn blade(cut: Cut) -> Blade? {
  rightward: Point = match (cut.view, cut.section) {
    (:back, _) => vec3(0.0, -1.0, 0.0)
    (:side, :right_side | :right_top) => vec3(1.0, 0.0, 0.0)
    (:side, _) => vec3(-1.0, 0.0, 0.0)
  }

  // Lifted hair is cut only in the view that shows the lift.
  is_front_or_back = cut.section is :nape | :back | :crown | :fringe
  if 0 < cut.lift < 180 and is_front_or_back == (cut.view is :back) { return none }

  pull = drape.pull(cut.section, cut.lift)
  angle = pull.z.atan2(pull.dot(rightward)) + F64(cut.tilt).to_radians()
  Blade {
    through: Path.new(cut.section.measured_from(), pull).at(F64(cut.length)),
    normal: rightward * angle.cos() + vec3(0.0, 0.0, angle.sin()),
  }
}

fn Blade.is_beyond(self, point: Point) -> Bool { @normal.dot(point - @through) >= 0.0 }

// Whether a blade misses the stated length of the measured strand. A strand bends only one way, so
// it can't cross a plane more than twice, and three points settle where it first does.
pub fn is_too_steep(cut: Cut, plane: Blade) -> Bool {
  path = Path.new(cut.section.measured_from(), drape.pull(cut.section, cut.lift))
  before = plane.is_beyond(path.at(max(F64(cut.length) - 0.5, 0.0)))
  after = plane.is_beyond(path.at(F64(cut.length) + 0.5))
  before != plane.is_beyond(cut.section.measured_from()) or before == after
}

// Whether a cut that's allowed leaves a strand of a new head whole, across the blade from the
// measured strand's root.
pub fn leaves_hair_beyond(cut: Cut) -> Bool {
  plane = blade(cut) else return false
  if is_too_steep(cut, plane) { return false }
  measured_side = plane.is_beyond(cut.section.measured_from())
  var beyond = List<Size>()
  for strand, root in roots {
    if root.section == cut.section and plane.is_beyond(root.at) != measured_side {
      beyond.push(strand)
    }
  }

  if beyond.is_empty() { return false }
  (before, after) = (Hair.uncut(), Hair.uncut().after(cut))
  beyond.any(strand => after.lengths[strand] == before.lengths[strand])
}
