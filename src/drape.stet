// Where a strand of straight hair lies when it's pulled in one direction.
//
// Hanging is just a pull toward the floor, so lifted and hanging hair share this one shape. A taut
// strand hugs the skull until it faces the way that it's pulled, and then runs straight.
import vectors { vec3 }
import ./head { Point, Section, skull_radius }

// Degrees from natural fall: 0 hangs, 90 is level and 180 is straight up.
pub type Lift = Int where 0 <= it <= 180

pub const down: Point = vec3(0.0, 0.0, -1.0)

// A path has no end. A strand covers as much of it as it's long.
pub type Path {
  root: Point,
  pull: Point,
  // The direction in which the strand sets off around the skull.
  tangent: Point,
  // How far it goes before it leaves the skull.
  pub readonly contact: F64,
}

// The direction in which a whole section is combed.
pub fn pull(section: Section, lift: Lift) -> Point {
  angle = F64(lift).to_radians()
  down * angle.cos() + section.outward() * angle.sin()
}

// `pull` has a length of 1.
pub fn Path.new(root: Point, pull: Point) -> Path {
  normal = root / skull_radius
  facing = normal.dot(pull)
  if facing >= 0.0 { return Path { root, pull, tangent: pull, contact: 0.0 } }

  tangent =
    (pull - normal * facing).normalize() else panic("no hair is pulled straight into the skull")
  Path { root, pull, tangent, contact: skull_radius * (-facing).asin() }
}

pub fn Path.hanging(root: Point) -> Path { Path.new(root, down) }

// The point that's this many millimeters along the strand.
pub fn Path.at(self, distance: F64) -> Point {
  on_skull = min(distance, @contact)
  turn = on_skull / skull_radius
  @root * turn.cos() + @tangent * (skull_radius * turn.sin()) + @pull * (distance - on_skull)
}
