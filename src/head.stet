// The skull, the roots of its hair, and the sections that they're parted into.
//
// Distances are in millimeters from the middle of the skull, which is a sphere. x points out
// through the face, y through the left ear, and z up.
import vectors { Vec3, vec3 }

pub type Point = Vec3<F64>

pub const skull_radius = 90.0

// A place on the scalp has two angles, in degrees. Its `bearing` goes around the head, from 0 at
// the face to 90 at the left ear and -90 at the right. Its `descent` goes down from 0 at the top.
//
// A section is lifted toward its bearing. The strand at its bearing and descent is its measured
// strand, which is the one that a cut's length is measured along.
pub table Section | title: Str   | bearing: Int | descent: Int {
  nape            | "Nape"       | 180          | 118
  back            | "Back"       | 180          | 82
  crown           | "Crown"      | 180          | 34
  fringe          | "Fringe"     | 0            | 34
  left_side       | "Left side"  | 90           | 70
  left_top        | "Left top"   | 90           | 34
  right_side      | "Right side" | -90          | 70
  right_top       | "Right top"  | -90          | 34
}

pub data Root { section: Section, at: Point }

// There's one root for each strand, and a strand is known by its position in this list.
pub const roots: List<Root> = plant_roots()

// The lines between sections, in short straight pieces. They run midway between the roots.
pub const partings: List<(Point, Point)> = part_sections()

// What the section is called in a diagram, counting from 1.
pub fn Section.digit(self) -> Char { Char(u8(Int('1') + Int(self))) }

// Where the measured strand grows.
pub fn Section.measured_from(self) -> Point { on_scalp(@bearing, @descent) }

pub fn Section.measured_root(self) -> Root { Root { section: self, at: @measured_from() } }

// The level direction that points away from the head at this section.
pub fn Section.outward(self) -> Point { on_scalp(@bearing, 90) / skull_radius }

// The same section on the other side of the head. Those down the middle have none.
pub fn Section.opposite(self) -> Section? {
  match self {
    :left_side => :right_side
    :right_side => :left_side
    :left_top => :right_top
    :right_top => :left_top
    :nape | :back | :crown | :fringe => none
  }
}

// The degrees between one root and the next, and the descent of the highest.
const bearing_gap = 15
const descent_gap = 12
const first_descent = 10

fn plant_roots() -> List<Root> {
  var planted = List<Root>()
  for bearing in -165..=180 by bearing_gap {
    for descent in first_descent..=hairline(bearing.abs()) by descent_gap {
      planted.push(Root { section: section_at(bearing, descent), at: on_scalp(bearing, descent) })
    }
  }

  planted
}

// Each root has a patch of scalp, and a parting is an edge between two sections' patches.
fn part_sections() -> List<(Point, Point)> {
  var pieces = List<(Point, Point)>()
  for bearing in -165..=180 by bearing_gap {
    beside = if bearing == 180 { -165 } else { bearing + bearing_gap }
    (around, half) = (F64(bearing), F64(bearing_gap) / 2.0)
    for descent in first_descent..=hairline(bearing.abs()) by descent_gap {
      section = section_at(bearing, descent)
      top = if descent == first_descent { 0.0 } else { F64(descent - descent_gap / 2) }
      bottom = F64(descent + descent_gap / 2)
      if descent <= hairline(beside.abs()) and section_at(beside, descent) != section {
        pieces.push((on_skull(around + half, top), on_skull(around + half, bottom)))
      }

      // This edge is in two pieces, since a camera may see only one of them.
      if section_at(bearing, descent + descent_gap) != section {
        for end in [around - half, around + half] {
          pieces.push((on_skull(around, bottom), on_skull(end, bottom)))
        }
      }
    }
  }

  pieces
}

// The descent of the lowest root, on either side of the head.
table hairline(bearing: Int) -> Int {
  0..=45   => 58
  46..=60  => 70
  61..=105 => 94
  else     => 130
}

table section_at(bearing: Int, descent: Int) -> Section {
  -30..=30   | _       => :fringe
  31..=105   | 0..=50  => :left_top
  31..=105   | _       => :left_side
  -105..=-31 | 0..=50  => :right_top
  -105..=-31 | _       => :right_side
  _          | 0..=50  => :crown
  _          | 51..=99 => :back
  _          | _       => :nape
}

fn on_scalp(bearing: Int, descent: Int) -> Point { on_skull(F64(bearing), F64(descent)) }

fn on_skull(bearing: F64, descent: F64) -> Point {
  around = bearing.to_radians()
  down = descent.to_radians()
  vec3(down.sin() * around.cos(), down.sin() * around.sin(), down.cos()) * skull_radius
}
