// A cut: how a section is held, and where the line of the scissors crosses each of its strands.
import vectors { Vec2, vec2 }
import ./drape { Lift, Path }
import ./head { Point, Root, Section }

// Lengths are in millimeters. No strand starts out longer than this.
pub const max_length = 320

pub type Length = Int where 0 <= it <= max_length

// Degrees counterclockwise from square to the way that the hair is combed. At 90 the line would run
// along the hair.
pub type Tilt = Int where -max_tilt <= it <= max_tilt

pub const max_tilt = 75

// How far one press of a key moves the hair or the line.
pub const lift_step = 15
pub const length_step = 5
pub const tilt_step = 5

pub type View = side | back

// A place in a drawing, in millimeters to the right of the skull's middle and above it.
pub type Spot = Vec2<F64>

// Where the head is seen from.
pub type Camera = left | back | right

pub data Cut {
  section: Section,
  view: View = :side,
  lift: Lift = 0,
  // How far along the section's measured strand the line crosses it.
  length: Length,
  tilt: Tilt = 0,
}

// The line of the scissors in a drawing. It has no ends, and cuts at every depth.
pub data Line { through: Spot, direction: Spot }

// Why a cut can't be made: a card's words for it wouldn't be true.
pub type Refusal = unseen_lift | too_steep

pub fn View.other(self) -> View {
  match self {
    :side => :back
    :back => :side
  }
}

// The head hides the fringe in the back view.
pub fn View.can_hold(self, section: Section) -> Bool { not (self is :back and section is :fringe) }

pub fn Camera.project(self, point: Point) -> Spot {
  match self {
    :left => vec2(-point.x, point.z)
    :back => vec2(-point.y, point.z)
    :right => vec2(point.x, point.z)
  }
}

// Whether a point is on the near half of the head.
pub fn Camera.sees(self, point: Point) -> Bool {
  depth = match self {
    :left => point.y
    :back => -point.x
    :right => -point.y
  }

  depth > -1e-6
}

// Whether the keys can set this cut up. Claims check the code against this, so it repeats the steps
// and `View.can_hold` on purpose.
pub spec fn Cut.can_be_held(self) -> Bool {
  @lift % 15 == 0
    and @length % 5 == 0
    and @length >= 5
    and @tilt % 5 == 0
    and not (@section is :fringe and @view is :back)
}

// The same cut on the other side of the head, where its line has to tilt the other way.
pub fn Cut.mirror(self) -> Cut? {
  claim (result is none) == (@section is :nape | :back | :crown | :fringe)

  // It's as high on the head, and as far around it the other way.
  claim if result is some(image) {
    image.section.descent == @section.descent and image.section.bearing == -@section.bearing
  }

  claim if result is some(image) {
    (image.view, image.lift, image.length, image.tilt) == (@view, @lift, @length, -@tilt)
  }

  Cut { ..self, section: try @section.opposite(), tilt: -@tilt }
}

// The side view shows whichever side is being held.
pub fn Cut.camera(self) -> Camera {
  if @view is :back { :back } else if @section.bearing < 0 { :right } else { :left }
}

pub fn Cut.path(self, root: Point) -> Path { Path.new(root, drape.pull(@section, @lift)) }

// Whether the hair is combed across the picture, and neither toward the viewer nor away from her.
fn Cut.shows_lift(self) -> Bool {
  @lift is 0 | 180 or @view == if @section.bearing is 0 | 180 { :side } else { :back }
}

// There's no line unless the view shows the lift, since its angle to the hair wouldn't be the one
// that's drawn.
pub fn Cut.line(self) -> Line? {
  if not @shows_lift() { return none }

  seen_pull = @camera().project(drape.pull(@section, @lift))
  angle = F64(90 + @tilt).to_radians()
  Line {
    through: @camera().project(@path(@section.measured_from()).at(F64(@length))),
    direction: (seen_pull / seen_pull.length()).rotate(vec2(angle.cos(), angle.sin())),
  }
}

fn Line.is_on_left(self, spot: Spot) -> Bool { @direction.cross(spot - @through) > 0.0 }

// Whether a strand's root is across the line from the measured strand's.
pub fn Cut.grows_beyond_line(self, root: Root) -> Bool {
  line = @line() else return false
  camera = @camera()
  line.is_on_left(camera.project(root.at))
    != line.is_on_left(camera.project(@section.measured_from()))
}

// Whether a held strand is on the other side of the line from its root, half a millimeter past this
// length.
spec fn Cut.is_across(self, root: Root, length: Int) -> Bool {
  line = @line() else return false
  start = @camera().project(root.at) - line.through
  end = @camera().project(@path(root.at).at(F64(length) + 0.5)) - line.through
  (line.direction.cross(start) > 0.0) != (line.direction.cross(end) > 0.0)
}

// How far from its root a held strand would first cross the line, to the nearest millimeter, if it
// were long enough.
pub fn Cut.crossing(self, root: Root) -> Length? {
  claim if result is some(found) {
    @is_across(root, found) and every length in 0..found { not @is_across(root, length) }
  }

  // A strand is missed only if it wouldn't cross the line at any length that hair can have.
  claim if result is none {
    every length: Length { not @is_across(root, length) }
  }

  line = try @line()
  camera = @camera()
  path = @path(root.at)
  starts_on_left = line.is_on_left(camera.project(root.at))
  for length in 0..=max_length {
    if line.is_on_left(camera.project(path.at(F64(length) + 0.5))) != starts_on_left {
      return length
    }
  }

  none
}

// A steep line can meet the measured strand early, where it's lying on the scalp, or only graze it
// there.
pub fn Cut.refusal(self) -> Refusal? {
  // Lifted hair is cut only in the view that shows the lift, and that reason comes first.
  claim (result == :unseen_lift)
    == (0 < @lift < 180 and (@view is :side) != (@section is :nape | :back | :crown | :fringe))

  // A cut is allowed just when it would end the measured strand at the stated length.
  claim (result is none) == (@crossing(@section.measured_root()) == @length)

  if not @shows_lift() { return :unseen_lift }
  if @crossing(@section.measured_root()) != @length { return :too_steep }
  none
}
