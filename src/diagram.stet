// The two diagrams of a haircut: one section held out to be cut, and all of the hair hanging.
import vectors { vec2 }
import extra/tui { Frame }
import ./cut { Camera, Cut, Length, Spot }
import ./drape { Path }
import ./hair { Hair, uncut_hem }
import ./head { Section, partings, roots }
import ./portrait
import ./sketch { Bounds, Ink, Sketch }
import ./target { Target }

// How far the scissors' line is drawn past the outermost strands, in millimeters.
const line_overhang = 25.0

// A strand is drawn as straight pieces of this many millimeters.
const piece_length = 10

// Every head of hanging hair is drawn to one scale, so that two can be compared by eye.
const hanging_bounds = Bounds {
  low: vec2(portrait.bounds.low.x, -uncut_hem - 1.0),
  high: portrait.bounds.high,
}

// A strand's path, as a camera sees it.
type Trace { camera: Camera, path: Path }

fn Trace.at(self, length: Length) -> Spot { @camera.project(@path.at(F64(length))) }

fn Trace.draw(self, edit picture: Sketch, from: Length, to: Length, ink: Ink) {
  if from == to { return }
  var spots = List<Spot>()
  for length in from..to by piece_length { spots.push(@at(length)) }
  spots.push(@at(to))
  picture.stroke(spots, ink)
}

// One section and the line across it. The rest of the hair is left out, as it would be clipped out
// of the way.
pub fn step(hair: Hair, cut: Cut, columns: Size, rows: Size) -> Frame {
  sketch_step(hair, cut, columns, rows).frame()
}

// A step that's being set up, with the partings and the numbers of the other sections. While the
// held one is too long, a dot on each strand shows where the target would have it end.
pub fn held(hair: Hair, target: Target?, cut: Cut, columns: Size, rows: Size) -> Frame {
  var picture = sketch_step(hair, cut, columns, rows)
  camera = cut.camera()
  for (from, to) in partings {
    if camera.sees(from) and camera.sees(to) {
      picture.stroke([camera.project(from), camera.project(to)], :parting)
    }
  }

  for section in Section.all {
    if section != cut.section and camera.sees(section.measured_from()) {
      picture.mark(camera.project(section.measured_from()), section.digit(), :head)
    }
  }

  style = target else return picture.frame()
  shows_goal = style.judge(hair, cut.section) is :too_long(_)
  for (strand, trace) in held_traces(cut) {
    if style.is_overcut(hair, strand) {
      trace.draw(edit picture, 0, hair.lengths[strand], :overcut)
    }

    if shows_goal {
      picture.plot(trace.at(style.goal.hair.lengths[strand]), :goal)
    }
  }

  picture.frame()
}

fn sketch_step(hair: Hair, cut: Cut, columns: Size, rows: Size) -> Sketch {
  traces = held_traces(cut)
  line = line_ends(cut)
  var bounds = portrait.bounds
  for end in line { bounds.include(end) }
  for (strand, trace) in traces { bounds.include(trace.at(hair.lengths[strand])) }

  var picture = Sketch.new(columns, rows, bounds)
  portrait.draw(edit picture, cut.camera())
  kept = hair.after(cut)
  for (strand, trace) in traces {
    trace.draw(edit picture, 0, kept.lengths[strand], :held)
    trace.draw(edit picture, kept.lengths[strand], hair.lengths[strand], :offcut)
  }

  picture.stroke(line, :scissors)
  picture
}

// If a cut is `pending`, this shows where its strands would end, and what would come off.
pub fn fallen(
  hair: Hair,
  target: Target?,
  camera: Camera,
  columns: Size,
  rows: Size,
  pending: Cut? = none,
) -> Frame {
  var picture = Sketch.new(columns, rows, hanging_bounds)
  portrait.draw(edit picture, camera)
  kept = if pending is some(cut) { hair.after(cut) } else { hair }
  for strand, root in roots {
    if not camera.sees(root.at) { continue }
    trace = Trace { camera, path: Path.hanging(root.at) }
    (length, kept_length) = (hair.lengths[strand], kept.lengths[strand])
    (ink, end_ink): (Ink, Ink) = if target is some(style) and style.is_overcut(hair, strand) {
      (:overcut, :overcut)
    } else if kept_length < length {
      (:held, :held_end)
    } else {
      (:hair, :hair_end)
    }

    trace.draw(edit picture, 0, kept_length, ink)
    trace.draw(edit picture, kept_length, length, :offcut)
    draw_end(edit picture, trace.at(kept_length), end_ink)
  }

  picture.frame()
}

// Hanging strands lie on top of each other, so without this tick a layer's end wouldn't show. An
// overcut end is a cross, which still shows on paper or on a screen without color.
fn draw_end(edit picture: Sketch, end: Spot, ink: Ink) {
  if ink is :overcut { return picture.mark(end, '×', ink) }
  half = vec2(picture.millimeters_per_dot / 2.0, 0.0)
  picture.stroke([end - half, end + half], ink)
}

// Each held strand's position in `roots`, and its trace.
fn held_traces(cut: Cut) -> List<(Size, Trace)> {
  var traces = List<(Size, Trace)>()
  for strand, root in roots {
    if root.section == cut.section {
      traces.push((strand, Trace { camera: cut.camera(), path: cut.path(root.at) }))
    }
  }

  traces
}

// The part of the scissors' line that's across the held section. It's empty if there's no line.
fn line_ends(cut: Cut) -> List<Spot> {
  line = cut.line() else return []
  var first = 0.0, last = 0.0
  for (strand, trace) in held_traces(cut) {
    length = cut.crossing(roots[strand]) else continue
    along = line.direction.dot(trace.at(length) - line.through)
    (first, last) = (min(first, along), max(last, along))
  }

  [first - line_overhang, last + line_overhang].map(along => line.through + line.direction * along)
}
