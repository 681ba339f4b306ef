import vectors { vec3 }
import ./cut { View }
import ./drawing { Feature, expect_picture }
import ./haircut { Haircut }
import ./hairstyle { Hairstyle }
import ./practice { FewCuts, attempt, bob, view_of_lift }
import ./ruler

// Nothing that these tests cut is shorter than this.
const bald = Target.new(Section.all.map(section => Cut {
  section,
  view: view_of_lift(section),
  lift: 75,
  length: 5,
}))

// Where one ink is in a picture, in cells.
data Extent { left: Int, right: Int, top: Int, bottom: Int }

fn extent(frame: Frame, ink: Ink) -> Extent? {
  var found: Extent? = none
  for row, runs in frame.runs() {
    var column = 0
    for run in runs {
      for char in run.text.chars {
        if run.style == ink.style and char != ' ' {
          so_far = found else Extent { left: column, right: column, top: row, bottom: row }
          found = Extent {
            ..so_far,
            left: min(so_far.left, column),
            right: max(so_far.right, column),
            bottom: row,
          }
        }

        column += 1
      }
    }
  }

  found
}

fn drawn(frame: Frame, ink: Ink) -> Extent {
  extent(frame, ink) else panic("{ink.name} isn't drawn")
}

test "held hair runs from the head to the line, and what comes off is beyond it" {
  frame = held(Hair.uncut(), bald, Cut { section: :back, lift: 90, length: 80 }, 60, 20)
  line = drawn(frame, :scissors)
  expect line.left == line.right
  expect drawn(frame, :held).right == line.left - 1 and drawn(frame, :offcut).left == line.left + 1
}

test "the other sections that can be seen are numbered" {
  (section, view, digits) = each(
    (Section.nape, cut.View.side, "23456"),
    (Section.right_top, cut.View.side, "12347"),
    (Section.nape, cut.View.back, "235678"),
  )
  text = held(Hair.uncut(), bald, Cut { section, view, length: 50 }, 60, 20).text()
  expect text.bytes.filter(byte => byte.is_digit()).sorted() == digits.bytes
}

test "a lift that can't be seen has no line, and nothing comes off" {
  cut = Cut { section: :back, view: :back, lift: each(15, 45, 90, 165), length: 65 }
  frame = held(Hair.uncut(), bald, cut, 60, 20)
  expect extent(frame, :scissors) is none and extent(frame, :offcut) is none
  expect fallen(Hair.uncut(), bald, :back, 40, 20, pending: cut).runs()
    == fallen(Hair.uncut(), bald, :back, 40, 20).runs()
}

test "a line that's too steep is drawn, and nothing comes off" {
  cut = Cut { section: :crown, length: 160, tilt: -75 }
  frame = held(Hair.uncut(), bald, cut, 60, 20)
  expect extent(frame, :scissors) is not none and extent(frame, :offcut) is none
  expect fallen(Hair.uncut(), bald, :left, 40, 20, pending: cut).runs()
    == fallen(Hair.uncut(), bald, :left, 40, 20).runs()
  expect_held(Hair.uncut(), bob, cut, large)
}

test "a pending cut hangs where it will once it's made" {
  cut = Cut { section: :back, lift: 90, length: 40 }
  before = fallen(Hair.uncut(), bald, :left, 40, 20, pending: cut)
  after = fallen(Hair.uncut().after(cut), bald, :left, 40, 20)
  expect extent(after, :held) is none and extent(after, :offcut) is none

  // The fringe's ends are lower than the highest of these.
  expect drawn(before, :held_end).top == drawn(after, :hair_end).top
}

test "the side view turns to the right side, and doesn't show the far one" {
  hair = Hair.uncut().after(Cut { section: :right_top, length: 100 })
  expect fallen(hair, bald, :left, 40, 20).text()
    == fallen(Hair.uncut(), bald, :left, 40, 20).text()
  expect fallen(hair, bald, :right, 40, 20).text()
    != fallen(Hair.uncut(), bald, :right, 40, 20).text()
}

test "the target's ends are dotted on held hair, unless the section is overcut" {
  cut = Cut { section: :back, lift: 90, length: 120 }
  target = Target.new([Cut { ..cut, length: 60 }])
  frame = held(Hair.uncut(), target, cut, 60, 20)
  goal = drawn(frame, :goal)
  expect goal.left == goal.right and goal.right < drawn(frame, :scissors).left

  slanted = Hair.uncut().after(Cut { ..cut, length: 70, tilt: 45 })
  expect extent(held(slanted, target, cut, 60, 20), :goal) is none
}

test "overcut hair is marked only once the cut is made" {
  target = Target.new([Cut { section: :nape, length: 80 }])
  cut = Cut { section: :nape, length: 60 }
  expect extent(fallen(Hair.uncut(), target, :back, 40, 20, pending: cut), :overcut) is none
  expect fallen(Hair.uncut().after(cut), target, :back, 40, 20).text().contains("×")
  expect extent(held(Hair.uncut().after(cut), target, cut, 40, 20), :overcut) is not none
}

test "any cut can be drawn at any size" (cut: Cut, columns: u8, rows: u8) {
  expect held(Hair.uncut(), bald, cut, columns, rows).rows == rows
  expect fallen(Hair.uncut(), bald, cut.camera(), columns, rows, pending: cut).columns == columns
}

fn head_features(camera: Camera) -> List<Feature> {
  portrait.outline(camera).map(line => Feature.line(:head, line))
}

// Part of a strand, traced a millimeter at a time.
fn stretch(camera: Camera, path: Path, from: Int, to: Int, ink: Ink) -> List<Feature> {
  if from == to { return [] }
  [:line(ink, List.filled_by(to - from + 1, at => camera.project(path.at(F64(from + at)))))]
}

fn expect_fallen(hair: Hair, target: Target, camera: Camera, pending: Cut?, size: (Size, Size)) {
  var features = head_features(camera)
  left = if pending is some(cut) { hair.after(cut) } else { hair }
  for strand, root in roots {
    if not camera.sees(root.at) { continue }
    path = Path.hanging(root.at)
    (length, kept) = (hair.lengths[strand], left.lengths[strand])
    end = camera.project(path.at(F64(kept)))
    features.append(stretch(camera, path, kept, length, :offcut))
    if length < target.goal.hair.lengths[strand] {
      features.append(stretch(camera, path, 0, kept, :overcut) + [:symbol(:overcut, '×', end)])
    } else if kept < length {
      features.append(stretch(camera, path, 0, kept, :held) + [:line(:held_end, [end])])
    } else {
      features.append(stretch(camera, path, 0, kept, :hair) + [:line(:hair_end, [end])])
    }
  }

  (columns, rows) = size
  frame = fallen(hair, target, camera, columns, rows, pending)
  expect_picture(frame, Sketch.new(columns, rows, hanging_bounds), features)
}

// The size of a picture on the card, and one where a dot is about a millimeter.
const small: (Size, Size) = (26, 16)
const large: (Size, Size) = (120, 64)

test "hanging strands are drawn from root to end, and just the short ones are marked" {
  hair = Haircut.new(attempt).hair
  expect_fallen(hair, bob, each(Camera.all), none, each(small, large))
}

test "a pending cut shows what would be left of each strand, and what would come off" {
  cut = each(
    Cut { section: :crown, lift: 180, length: 60 },
    Cut { section: :left_side, length: 120, tilt: -30 },
    Cut { section: :right_side, length: 156 },
  )
  expect_fallen(Haircut.new(attempt).hair, bob, cut.camera(), cut, large)
}

test "any haircut is drawn as it hangs" (
  style: Hairstyle,
  cuts: FewCuts,
  camera: Camera,
  pending: Cut?,
) {
  expect_fallen(Haircut.new(cuts).hair, Target.new(style.steps()), camera, pending, (60, 32))
}

// The head, each held strand, and a line that's long enough to cross all of them.
fn step_features(hair: Hair, cut: Cut) -> List<Feature> {
  (camera, left) = (cut.camera(), hair.after(cut))
  var features = head_features(camera)
  for strand, root in roots {
    if root.section != cut.section { continue }
    (path, kept) = (cut.path(root.at), left.lengths[strand])
    features.append(stretch(camera, path, 0, kept, :held))
    features.append(stretch(camera, path, kept, hair.lengths[strand], :offcut))
    if kept < hair.lengths[strand] and cut.line() is some(line) {
      along = line.direction.dot(camera.project(path.at(F64(kept))) - line.through)
      features.push(:line(:scissors, [line.through, line.through + line.direction * along]))
    }
  }

  if cut.line() is some(line) {
    features.push(:line(:scissors, [line.through]))
    features.push(
      :leeway(:scissors, [-999.0, 999.0].map(far => line.through + line.direction * far))
    )
  }

  features
}

// The partings on the near half of the head, traced from their angles.
fn parting_features(camera: Camera) -> List<Feature> {
  // Each goes from one bearing and descent to another.
  left_half = [
    ((37.5, 0.0), (37.5, 64.0)),       // behind the fringe
    ((112.5, 0.0), (112.5, 100.0)),    // behind the ear
    ((37.5, 52.0), (180.0, 52.0)),     // below the top and the crown
    ((112.5, 100.0), (180.0, 100.0)),  // above the nape
  ]

  var features = List<Feature>()
  for (from, to) in left_half {
    for side in [1.0, -1.0] {
      points = List.filled_by(151, at => {
        angles = vec2(from.0, from.1).mix(vec2(to.0, to.1), F64(at) / 150.0)
        (around, down) = (angles.x.to_radians(), angles.y.to_radians())
        vec3(down.sin() * around.cos(), side * down.sin() * around.sin(), down.cos()) * 90.0
      })

      spots = points.filter(point => camera.sees(point)).map(point => camera.project(point))
      if not spots.is_empty() { features.push(:line(:parting, spots)) }
    }
  }

  features
}

// What the board adds to a step: the partings, the other sections' numbers, and how this one meets
// the target.
fn guidance_features(hair: Hair, target: Target, cut: Cut) -> List<Feature> {
  camera = cut.camera()
  var features = parting_features(camera), goals = List<Feature>()
  for section in Section.all {
    if section != cut.section and camera.sees(section.measured_from()) {
      features.push(:symbol(:head, section.digit(), camera.project(section.measured_from())))
    }
  }

  for strand, root in roots {
    if root.section != cut.section { continue }
    (path, length, goal) =
      (cut.path(root.at), hair.lengths[strand], target.goal.hair.lengths[strand])
    if length < goal { features.append(stretch(camera, path, 0, length, :overcut)) }
    goals.push(:line(:goal, [camera.project(path.at(F64(goal)))]))
  }

  // The dots are an invitation to cut, so an overcut section has none.
  if ruler.measure(hair, target.goal.hair, cut.section).is_unfinished() { features.append(goals) }
  features
}

fn expect_held(hair: Hair, target: Target, cut: Cut, size: (Size, Size)) {
  (columns, rows) = size
  (scale, features) = (sketch_step(hair, cut, columns, rows), step_features(hair, cut))
  expect_picture(step(hair, cut, columns, rows), scale, features)
  expect_picture(
    held(hair, target, cut, columns, rows),
    scale,
    features + guidance_features(hair, target, cut),
  )
}

test "held strands are drawn whole, at the length that they have when hanging" {
  cut = Cut {
    section: each(Section.all),
    view: each(View.all),
    lift: each(0, 105, 180),
    length: 60,
    tilt: 20,
  }

  expect_held(Haircut.new(attempt).hair, bob, cut, each(small, large))
}

test "any held section is drawn as it's held" (style: Hairstyle, cuts: FewCuts, cut: Cut) {
  expect_held(Haircut.new(cuts).hair, Target.new(style.steps()), cut, (60, 32))
}

test "the partings are dim, show in both views, and take only cells that a step leaves blank" {
  cut = Cut { section: each(Section.all), view: each(View.all), lift: each(0, 180), length: 100 }
  frame = held(Hair.uncut(), none, cut, 30, 14)
  expect extent(frame, :parting) is not none and Ink.parting.style.dim

  plain = drawing.glyphs(step(Hair.uncut(), cut, 30, 14))
  for row, glyphs in drawing.glyphs(frame) {
    for column, glyph in glyphs {
      expect plain[row][column].char == ' ' or glyph == plain[row][column] or glyph.char.is_digit()
    }
  }
}
