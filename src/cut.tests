import vectors { vec3 }
import ./hair { Hair }
import ./haircut { Haircut }
import ./head { roots }
import ./holds { for_every_hold }
import ./plane { blade, is_too_steep }

fn held_roots(cut: Cut) -> List<Root> { roots.filter(root => root.section == cut.section) }

fn cut_end(cut: Cut, root: Root) -> Point {
  cut.path(root.at).at(F64(cut.crossing(root) else panic("the line misses this strand")))
}

test "the line crosses the measured strand at the length that was asked for" {
  section = each(Section.all)
  cut = Cut {
    section,
    view: each(View.all),
    lift: each(0, 45, 135, 180),
    length: 140,
    tilt: each(-30, 0),
  }

  expect cut.crossing(Root { section, at: section.measured_from() })
    == if blade(cut) is none { none } else { 140 }
}

test "a square line on hanging hair leaves a level hem" {
  // The measured strand lies on the skull for 88 mm, and then drops.
  cut = Cut { section: :crown, view: each(View.all), length: 208 }
  for root in held_roots(cut) { expect cut_end(cut, root).z.is_near(-120.0, 0.6) }
}

test "a square line on hair that's held level is upright" {
  // The measured strand's root is 89.1 mm behind the middle of the skull.
  cut = Cut { section: :back, lift: 90, length: 60 }
  for root in held_roots(cut) { expect cut_end(cut, root).x.is_near(-149.1, 0.6) }
}

test "a counterclockwise tilt raises the right end of a level line" {
  // On the right of the drawing are the back of the head, its right side, and the face.
  (section, view, rightward) = each(
    (Section.left_side, View.side, vec3(-1.0, 0.0, 0.0)),
    (Section.back, View.back, vec3(0.0, -1.0, 0.0)),
    (Section.right_side, View.side, vec3(1.0, 0.0, 0.0)),
  )
  cut = Cut { section, view, length: 150, tilt: 45 }
  measured_height = cut.path(section.measured_from()).at(150.0).z
  for root in held_roots(cut) {
    end = cut_end(cut, root)
    expect end.z.is_near(measured_height + end.dot(rightward), 0.6)
  }
}

test "a nape strand that grows below a level line hangs away from it, and is missed" {
  cut = Cut { section: :nape, length: 5 }
  for root in held_roots(cut) { expect (cut.crossing(root) is none) == (root.at.z < -50.0) }
}

test "hair that's lifted toward the viewer or away from her can't be cut" {
  (section, view) =
    each((Section.back, View.back), (Section.left_side, View.side), (Section.fringe, View.back))
  cut = Cut { section, view, lift: each(1, 15, 90, 165, 179), length: 50 }
  expect cut.line() is none and held_roots(cut).all(root => cut.crossing(root) is none)
}

test "any cut ends a strand within half a millimeter of the line" (cut: Cut) {
  line = cut.line() else return
  for root in held_roots(cut) {
    if cut.crossing(root) is none { continue }
    offset = cut.camera().project(cut_end(cut, root)) - line.through
    expect line.direction.cross(offset).abs() < 0.501
  }
}

// Walks down each held strand of a new head. None may be left on both sides of the blade, and none
// may be shortened unless it met the blade.
fn expect_ends_at_blade(cut: Cut) {
  (before, after) = (Hair.uncut(), Hair.uncut().after(cut))
  some(plane) = blade(cut) else {
    expect after == before
    return
  }

  if is_too_steep(cut, plane) {
    expect after == before
    return
  }

  for strand, root in roots {
    if root.section != cut.section { continue }
    path = Path.new(root.at, drape.pull(cut.section, cut.lift))
    kept = after.lengths[strand]
    start = plane.normal.dot(root.at - plane.through)
    var low = start, high = start
    for length in 0..kept {
      beyond = plane.normal.dot(path.at(F64(length) + 0.5) - plane.through)
      (low, high) = (min(low, beyond), max(high, beyond))
    }

    expect low > -1e-9 or high < 1e-9
    if kept < before.lengths[strand] {
      beyond = plane.normal.dot(path.at(F64(kept) + 0.5) - plane.through)
      expect min(low, beyond) < 1e-9 and max(high, beyond) > -1e-9
    }
  }
}

test "any cut ends every strand that crosses the line, and no other" (cut: Cut) {
  expect_ends_at_blade(cut)
}

test "the shortest and the longest hair are cut at the line too" {
  expect_ends_at_blade(Cut {
    section: each(Section.all),
    view: each(View.all),
    lift: each(0, 75, 180),
    length: each(5, 240),
    tilt: each(-75, 0, 40),
  })
}

test "the line is found as far out as it can be placed" {
  cut = Cut { section: :crown, length: each(281, 320) }
  expect cut.crossing(Root { section: :crown, at: Section.crown.measured_from() }) == cut.length
}

test "the line is in the right place for every hold that the keys can reach" {
  for_every_hold(expect_line_on_blade)
}

fn expect_line_on_blade(cut: Cut) {
  (line, plane) = (cut.line(), blade(cut))
  expect (line is none) == (plane is none)
  (some(drawn), some(expected)) = (line, plane) else return
  expect (drawn.through - cut.camera().project(expected.through)).length() < 1e-9
  expect drawn.direction.cross(cut.camera().project(expected.normal)).abs().is_near(1.0, 1e-9)
}

test "just the right holds are refused, of all that the keys can reach" {
  for_every_hold(expect_right_refusal)
}

fn expect_right_refusal(cut: Cut) {
  refusal = cut.refusal()
  expect refusal == match blade(cut) {
    none => :unseen_lift
    some(plane) => if is_too_steep(cut, plane) { :too_steep } else { none }
  }

  // The board's advice works: "Press v to turn the head", or "Tilt it less".
  match refusal {
    some(:unseen_lift) => {
      turned = Cut { ..cut, view: if cut.view is :side { :back } else { :side } }
      expect turned.line() is not none
    }
    some(:too_steep) => expect Cut { ..cut, tilt: 0 }.refusal() is none
    none => {}
  }
}

fn is_step(cut: Cut) -> Bool {
  var work = Haircut.new([])
  work.add(cut) catch _ { return false }
  true
}

// The line cuts at every depth. So its angle to the hair itself comes from the part of a whole
// millimeter of hair that's across the line in the drawing, and the part that's along it.
fn expect_stated_angle(cut: Cut) {
  line = cut.line() else panic("a step has a line")
  path = cut.path(cut.section.measured_from())
  millimeter = cut.camera().project(path.at(321.0) - path.at(320.0))
  tilt = F64(cut.tilt).to_radians()
  expect millimeter.cross(line.direction).is_near(tilt.cos(), 1e-9)
  expect millimeter.dot(line.direction).is_near(-tilt.sin(), 1e-9)
}

test "a step's line has the stated angle to the combed hair itself, at every lift and tilt" {
  (section, view) = (each(Section.all), each(View.all))
  for lift in 0..=180 by 15 {
    for tilt in -75..=75 by 5 {
      cut = Cut { section, view, lift, length: 60, tilt }
      if is_step(cut) { expect_stated_angle(cut) }
    }
  }
}

test "any step is true as worded" (cut: Cut) {
  if is_step(cut) { expect_stated_angle(cut) }
}

test "a mirror image has the other section and the opposite tilt, and is otherwise the same" {
  (left, right) =
    each((Section.left_side, Section.right_side), (Section.left_top, Section.right_top))
  cut = Cut { section: left, view: :back, lift: 90, length: 50, tilt: -15 }
  image = Cut { section: right, view: :back, lift: 90, length: 50, tilt: 15 }
  expect cut.mirror() == image and image.mirror() == cut
}

test "a cut down the middle of the head has no mirror image" {
  section = each(Section.nape, Section.back, Section.crown, Section.fringe)
  expect Cut { section, length: 100, tilt: 25 }.mirror() is none
}

// Each of a section's strands, and the one that grows in the same place on the other side.
fn twins(section: Section) -> List<(Size, Size)> {
  var pairs = List<(Size, Size)>()
  for strand, root in roots {
    if root.section != section { continue }
    reflected = vec3(root.at.x, -root.at.y, root.at.z)
    twin = roots.find_where(other => (other.at - reflected).length() < 1e-9) else panic("no twin")
    pairs.push((strand, twin))
  }

  pairs
}

// A cut leaves each strand at the shorter of its length and its length on a new head after that
// cut. So a pair of cuts that keeps a new head even keeps any even hair so. The right side's holds
// are all tried too, as the mirror images.
test "a cut and its mirror image leave the sides even, for every hold that the keys can reach" {
  section = each(Section.left_side, Section.left_top)
  pairs = twins(section)
  for_every_hold([section], cut => {
    image = cut.mirror() else panic("it has no mirror image")
    lengths = Hair.uncut().after(cut).after(image).lengths
    expect image.refusal() == cut.refusal() and image.mirror() == cut
    expect pairs.all(((strand, twin)) => lengths[strand] == lengths[twin])
  })
}
