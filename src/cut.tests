import vectors { vec3 }
import ./head { roots }

fn held_roots(cut: Cut) -> List<Root> { roots.filter(root => root.section == cut.section) }

fn cut_end(cut: Cut, root: Root) -> Point {
  cut.path(root.at).at(F64(cut.crossing(root) else panic("the line misses this strand")))
}

test "the line crosses the guide strand at the length that was asked for" {
  section = each(Section.all)
  cut = Cut {
    section,
    view: each(View.all),
    lift: each(0, 45, 135, 180),
    length: 140,
    tilt: each(-30, 0),
  }

  expect cut.crossing(Root { section, at: section.guide() }) == 140
}

test "a square line on hanging hair leaves a level hem" {
  // The guide lies on the skull for 88 mm, and then drops.
  cut = Cut { section: :crown, view: each(View.all), length: 208 }
  for root in held_roots(cut) { expect cut_end(cut, root).z.is_near(-120.0, 0.6) }
}

test "a square line on hair that's held level is upright" {
  // The guide's root is 89.1 mm behind the middle of the skull.
  cut = Cut { section: :back, lift: 90, length: 60 }
  for root in held_roots(cut) { expect cut_end(cut, root).x.is_near(-149.1, 0.6) }
}

test "a counterclockwise tilt raises the right end of a level line" {
  // On the right of the drawing are the back of the head, its right side, and the face.
  (section, view, rightward) = each(
    (Section.left_side, View.side, vec3(-1.0, 0.0, 0.0)),
    (Section.back, View.back, vec3(0.0, -1.0, 0.0)),
    (Section.right_side, View.side, vec3(1.0, 0.0, 0.0)),
  )
  cut = Cut { section, view, length: 150, tilt: 45 }
  guide_height = cut.path(section.guide()).at(150.0).z
  for root in held_roots(cut) {
    end = cut_end(cut, root)
    expect end.z.is_near(guide_height + end.dot(rightward), 0.6)
  }
}

test "the scissors miss a strand that grows beyond the line" {
  cut = Cut { section: :nape, length: 5 }
  for root in held_roots(cut) { expect (cut.crossing(root) is none) == (root.at.z < -50.0) }
}

test "hair that points at the viewer can't be cut" {
  cut = each(
    Cut { section: :back, view: :back, lift: 90, length: 50 },
    Cut { section: :left_side, view: :side, lift: 90, length: 50 },
  )
  expect cut.line() is none and held_roots(cut).all(root => cut.crossing(root) is none)
}

test "any cut ends a strand within half a millimeter of the line" (cut: Cut) {
  line = cut.line() else return
  for root in held_roots(cut) {
    if cut.crossing(root) is none { continue }
    offset = cut.camera().project(cut_end(cut, root)) - line.through
    expect line.direction.cross(offset).abs() < 0.501
  }
}
