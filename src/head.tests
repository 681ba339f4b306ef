fn has_root(section: Section, at: Point) -> Bool {
  roots.any(root => root.section == section and (root.at - at).length() < 1e-9)
}

table mirrored(section: Section) -> Section {
  :left_side  => :right_side
  :right_side => :left_side
  :left_top   => :right_top
  :right_top  => :left_top
  else        => section
}

test "every root is on the skull" {
  expect roots.all(root => root.at.length().is_near(skull_radius, 1e-9))
}

test "a section's measured strand is one of its own strands" {
  section = each(Section.all)
  expect roots.has(section.measured_root())
}

test "the two sides of the head match" {
  for root in roots {
    expect has_root(mirrored(root.section), vec3(root.at.x, -root.at.y, root.at.z))
  }
}

test "no hair grows on the face" {
  expect not roots.any(root => root.at.x > 50.0 and root.at.z < 40.0)
}

// The partings, by distances and not by the angles that the code uses.
fn section_of(at: Point) -> Section {
  is_on_top = at.z > 55.0
  if at.x > 1.5 * at.y.abs() { return :fringe }
  if -at.x > 0.4 * at.y.abs() {
    return if is_on_top { :crown } else if at.z > -15.0 { :back } else { :nape }
  }

  if at.y > 0.0 {
    if is_on_top { :left_top } else { :left_side }
  } else {
    if is_on_top { :right_top } else { :right_side }
  }
}

test "each strand is in the section where it grows" {
  for root in roots { expect root.section == section_of(root.at) }
}

test "each piece of a parting is as near to one section's roots as to another's" {
  for (from, to) in partings {
    distances = Section.all
      .map(section => {
        own = roots.filter(root => root.section == section)
        own.map(root => (root.at - from.mix(to, 0.5)).length()).min() else panic("no hair")
      })
      .sorted_by(distance => distance)
    expect distances[1] - distances[0] < 1.0
  }
}
