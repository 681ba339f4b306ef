fn has_root(section: Section, at: Point) -> Bool {
  roots.any(root => root.section == section and (root.at - at).length() < 1e-9)
}

table mirrored(section: Section) -> Section {
  :left_side  => :right_side
  :right_side => :left_side
  :left_top   => :right_top
  :right_top  => :left_top
  else        => section
}

test "every root is on the skull" {
  expect roots.all(root => root.at.length().is_near(skull_radius, 1e-9))
}

test "a section's guide is one of its own strands" {
  section = each(Section.all)
  expect has_root(section, section.guide())
}

test "the two sides of the head match" {
  for root in roots {
    expect has_root(mirrored(root.section), vec3(root.at.x, -root.at.y, root.at.z))
  }
}

test "no hair grows on the face" {
  expect not roots.any(root => root.at.x > 50.0 and root.at.z < 40.0)
}
