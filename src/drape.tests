import math { pi }
import ./head { roots }

fn is_near(a: Point, b: Point) -> Bool { (a - b).length() < 1e-6 }

test "hair from the top of the head follows the skull, and then drops" {
  // This root is 30° from the top, so a sixth of a circle lies on the skull.
  path = Path.hanging(vec3(-45.0, 0.0, 45.0 * (3.0).sqrt()))
  expect path.contact.is_near(94.2478, 1e-3)
  expect is_near(path.at(path.contact), vec3(-90.0, 0.0, 0.0))
  expect is_near(path.at(path.contact + 70.0), vec3(-90.0, 0.0, -70.0))
}

test "hair under the curve of the skull drops straight from its root" {
  root = Section.nape.measured_from()
  expect is_near(Path.hanging(root).at(50.0), root - vec3(0.0, 0.0, 50.0))
}

test "a section is lifted away from its own side of the head" {
  expect is_near(pull(:nape, 0), down)
  expect is_near(pull(:nape, 90), vec3(-1.0, 0.0, 0.0))
  expect is_near(pull(:fringe, 90), vec3(1.0, 0.0, 0.0))
  expect is_near(pull(:left_side, 90), vec3(0.0, 1.0, 0.0))
  expect is_near(pull(:right_top, 90), vec3(0.0, -1.0, 0.0))
  expect is_near(pull(:crown, 180), vec3(0.0, 0.0, 1.0))
}

test "a section is lifted by the angle that was asked for" {
  section = each(Section.all)
  for lift in 0..=180 {
    direction = pull(section, lift)
    expect direction.length().is_near(1.0, 1e-9)
    expect direction.dot(pull(section, 90))
      .abs()
      .atan2(-direction.z)
      .to_degrees()
      .is_near(F64(lift), 1e-6)
    expect direction.dot(pull(section, 90)) > -1e-9
  }
}

// A strand that went the long way around would still keep its length, and stay outside the skull.
test "a strand is taut, so it reaches as far as it can" {
  lift = 15 * each(0..=12)
  for root in roots {
    direction = pull(root.section, lift)
    angle = root.at.cross(direction).length().atan2(root.at.dot(direction))
    on_skull = skull_radius * (angle - pi / 2.0)
    reach = if on_skull > 0.0 { 320.0 - on_skull } else { 320.0 + root.at.dot(direction) }
    expect Path.new(root.at, direction).at(320.0).dot(direction).is_near(reach, 1e-6)
  }
}

// This lays a tape measure along each strand, at every angle that the keys can reach.
test "a strand keeps its length at any lift, and stays outside the skull" {
  lift = 15 * each(0..=12)
  for root in roots {
    path = Path.new(root.at, pull(root.section, lift))
    var last = root.at, measured = 0.0
    for distance in 2..=320 by 2 {
      point = path.at(F64(distance))
      measured += (point - last).length()
      expect (measured - F64(distance)).abs() < 0.01
      expect point.length() > skull_radius - 1e-6
      last = point
    }

    expect is_near(path.at(321.0) - last, pull(root.section, lift))
  }
}

test "hair that's let go lies as it does when it's combed straight down" {
  for root in roots {
    (hanging, combed) = (Path.hanging(root.at), Path.new(root.at, pull(root.section, 0)))
    for distance in 0..=320 by 20 {
      expect is_near(hanging.at(F64(distance)), combed.at(F64(distance)))
    }
  }
}
