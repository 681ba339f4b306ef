import vectors { vec3 }

fn spots(camera: Camera) -> List<Spot> { outline(camera).flat_map(line => line) }

test "the nose is on the side where the fringe grows" {
  camera = each(Camera.left, Camera.right)
  forward = camera.project(vec3(1.0, 0.0, 0.0))
  expect spots(camera).any(spot => spot.dot(forward) > skull_radius + 10.0)
  expect spots(camera).all(spot => spot.dot(forward) > -skull_radius - 1e-6)
}

// Otherwise hair would seem to float above the head, or to go through it.
test "the top of the head is the skull that the hair lies on" {
  top = spots(each(Camera.all)).filter(spot => spot.y > 0.0)
  expect top.size >= 11 and top.all(spot => spot.length().is_near(skull_radius, 1e-6))
}
