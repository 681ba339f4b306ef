// The outline of the bare head. Only the skull affects the hair. The rest is there to judge it by.
import vectors { vec2 }
import ./cut { Camera, Spot }
import ./head { skull_radius }
import ./sketch { Bounds, Sketch, arc }

const middle: Spot = vec2(0.0, 0.0)
const skull: Spot = vec2(skull_radius, skull_radius)

// As seen from the right: the face and throat, the back of the neck, the eye and the ear.
const profile: List<List<Spot>> = [
  arc(middle, skull, 0, 225),
  through([
    (90, 0),
    (86, -16),
    (107, -50),
    (89, -58),
    (92, -72),
    (85, -90),
    (86, -108),
    (74, -120),
  ]),
  through([(74, -120), (40, -116), (28, -130), (26, -160)]),
  through([(-64, -64), (-52, -90), (-50, -130), (-56, -160)]),
  through([(58, -22), (68, -22)]),
  arc(vec2(2.0, -34.0), vec2(13.0, 22.0), 45, 300),
]

// The right half of the back view: the skull and neck, the jaw and the ear.
const half_back: List<List<Spot>> = [
  arc(middle, skull, -45, 90),
  through([(64, -64), (50, -90), (47, -130), (54, -160)]),
  arc(vec2(85.0, -34.0), vec2(14.0, 22.0), -105, 75),
]

fn through(corners: [(Int, Int)]) -> List<Spot> { corners.map(((x, y)) => vec2(F64(x), F64(y))) }

fn mirrored(lines: [List<Spot>]) -> List<List<Spot>> {
  lines.map(line => line.map(spot => vec2(-spot.x, spot.y)))
}

pub fn outline(camera: Camera) -> List<List<Spot>> {
  match camera {
    :left => mirrored(profile)
    :back => half_back + mirrored(half_back)
    :right => profile
  }
}

// The same for every camera, so that the head keeps its size when it's turned.
pub const bounds = Bounds { low: vec2(-110.0, -160.0), high: vec2(110.0, skull_radius) }

pub fn draw(edit picture: Sketch, camera: Camera) {
  for line in outline(camera) { picture.stroke(line, :head) }
}
