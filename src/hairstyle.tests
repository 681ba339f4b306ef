import ./drape { Path }
import ./hair { Hair }
import ./haircut { Haircut }
import ./head { Point, Section, roots }
import ./target { Target }

// Where each strand ends when it hangs, apart from the fringe.
fn ends(style: Hairstyle) -> List<Point> {
  var found = List<Point>()
  for strand, length in Haircut.new(style.steps()).hair.lengths {
    root = roots[strand]
    if root.section is not :fringe { found.push(Path.hanging(root.at).at(F64(length))) }
  }

  found
}

test "every style has work to do in every section, and each of its steps cuts something" {
  steps = each(Hairstyle.all).steps()
  expect Section.all.all(section => Target.new(steps).judge(Hair.uncut(), section) is :too_long(_))
  for at in 0..steps.size {
    expect Haircut.new(steps[..at]).hair != Haircut.new(steps[..at + 1]).hair
  }
}

test "every style is the same on both sides" {
  all_ends = ends(each(Hairstyle.all))
  for end in all_ends {
    expect all_ends.any(
      other => (other.x - end.x).hypot(other.y + end.y).hypot(other.z - end.z) < 1e-6
    )
  }
}

test "the bob falls level, and the A-line slopes down to the face" {
  expect ends(:bob).all(end => end.z.is_near(-122.5, 2.0))
  expect ends(:a_line).all(end => end.z.is_near(-123.0 - 0.364 * end.x, 3.0))
}

test "no strand of the long layers hangs below their V" {
  expect ends(:long_layers)
    .all(end => end.z > -179.0 + 0.466 * end.y.abs() or end.x > -30.0 and end.z > -135.0)
}
