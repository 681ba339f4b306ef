import ./head { Section }
import ./holds { for_every_hold }
import ./plane

// The height at which each strand of a section ends when it hangs.
fn hanging_ends(hair: Hair, section: Section) -> List<F64> {
  var heights = List<F64>()
  for strand, root in roots {
    if root.section == section {
      heights.push(Path.hanging(root.at).at(F64(hair.lengths[strand])).z)
    }
  }

  heights
}

// How far the highest end is above the lowest.
fn layering(hair: Hair, section: Section) -> F64 {
  heights = hanging_ends(hair, section).sorted_by(height => height)
  heights[heights.size - 1] - heights[0]
}

test "uncut hair hangs level, with a shorter fringe" {
  section = each(Section.all)
  hem = if section is :fringe { -50.0 } else { -180.0 }
  expect hanging_ends(Hair.uncut(), section).all(height => height.is_near(hem, 0.6))
}

test "the higher a section is lifted, the more layered it falls" {
  spreads = [0, 45, 90].map(
    lift => layering(Hair.uncut().after(Cut { section: :back, lift, length: 80 }), :back)
  )
  expect spreads[0] < 1.0 and spreads[1] > 20.0 and spreads[2] > spreads[1] + 20.0
}

test "a line beyond the ends doesn't bring hair back" {
  short = Hair.uncut().after(Cut { section: :nape, length: 40 })
  expect short != Hair.uncut()
  expect short.after(Cut { section: :nape, length: 100 }) == short
}

test "the order of two cuts doesn't matter, and repeating one does nothing" (
  first: Cut,
  second: Cut,
) {
  both = Hair.uncut().after(first).after(second)
  expect both == Hair.uncut().after(second).after(first)
  expect both.after(first) == both
}

test "just the right holds miss hair, of all that the keys can reach" {
  for_every_hold(cut => { expect misses_hair(cut) == plane.leaves_hair_beyond(cut) })
}

test "a strand that grows beyond the line is cut if it curves across it" {
  cut = Cut { section: :crown, length: 20, tilt: -30 }
  after = Hair.uncut().after(cut)
  expect any strand, root in roots {
    root.section is :crown
      and cut.grows_beyond_line(root)
      and after.lengths[strand] < uncut_lengths[strand]
  }
}
