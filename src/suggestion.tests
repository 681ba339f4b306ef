import ./cut { Length }
import ./hairstyle { Hairstyle }
import ./head { Section }
import ./practice { bob }

const bobs_first_step = Suggestion { step: Hairstyle.bob.steps()[0], is_mirror: false }

fn level(section: Section, length: Length) -> Cut { Cut { section, length } }

fn mirrored(step: Cut) -> Suggestion { Suggestion { step, is_mirror: true } }

// The bob's sides are cut level at 155, and have a ✓ up to 160.
fn for_bob(steps: List<Cut>) -> Suggestion? { next(Haircut.new(steps), bob) }

test "a mirror image is suggested down to the target's length, and not a millimeter shorter" {
  expect for_bob([level(:left_side, 155)]) == mirrored(level(:right_side, 155))
  expect for_bob([level(:left_side, 154)]) == bobs_first_step
}

test "a mirror image isn't suggested if it takes nothing off" {
  expect for_bob([level(:right_side, each(170, 180)), level(:left_side, 180)]) == bobs_first_step
}

test "a mirror image isn't suggested in a section that has a ✓" {
  last = level(:left_side, 155)
  expect for_bob([level(:right_side, 161), last]) == mirrored(level(:right_side, 155))
  expect for_bob([level(:right_side, 160), last]) == bobs_first_step
}

test "a mirror image isn't suggested in an overcut section, though it would only trim long hair" {
  steps = [Cut { section: :right_side, length: 160, tilt: 20 }, level(:left_side, 155)]
  hair = Haircut.new(steps).hair
  expect hair.after(level(:right_side, 155)) != hair
  expect for_bob(steps) == bobs_first_step
}

test "a harmless last step is mirrored even if an earlier one overcut its own section" {
  steps = [Cut { section: :left_side, length: 160, tilt: 20 }, level(:left_side, 155)]
  expect for_bob(steps) == mirrored(level(:right_side, 155))
}

test "where a target's sides differ, the short side's cut isn't suggested for the long one" {
  (short, long) = (level(:left_side, 100), level(:right_side, 150))
  target = Target.new([short, long])
  expect next(Haircut.new([short]), target) == Suggestion { step: long, is_mirror: false }
  expect next(Haircut.new([long]), target) == mirrored(level(:left_side, 150))
}
