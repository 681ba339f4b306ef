import ./hairstyle { Hairstyle }
import ./practice { AllowedCut, FewCuts }

const level_nape = Cut { section: :nape, length: 80 }

fn verdict_after(cut: Cut) -> Verdict {
  Target.new([level_nape]).judge(Hair.uncut().after(cut), :nape)
}

test verdict_after {
  Cut { ..level_nape, length: 86 }  => :too_long(6)
  Cut { ..level_nape, length: 85 }  => :matches
  level_nape                        => :matches
  Cut { ..level_nape, length: 79 }  => :overcut(1)
  Cut { ..level_nape, length: 50 }  => :overcut(30)
  // The uncut nape hangs to 18 cm below the skull's middle, and this target to 12.2.
  Cut { section: :back, length: 5 } => :too_long(58)
}

test "a strand is marked as soon as it's a millimeter short" {
  length = each(76..=81)
  (target, hair) = (Target.new([level_nape]), Hair.uncut().after(Cut { ..level_nape, length }))
  for strand, root in roots {
    expect target.is_overcut(hair, strand) == (root.section is :nape and length < 80)
  }
}

test "a section that's short on one side and long on the other is overcut" {
  expect verdict_after(Cut { ..level_nape, view: :back, length: 100, tilt: 20 }) is :overcut(_)
}

test "a verdict gives the worst strand's error" (goal: AllowedCut, made: Cut) {
  (target, hair) = (Target.new([goal]), Hair.uncut().after(Cut { ..made, section: goal.section }))
  var errors = List<Int>()
  for strand, length in hair.lengths { errors.push(length - target.goal.hair.lengths[strand]) }
  match target.judge(hair, goal.section) {
    :overcut(by) => expect errors.min() == -by
    :too_long(by) => expect errors.max() == by
    :matches => expect errors.all(error => 0 <= error <= 5)
  }
}

test "an overcut section is passed over, though part of it is still too long" {
  back = Cut { section: :back, length: 135 }
  target = Target.new([level_nape, back])
  expect target.trainers_next_step(Hair.uncut()) == level_nape

  slanted = Hair.uncut().after(Cut { ..level_nape, view: :back, length: 100, tilt: 20 })
  expect slanted.after(level_nape) != slanted
  expect target.trainers_next_step(slanted) == back
  expect target.trainers_next_step(slanted.after(back)) is none
}

test "from a new head, the trainer's steps come in her own order" {
  steps = each(Hairstyle.all).steps()
  for at, step in steps {
    expect Target.new(steps).trainers_next_step(Haircut.new(steps[..at]).hair) == step
  }
}

test "a target with no steps needs nothing" {
  expect Target.new([]).trainers_next_step(Hair.uncut()) is none
}

test "following the trainer's steps finishes every section that wasn't overcut" (
  style: Hairstyle,
  cuts: FewCuts,
) {
  target = Target.new(style.steps())
  start = Haircut.new(cuts).hair
  var hair = start
  for _ in target.goal.steps {
    if target.trainers_next_step(hair) is some(step) { hair = hair.after(step) }
  }

  expect target.trainers_next_step(hair) is none
  for strand, root in roots {
    if target.judge(start, root.section) is :overcut(_) {
      expect hair.lengths[strand] == start.lengths[strand]
    } else {
      expect 0 <= hair.lengths[strand] - target.goal.hair.lengths[strand] <= 5
    }
  }
}
