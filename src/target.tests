const level_nape = Cut { section: :nape, length: 80 }

fn verdict_after(cut: Cut) -> Verdict {
  Target.new([level_nape]).judge(Hair.uncut().after(cut), :nape)
}

test verdict_after {
  Cut { ..level_nape, length: 86 }  => :too_long(6)
  Cut { ..level_nape, length: 85 }  => :matches
  level_nape                        => :matches
  Cut { ..level_nape, length: 79 }  => :overcut(1)
  Cut { ..level_nape, length: 50 }  => :overcut(30)
  // The uncut nape hangs to 18 cm below the skull's middle, and this target to 12.2.
  Cut { section: :back, length: 5 } => :too_long(58)
}

test "a section that's short on one side and long on the other is overcut" {
  expect verdict_after(Cut { ..level_nape, view: :back, length: 100, tilt: 20 }) is :overcut(_)
}

test "a verdict gives the worst strand's error" (goal: Cut, made: Cut) {
  (target, hair) = (Target.new([goal]), Hair.uncut().after(Cut { ..made, section: goal.section }))
  var errors = List<Int>()
  for strand, length in hair.lengths { errors.push(length - target.hair.lengths[strand]) }
  match target.judge(hair, goal.section) {
    :overcut(by) => expect errors.min() == -by
    :too_long(by) => expect errors.max() == by
    :matches => expect errors.all(error => 0 <= error <= 5)
  }
}
