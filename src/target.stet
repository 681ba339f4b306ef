// How a head of hair compares with a style, strand by strand.
import ./cut { Cut }
import ./hair { Hair }
import ./haircut { Haircut }
import ./head { Section, roots }

// A strand may be this many millimeters too long and still match. It may never be too short.
pub const allowance = 5

// The numbers are the millimeters by which the section's worst strand is off.
pub type Verdict = overcut(Size) | too_long(Size) | matches

pub type Target { pub readonly goal: Haircut }

pub fn Target.new(steps: [Cut]) -> Target {
  claim result.goal.steps == steps

  Target { goal: Haircut.new(steps) }
}

// How many millimeters too long a strand is.
spec fn Target.error(self, hair: Hair, strand: Int) -> Int {
  hair.lengths[strand] - @goal.hair.lengths[strand]
}

// This picks the strands that are drawn as overcut.
pub fn Target.is_overcut(self, hair: Hair, strand: Size) -> Bool {
  claim result == (@error(hair, strand) < 0)

  hair.lengths[strand] < @goal.hair.lengths[strand]
}

// The pictures agree with the verdicts: a section has a marked strand just when it's overcut.
pub proof fn marks_agree_with_verdicts(target: Target, hair: Hair, section: Section) {
  claim (target.judge(hair, section) is :overcut(_))
    == any strand, root in roots { root.section == section and target.is_overcut(hair, strand) }
}

// Overcut comes first, since a section can be too short in one place and too long in another.
pub fn Target.judge(self, hair: Hair, section: Section) -> Verdict {
  claim (result is :overcut(_)) == any strand, root in roots {
    root.section == section and hair.lengths[strand] < @goal.hair.lengths[strand]
  }

  claim (result is :matches) == every strand, root in roots {
    if root.section == section { 0 <= hair.lengths[strand] - @goal.hair.lengths[strand] <= 5 }
  }

  // The amount is that of the section's worst strand.
  claim if result is :overcut(by) {
    (any strand, root in roots { root.section == section and @error(hair, strand) == -by })
      and every strand, root in roots {
        if root.section == section { @error(hair, strand) >= -by }
      }
  }

  claim if result is :too_long(by) {
    (any strand, root in roots { root.section == section and @error(hair, strand) == by })
      and every strand, root in roots {
        if root.section == section { @error(hair, strand) <= by }
      }
  }

  var shortfall = 0, excess = 0
  for strand, root in roots {
    if root.section != section { continue }
    difference = hair.lengths[strand] - @goal.hair.lengths[strand]
    (shortfall, excess) = (max(shortfall, -difference), max(excess, difference))
  }

  if shortfall > 0 {
    :overcut(shortfall)
  } else if excess > allowance {
    :too_long(excess)
  } else {
    :matches
  }
}

// The first of the trainer's steps that's still needed, and is in a section that isn't overcut.
// `suggestion.next` may put a mirror image before it.
pub fn Target.trainers_next_step(self, hair: Hair) -> Cut? {
  // No strand in the step's section is shorter than the target.
  claim if result is some(cut) {
    every strand, root in roots {
      if root.section == cut.section { hair.lengths[strand] >= @goal.hair.lengths[strand] }
    }
  }

  // Making the cut takes off some hair, and none that the target needs.
  claim if result is some(cut) { hair.after(cut) != hair }
  claim if result is some(cut) {
    every strand in 0..roots.size {
      hair.after(cut).lengths[strand] >= min(hair.lengths[strand], @goal.hair.lengths[strand])
    }
  }

  // It's one of the trainer's own steps, and the board won't refuse it.
  claim if result is some(cut) { @goal.steps.has(cut) and cut.refusal() is none }

  // There's a next step for as long as some section is merely too long.
  claim if result is none {
    every section: Section { @judge(hair, section) is not :too_long(_) }
  }

  for step in @goal.steps {
    if @judge(hair, step.section) is :too_long(_) and hair.after(step) != hair { return step }
  }

  none
}
