// A head of hair, and the cuts that made it. A trainee's work and a trainer's style are each one.
import ./cut { Cut, Refusal, max_length }
import ./hair { Hair, uncut_lengths }
import ./head { roots }

pub type Haircut { pub readonly steps: List<Cut>, pub readonly hair: Hair }
  claim is_result_of(@hair, @steps)

  // A card is made from the steps, so none may be a cut that it would describe wrongly.
  claim every step in @steps { step.refusal() is none }

// The most that a cut leaves of a strand.
spec fn limit(cut: Cut, strand: Int) -> Int {
  if roots[strand].section == cut.section {
    cut.crossing(roots[strand]) else max_length
  } else {
    max_length
  }
}

// Each strand ends at the nearest line that crossed it, or else is uncut.
spec fn is_result_of(hair: Hair, steps: [Cut]) -> Bool {
  every strand in 0..roots.size {
    length = hair.lengths[strand]
    (every step in steps { length <= limit(step, strand) })
      and (length == uncut_lengths[strand] or any step in steps { length == limit(step, strand) })
  }
}

// Whether this step leaves some strand shorter than it was after the steps above it.
spec fn takes_hair_off(steps: [Cut], at: Int) -> Bool {
  any strand in 0..roots.size {
    limit(steps[at], strand) < uncut_lengths[strand]
      and every above in 0..at { limit(steps[at], strand) < limit(steps[above], strand) }
  }
}

// Whether these could be a trainee's steps: the keys hold each, and each takes hair off.
pub spec fn Haircut.could_be_made_by_keys(self) -> Bool {
  every at, step in @steps { step.can_be_held() and takes_hair_off(@steps, at) }
}

// Makes these cuts on a new head.
pub fn Haircut.new(steps: [Cut]) -> Haircut {
  require every step in steps { step.refusal() is none }
  claim result.steps == steps

  var hair = Hair.uncut()
  for step in steps { hair = hair.after(step) }

  Haircut { steps, hair }
}

// Why a cut didn't become a step.
pub type NotCut = refused(Refusal) | nothing_came_off

// Makes the cut, and adds it to the steps.
pub fn Haircut.add(edit self, cut: Cut) {
  claim @hair == (old @hair).after(cut)
  claim succeeds == (@hair != old @hair)
  claim @steps == if succeeds { old @steps + [cut] } else { old @steps }
  claim if (old self).could_be_made_by_keys() and cut.can_be_held() { @could_be_made_by_keys() }

  shorter = @hair.after(cut)
  if shorter == @hair {
    if cut.refusal() is some(reason) { fail NotCut.refused(reason) }
    fail NotCut.nothing_came_off
  }

  @steps.push(cut)
  @hair = shorter
}

// Forgets the last step, and returns it.
pub fn Haircut.undo(edit self) -> Cut? {
  claim if result is some(step) {
    @steps + [step] == old @steps
  } else {
    (old @steps).is_empty() and @steps.is_empty()
  }

  claim if (old self).could_be_made_by_keys() { @could_be_made_by_keys() }

  last = try @steps.last()
  self = Haircut.new(@steps[..@steps.size - 1])
  last
}

// Repeating a haircut's steps on a new head gives the same hair.
pub proof fn steps_decide_the_hair(a: Haircut, b: Haircut) {
  require a.steps == b.steps
  claim a.hair == b.hair
}
