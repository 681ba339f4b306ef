// Which cut the board suggests next.
import ./cut { Cut }
import ./hair { Hair }
import ./haircut { Haircut }
import ./head { Section, roots }
import ./target { Target }

pub data Suggestion { step: Cut, is_mirror: Bool }

// Whether a cut takes hair off. With a target, its section also has to be too long, and no strand
// there may end up short.
spec fn is_wanted(cut: Cut, hair: Hair, target: Target?) -> Bool {
  hair.after(cut) != hair
    and if target is some(style) {
      style.judge(hair, cut.section) is :too_long(_) and every strand, root in roots {
        if root.section == cut.section {
          hair.after(cut).lengths[strand] >= style.goal.hair.lengths[strand]
        }
      }
    }
}

// The other side is matched to the last step while it's fresh, and then the trainer's steps go on.
pub fn next(work: Haircut, target: Target?) -> Suggestion? {
  // The board won't refuse it, and it takes off some hair.
  claim if result is some(suggested) {
    suggested.step.refusal() is none and work.hair.after(suggested.step) != work.hair
  }

  // Its section isn't overcut, and it takes no hair that the target needs.
  claim if result is some(suggested) and target is some(style) {
    every strand, root in roots {
      (goal, length) = (style.goal.hair.lengths[strand], work.hair.lengths[strand])
      (if root.section == suggested.step.section { length >= goal })
        and work.hair.after(suggested.step).lengths[strand] >= min(length, goal)
    }
  }

  // The last step's mirror image is suggested just when it's wanted. Otherwise it's up to the
  // trainer.
  claim if work.steps.last()?.mirror() is some(image) and is_wanted(image, work.hair, target) {
    result == Suggestion { step: image, is_mirror: true }
  } else {
    result?.step == target?.trainers_next_step(work.hair) and result?.is_mirror != true
  }

  if mirror_to_cut(work, target) is some(step) { return Suggestion { step, is_mirror: true } }
  Suggestion { step: try target?.trainers_next_step(work.hair), is_mirror: false }
}

// The last step's mirror image, if it's worth making.
fn mirror_to_cut(work: Haircut, target: Target?) -> Cut? {
  last = try work.steps.last()
  image = try last.mirror()
  shorter = work.hair.after(image)
  if shorter == work.hair { return none }

  style = target else return image
  if style.judge(work.hair, image.section) is :matches { return none }

  // The last step may have been a mistake, or the target's sides may differ. This also passes over
  // a section that's overcut already.
  if style.judge(shorter, image.section) is :overcut(_) { return none }
  image
}

spec fn overcuts_nothing(target: Target, hair: Hair) -> Bool {
  every strand in 0..roots.size { hair.lengths[strand] >= target.goal.hair.lengths[strand] }
}

// From a new head, following the suggestions never overcuts any target, and they stop only when
// it's matched. They do stop, since each takes hair off.
pub proof fn suggestions_lead_to_any_target(target: Target, work: Haircut) {
  claim overcuts_nothing(target, Hair.uncut())
  claim if next(work, target) returns found {
    if overcuts_nothing(target, work.hair) {
      if found is some(suggested) {
        shorter = work.hair.after(suggested.step)
        shorter != work.hair and overcuts_nothing(target, shorter)
      } else {
        every section: Section { target.judge(work.hair, section) is :matches }
      }
    }
  }
}
