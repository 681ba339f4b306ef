// Which cut the board suggests next.
import ./cut { Cut }
import ./haircut { Haircut }
import ./target { Target }

pub data Suggestion { step: Cut, is_mirror: Bool }

// The other side is matched to the last step while it's fresh, and then the trainer's steps go on.
pub fn next(work: Haircut, target: Target?) -> Suggestion? {
  if mirror_to_cut(work, target) is some(step) { return Suggestion { step, is_mirror: true } }
  Suggestion { step: try target?.suggest(work.hair), is_mirror: false }
}

// The last step's mirror image, if it's worth making.
fn mirror_to_cut(work: Haircut, target: Target?) -> Cut? {
  last = try work.steps.last()
  image = try last.mirror()
  shorter = work.hair.after(image)
  if shorter == work.hair { return none }

  style = target else return image
  if style.judge(work.hair, image.section) is :matches { return none }

  // The last step may have been a mistake, or the target's sides may differ. This also passes over
  // a section that's overcut already.
  if style.judge(shorter, image.section) is :overcut(_) { return none }
  image
}
