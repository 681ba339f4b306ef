// Measures a section against a target from the strands' lengths alone. It uses none of `Target`'s
// code, which is what it checks.
import ./hair { Hair }
import ./head { Section, roots }

// The least and the most that a section's strands are too long by. Below 0, a strand is too short.
pub data Errors { least: Int, most: Int }

pub fn measure(hair: Hair, goal: Hair, section: Section) -> Errors {
  var errors = List<Int>()
  for strand, root in roots {
    if root.section == section { errors.push(hair.lengths[strand] - goal.lengths[strand]) }
  }

  Errors { least: errors.min() else panic("no hair"), most: errors.max() else panic("no hair") }
}

pub fn Errors.is_overcut(self) -> Bool { @least < 0 }

// Whether there's more to cut: no strand is short, and one is more than 5 mm too long.
pub fn Errors.is_unfinished(self) -> Bool { @least >= 0 and @most > 5 }
