// How a head of hair compares with a style, strand by strand.
import ./cut { Cut }
import ./hair { Hair }
import ./head { Section, roots }

// A strand may be this many millimeters too long and still match. It may never be too short.
pub const allowance = 5

// The numbers are the millimeters by which the section's worst strand is off.
pub type Verdict = overcut(Size) | too_long(Size) | matches

pub type Target { pub readonly steps: List<Cut>, pub readonly hair: Hair }

pub fn Target.new(steps: [Cut]) -> Target {
  var hair = Hair.uncut()
  for step in steps { hair = hair.after(step) }
  Target { steps, hair }
}

pub fn Target.is_overcut(self, hair: Hair, strand: Size) -> Bool {
  hair.lengths[strand] < @hair.lengths[strand]
}

// Overcut comes first, since a section can be too short in one place and too long in another.
pub fn Target.judge(self, hair: Hair, section: Section) -> Verdict {
  claim (result is :overcut(_)) == any strand, root in roots {
    root.section == section and hair.lengths[strand] < @hair.lengths[strand]
  }

  claim (result is :matches) == every strand, root in roots {
    if root.section == section { 0 <= hair.lengths[strand] - @hair.lengths[strand] <= 5 }
  }

  var shortfall = 0, excess = 0
  for strand, root in roots {
    if root.section != section { continue }
    difference = hair.lengths[strand] - @hair.lengths[strand]
    (shortfall, excess) = (max(shortfall, -difference), max(excess, difference))
  }

  if shortfall > 0 {
    :overcut(shortfall)
  } else if excess > allowance {
    :too_long(excess)
  } else {
    :matches
  }
}
