// The length of every strand. Lifting and dropping hair never come here, so only a cut changes one.
import ./cut { Cut, Length, max_length }
import ./drape { Path }
import ./head { Root, roots }

// A new head's hair hangs level, this far below the middle of the skull.
pub const uncut_hem = 180.0
const uncut_fringe_hem = 50.0

pub const uncut_lengths: List<Length> = roots.map(root => uncut_length(root))

// `lengths` is in the order of `roots`.
pub type Hair { pub readonly lengths: List<Length> }
  claim @lengths.size == roots.size
  claim every strand in 0..roots.size { @lengths[strand] <= uncut_lengths[strand] }

pub Hair is Equal

pub fn Hair.uncut() -> Hair { Hair { lengths: uncut_lengths } }

pub fn Hair.after(self, cut: Cut) -> Hair {
  // A cut can only shorten hair.
  claim every strand in 0..roots.size { result.lengths[strand] <= @lengths[strand] }

  // It affects only the held section.
  claim every strand, root in roots {
    if root.section != cut.section { result.lengths[strand] == @lengths[strand] }
  }

  // A refused cut changes nothing.
  claim if cut.refusal() is not none { result == self }

  // Otherwise a held strand that reaches the line ends there, and one that doesn't is left alone.
  claim every strand, root in roots {
    if root.section == cut.section and cut.refusal() is none {
      result.lengths[strand] == min(@lengths[strand], cut.crossing(root) else max_length)
    }
  }

  // A cut that takes anything off leaves the measured strand at the stated length, unless that was
  // shorter.
  claim every strand, root in roots {
    if result != self and identical(root, cut.section.measured_root()) {
      result.lengths[strand] == min(@lengths[strand], cut.length)
    }
  }

  if cut.refusal() is not none { return self }

  var lengths = copy @lengths
  for strand, root in roots {
    if root.section == cut.section and cut.crossing(root) is some(crossing) {
      lengths[strand] = min(lengths[strand], crossing)
    }
  }

  Hair { lengths }
}

// Whether a cut leaves a strand of a new head whole because it grows beyond the line. One that
// curves back across the line is cut there.
pub fn misses_hair(cut: Cut) -> Bool {
  claim if Hair.uncut().after(cut) returns left {
    result
      == (cut.refusal() is none and any strand, root in roots {
        root.section == cut.section
          and cut.grows_beyond_line(root)
          and left.lengths[strand] == uncut_lengths[strand]
      })
  }

  for strand, root in roots {
    if root.section != cut.section or not cut.grows_beyond_line(root) { continue }
    if (cut.crossing(root) else max_length) >= uncut_lengths[strand] {
      return cut.refusal() is none
    }
  }

  false
}

fn uncut_length(root: Root) -> Length {
  hem = if root.section is :fringe { uncut_fringe_hem } else { uncut_hem }
  path = Path.hanging(root.at)
  length = path.contact + path.at(path.contact).z + hem
  length.round().to_int(0, max_length) else panic("uncut hair is within the longest length")
}
