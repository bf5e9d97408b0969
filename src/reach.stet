// How many corrections are tried together. Each combination costs a scoring of the whole evening,
// so their number is limited, and this module alone decides how far that lets the search go.

// With no more combinations than this, all are tried. With more, only the smallest are: each
// correction by itself, and then each further size for as long as the total stays within this.
pub const max_combinations = 1024

pub type AtOnce = Size where it >= 1
pub type Reach = every_combination | up_to(AtOnce)

pub spec fn Reach.covers(self, size: Int) -> Bool {
  if self is :up_to(at_once) { size <= at_once }
}

// `per_line` has each queried score's number of corrections.
//
// The limit is held against two counts. Only a full search can clear a correction, so whether one
// fits is counted exactly, with at most one correction on each line. A search that's cut short
// clears nothing, so it makes do with a simpler count of every subset, including those with two
// corrections on a line, which are then skipped. That count errs only toward a shorter search, but
// it sets the N in a verdict's "up to N of the others", so the exact one can't just replace it.
pub fn reach_for(per_line: [Size], limit: Size) -> Reach {
  if all_fit(per_line, limit) { return :every_combination }

  count = per_line.sum()
  var of_this_size = count, subsets = 1 + count
  for size in 2..=count {
    of_this_size = of_this_size * (count - size + 1) / size
    subsets += of_this_size
    if subsets > limit { return :up_to(size - 1) }
  }

  // A lone correction is tried whatever the limit, and has no others to be combined with.
  :every_combination
}

// Each queried score is either left as it is, or gets one of its corrections.
fn all_fit(per_line: [Size], limit: Size) -> Bool {
  var combinations = 1
  for corrections in per_line {
    combinations *= 1 + corrections
    if combinations > limit { return false }
  }

  true
}
