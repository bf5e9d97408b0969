// Lemmas about the size of a combination.
part of combinations

pub proof fn fits_in_count(count: Int) {
  require count >= 0
  claim every chosen: Combination {
    if is_combination(chosen, count) { chosen.size <= count }
  }

  prove every chosen: Combination {
    if is_combination(chosen, count) { chosen.size <= count }
  } by {
    prove every at in 0..chosen.size { chosen[at] >= at }
  }
}

proof fn grows_from_a_smaller_one(chosen: [Size], count: Int) {
  require is_combination(chosen, count), chosen.size > 0

  spec start = chosen[..chosen.size - 1]
  spec last = chosen[chosen.size - 1]
  claim is_combination(start, count)
    and can_follow(start, last)
    and last < count
    and identical(chosen, start + [last])
}
