// The ways to choose some of a list's items.
part proofs/combinations

// Positions in the list, in rising order.
pub type Combination = List<Size>

pub spec fn is_combination(chosen: [Size], count: Int) -> Bool {
  opaque
  every later in 0..chosen.size {
    chosen[later] < count and every earlier in 0..later { chosen[earlier] < chosen[later] }
  }
}

pub spec fn has_every_combination(
  found: [Combination],
  count: Int,
  smallest: Int,
  largest: Int,
) -> Bool {
  every chosen: Combination {
    if is_combination(chosen, count) and smallest <= chosen.size <= largest { found.has(chosen) }
  }
}

pub spec fn is_smallest_first(found: [Combination]) -> Bool {
  every later in 0..found.size {
    every earlier in 0..later { found[earlier].size <= found[later].size }
  }
}

// Returns every combination of none of `count` things, then of 1, and so on up to `largest`.
pub fn smallest_first(count: Size, largest: Size) -> List<Combination> {
  claim has_every_combination(result, count, 0, largest)
  claim every each in result { is_combination(each, count) and each.size <= largest }
  claim is_smallest_first(result)

  var all: List<Combination> = [[]], latest: List<Combination> = [[]]
  for size in 1..largest + 1 {
    // Each combination of this size is one of the latest, with one more item.
    invariant has_every_combination(latest, count, size - 1, size - 1)

    latest = with_one_more(latest, count, size)
    all.extend(latest)
  }

  all
}

fn with_one_more(smaller: [Combination], count: Size, size: Size) -> List<Combination> {
  proved require size >= 1, has_every_combination(smaller, count, size - 1, size - 1)
  proved require every each in smaller { each.size == size - 1 and is_combination(each, count) }
  claim has_every_combination(result, count, size, size)
  claim every each in result { each.size == size and is_combination(each, count) }

  larger = smaller.flat_map(each => extensions(each, count))
  prove every start in smaller {
    every next in 0..count {
      if can_follow(start, next) { larger.has(start + [next]) }
    }
  }

  prove every chosen: Combination {
    if is_combination(chosen, count) and chosen.size == size { larger.has(chosen) }
  } by {
    grows_from_a_smaller_one(chosen, count)
  }

  larger
}

spec fn can_follow(chosen: [Size], next: Int) -> Bool {
  chosen.size == 0 or chosen[chosen.size - 1] < next
}

fn extensions(chosen: [Size], count: Size) -> List<Combination> {
  proved require is_combination(chosen, count)
  claim every each in result { each.size == chosen.size + 1 and is_combination(each, count) }
  claim every next in 0..count {
    if can_follow(chosen, next) { result.has(chosen + [next]) }
  }

  start = if chosen.last() is some(last) { last + 1 } else { 0 }
  var larger = List<Combination>()
  for next in start..count { larger.push(chosen + [next]) }
  larger
}
