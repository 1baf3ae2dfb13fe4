// Why combining diagrams gives the right sets.
part of crowds

// Whether `chosen` is a right answer for `choose` to give.
spec fn is_choice(
  splits: [Split],
  test: Crowd,
  inside: Crowd,
  outside: Crowd,
  chosen: Crowd,
) -> Bool {
  is_below(test, splits.size)
    and is_below(inside, splits.size)
    and is_below(outside, splits.size)
    and is_below(chosen, splits.size)
    and every ticks: Ticks {
      is_leaf_choice(
        leaf(splits, test, ticks),
        leaf(splits, inside, ticks),
        leaf(splits, outside, ticks),
        leaf(splits, chosen, ticks),
      )
    }
}

spec fn is_leaf_choice(test: Crowd, inside: Crowd, outside: Crowd, chosen: Crowd) -> Bool {
  chosen is :unsure
    or ((test is :nobody or chosen == inside) and (test is :everyone or chosen == outside))
}

spec fn is_right(memo: Memo, splits: [Split]) -> Bool {
  every asked, chosen in memo { is_choice(splits, asked.0, asked.1, asked.2, chosen) }
}

proof fn prefix_is_enough(splits: [Split], size: Int, crowd: Crowd, ticks: Ticks) {
  about leaf(splits[..size], crowd, ticks)

  require 0 <= size <= splits.size and is_below(crowd, size)

  claim leaf(splits[..size], crowd, ticks) == leaf(splits, crowd, ticks)
}

proof fn meanings_last(earlier: [Split], later: [Split], crowd: Crowd, ticks: Ticks) {
  about earlier.is_prefix_of(later), leaf(later, crowd, ticks)

  require earlier.is_prefix_of(later) and is_below(crowd, earlier.size)

  claim leaf(later, crowd, ticks) == leaf(earlier, crowd, ticks)
}
