// Lemmas about the order in which attempts are replayed.
part of ladder

proof fn stable_sort_is_by_day(in_order: [Attempt], attempts: [Attempt]) {
  require in_order.sorted((a, b) => a.day < b.day)
  require keeps_ties(in_order, attempts, (a, b) => a.day < b.day)
  claim in_order == by_day(attempts)

  by_day_is_sorted(attempts)
  by_day_is_stable(attempts)
  keeps_ties_by_indexes(by_day(attempts), attempts, sources(attempts), (a, b) => a.day < b.day)
  stable_sorts_agree(in_order, by_day(attempts), attempts, (a, b) => a.day < b.day)
}

proof fn by_day_is_sorted(attempts: [Attempt]) {
  claim by_day(attempts).sorted((a, b) => a.day < b.day)

  if attempts.size > 0 { by_day_is_sorted(attempts[..attempts.size - 1]) }
}

// The index in `attempts` that each item of `by_day(attempts)` came from.
spec fn sources(attempts: [Attempt]) -> [Int] {
  claim result.size == attempts.size

  last = attempts.last() else return []
  rest = attempts[..attempts.size - 1]
  at = first_after(by_day(rest), last.day)
  sources(rest)[..at] + [rest.size] + sources(rest)[at..]
}

proof fn by_day_is_stable(attempts: [Attempt]) {
  spec in_order = by_day(attempts)
  spec from = sources(attempts)
  claim is_gathered(in_order, attempts, from)
  claim every j in 0..attempts.size {
    every i in 0..j { from[i] < from[j] or in_order[i].day < in_order[j].day }
  }

  if attempts.size > 0 {
    by_day_is_sorted(attempts[..attempts.size - 1])
    by_day_is_stable(attempts[..attempts.size - 1])
  }
}
