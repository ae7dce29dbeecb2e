// The ladder's lemmas. Those that other modules use come first, and the rest are steps toward them,
// about the order in which attempts are replayed.
part of ladder

// Waiting never raises a question, and never takes it off the review list. Once it's due, each
// `fade_days` takes exactly one level, down to level 0.
pub proof fn neglect_never_helps(
  ladder: Ladder,
  recall: Recall,
  today: DayNumber,
  later: DayNumber,
) {
  require ladder.holds(recall), today <= later

  spec is_due = ladder.days_overdue(recall, today) is not none
  spec was = ladder.level(recall, today)
  spec now = ladder.level(recall, later)

  claim now <= was
  claim if is_due { ladder.days_overdue(recall, later) is not none }
  claim if is_due and later == today + ladder.fade_days { now == max(was - 1, 0) }
  claim if is_due { now <= max(was - (later - today) / ladder.fade_days, 0) }
}

// An early right answer can be added anywhere in a history, whatever follows it.
pub proof fn early_right_answer_changes_nothing(
  ladder: Ladder,
  above: [Attempt],
  extra: Attempt,
  below: [Attempt],
) {
  spec so_far = ladder.replayed(leading_up_to(above, extra.day, below))

  require extra.is_right and ladder.days_overdue(so_far, extra.day) is none

  claim ladder.replayed(above + [extra] + below) == ladder.replayed(above + below)

  earlier = by_day(leading_up_to(above, extra.day, below))
  later = by_day(following(above, extra.day, below))
  by_day_slots_in(above, extra, below)
  same_from_then_on(ladder, earlier + [extra], earlier, later)
}

// The latest answer is the last step, wherever it's listed.
pub proof fn latest_answer_is_replayed_last(
  ladder: Ladder,
  above: [Attempt],
  extra: Attempt,
  below: [Attempt],
) {
  require above.all(each => each.day <= extra.day), below.all(each => each.day < extra.day)

  claim ladder.replayed(above + [extra] + below)
    == ladder.after(ladder.replayed(above + below), extra)

  by_day_slots_in(above, extra, below)
  prove following(above, extra.day, below).size == 0
  prove by_day(above + [extra] + below) == by_day(above + below) + [extra]
}

// Any answer, right, wrong or early, leaves the question resting until the next day at least.
pub proof fn answered_today_is_not_due(ladder: Ladder, attempts: [Attempt], today: DayNumber) {
  require attempts.all(each => each.day <= today), attempts.any(each => each.day == today)
  claim ladder.days_overdue(ladder.replayed(attempts), today) is none

  by_day_is_sorted(attempts)
}

// The attempts that happened before one on `day` that's listed between `above` and `below`.
pub spec fn leading_up_to(above: [Attempt], day: Int, below: [Attempt]) -> [Attempt] {
  above.filter(each => each.day <= day) + below.filter(each => each.day < day)
}

// What `replay` returns, for proofs that compare two histories.
internal spec fn Ladder.replayed(self, attempts: [Attempt]) -> Recall {
  claim @holds(result) and (result is :unanswered) == (attempts.size == 0)
  claim if result is :placed(_, day) { attempts.any(each => each.day == day) }

  @after_each(by_day(attempts))
}

spec fn Ladder.after_each(self, in_order: [Attempt]) -> Recall {
  claim @holds(result) and (result is :unanswered) == (in_order.size == 0)
  claim if result is :placed(_, day) { in_order.any(each => each.day == day) }

  last = in_order.last() else return :unanswered
  @after(@after_each(in_order[..in_order.size - 1]), last)
}

// Each attempt in turn goes in just before the first one of a later day.
spec fn by_day(attempts: [Attempt]) -> [Attempt] {
  claim result.size == attempts.size and is_permutation(result, attempts)

  last = attempts.last() else return []
  rest = by_day(attempts[..attempts.size - 1])
  at = first_after(rest, last.day)
  rest[..at] + [last] + rest[at..]
}

spec fn first_after(in_order: [Attempt], day: Int) -> Int {
  claim 0 <= result <= in_order.size
  claim every i in 0..result { in_order[i].day <= day }
  claim result == in_order.size or in_order[result].day > day

  in_order.find_where(each => each.day > day) else in_order.size
}

proof fn stable_sort_is_by_day(in_order: [Attempt], attempts: [Attempt]) {
  require in_order.sorted((a, b) => a.day < b.day)
  require keeps_ties(in_order, attempts, (a, b) => a.day < b.day)
  claim in_order == by_day(attempts)

  by_day_is_sorted(attempts)
  by_day_is_stable(attempts)
  keeps_ties_by_indexes(by_day(attempts), attempts, sources(attempts), (a, b) => a.day < b.day)
  stable_sorts_agree(in_order, by_day(attempts), attempts, (a, b) => a.day < b.day)
}

proof fn by_day_is_sorted(attempts: [Attempt]) {
  claim by_day(attempts).sorted((a, b) => a.day < b.day)

  if attempts.size > 0 { by_day_is_sorted(attempts[..attempts.size - 1]) }
}

// The index in `attempts` that each item of `by_day(attempts)` came from.
spec fn sources(attempts: [Attempt]) -> [Int] {
  claim result.size == attempts.size

  last = attempts.last() else return []
  rest = attempts[..attempts.size - 1]
  at = first_after(by_day(rest), last.day)
  sources(rest)[..at] + [rest.size] + sources(rest)[at..]
}

proof fn by_day_is_stable(attempts: [Attempt]) {
  spec in_order = by_day(attempts)
  spec from = sources(attempts)
  claim is_gathered(in_order, attempts, from)
  claim every j in 0..attempts.size {
    every i in 0..j { from[i] < from[j] or in_order[i].day < in_order[j].day }
  }

  if attempts.size > 0 {
    by_day_is_sorted(attempts[..attempts.size - 1])
    by_day_is_stable(attempts[..attempts.size - 1])
  }
}

// The attempts that `leading_up_to` leaves out.
spec fn following(above: [Attempt], day: Int, below: [Attempt]) -> [Attempt] {
  above.filter(each => each.day > day) + below.filter(each => each.day >= day)
}

proof fn by_day_slots_in(above: [Attempt], extra: Attempt, below: [Attempt]) {
  spec earlier = by_day(leading_up_to(above, extra.day, below))
  spec later = by_day(following(above, extra.day, below))
  claim by_day(above + below) == earlier + later
  claim by_day(above + [extra] + below) == earlier + [extra] + later

  day = extra.day
  if below.last() is some(last) {
    rest = below[..below.size - 1]
    by_day_slots_in(above, extra, rest)
    left = leading_up_to(above, day, rest)
    right = following(above, day, rest)
    prove below == rest + [last]
    prove above + below == (above + rest) + [last]
    prove above + [extra] + below == (above + [extra] + rest) + [last]
    if last.day < day {
      prove leading_up_to(above, day, below) == left + [last]
      prove following(above, day, below) == right
      joins_the_earlier(above + rest, left, by_day(right), last)
      joins_the_earlier(above + [extra] + rest, left, [extra] + by_day(right), last)
    } else {
      prove leading_up_to(above, day, below) == left
      prove following(above, day, below) == right + [last]
      joins_the_later(above + rest, by_day(left), right, last)
      joins_the_later(above + [extra] + rest, by_day(left) + [extra], right, last)
    }
  } else {
    by_day_splits(above, day)
    prove above + below == above and above + [extra] + below == above + [extra]
    prove leading_up_to(above, day, below) == above.filter(each => each.day <= day)
    prove following(above, day, below) == above.filter(each => each.day > day)
    prove first_after(by_day(above), day) == earlier.size
  }
}

proof fn by_day_splits(attempts: [Attempt], day: Int) {
  claim by_day(attempts)
    == by_day(attempts.filter(each => each.day <= day))
      + by_day(attempts.filter(each => each.day > day))

  if attempts.last() is some(last) {
    rest = attempts[..attempts.size - 1]
    left = rest.filter(each => each.day <= day)
    right = rest.filter(each => each.day > day)
    by_day_splits(rest, day)
    if last.day <= day {
      joins_the_earlier(rest, left, by_day(right), last)
    } else {
      joins_the_later(rest, by_day(left), right, last)
    }
  }
}

proof fn joins_the_earlier(all: [Attempt], earlier: [Attempt], tail: [Attempt], next: Attempt) {
  require by_day(all) == by_day(earlier) + tail, tail.all(each => each.day > next.day)
  claim by_day(all + [next]) == by_day(earlier + [next]) + tail

  prove first_after(by_day(all), next.day) == first_after(by_day(earlier), next.day)
}

proof fn joins_the_later(all: [Attempt], head: [Attempt], later: [Attempt], next: Attempt) {
  require by_day(all) == head + by_day(later), head.all(each => each.day <= next.day)
  claim by_day(all + [next]) == head + by_day(later + [next])
}

proof fn same_from_then_on(ladder: Ladder, one: [Attempt], other: [Attempt], later: [Attempt]) {
  require ladder.after_each(one) == ladder.after_each(other)
  claim ladder.after_each(one + later) == ladder.after_each(other + later)

  if later.size > 0 {
    same_from_then_on(ladder, one, other, later[..later.size - 1])
  }
}
