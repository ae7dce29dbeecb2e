// The ladder of recall: how answers and neglect move one question between levels.
part proofs/ladder

import json { Json }
import time { DayNumber }

pub type Level = Size
pub type Days = Int where it >= 1, "must be at least one day"
pub type Intervals = List<Days> where it.size >= 2, "needs an interval for level 0 and for level 1"

pub data Ladder is Json {
  interval_days: Intervals,  // How long a question rests on each level, from level 0 up.
  fade_days: Days,  // A question loses a level each time that it's this much further overdue.
}

// Where the last answer that counted left a question.
pub type Recall = unanswered | placed(level: Level, day: DayNumber)

pub data Attempt { day: DayNumber, is_right: Bool }

pub fn Ladder.top(self) -> Level {
  // Each level has one interval, counting level 0.
  claim result + 1 == @interval_days.size

  @interval_days.size - 1
}

internal fn Ladder.holds(self, recall: Recall) -> Bool {
  if recall is :placed(level, _) { level <= @top() } else { true }
}

// Returns 0 on the day that the interval has passed, and none while the question is still resting.
internal fn Ladder.days_overdue(self, recall: Recall, today: DayNumber) -> Size? {
  require @holds(recall)

  claim (result is none) == (recall is :placed(level, day) and today < day + @interval_days[level])
  claim if result is some(days) and recall is :placed(level, day) {
    today == day + @interval_days[level] + days
  }

  :placed(level, day) = recall else return 0
  if today - day < @interval_days[level] { return none }
  today - day - @interval_days[level]
}

// What's left of a level, this many days after the answer that put a question there.
internal spec fn Ladder.faded(self, level: Int, days: Int) -> Int {
  require 0 <= level <= @top()

  max(level - max(days - @interval_days[level], 0) / @fade_days, 0)
}

// The question's level, after fading.
internal fn Ladder.level(self, recall: Recall, today: DayNumber) -> Level {
  require @holds(recall)
  claim result <= @top()
  claim result == match recall {
    :unanswered => 0
    :placed(level, day) => @faded(level, today - day)
  }

  :placed(level, _) = recall else return 0
  overdue = @days_overdue(recall, today) else return level
  max(level - overdue / @fade_days, 0)
}

internal fn Ladder.after(self, recall: Recall, attempt: Attempt) -> Recall {
  require @holds(recall)
  spec before = @level(recall, attempt.day)
  spec is_early = recall is :placed(level, day) and attempt.day < day + @interval_days[level]

  claim @holds(result)

  // Answering again before the interval has passed never raises the level.
  claim if is_early { @level(result, attempt.day) <= before }
  claim if attempt.is_right and is_early { result == recall }
  claim if attempt.is_right and not is_early {
    @level(result, attempt.day) == min(before + 1, @top())
  }

  claim if not attempt.is_right { @level(result, attempt.day) == 0 }

  // Every answer but an early right one starts its new level's interval on its own day.
  claim if not (attempt.is_right and is_early) {
    result == :placed(@level(result, attempt.day), attempt.day)
  }

  if not attempt.is_right { return :placed(0, attempt.day) }
  if @days_overdue(recall, attempt.day) is none { return recall }
  :placed(min(@level(recall, attempt.day) + 1, @top()), attempt.day)
}

// Waiting never raises a question, and never takes it off the review list.
pub proof fn neglect_never_helps(
  ladder: Ladder,
  recall: Recall,
  today: DayNumber,
  later: DayNumber,
) {
  require ladder.holds(recall), today <= later

  spec is_due = ladder.days_overdue(recall, today) is not none

  claim ladder.level(recall, later) <= ladder.level(recall, today)
  claim if is_due { ladder.days_overdue(recall, later) is not none }
  claim if is_due and later == today + ladder.fade_days {
    ladder.level(recall, later) == max(ladder.level(recall, today) - 1, 0)
  }
}

// Replays one question's attempts by date. Those of the same day keep the order that they came in.
internal fn Ladder.replay(self, attempts: [Attempt]) -> Recall {
  claim result == @replayed(attempts)
  claim @holds(result)
  claim (result is :unanswered) == attempts.is_empty()

  // Cramming can't work: a level takes that many right answers, and all the intervals on the way.
  claim if result is :placed(level, _) { level <= attempts.count(attempt => attempt.is_right) }
  claim if result is :placed(level, day) {
    attempts.any(last => last.day == day)
      and attempts.any(first => day - first.day >= @days_to_reach(level))
  }

  in_order = attempts.sorted_by(attempt => attempt.day)
  proof stable_sort_is_by_day(in_order, attempts)
  var recall = Recall.unanswered
  for at, attempt in in_order {
    invariant recall == @after_each(in_order[..at])
    invariant @holds(recall) and (recall is :unanswered) == (at == 0)
    invariant if recall is :placed(level, day) {
      level <= in_order[..at].count(each => each.is_right)
        and in_order[..at].any(last => last.day == day)
        and day - in_order[0].day >= @days_to_reach(level)
    }

    recall = @after(recall, attempt)
  }

  recall
}

// An early right answer can be added anywhere in a history, whatever follows it.
pub proof fn early_right_answer_changes_nothing(
  ladder: Ladder,
  above: [Attempt],
  extra: Attempt,
  below: [Attempt],
) {
  spec so_far = ladder.replayed(leading_up_to(above, extra.day, below))

  require extra.is_right and ladder.days_overdue(so_far, extra.day) is none

  claim ladder.replayed(above + [extra] + below) == ladder.replayed(above + below)

  earlier = by_day(leading_up_to(above, extra.day, below))
  later = by_day(following(above, extra.day, below))
  by_day_slots_in(above, extra, below)
  same_from_then_on(ladder, earlier + [extra], earlier, later)
}

// The latest answer is the last step, wherever it's listed.
pub proof fn latest_answer_is_replayed_last(
  ladder: Ladder,
  above: [Attempt],
  extra: Attempt,
  below: [Attempt],
) {
  require above.all(each => each.day <= extra.day), below.all(each => each.day < extra.day)

  claim ladder.replayed(above + [extra] + below)
    == ladder.after(ladder.replayed(above + below), extra)

  by_day_slots_in(above, extra, below)
  prove following(above, extra.day, below).size == 0
  prove by_day(above + [extra] + below) == by_day(above + below) + [extra]
}

// Any answer, right, wrong or early, leaves the question resting until the next day at least.
pub proof fn answered_today_is_not_due(ladder: Ladder, attempts: [Attempt], today: DayNumber) {
  require attempts.all(each => each.day <= today), attempts.any(each => each.day == today)
  claim ladder.days_overdue(ladder.replayed(attempts), today) is none

  by_day_is_sorted(attempts)
}

// The attempts that happened before one on `day` that's listed between `above` and `below`.
pub spec fn leading_up_to(above: [Attempt], day: Int, below: [Attempt]) -> [Attempt] {
  above.filter(each => each.day <= day) + below.filter(each => each.day < day)
}

// What `replay` returns, for proofs that compare two histories.
internal spec fn Ladder.replayed(self, attempts: [Attempt]) -> Recall {
  claim @holds(result) and (result is :unanswered) == (attempts.size == 0)
  claim if result is :placed(_, day) { attempts.any(each => each.day == day) }

  @after_each(by_day(attempts))
}

spec fn Ladder.after_each(self, in_order: [Attempt]) -> Recall {
  claim @holds(result) and (result is :unanswered) == (in_order.size == 0)
  claim if result is :placed(_, day) { in_order.any(each => each.day == day) }

  last = in_order.last() else return :unanswered
  @after(@after_each(in_order[..in_order.size - 1]), last)
}

// Each attempt in turn goes in just before the first one of a later day.
spec fn by_day(attempts: [Attempt]) -> [Attempt] {
  claim result.size == attempts.size and is_permutation(result, attempts)

  last = attempts.last() else return []
  rest = by_day(attempts[..attempts.size - 1])
  at = first_after(rest, last.day)
  rest[..at] + [last] + rest[at..]
}

spec fn first_after(in_order: [Attempt], day: Int) -> Int {
  claim 0 <= result <= in_order.size
  claim every i in 0..result { in_order[i].day <= day }
  claim result == in_order.size or in_order[result].day > day

  in_order.find_where(each => each.day > day) else in_order.size
}

// A first answer can reach level 1 at once.
spec fn Ladder.days_to_reach(self, level: Int) -> Int {
  if 1 <= level <= @interval_days.size { @interval_days[1..level].sum() } else { 0 }
}
