// The ladder of recall: how answers and neglect move one question between levels.
part proofs/ladder

import json { Json }
import time { DayNumber }

pub type Level = Size
pub type Days = Int where it >= 1, "must be at least one day"
pub type Intervals = List<Days> where it.size >= 2, "needs an interval for level 0 and for level 1"

pub data Ladder is Json {
  interval_days: Intervals,  // How long a question rests on each level, from level 0 up.
  fade_days: Days,  // A question loses a level each time that it's this much further overdue.
}

// Where the last answer that counted left a question.
pub type Recall = unanswered | placed(level: Level, day: DayNumber)

pub data Attempt { day: DayNumber, is_right: Bool }

pub fn Ladder.top(self) -> Level {
  // Each level has one interval, counting level 0.
  claim result + 1 == @interval_days.size

  @interval_days.size - 1
}

internal fn Ladder.holds(self, recall: Recall) -> Bool {
  if recall is :placed(level, _) { level <= @top() } else { true }
}

// Returns 0 on the day that the interval has passed, and none while the question is still resting.
internal fn Ladder.days_overdue(self, recall: Recall, today: DayNumber) -> Size? {
  require @holds(recall)

  claim (result is none) == (recall is :placed(level, day) and today < day + @interval_days[level])
  claim if result is some(days) and recall is :placed(level, day) {
    today == day + @interval_days[level] + days
  }

  :placed(level, day) = recall else return 0
  if today - day < @interval_days[level] { return none }
  today - day - @interval_days[level]
}

// The question's level, after fading.
internal fn Ladder.level(self, recall: Recall, today: DayNumber) -> Level {
  require @holds(recall)
  claim result <= @top()
  claim result == match recall {
    :unanswered => 0
    :placed(level, day) => @faded(level, today - day)
  }

  :placed(level, _) = recall else return 0
  overdue = @days_overdue(recall, today) else return level
  max(level - overdue / @fade_days, 0)
}

internal fn Ladder.after(self, recall: Recall, attempt: Attempt) -> Recall {
  require @holds(recall)
  spec before = @level(recall, attempt.day)
  spec is_early = recall is :placed(level, day) and attempt.day < day + @interval_days[level]

  claim @holds(result)

  // Answering again before the interval has passed never raises the level.
  claim if is_early { @level(result, attempt.day) <= before }
  claim if attempt.is_right and is_early { result == recall }
  claim if attempt.is_right and not is_early {
    @level(result, attempt.day) == min(before + 1, @top())
  }

  claim if not attempt.is_right { @level(result, attempt.day) == 0 }

  // Every answer but an early right one starts its new level's interval on its own day.
  claim if not (attempt.is_right and is_early) {
    result == :placed(@level(result, attempt.day), attempt.day)
  }

  if not attempt.is_right { return :placed(0, attempt.day) }
  if @days_overdue(recall, attempt.day) is none { return recall }
  :placed(min(@level(recall, attempt.day) + 1, @top()), attempt.day)
}

// Replays one question's attempts by date. Those of the same day keep the order that they came in.
internal fn Ladder.replay(self, attempts: [Attempt]) -> Recall {
  claim result == @replayed(attempts)
  claim @holds(result)
  claim (result is :unanswered) == attempts.is_empty()

  // Cramming can't work: a level takes that many right answers, and all the intervals on the way.
  claim if result is :placed(level, _) { level <= attempts.count(attempt => attempt.is_right) }
  claim if result is :placed(level, day) {
    attempts.any(last => last.day == day)
      and attempts.any(first => day - first.day >= @days_to_reach(level))
  }

  in_order = attempts.sorted_by(attempt => attempt.day)
  proof stable_sort_is_by_day(in_order, attempts)
  var recall = Recall.unanswered
  for at, attempt in in_order {
    invariant recall == @after_each(in_order[..at])
    invariant @holds(recall) and (recall is :unanswered) == (at == 0)
    invariant if recall is :placed(level, day) {
      level <= in_order[..at].count(each => each.is_right)
        and in_order[..at].any(last => last.day == day)
        and day - in_order[0].day >= @days_to_reach(level)
    }

    recall = @after(recall, attempt)
  }

  recall
}

// What's left of a level, this many days after the answer that put a question there.
internal spec fn Ladder.faded(self, level: Int, days: Int) -> Int {
  require 0 <= level <= @top()

  max(level - max(days - @interval_days[level], 0) / @fade_days, 0)
}

// The fewest days from a first answer to this level. That answer can reach level 1 at once.
spec fn Ladder.days_to_reach(self, level: Int) -> Int {
  if 1 <= level <= @interval_days.size { @interval_days[1..level].sum() } else { 0 }
}
