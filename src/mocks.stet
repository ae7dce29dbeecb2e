// Mock exams, and the run of passes that a student is on.
import json { Json }
import time { Date }
import ./ladder { Days }

pub type Percent = Int where 1 <= it <= 100

pub data Mock is Json { on: Date, score: u32, out_of: u32 }
  where out_of > 0 and score <= out_of, "out_of must be at least 1, and at least the score"

// What became of the passes since the latest failure.
pub data Run {
  days: List<Date>,  // One pass counts for each of these.
  too_old: Size,
  same_day: Size,
}

pub fn Mock.passes(self, pass_percent: Percent) -> Bool {
  claim result == (Int(@score) * 100 / @out_of >= pass_percent)

  Int(@score) * 100 >= Int(@out_of) * pass_percent
}

pub fn Mock.is_too_old(self, valid_days: Days?, today: Date) -> Bool {
  claim result == (valid_days is some(days) and today.day_number() > @on.day_number() + days)

  limit = valid_days else return false
  today.day_number() - @on.day_number() > limit
}

// The mocks that have been sat, oldest first. Those of the same day keep the order that they came
// in.
fn sat_by(mocks: [Mock], today: Date) -> List<Mock> {
  claim is_permutation(result, mocks.filter(mock => mock.on <= today))
  claim every j in 0..result.size {
    every i in 0..j { result[i].on <= result[j].on }
  }

  claim keeps_ties(result, mocks.filter(mock => mock.on <= today), (a, b) => a.on < b.on)

  mocks.filter(mock => mock.on <= today).sorted_by(mock => mock.on)
}

pub fn passes_since_failure(mocks: [Mock], pass_percent: Percent, today: Date) -> List<Mock> {
  spec sat = sat_by(mocks, today)
  claim result.size <= sat.size and result == sat[sat.size - result.size..]
  claim every pass in result { pass.passes(pass_percent) }
  claim result.size == sat.size or not sat[sat.size - result.size - 1].passes(pass_percent)

  // Passes from before the day of a failure never make up for it.
  claim every failure in mocks {
    if failure.on <= today and not failure.passes(pass_percent) {
      every pass in result { failure.on <= pass.on }
    }
  }

  in_order = sat_by(mocks, today)
  last_failure =
    in_order.find_last_where(mock => not mock.passes(pass_percent)) else return in_order
  in_order[last_failure + 1..]
}

pub fn current_run(mocks: [Mock], pass_percent: Percent, valid_days: Days?, today: Date) -> Run {
  spec since = passes_since_failure(mocks, pass_percent, today)
  claim result.days.all_distinct(day => day)
  claim every day: Date {
    result.days.has(day)
      == since.any(pass => pass.on == day and not pass.is_too_old(valid_days, today))
  }

  claim result.too_old == since.count(pass => pass.is_too_old(valid_days, today))
  claim result.days.size + result.too_old + result.same_day == since.size

  passes = passes_since_failure(mocks, pass_percent, today)
  recent = passes.filter(pass => not pass.is_too_old(valid_days, today))
  days = Set.of(recent.map(pass => pass.on)).keys()
  Run { too_old: passes.size - recent.size, same_day: recent.size - days.size, days }
}

// A day has a pass since the latest failure if it ended with a pass, and none has been failed
// since.
pub proof fn day_is_since_failure(mocks: [Mock], pass_percent: Percent, day: Date, today: Date) {
  claim passes_since_failure(mocks, pass_percent, today).any(pass => pass.on == day)
    == (day <= today
      and mocks.last_where(mock => mock.on == day) is some(last)
      and last.passes(pass_percent)
      and not mocks.any(mock => day < mock.on <= today and not mock.passes(pass_percent)))

  sorting_keeps_the_last_of_a_day(sat_by(mocks, today), mocks.filter(mock => mock.on <= today), day)
}

proof fn sorting_keeps_the_last_of_a_day(sat: [Mock], listed: [Mock], day: Date) {
  require keeps_ties(sat, listed, (a, b) => a.on < b.on)
  claim sat.last_where(mock => mock.on == day) == listed.last_where(mock => mock.on == day)
}
