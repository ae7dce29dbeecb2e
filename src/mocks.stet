// Mock exams, and the run of passes that a student is on.
import json { Json }
import time { Date }
import ./ladder { Days }

pub type Percent = Int where 1 <= it <= 100

pub data Mock is Json { on: Date, score: u32, out_of: u32 }
  where out_of > 0 and score <= out_of, "out_of must be at least 1, and at least the score"

// What became of the passes since the latest failure.
pub data Run {
  days: List<Date>,  // One pass counts for each of these.
  too_old: Size,
  same_day: Size,
}

pub fn Mock.passes(self, pass_percent: Percent) -> Bool {
  claim result == (Int(@score) * 100 / @out_of >= pass_percent)

  Int(@score) * 100 >= Int(@out_of) * pass_percent
}

pub fn Mock.is_too_old(self, valid_days: Days?, today: Date) -> Bool {
  claim result == (valid_days is some(days) and today.day_number() > @on.day_number() + days)

  limit = valid_days else return false
  today.day_number() - @on.day_number() > limit
}

// Mocks have no time of day, so a pass is since a failure only if it's dated on a later day.
pub fn passes_since_failure(mocks: [Mock], pass_percent: Percent, today: Date) -> List<Mock> {
  claim result == mocks.filter(pass => {
    pass.on <= today
      and not mocks.any(mock => pass.on <= mock.on <= today and not mock.passes(pass_percent))
  })

  failures = mocks.filter(mock => mock.on <= today and not mock.passes(pass_percent))
  latest = failures.max_by(mock => mock.on) else return mocks.filter(mock => mock.on <= today)
  mocks.filter(mock => latest.on < mock.on <= today)
}

pub fn current_run(mocks: [Mock], pass_percent: Percent, valid_days: Days?, today: Date) -> Run {
  spec since = passes_since_failure(mocks, pass_percent, today)
  claim result.days.all_distinct(day => day)
  claim every day: Date {
    result.days.has(day)
      == since.any(pass => pass.on == day and not pass.is_too_old(valid_days, today))
  }

  claim result.too_old == since.count(pass => pass.is_too_old(valid_days, today))
  claim result.days.size + result.too_old + result.same_day == since.size

  passes = passes_since_failure(mocks, pass_percent, today)
  recent = passes.filter(pass => not pass.is_too_old(valid_days, today))
  days = Set.of(recent.map(pass => pass.on)).keys()
  Run { too_old: passes.size - recent.size, same_day: recent.size - days.size, days }
}
