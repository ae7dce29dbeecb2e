// Mock exams, and the run of passes that a student is on.
import json { Json }
import time { Date }

pub type Percent = Int where 1 <= it <= 100

pub data Mock is Json { on: Date, score: u32, out_of: u32 }
  where out_of > 0 and score <= out_of, "out_of must be at least 1, and at least the score"

pub fn Mock.passes(self, pass_percent: Percent) -> Bool {
  claim result == (Int(@score) * 100 / @out_of >= pass_percent)

  Int(@score) * 100 >= Int(@out_of) * pass_percent
}

// The mocks that have been sat, oldest first. Those of the same day keep the order that they came
// in.
fn sat_by(mocks: [Mock], today: Date) -> List<Mock> {
  claim is_permutation(result, mocks.filter(mock => mock.on <= today))
  claim every j in 0..result.size {
    every i in 0..j { result[i].on <= result[j].on }
  }

  claim keeps_ties(result, mocks.filter(mock => mock.on <= today), (a, b) => a.on < b.on)

  mocks.filter(mock => mock.on <= today).sorted_by(mock => mock.on)
}

// Counts the passes since the last failure.
pub fn current_run(mocks: [Mock], pass_percent: Percent, today: Date) -> Size {
  spec sat = sat_by(mocks, today)
  claim result <= sat.size
  claim every i in sat.size - result..sat.size { sat[i].passes(pass_percent) }
  claim result == sat.size or not sat[sat.size - result - 1].passes(pass_percent)

  // Passes from before the day of a failure never make up for it.
  claim every failure in mocks {
    if failure.on <= today and not failure.passes(pass_percent) {
      every i in sat.size - result..sat.size { failure.on <= sat[i].on }
    }
  }

  in_order = sat_by(mocks, today)
  last_failure =
    in_order.find_last_where(mock => not mock.passes(pass_percent)) else return in_order.size
  in_order.size - last_failure - 1
}
