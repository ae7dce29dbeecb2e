// The run of mocks, and the passes that aren't counted.
import readiness { Mock, Student }
import server/scenarios
import ../main { run, verdict }
import ./samples { booking_is_open, failure, one_pass_short, pass, ready, small_school }
import /src/helpers { School, date, day, question }

const expiring = School { ..small_school, mock_valid_days: 30 }

// A student who has mastered "stop", and has sat just these mocks.
fn sat(take mocks: List<Mock>) -> Student { Student { ..ready, mocks } }

test "a mock has no least size" with scenarios {
  mocks = [4, 5].map(on => Mock { on: day(on), score: 1, out_of: 1 })
  expect verdict(run(small_school, sat(mocks))) == booking_is_open
}

test "two passes on one day are a run of one" with scenarios {
  expect verdict(run(small_school, sat([pass(day(6)), pass(day(6))]))) == [
    "Booking is closed on 2027-01-07.",
    "- Mocks passed in a row: 1 (needs 2)",
    "- Extra passes on the same day, not counted: 1",
  ]
}

test "neither the order of the mocks nor entering one again opens booking" with scenarios {
  by_date = [pass(day(4)), pass(day(5)), failure(day(5)), pass(day(6))]
  var mocks = List<Mock>()
  for mock in by_date { mocks.insert(each(0..=mocks.size), mock) }  // This makes all 24 orders.
  expect verdict(run(small_school, sat(mocks))) == one_pass_short
  expect run(small_school, sat(mocks), plan: 1).stdout
    .contains("\nMock passes still missing on that day: 1\n")
  for again in by_date {
    expect verdict(run(small_school, sat(mocks + [again])))[..2] == one_pass_short
  }

  expect verdict(run(small_school, sat(mocks + [pass(day(7))]))) == booking_is_open
}

test "a pass on a failure's day is neither in the run nor an extra pass" with scenarios {
  (first, last) = (pass(day(4)), pass(day(6)))
  (passed, failed) = (pass(day(5)), failure(day(5)))
  student = sat([first, failed, passed, passed, last, last])
  expect verdict(run(small_school, student)) == [
    "Booking is closed on 2027-01-07.",
    "- Mocks passed in a row: 1 (needs 2)",
    "- Extra passes on the same day, not counted: 1",
  ]
  expect verdict(run(small_school, student, day(5))) == [
    "Booking is closed on 2027-01-05.",
    "- Mocks passed in a row: 0 (needs 2)",
    "Answers and mocks with a later date, not counted: 2",
  ]
  expect verdict(run(small_school, sat([first, passed, passed, failed, last]))) == one_pass_short
}

test "a pass on a failure's day isn't counted as too old" with scenarios {
  passes = [date("2026-11-02"), date("2026-11-03"), day(5), day(6)].map(pass)
  mocks = [failure(date("2026-11-02"))] + passes + [failure(day(8))]
  expect verdict(run(expiring, sat(mocks))) == [
    "Booking is open on 2027-01-07.",
    "- Mocks passed in a row: 2 (needs 2)",
    "- Passes too old to count: 1",
    "Answers and mocks with a later date, not counted: 1",
  ]
}

test "booking closes on the day after a pass last counts" with scenarios {
  mocks: List<Mock> = [pass(date("2026-12-08")), pass(day(6))]
  expect verdict(run(expiring, sat(mocks))) == booking_is_open
  expect verdict(run(expiring, sat(mocks), day(8))) == [
    "Booking is closed on 2027-01-08.",
    "- Mocks passed in a row: 1 (needs 2)",
    "- Passes too old to count: 1",
  ]
  expect verdict(run(expiring, sat(mocks + [pass(day(8))]), day(8))) == [
    "Booking is open on 2027-01-08.",
    "- Mocks passed in a row: 2 (needs 2)",
    "- Passes too old to count: 1",
  ]
}

test "what wasn't counted is printed directly under the run" with scenarios {
  school = School { ..expiring, questions: [question("stop"), question("yield")] }
  dates = ["2017-03-01", "2017-03-01", "2017-03-02", "2027-01-06", "2027-01-06"]
  mocks = dates.map(on => pass(date(on))) + [failure(date("2072-01-07"))]
  expect verdict(run(school, sat(mocks))) == [
    "Booking is closed on 2027-01-07.",
    "- Mocks passed in a row: 1 (needs 2)",
    "- Passes too old to count: 3",
    "- Extra passes on the same day, not counted: 1",
    "- signs: 1 more to master",
    "Answers and mocks with a later date, not counted: 1",
  ]
}
