const ladder = Ladder { interval_days: [1, 2, 5, 10], fade_days: 3 }

fn right(day: DayNumber) -> Attempt { Attempt { day, is_right: true } }
fn wrong(day: DayNumber) -> Attempt { Attempt { day, is_right: false } }

test "an unanswered question is due, on level 0" {
  expect ladder.level(:unanswered, 50) == 0
  expect ladder.days_overdue(:unanswered, 50) == 0
}

test "a right answer climbs from the day that the interval has passed" {
  expect ladder.replay([right(0)]) == :placed(1, 0)
  expect ladder.replay([right(0), right(0), right(1)]) == :placed(1, 0)
  expect ladder.replay([right(0), right(2)]) == :placed(2, 2)
}

test "daily practice climbs as fast as the intervals allow" {
  expect ladder.replay(List.filled_by(7, day => right(day))) == :placed(2, 2)
  expect ladder.replay(List.filled_by(8, day => right(day))) == :placed(3, 7)
}

test "a review on the top level starts its interval again" {
  expect ladder.after(:placed(3, 0), right(10)) == :placed(3, 10)
}

test "a wrong answer drops to level 0, and can't be put right on the same day" {
  expect ladder.after(:placed(3, 0), wrong(1)) == :placed(0, 1)
  expect ladder.replay([wrong(0), right(0)]) == :placed(0, 0)
  expect ladder.replay([wrong(0), right(1)]) == :placed(1, 1)
}

test "a neglected question fades a level at a time, and climbs from where it has faded to" {
  days: List<DayNumber> = [9, 10, 12, 13, 15, 16, 19, 9000]
  expect days.map(day => ladder.level(:placed(3, 0), day)) == [3, 3, 3, 2, 2, 1, 0, 0]
  expect ladder.after(:placed(3, 0), right(16)) == :placed(2, 16)
}

test "attempts are replayed by date, and ties in the order given" {
  expect ladder.replay([right(7), right(0), right(2)]) == :placed(3, 7)
  expect ladder.replay([right(2), wrong(2), right(0)]) == :placed(0, 2)
}

test "the longest intervals don't overflow" {
  slow = Ladder { interval_days: [1, Int.max_value()], fade_days: Int.max_value() }
  expect slow.level(:placed(1, 0), each(-719_528, 2_932_896)) == 1
}
