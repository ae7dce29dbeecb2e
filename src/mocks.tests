import ./helpers { day }

fn sat(on: Int, score: u32) -> Mock { Mock { on: day(on), score, out_of: 50 } }
fn run_of(mocks: [Mock]) -> Int { current_run(mocks, 86, none, day(10)).days.size }

test "the pass mark itself passes, and nothing is rounded up to it" {
  expect sat(1, 43).passes(86)
  expect not sat(1, 42).passes(86)
  expect not Mock { on: day(1), score: 859, out_of: 1000 }.passes(86)
}

test "a failure ends the run" {
  expect run_of([]) == 0
  expect run_of([sat(1, 50), sat(2, 50)]) == 2
  expect run_of([sat(1, 50), sat(2, 50), sat(3, 42)]) == 0
  expect run_of([sat(1, 50), sat(2, 0), sat(3, 43)]) == 1
}

test "mocks are taken by date, and a failure outweighs a pass on its day" {
  expect run_of([sat(3, 0), sat(1, 50), sat(2, 50)]) == 0
  expect run_of([sat(1, 50), sat(1, 0)]) == 0
  expect run_of([sat(1, 0), sat(1, 50)]) == 0
}

test "a mock from the future neither adds to the run nor ends it" {
  expect run_of([sat(10, 50), sat(each(11, 900_000), each(0, 50))]) == 1
}

test "a day counts once, whatever its scores and wherever they're listed" {
  expect current_run(
    [sat(2, 50), sat(1, 43), sat(2, 44), sat(1, 43), sat(2, 50)],
    86,
    none,
    day(10),
  ) == Run { days: [day(2), day(1)], too_old: 0, same_day: 3 }
}

test "extra passes from before a failure or from the future aren't reported" {
  mocks = [sat(1, 50), sat(1, 50), sat(1, 0), sat(1, 50), sat(2, 50), sat(11, 50), sat(11, 50)]
  expect current_run(mocks, 86, none, day(10)) == Run { days: [day(2)], too_old: 0, same_day: 0 }
}

test "a pass counts on its own day, and for that many days after" {
  twice = [sat(1, 50), sat(1, 50)]
  expect current_run(twice, 86, 1, day(each(1, 2)))
    == Run { days: [day(1)], too_old: 0, same_day: 1 }
  expect current_run(twice, 86, 1, day(3)) == Run { days: [], too_old: 2, same_day: 0 }
}

test "a failure never expires" {
  expect current_run([sat(1, 50), sat(2, 0), sat(3, 50), sat(10, 50)], 86, 1, day(10))
    == Run { days: [day(10)], too_old: 1, same_day: 0 }
}

test "with no limit or the largest one, the oldest pass still counts" {
  valid_days: Days? = each(none, some(Int.max_value()))
  first = Date { year: 0, month: 1, day: 1 }
  last = Date { year: 9999, month: 12, day: 31 }
  expect current_run([Mock { ..sat(1, 50), on: first }, sat(1, 50)], 86, valid_days, last)
    == Run { days: [first, day(1)], too_old: 0, same_day: 0 }
}
