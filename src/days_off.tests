import ./helpers { day }

// Which of the first 14 days of 2027 are off. The 4th is a Monday.
fn DaysOff.in_fortnight(self) -> List<Int> {
  List.filled_by(14, i => i + 1).filter(on => @has(day(on)))
}

test "a rest day comes round every week" {
  names = ["friday", "saturday", "sunday", "monday", "tuesday", "wednesday", "thursday"]
  for at, name in names {
    rest = Weekday.from_name(name) else panic("that's a weekday")
    expect DaysOff { rest_days: [rest] }.in_fortnight() == [at + 1, at + 8]
  }
}

test "a period has both its ends, and may run into another year" {
  expect DaysOff { away: [Period { from: day(8), to: day(11) }] }.in_fortnight() == [8, 9, 10, 11]
  expect DaysOff { away: [Period { from: day(7), to: day(7) }] }.in_fortnight() == [7]
  expect DaysOff { away: [Period { from: day(-9), to: day(2) }] }.in_fortnight() == [1, 2]
}

test "the first and last dates there are can be days off" {
  (date, weekday) = each(
    (Date { year: 0, month: 1, day: 1 }, Weekday.saturday),
    (Date { year: 9999, month: 12, day: 31 }, Weekday.friday),
  )
  expect Weekday.all.filter(rest => DaysOff { rest_days: [rest] }.has(date)) == [weekday]
  expect DaysOff { away: [Period { from: date, to: date }] }.has(date)
}
