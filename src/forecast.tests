import ./days_off { Period, Weekday }
import ./helpers { School, chose, day, question }
import ./questions { Change, Label }
import ../readiness { Student }

// Every question in "signs" and "rules" has to reach level 2.
const school = School { required: ["signs", "rules"], mock_run: 0 }

fn bank_of(size: Size) -> List<Question> {
  names: List<Label> = ["signs", "rules", "towing", "signs"]
  List.filled_by(size, i => question("q{i}", names[i % 4]))
}

const no_days_off = DaysOff {}

fn away(from: Int, to: Int) -> DaysOff {
  DaysOff { away: [Period { from: day(from), to: day(to) }] }
}

test "the 365th day after the report's is the last that's tried" {
  in_time = School { ..school, interval_days: [1, 365, 5] }.course_with(bank_of(2))
  too_slow = School { ..school, interval_days: [1, 366, 5] }.course_with(bank_of(2))
  expect first_current_day(in_time, [], day(1), 2, no_days_off) == day(366)
  expect first_current_day(too_slow, [], day(1), 2, no_days_off) is none
}

test "the forecast stops at the end of the calendar" {
  last = Date { year: 9999, month: 12, day: 31 }
  course = school.course_with(bank_of(2))
  expect first_current_day(course, [], Date { ..last, day: 29 }, 2, no_days_off) == last
  expect first_current_day(course, [], Date { ..last, day: each(30, 31) }, 2, no_days_off) is none
}

test "too few a day never catch up with fading, and no number beats the intervals" {
  course = school.course_with(bank_of(100))
  expect first_current_day(course, [], day(1), 1, no_days_off) is none
  expect first_current_day(course, [], day(1), Int.max_value(), no_days_off) == day(3)
}

// With no days off, both questions are answered on day 1, a Friday, and are mastered on day 3.
fn pair_current_on(off: DaysOff) -> Date? {
  first_current_day(school.course_with(bank_of(2)), [], day(1), 2, off)
}

test "a day off delays the forecast only if there was something to answer on it" {
  expect pair_current_on(DaysOff { rest_days: [:saturday] }) == day(3)
  expect pair_current_on(DaysOff { rest_days: [:saturday, :sunday] }) == day(4)
  expect pair_current_on(away(1, 1)) == day(4)
  expect pair_current_on(away(4, 99)) == day(3)
}

test "what fades on a long holiday has to be learned again" {
  expect pair_current_on(away(2, 8)) == day(9)
  expect pair_current_on(away(2, 9)) == day(12)
}

test "days off count toward the 365" {
  expect pair_current_on(away(1, 363)) == day(366)
  expect pair_current_on(away(1, 364)) is none
  expect pair_current_on(DaysOff { rest_days: Weekday.all }) is none
}

test "a retirement can make the topics current on a day off" {
  var bank = bank_of(4)
  bank[3].retired_on = day(6)
  answers = ["q0", "q1"].flat_map(id => [chose(day(1), id), chose(day(3), id)])
  expect first_current_day(school.course_with(bank), answers, day(4), 2, away(4, 99)) == day(6)
}

test "a student who follows the plans is ready on the forecast day, which never moves" {
  var bank = bank_of(60)
  bank[0].changes = [Change { on: day(4), answer: "B" }]
  bank[1].retired_on = day(6)
  course = school.course_with(bank)
  per_day: PerDay = each(5, 9, 20, 60)
  off = each(no_days_off, DaysOff { rest_days: [:friday, :sunday] }, away(3, 20))
  var student = Student { answers: [], mocks: [], rest_days: off.rest_days, away: off.away }
  promised = readiness.plan(course, student, day(1), per_day).forecast else panic("there's a day")
  for on in day(1).through(promised.on) {
    plan = readiness.plan(course, student, on, per_day)
    expect plan.forecast == promised
    for each in plan.to_study {
      choice = if each.question == "q0" and on >= day(4) { "B" } else { "A" }
      student.answers.push(chose(on, each.question, choice))
    }

    expect readiness.assess(course, student, on).may_book == (on == promised.on)
  }
}
