import ./course { Requirements }
import ./helpers { day }
import ./ladder { Intervals }
import ./questions { Change, Label }
import ../readiness { Student }
import ./topics { Mastery }

// Every question in "signs" and "rules" has to reach level 2.
fn school(take bank: List<Question>, take interval_days: Intervals = [1, 2, 5, 14]) -> Course {
  Course.new(
    Ladder { interval_days, fade_days: 7 },
    Mastery { level: 2, percent: 100 },
    Requirements { topics: ["signs", "rules"], mock_run: 0, mock_pass_percent: 86 },
    bank,
  )
}

fn bank_of(size: Size) -> List<Question> {
  names: List<Label> = ["signs", "rules", "towing", "signs"]
  List.filled_by(size, i => Question { id: "q{i}", topic: names[i % 4], answer: "A" })
}

test "the 365th day after the report's is the last that's tried" {
  expect first_current_day(school(bank_of(2), [1, 365, 5]), [], day(1), 2) == day(366)
  expect first_current_day(school(bank_of(2), [1, 366, 5]), [], day(1), 2) is none
}

test "the forecast stops at the end of the calendar" {
  last = Date { year: 9999, month: 12, day: 31 }
  expect first_current_day(school(bank_of(2)), [], Date { ..last, day: 29 }, 2) == last
  expect first_current_day(school(bank_of(2)), [], Date { ..last, day: each(30, 31) }, 2) is none
}

test "too few a day never catch up with fading, and no number beats the intervals" {
  expect first_current_day(school(bank_of(100)), [], day(1), 1) is none
  expect first_current_day(school(bank_of(100)), [], day(1), Int.max_value()) == day(3)
}

test "a student who follows the plans is ready on the forecast day, which never moves" {
  var bank = bank_of(60)
  bank[0].changes = [Change { on: day(4), answer: "B" }]
  bank[1].retired_on = day(6)
  course = school(bank)
  per_day: PerDay = each(5, 9, 20, 60)
  var student = Student { answers: [], mocks: [] }
  promised = readiness.plan(course, student, day(1), per_day).forecast else panic("there's a day")
  for on in day(1).through(promised.on) {
    plan = readiness.plan(course, student, on, per_day)
    expect plan.forecast == promised
    for each in plan.to_study {
      choice = if each.question == "q0" and on >= day(4) { "B" } else { "A" }
      student.answers.push(Answer { on, question: each.question, choice })
    }

    expect readiness.assess(course, student, on).may_book == (on == promised.on)
  }
}
