// The daily plan and the forecast.
import json
import readiness { Change, Student }
import server/scenarios { CommandResult }
import ../main { current_on, plan_lines, planned_ids, run, run_raw, verdict }
import ./samples { beginner, pass, ready, small_school }
import /src/helpers { School, chose, date, day, question }

// The questions aren't in the order of the topic table, so that a plan shows which one it goes by.
const school = School {
  questions: [question("t1", "towing"), question("r1", "rules"), question("r2", "rules")]
    + ["s1", "s2", "s3", "s4"].map(id => question(id)),
  required: ["signs", "rules"],
  mock_valid_days: 30,
}

test "a plan and a forecast replace the review list" with scenarios {
  expected = """
    Booking is closed on 2027-01-07.
    - Mocks passed in a row: 0 (needs 2)
    - signs: 4 more to master
    - rules: 2 more to master

    Topic   Required  Mastered  Levels 0-3  Status
    signs   yes       0 of 4    4 0 0 0     4 more to master
    rules   yes       0 of 2    2 0 0 0     2 more to master
    towing  no        0 of 1    1 0 0 0     1 more to master

    Plan: 4 to do, 0 done, 3 more due.
    At 4 a day, all answered right, required topics are current on 2027-01-10.
    Mock passes still missing on that day: 2

    To study  Topic  Level  Why
    s1        signs  0      never answered
    r1        rules  0      never answered
    s2        signs  0      never answered
    s3        signs  0      never answered

    """
  expect run(school, beginner, plan: 4) == CommandResult { stdout: expected }

  ran = run(school, beginner, plan: 10)
  expect planned_ids(ran) == "s1 r1 s2 s3 r2 s4 t1"
  expect plan_lines(ran)[1] == current_on(10, "2027-01-09")
}

test "a plan has changed, due, new and well known questions in turn" with scenarios {
  answers = ["2026-12-12", "2026-12-14", "2026-12-19"].map(on => chose(date(on), "s1")) + [
    chose(date("2026-12-20"), "t1"),
    chose(date("2026-12-29"), "r1"),
    chose(date("2026-12-31"), "r1"),
    chose(day(2), "s4"),
    chose(day(6), "s2", "B"),
  ]
  changed = school.with_change("s4", day(6), "B")
  expect plan_lines(run(changed, Student { ..beginner, answers }, plan: 10)) == [
    "Plan: 7 to do, 0 done, 0 more due.",
    current_on(10, "2027-01-09"),
    "Mock passes still missing on that day: 2",
    "",
    "To study  Topic   Level  Why",
    "s4        signs   0      answer changed",
    "r1        rules   2      2 days overdue",
    "s2        signs   0      due today",
    "r2        rules   0      never answered",
    "s3        signs   0      never answered",
    "s1        signs   3      5 days overdue",
    "t1        towing  0      16 days overdue",
  ]
}

test "what's done comes off the day's plan" with scenarios {
  answers = [chose(day(6), "r1"), chose(day(7), "s1", "B")]
    + ["s1", "t1", "r1"].map(id => chose(day(7), id))
  student = Student { ..beginner, answers }
  ran = run(school, student, plan: 4)
  expect plan_lines(ran)[..2] == ["Plan: 2 to do, 2 done, 2 more due.", current_on(4, "2027-01-10")]
  expect planned_ids(ran) == "s2 s3"
  expect plan_lines(run(school, student, plan: 1)) == [
    "Plan: 0 to do, 2 done, 4 more due.",
    current_on(1, "2027-01-23"),
    "Mock passes still missing on that day: 2",
    "",
    "Nothing more to study today.",
  ]
}

test "a pass can expire before the forecast day, and later entries play no part" with scenarios {
  student = Student { ..beginner, mocks: [pass(date("2026-12-10")), pass(day(6))] }
  (per_day, on, missing) = each((10, "2027-01-09", 0), (4, "2027-01-10", 1))
  lines = plan_lines(run(school, student, plan: per_day))
  expect lines[1..3]
    == [current_on(per_day, on), "Mock passes still missing on that day: {missing}"]

  later = Student { answers: [chose(day(8), "s1", "B")], mocks: student.mocks + [pass(day(8))] }
  expect plan_lines(run(school, later, plan: per_day)) == lines
}

test "the forecast allows for changes and retirements to come" with scenarios {
  changed = school.with_change("s4", day(9), "B")
  retired = changed.with_retirement("s4", day(10))
  expect plan_lines(run(changed, beginner, plan: 10))[1] == current_on(10, "2027-01-11")
  expect plan_lines(run(retired, beginner, plan: 10))[1] == current_on(10, "2027-01-10")
}

test "no day is found if a required topic runs out of questions first" with scenarios {
  ran = run(school.with_retirement("r1", day(9)).with_retirement("r2", day(9)), beginner, plan: 10)
  expect plan_lines(ran)[..3] == [
    "Plan: 7 to do, 0 done, 0 more due.",
    "At 10 a day, all answered right, required topics are not current within 365 days.",
    "",
  ]
  expect planned_ids(ran) == "s1 r1 s2 s3 r2 s4 t1"
}

test "a student who may book is forecast for the report's day" with scenarios {
  student = Student {
    answers: school.questions.flat_map(each => [chose(day(3), each.id), chose(day(5), each.id)]),
    mocks: [pass(day(4)), pass(day(5)), pass(day(6))],
  }

  ran = run(school, student, plan: 4)
  expect verdict(ran)[0] == "Booking is open on 2027-01-07."
  expect plan_lines(ran) == [
    "Plan: 0 to do, 0 done, 0 more due.",
    current_on(4, "2027-01-07"),
    "Mock passes still missing on that day: 0",
    "",
    "Nothing more to study today.",
  ]
}

test "a forecast of the report's own day doesn't open booking" with scenarios {
  student = Student {
    answers: ["r1", "r2", "s1", "s2", "s3", "s4"].map(id => chose(day(5), id)),
    mocks: [pass(day(5)), pass(day(6))],
  }

  ran = run(school, student, plan: 6)
  expect plan_lines(ran)[1..3]
    == [current_on(6, "2027-01-07"), "Mock passes still missing on that day: 0"]
  expect verdict(ran)[0] == "Booking is closed on 2027-01-07."
}

test "the questions a day are a whole number from 1 to 2^63 - 1" with scenarios {
  per_day = each("0", "-3", "2.5", "many", "", "9223372036854775808")
  arguments = "course student --on 2027-01-07 --plan {per_day}"
  ran = run_raw(school.file(), json.encode(beginner), arguments)
  expect ran is CommandResult { exit_code: 2, stdout: "", .. }
}

test "the largest number a day gives a plan" with scenarios {
  expect plan_lines(run(small_school, ready, plan: Int.max_value()))[..2] == [
    "Plan: 0 to do, 0 done, 0 more due.",
    "At 9223372036854775807 a day, all answered right, required topics are current on 2027-01-07.",
  ]
}
