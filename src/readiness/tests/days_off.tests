// A student's rest days and periods away.
import json
import readiness { Period, Student }
import time { Date }
import server/scenarios { CommandResult }
import ../main { current_on, plan_lines, planned_ids, refused, run, run_raw }
import ./samples { pass }
import /src/helpers { School, chose, date, day, question }

// Towing isn't required, so there are questions to plan even while booking is open.
const school = School {
  questions: [question("s1"), question("t1", "towing"), question("t2", "towing")],
  mock_run: 1,
  mock_valid_days: 30,
}

// This student has no days off, and may book on day 7.
const at_home = Student {
  answers: [chose(day(3), "s1"), chose(day(5), "s1")],
  mocks: [pass(day(6))],
}

fn away(from: Date, to: Date) -> Student { Student { ..at_home, away: [Period { from, to }] } }

fn expect_day_off(ran: CommandResult, done: Int, more_due: Int) {
  lines = plan_lines(ran)
  expect lines[0] == "Plan: 0 to do, {done} done, {more_due} more due."
  expect lines.last() == "Today is a day off."
}

test "days off that are written wrongly are refused by the field's name" with scenarios {
  not_a_weekday =
    `"rest_days[0]": must be monday, tuesday, wednesday, thursday, friday, saturday or sunday`
  cases: List<(Text, Text)> = [
    (`"rest_days": ["Sunday"]`, not_a_weekday),
    (`"rest_days": ["sun"]`, not_a_weekday),
    (`"rest_days": null`, `"rest_days": is null`),
    (`"away": null`, `"away": is null`),
    (`"away": [{"from": "2027-01-08"}]`, `"away[0].to": is needed`),
    (`"away": [{"to": "2027-01-08"}]`, `"away[0].from": is needed`),
    (
      `"away": [{"from": "2027-01-08", "to": "2027-01-07"}]`,
      `"away[0]": can't end before it begins`,
    ),
  ]
  arguments = each("course student", "course student --plan 4")
  for (field, message) in cases {
    student = `{"answers": [], "mocks": [], ` + field + `}`
    expect run_raw(school.file(), student, arguments) == refused("student: {message}")
  }
}

test "empty lists of days off change nothing" with scenarios {
  listed = run(school, at_home, plan: 4)
  expect planned_ids(listed) == "t1 t2"

  left_out = json.encode(at_home).replace(`,"rest_days":[],"away":[]`, "")
  expect left_out != json.encode(at_home)
  expect run_raw(school.file(), left_out, "course student --on 2027-01-07 --plan 4") == listed
}

test "questions fade and passes expire while a student is away" with scenarios {
  student = away(day(7), date("2027-02-28"))
  faded = run(school, student, day(17))
  expect faded.stdout.starts_with("Booking is closed")
  expect faded.stdout.lines().last_items(4) == [
    "To review  Topic   Level  Why",
    "t1         towing  0      never answered",
    "t2         towing  0      never answered",
    "s1         signs   1      7 days overdue",
  ]
  expect run(school, at_home, day(17)) == faded

  expired = run(school, student, date("2027-02-06"))
  expect expired.stdout.contains("\n- Passes too old to count: 1\n")
  expect run(school, at_home, date("2027-02-06")) == expired
}

test "a rest day has no questions, and says why" with scenarios {
  expected = """
    Booking is open on 2027-01-07.
    - Mocks passed in a row: 1 (needs 1)

    Topic   Required  Mastered  Levels 0-3  Status
    signs   yes       1 of 1    0 0 1 0     current
    towing  no        0 of 2    2 0 0 0     2 more to master

    Plan: 0 to do, 0 done, 2 more due.
    At 4 a day, all answered right, required topics are current on 2027-01-07.
    Mock passes still missing on that day: 0

    Today is a day off.

    """
  student = Student { ..at_home, rest_days: [:sunday, :thursday] }
  expect run(school, student, day(7), plan: 4) == CommandResult { stdout: expected }
  expect planned_ids(run(school, student, day(8), plan: 4)) == "t1 t2"
}

test "what falls due while a student is away waits for their return" with scenarios {
  student = away(day(8), day(11))
  before = run(school, student, day(7), plan: 2)
  expect planned_ids(before) == "t1 t2" and not before.stdout.contains("later date")
  expect_day_off(run(school, student, day(8), plan: 2), done: 0, more_due: 2)
  expect_day_off(run(school, student, day(11), plan: 2), done: 0, more_due: 3)

  after = plan_lines(run(school, student, day(12), plan: 2))
  expect after[0] == "Plan: 2 to do, 0 done, 1 more due."
  expect after.last_items(2)
    == ["s1        signs   2      2 days overdue", "t1        towing  0      never answered"]
}

test "answers on a day off count, and it's still a day off with nothing due" with scenarios {
  var student = away(day(7), day(7))
  student.answers.push(chose(day(7), "t1"))
  ran = run(school, student, plan: 4)
  expect ran.stdout.contains("\ntowing  no        0 of 2    1 1 0 0 ")
  expect_day_off(ran, done: 1, more_due: 1)

  student.answers.push(chose(day(7), "t2"))
  expect_day_off(run(school, student, plan: 4), done: 2, more_due: 0)
}

test "days off may be repeated, overlap and come in any order" with scenarios {
  periods = [(11, 12), (7, 9), (8, 8)].map(((from, to)) => Period { from: day(from), to: day(to) })
  student = Student { ..at_home, rest_days: [:sunday, :sunday], away: periods }
  for on in 7..=12 {
    ran = run(school, student, day(on), plan: 4)
    expect_day_off(ran, done: 0, more_due: if on < 10 { 2 } else { 3 })
  }

  expect planned_ids(run(school, student, day(13), plan: 4)) == "s1 t1 t2"
}

// By 2027-03-01, s1 is back on level 0, and takes two answers that are two days apart.
test "the forecast waits for a student's return, and a pass can expire meanwhile" with scenarios {
  expect plan_lines(run(school, away(day(7), date("2027-02-28")), day(17), plan: 4))[1..3]
    == [current_on(4, "2027-03-03"), "Mock passes still missing on that day: 1"]
}
