// How tests run the command and read its printout. The tests are in tests/, in a file for each
// subject, and are built from tests/samples.tests and ../helpers.tests.
import json
import server/scenarios { CommandResult, run_command, write_file }
import ../helpers { School, day }

// Writes the two files, and runs the command on them.
pub fn run(
  school: School,
  student: Student,
  on: Date = day(7),
  plan: Int? = none,
) -> CommandResult {
  var arguments = "course student --on {on}"
  if plan is some(per_day) { arguments.add(" --plan {per_day}") }
  run_raw(school.file(), json.encode(student), arguments)
}

// This is for tests of how a file or the command line is written. It runs the real main on a new
// simulated machine, where the files are named "course" and "student".
pub fn run_raw(course: [u8], student: [u8], arguments: Str = "course student") -> CommandResult {
  var ran = CommandResult {}
  scenarios.run(main, autostart: false, () => {
    write_file("course", course)
    write_file("student", student)
    ran = run_command(arguments)
  })

  ran
}

pub fn refused(message: Str) -> CommandResult {
  CommandResult { exit_code: 1, stderr: "readiness: {message}\n" }
}

// The lines of the printout, up to the first blank one.
pub fn verdict(ran: CommandResult) -> List<Text> {
  expect ran.exit_code == 0 and ran.stderr == ""
  ran.stdout.cut_text("\n\n").0.lines().map(line => "{line}")
}

fn printed_on(date: Str) -> Text { run_command("course student --on {date}").stdout }

// A course that requires "signs" and a run of two, with these further booking fields and questions.
fn small_course(fields: [Text] = [], questions: [Text] = []) -> Text {
  `{"ladder": {"interval_days": [1, 14], "fade_days": 7}, "mastery": {"level": 1, "percent": 100},`
    + `"booking": {"topics": ["signs"], "mock_run": 2, "mock_pass_percent": 86`
    + fields.map(field => ", {field}").join("")
    + `}, "questions": [{"id": "stop", "topic": "signs", "answer": "A"}`
    + questions.map(question => ", {question}").join("")
    + `]}`
}

fn pass(on: Str) -> Text { `{"on": "` + on + `", "score": 45, "out_of": 50}` }
fn failure(on: Str) -> Text { `{"on": "` + on + `", "score": 30, "out_of": 50}` }

// Runs the command for a student who has mastered "stop", and has sat these mocks.
fn run_with(course: Str, mocks: [Text], on: Str = "2027-01-07") -> CommandResult {
  answers = `[{"on": "2027-01-04", "question": "stop", "choice": "A"}]`
  write_file("course", course)
  write_file("student", `{"answers": ` + answers + `, "mocks": [` + mocks.join(",") + `]}`)
  run_command("course student --on {on}")
}

fn run_of_two() -> List<Text> { [pass("2027-01-05"), pass("2027-01-06")] }

fn answer(id: Str, on: Str, choice: Str = "A") -> Text {
  `{"on": "` + on + `", "question": "` + id + `", "choice": "` + choice + `"}`
}

// The lines of the printout, from "Plan:" on.
pub fn plan_lines(ran: CommandResult) -> List<Text> {
  expect ran.exit_code == 0 and ran.stderr == ""
  start = ran.stdout.find_bytes("Plan:") else panic("no plan was printed")
  ran.stdout[start..].lines().map(line => "{line}")
}

pub fn planned_ids(ran: CommandResult) -> Text {
  rows = ran.stdout.cut_text("\n\nTo study").1 else panic("no question was planned")
  rows.lines()[1..].map(line => line.cut(' ').0).join(" ")
}

// The forecast's line, if it finds a day.
pub fn current_on(per_day: Int, on: Str) -> Text {
  "At {per_day} a day, all answered right, required topics are current on {on}."
}

const holiday_course = `{"ladder": {"interval_days": [1, 2, 5, 14], "fade_days": 7},`
  + `"mastery": {"level": 2, "percent": 100}, "booking": {"topics": ["signs"],`
  + `"mock_run": 1, "mock_pass_percent": 86, "mock_valid_days": 30},`
  + `"questions": [{"id": "s1", "topic": "signs", "answer": "A"},`
  + `{"id": "t1", "topic": "towing", "answer": "A"},`
  + `{"id": "t2", "topic": "towing", "answer": "A"}]}`

fn period(from: Str, to: Str) -> Text { `{"from": "` + from + `", "to": "` + to + `"}` }
fn away(periods: [Text]) -> Text { `"away": [` + periods.join(",") + `]` }

// Writes the files of a student who may book on 2027-01-07, with these further fields and answers.
fn write_holiday(fields: [Text], answers: [Text] = []) {
  all = [answer("s1", "2027-01-03"), answer("s1", "2027-01-05")] + answers
  history = [`"answers": [` + all.join(",") + `]`, `"mocks": [` + pass("2027-01-06") + `]`]
  write_file("course", holiday_course)
  write_file("student", `{` + (history + fields).join(",") + `}`)
}

test "days off that are written wrongly are refused by the field's name" with scenarios {
  not_a_weekday =
    `"rest_days[0]": must be monday, tuesday, wednesday, thursday, friday, saturday or sunday`
  cases: List<(Text, Text)> = [
    (`"rest_days": ["Sunday"]`, not_a_weekday),
    (`"rest_days": ["sun"]`, not_a_weekday),
    (`"rest_days": null`, `"rest_days": is null`),
    (`"away": null`, `"away": is null`),
    (`"away": [{"from": "2027-01-08"}]`, `"away[0].to": is needed`),
    (`"away": [{"to": "2027-01-08"}]`, `"away[0].from": is needed`),
    (away([period("2027-01-08", "2027-01-07")]), `"away[0]": can't end before it begins`),
  ]
  flags = each("", " --plan 4")
  scenarios.run(main, autostart: false, () => {
    for (field, message) in cases {
      write_holiday([field])
      expect run_command("course student{flags}") == refused("student: {message}")
    }
  })
}

test "questions fade and passes expire while a student is away" with scenarios {
  scenarios.run(main, autostart: false, () => {
    write_holiday([away([period("2027-01-07", "2027-02-28")])])
    (faded, expired) = (printed_on("2027-01-17"), printed_on("2027-02-06"))
    expect faded.starts_with("Booking is closed")
    expect faded.lines().last_items(4) == [
      "To review  Topic   Level  Why",
      "t1         towing  0      never answered",
      "t2         towing  0      never answered",
      "s1         signs   1      7 days overdue",
    ]
    expect expired.contains("\n- Passes too old to count: 1\n")

    write_holiday([])
    expect printed_on("2027-01-17") == faded and printed_on("2027-02-06") == expired
  })
}

fn plan_on(date: Str, per_day: Int) -> CommandResult {
  run_command("course student --on {date} --plan {per_day}")
}

fn expect_day_off(ran: CommandResult, done: Int, more_due: Int) {
  lines = plan_lines(ran)
  expect lines[0] == "Plan: 0 to do, {done} done, {more_due} more due."
  expect lines.last() == "Today is a day off."
}

test "a rest day has no questions, and says why" with scenarios {
  expected = """
    Booking is open on 2027-01-07.
    - Mocks passed in a row: 1 (needs 1)

    Topic   Required  Mastered  Levels 0-3  Status
    signs   yes       1 of 1    0 0 1 0     current
    towing  no        0 of 2    2 0 0 0     2 more to master

    Plan: 0 to do, 0 done, 2 more due.
    At 4 a day, all answered right, required topics are current on 2027-01-07.
    Mock passes still missing on that day: 0

    Today is a day off.

    """
  scenarios.run(main, autostart: false, () => {
    write_holiday([`"rest_days": ["sunday", "thursday"]`])
    expect plan_on("2027-01-07", 4) == CommandResult { stdout: expected }
    expect planned_ids(plan_on("2027-01-08", 4)) == "t1 t2"
  })
}

test "what falls due while a student is away waits for their return" with scenarios {
  scenarios.run(main, autostart: false, () => {
    write_holiday([away([period("2027-01-08", "2027-01-11")])])
    before = plan_on("2027-01-07", 2)
    expect planned_ids(before) == "t1 t2" and not before.stdout.contains("later date")
    expect_day_off(plan_on("2027-01-08", 2), done: 0, more_due: 2)
    expect_day_off(plan_on("2027-01-11", 2), done: 0, more_due: 3)

    after = plan_lines(plan_on("2027-01-12", 2))
    expect after[0] == "Plan: 2 to do, 0 done, 1 more due."
    expect after.last_items(2)
      == ["s1        signs   2      2 days overdue", "t1        towing  0      never answered"]
  })
}

test "answers on a day off count, and it's still a day off with nothing due" with scenarios {
  field = away([period("2027-01-07", "2027-01-07")])
  answers = ["t1", "t2"].map(id => answer(id, "2027-01-07"))
  scenarios.run(main, autostart: false, () => {
    write_holiday([field], answers[..1])
    ran = plan_on("2027-01-07", 4)
    expect ran.stdout.contains("\ntowing  no        0 of 2    1 1 0 0 ")
    expect_day_off(ran, done: 1, more_due: 1)

    write_holiday([field], answers)
    expect_day_off(plan_on("2027-01-07", 4), done: 2, more_due: 0)
  })
}

test "days off may be repeated, overlap and come in any order" with scenarios {
  periods = [
    period("2027-01-11", "2027-01-12"),
    period("2027-01-07", "2027-01-09"),
    period("2027-01-08", "2027-01-08"),
  ]
  scenarios.run(main, autostart: false, () => {
    write_holiday([`"rest_days": ["sunday", "sunday"]`, away(periods)])
    for on in 7..=12 {
      expect_day_off(plan_on("{day(on)}", 4), done: 0, more_due: if on < 10 { 2 } else { 3 })
    }

    expect planned_ids(plan_on("2027-01-13", 4)) == "s1 t1 t2"
  })
}

test "empty lists of days off change nothing" with scenarios {
  scenarios.run(main, autostart: false, () => {
    write_holiday([`"rest_days": []`, away([])])
    listed = plan_on("2027-01-07", 4)
    expect planned_ids(listed) == "t1 t2"

    write_holiday([])
    expect plan_on("2027-01-07", 4) == listed
  })
}

// By 2027-03-01, s1 is back on level 0, and takes two answers that are two days apart.
test "the forecast waits for a student's return, and a pass can expire meanwhile" with scenarios {
  scenarios.run(main, autostart: false, () => {
    write_holiday([away([period("2027-01-07", "2027-02-28")])])
    expect plan_lines(plan_on("2027-01-17", 4))[1..3]
      == [current_on(4, "2027-03-03"), "Mock passes still missing on that day: 1"]
  })
}

// From here on, a text is written as it would be between a JSON string's quotes.

// Runs the command on a course that requires one topic, and whose question "y" has the other.
fn run_with_topics(required: Str, other: Str, retirement: Str = "") -> CommandResult {
  second = `{"id": "y", "topic": "` + other + `", "answer": "A"` + retirement + `}`
  course = small_course([], ["SECOND"]).replace("signs", required).replace("SECOND", second)
  run_with(course, run_of_two())
}

fn expect_retyped(required: Str, other: Str) {
  for retirement in ["", `, "retired_on": "2027-01-01"`] {
    expect run_with_topics(required, other, retirement)
      == refused("course: questions stop and y write the same topic in different ways")
  }
}

// Runs the command for a student who has passed the run of mocks, and has given these answers.
fn run_with_answers(course: Str, answers: [Text]) -> CommandResult {
  run_of = run_of_two().join(",")
  write_file("course", course)
  write_file("student", `{"answers": [` + answers.join(",") + `], "mocks": [` + run_of + `]}`)
  run_command("course student --on 2027-01-07")
}

fn verdict_on_choice(right: Str, choice: Str) -> List<Text> {
  course = small_course().replace(`"A"`, `"` + right + `"`)
  verdict(run_with_answers(course, [answer("stop", "2027-01-04", choice)]))
}

fn expect_right(right: Str, choice: Str) {
  expect verdict_on_choice(right, choice)
    == ["Booking is open on 2027-01-07.", "- Mocks passed in a row: 2 (needs 2)"]
}

fn expect_wrong(right: Str, choice: Str) {
  expect verdict_on_choice(right, choice) == [
    "Booking is closed on 2027-01-07.",
    "- Mocks passed in a row: 2 (needs 2)",
    "- signs: 1 more to master",
  ]
}

test "a space makes no difference, except between two digits" with scenarios {
  scenarios.run(main, autostart: false, () => {
    expect_retyped("road signs", "roadsigns")
    expect_right("50 km/h", "50km/h")
    expect_right("50km/h", "50 KM / H")
    expect_right("1 1/2", `1 \t1/2`)
    expect_wrong("1 1/2", "11/2")
    expect_wrong("12", `1\t2`)
    expect_wrong("1.5", "15")
  })
}

test "a control character makes no difference" with scenarios {
  scenarios.run(main, autostart: false, () => {
    expect_retyped("signs", `signs\u0000`)
    expect_retyped("signs", `si\u007fgns`)
    expect_right("A", `A\u0000`)
    expect_right("12", `1\u001f2`)
    expect_wrong("A", `\u0000`)
  })
}

test "i, ı, I and İ are one letter" with scenarios {
  scenarios.run(main, autostart: false, () => {
    expect_retyped("ilk yardım", "İlk yardım")
    expect_right("Hayır", "HAYIR")
    expect_right("İki", "iki")
    expect_right(`I\u0307ki`, "IKI")
    expect_wrong("Sí", "Si")
    expect_wrong("ön", "on")
  })
}

test "an accent on a Greek letter makes no difference" with scenarios {
  scenarios.run(main, autostart: false, () => {
    expect_retyped("Σήματα", "ΣΗΜΑΤΑ")
    expect_right("Όχι", "ΟΧΙ")
    expect_right("Μάιος", "ΜΑΪΟΣ")
    expect_right("πότε", "ποτέ")
  })
}

test "a choice that only looks or sounds like the answer is wrong" with scenarios {
  scenarios.run(main, autostart: false, () => {
    expect_wrong("Straße", "STRASSE")
    expect_wrong("A", "Ａ")
    expect_wrong("A", `\u0410`)
    expect_wrong("driver's", "driver’s")
  })
}

test "an early answer to a changed question is right however it's spaced or padded" with scenarios {
  course =
    small_course().replace(`"A"`, `"A", "changes": [{"on": "2027-01-03", "answer": "50 km/h"}]`)
  answers = [answer("stop", "2027-01-04", "50km/h"), answer("stop", "2027-01-06", `50 km/h\u0000`)]
  scenarios.run(main, autostart: false, () => {
    expect verdict(run_with_answers(course, answers))[0] == "Booking is open on 2027-01-07."
    for on in 7..18 {
      expect printed_on("{day(on)}").ends_with("\nNothing to review.\n")
    }

    expect printed_on("2027-01-18").ends_with("\nstop       signs  1      due today\n")
  })
}

test "ids and required topics still match exactly" with scenarios {
  untagged = small_course().replace(`["signs"]`, `["road signs"]`).replace(`"signs"`, `"roadsigns"`)
  scenarios.run(main, autostart: false, () => {
    for (id, shown) in [("st op", "st op"), (`stop\u0000`, `stop\x00`)] {
      expect run_with_answers(small_course(), [answer(id, "2027-01-04")])
        == refused("student: question {shown}, answered on 2027-01-04, isn't in the course")
    }

    expect verdict(run_with(untagged, run_of_two())) == [
      "Booking is closed on 2027-01-07.",
      "- Mocks passed in a row: 2 (needs 2)",
      "- road signs: no questions in use",
    ]
  })
}
