// How tests run the command and read its printout. The tests are in tests/, in a file for each
// subject, and are built from tests/samples.tests and ../helpers.tests.
import json
import server/scenarios { CommandResult, run_command, write_file }
import ../helpers { School, day }

// Writes the two files, and runs the command on them.
pub fn run(
  school: School,
  student: Student,
  on: Date = day(7),
  plan: Int? = none,
) -> CommandResult {
  var arguments = "course student --on {on}"
  if plan is some(per_day) { arguments.add(" --plan {per_day}") }
  run_raw(school.file(), json.encode(student), arguments)
}

// This is for tests of how a file or the command line is written. It runs the real main on a new
// simulated machine, where the files are named "course" and "student".
pub fn run_raw(course: [u8], student: [u8], arguments: Str = "course student") -> CommandResult {
  var ran = CommandResult {}
  scenarios.run(main, autostart: false, () => {
    write_file("course", course)
    write_file("student", student)
    ran = run_command(arguments)
  })

  ran
}

pub fn refused(message: Str) -> CommandResult {
  CommandResult { exit_code: 1, stderr: "readiness: {message}\n" }
}

// The lines of the printout, up to the first blank one.
pub fn verdict(ran: CommandResult) -> List<Text> {
  expect ran.exit_code == 0 and ran.stderr == ""
  ran.stdout.cut_text("\n\n").0.lines().map(line => "{line}")
}

fn printed_on(date: Str) -> Text { run_command("course student --on {date}").stdout }

// A course that requires "signs" and a run of two, with these further booking fields and questions.
fn small_course(fields: [Text] = [], questions: [Text] = []) -> Text {
  `{"ladder": {"interval_days": [1, 14], "fade_days": 7}, "mastery": {"level": 1, "percent": 100},`
    + `"booking": {"topics": ["signs"], "mock_run": 2, "mock_pass_percent": 86`
    + fields.map(field => ", {field}").join("")
    + `}, "questions": [{"id": "stop", "topic": "signs", "answer": "A"}`
    + questions.map(question => ", {question}").join("")
    + `]}`
}

fn pass(on: Str) -> Text { `{"on": "` + on + `", "score": 45, "out_of": 50}` }
fn failure(on: Str) -> Text { `{"on": "` + on + `", "score": 30, "out_of": 50}` }

// Runs the command for a student who has mastered "stop", and has sat these mocks.
fn run_with(course: Str, mocks: [Text], on: Str = "2027-01-07") -> CommandResult {
  answers = `[{"on": "2027-01-04", "question": "stop", "choice": "A"}]`
  write_file("course", course)
  write_file("student", `{"answers": ` + answers + `, "mocks": [` + mocks.join(",") + `]}`)
  run_command("course student --on {on}")
}

fn run_of_two() -> List<Text> { [pass("2027-01-05"), pass("2027-01-06")] }

fn answer(id: Str, on: Str, choice: Str = "A") -> Text {
  `{"on": "` + on + `", "question": "` + id + `", "choice": "` + choice + `"}`
}

// The lines of the printout, from "Plan:" on.
pub fn plan_lines(ran: CommandResult) -> List<Text> {
  expect ran.exit_code == 0 and ran.stderr == ""
  start = ran.stdout.find_bytes("Plan:") else panic("no plan was printed")
  ran.stdout[start..].lines().map(line => "{line}")
}

pub fn planned_ids(ran: CommandResult) -> Text {
  rows = ran.stdout.cut_text("\n\nTo study").1 else panic("no question was planned")
  rows.lines()[1..].map(line => line.cut(' ').0).join(" ")
}

// The forecast's line, if it finds a day.
pub fn current_on(per_day: Int, on: Str) -> Text {
  "At {per_day} a day, all answered right, required topics are current on {on}."
}

// From here on, a text is written as it would be between a JSON string's quotes.

// Runs the command on a course that requires one topic, and whose question "y" has the other.
fn run_with_topics(required: Str, other: Str, retirement: Str = "") -> CommandResult {
  second = `{"id": "y", "topic": "` + other + `", "answer": "A"` + retirement + `}`
  course = small_course([], ["SECOND"]).replace("signs", required).replace("SECOND", second)
  run_with(course, run_of_two())
}

fn expect_retyped(required: Str, other: Str) {
  for retirement in ["", `, "retired_on": "2027-01-01"`] {
    expect run_with_topics(required, other, retirement)
      == refused("course: questions stop and y write the same topic in different ways")
  }
}

// Runs the command for a student who has passed the run of mocks, and has given these answers.
fn run_with_answers(course: Str, answers: [Text]) -> CommandResult {
  run_of = run_of_two().join(",")
  write_file("course", course)
  write_file("student", `{"answers": [` + answers.join(",") + `], "mocks": [` + run_of + `]}`)
  run_command("course student --on 2027-01-07")
}

fn verdict_on_choice(right: Str, choice: Str) -> List<Text> {
  course = small_course().replace(`"A"`, `"` + right + `"`)
  verdict(run_with_answers(course, [answer("stop", "2027-01-04", choice)]))
}

fn expect_right(right: Str, choice: Str) {
  expect verdict_on_choice(right, choice)
    == ["Booking is open on 2027-01-07.", "- Mocks passed in a row: 2 (needs 2)"]
}

fn expect_wrong(right: Str, choice: Str) {
  expect verdict_on_choice(right, choice) == [
    "Booking is closed on 2027-01-07.",
    "- Mocks passed in a row: 2 (needs 2)",
    "- signs: 1 more to master",
  ]
}

test "a space makes no difference, except between two digits" with scenarios {
  scenarios.run(main, autostart: false, () => {
    expect_retyped("road signs", "roadsigns")
    expect_right("50 km/h", "50km/h")
    expect_right("50km/h", "50 KM / H")
    expect_right("1 1/2", `1 \t1/2`)
    expect_wrong("1 1/2", "11/2")
    expect_wrong("12", `1\t2`)
    expect_wrong("1.5", "15")
  })
}

test "a control character makes no difference" with scenarios {
  scenarios.run(main, autostart: false, () => {
    expect_retyped("signs", `signs\u0000`)
    expect_retyped("signs", `si\u007fgns`)
    expect_right("A", `A\u0000`)
    expect_right("12", `1\u001f2`)
    expect_wrong("A", `\u0000`)
  })
}

test "i, ı, I and İ are one letter" with scenarios {
  scenarios.run(main, autostart: false, () => {
    expect_retyped("ilk yardım", "İlk yardım")
    expect_right("Hayır", "HAYIR")
    expect_right("İki", "iki")
    expect_right(`I\u0307ki`, "IKI")
    expect_wrong("Sí", "Si")
    expect_wrong("ön", "on")
  })
}

test "an accent on a Greek letter makes no difference" with scenarios {
  scenarios.run(main, autostart: false, () => {
    expect_retyped("Σήματα", "ΣΗΜΑΤΑ")
    expect_right("Όχι", "ΟΧΙ")
    expect_right("Μάιος", "ΜΑΪΟΣ")
    expect_right("πότε", "ποτέ")
  })
}

test "a choice that only looks or sounds like the answer is wrong" with scenarios {
  scenarios.run(main, autostart: false, () => {
    expect_wrong("Straße", "STRASSE")
    expect_wrong("A", "Ａ")
    expect_wrong("A", `\u0410`)
    expect_wrong("driver's", "driver’s")
  })
}

test "an early answer to a changed question is right however it's spaced or padded" with scenarios {
  course =
    small_course().replace(`"A"`, `"A", "changes": [{"on": "2027-01-03", "answer": "50 km/h"}]`)
  answers = [answer("stop", "2027-01-04", "50km/h"), answer("stop", "2027-01-06", `50 km/h\u0000`)]
  scenarios.run(main, autostart: false, () => {
    expect verdict(run_with_answers(course, answers))[0] == "Booking is open on 2027-01-07."
    for on in 7..18 {
      expect printed_on("{day(on)}").ends_with("\nNothing to review.\n")
    }

    expect printed_on("2027-01-18").ends_with("\nstop       signs  1      due today\n")
  })
}

test "ids and required topics still match exactly" with scenarios {
  untagged = small_course().replace(`["signs"]`, `["road signs"]`).replace(`"signs"`, `"roadsigns"`)
  scenarios.run(main, autostart: false, () => {
    for (id, shown) in [("st op", "st op"), (`stop\u0000`, `stop\x00`)] {
      expect run_with_answers(small_course(), [answer(id, "2027-01-04")])
        == refused("student: question {shown}, answered on 2027-01-04, isn't in the course")
    }

    expect verdict(run_with(untagged, run_of_two())) == [
      "Booking is closed on 2027-01-07.",
      "- Mocks passed in a row: 2 (needs 2)",
      "- road signs: no questions in use",
    ]
  })
}
