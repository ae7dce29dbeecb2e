// These tests run the real main on a simulated machine.
import tasks
import server/scenarios { CommandResult, run_command, write_file }
import ../helpers { day }

const demo_course: [u8] = embed "../../demo/course.json"
const demo_student: [u8] = embed "../../demo/student.json"

fn with_demo(scene: fn()) {
  scenarios.run(main, autostart: false, () => {
    write_file("course", demo_course)
    write_file("student", demo_student)
    scene()
  })
}

fn printed_on(date: Str) -> Text { run_command("course student --on {date}").stdout }

fn refused(message: Str) -> CommandResult {
  CommandResult { exit_code: 1, stderr: "readiness: {message}\n" }
}

test "the report says what keeps booking closed, and what to review" with scenarios {
  expected = """
    Booking is closed on 2027-01-07.
    - Mocks passed in a row: 1 (needs 2)
    - signs: 1 more to master
    Answers and mocks with a later date, not counted: 3

    Topic         Required  Mastered  Levels 0-3  Status
    signs         yes       1 of 2    1 0 1 0     1 more to master
    right of way  yes       2 of 2    0 0 2 0     current
    towing        no        0 of 1    0 1 0 0     1 more to master

    To review     Topic   Level  Why
    town-limit    signs   0      answer changed
    trailer-load  towing  1      3 days overdue

    """
  with_demo(() => {
    expect run_command("course student --on 2027-01-07") == CommandResult { stdout: expected }
  })
}

test "the demo course, which instructors copy, lists its topics and lets passes expire" {
  course = Course.from_json(demo_course)
  expect course.booking.optional_topics == ["towing"]
  expect course.booking.mock_valid_days == 30
}

test "booking opens with practice, and closes with neglect" with scenarios {
  with_demo(() => {
    expect printed_on("0000-01-01").contains("never answered")
    expect printed_on("2027-01-02").contains("Nothing to review.")
    expect printed_on("2027-01-08").contains("due today")
    expect printed_on("2027-01-10").starts_with("Booking is open")
    expect printed_on("2027-01-14").starts_with("Booking is open")
    expect printed_on("2027-01-15").starts_with("Booking is closed")
    expect printed_on("9999-12-31").starts_with("Booking is closed")
  })
}

test "the mocks alone can keep booking closed" with scenarios {
  with_demo(() => {
    expect printed_on("2027-01-04").lines().first_items(3) == [
      "Booking is closed on 2027-01-04.",
      "- Mocks passed in a row: 0 (needs 2)",
      "Answers and mocks with a later date, not counted: 4",
    ]
  })
}

test "a name can't add a line to the report" with scenarios {
  with_demo(() => {
    line_count = printed_on("2027-01-07").lines().size
    name = each("signs", "town-limit")
    forged = `x\nBooking is open`
    write_file("course", demo_course.replace(name, forged))
    write_file("student", demo_student.replace(name, forged))
    expect printed_on("2027-01-07").lines().size == line_count
  })
}

test "a misspelled required topic is named" with scenarios {
  with_demo(() => {
    misspelled = demo_course.replace(`["signs"`, `["sings"`)
    write_file("course", misspelled)
    expect run_command("course student") == refused(
      "course: question stop-sign has the topic signs, "
        + "which isn't in booking.topics or booking.optional_topics"
    )

    write_file("course", misspelled.replace(`"optional_topics": ["towing"],`, ""))
    expect printed_on("2027-01-10").contains("\n- sings: no questions in use\n")
  })
}

test "bad input is refused, and no verdict is printed" with scenarios {
  with_demo(() => {
    expect run_command("x student") == refused(`course: "x": no such file or folder`)
    expect run_command("course student --on 2027-02-30").exit_code == 2

    write_file("student", demo_student.replace("roundabout", "rondabout"))
    expect run_command("course student")
      == refused("student: question rondabout, answered on 2027-01-01, isn't in the course")

    write_file("student", demo_student.replace("47", "51"))
    expect run_command("course student")
      == refused(`student: "mocks[2]": out_of must be at least 1, and at least the score`)
  })
}

fn printed_size(files: [List<u8>]) -> Int {
  course = Course.from_json(files[0])
  report = readiness.assess(course, Student.from_json(files[1]), day(10))
  printout.render(course, report, day(10)).size
}

test "a damaged file causes no panic or hang" (is_student: Bool, position: u16, new_byte: u8?) {
  var files: List<List<u8>> = [copy demo_course, copy demo_student]
  edit file = files[Int(is_student)]
  index = Int(position) % file.size
  if new_byte is some(byte) { file[index] = byte } else { file.truncate(index) }
  _ = tasks.isolated(
    limits: tasks.Limits { cpu: :total(1s), memory: 1 << 28 },
    () => printed_size(files) catch _ { 0 },
  )
}

// A course that requires "signs" and a run of two, with these further booking fields and questions.
fn small_course(fields: [Text] = [], questions: [Text] = []) -> Text {
  `{"ladder": {"interval_days": [1, 14], "fade_days": 7}, "mastery": {"level": 1, "percent": 100},`
    + `"booking": {"topics": ["signs"], "mock_run": 2, "mock_pass_percent": 86`
    + fields.map(field => ", {field}").join("")
    + `}, "questions": [{"id": "stop", "topic": "signs", "answer": "A"}`
    + questions.map(question => ", {question}").join("")
    + `]}`
}

fn pass(on: Str) -> Text { `{"on": "` + on + `", "score": 45, "out_of": 50}` }
fn failure(on: Str) -> Text { `{"on": "` + on + `", "score": 30, "out_of": 50}` }

// Runs the command for a student who has mastered "stop", and has sat these mocks.
fn run_with(course: Str, mocks: [Text], on: Str = "2027-01-07") -> CommandResult {
  answers = `[{"on": "2027-01-04", "question": "stop", "choice": "A"}]`
  write_file("course", course)
  write_file("student", `{"answers": ` + answers + `, "mocks": [` + mocks.join(",") + `]}`)
  run_command("course student --on {on}")
}

// The lines of the printout, up to the first blank one.
fn verdict(ran: CommandResult) -> List<Text> {
  expect ran.exit_code == 0 and ran.stderr == ""
  ran.stdout.cut_text("\n\n").0.lines().map(line => "{line}")
}

test "two passes on one day are a run of one" with scenarios {
  scenarios.run(main, autostart: false, () => {
    expect verdict(run_with(small_course(), [pass("2027-01-06"), pass("2027-01-06")])) == [
      "Booking is closed on 2027-01-07.",
      "- Mocks passed in a row: 1 (needs 2)",
      "- Extra passes on the same day, not counted: 1",
    ]
  })
}

test "a day with a failure counts only if a pass is listed after it" with scenarios {
  (first, last) = (pass("2027-01-04"), pass("2027-01-06"))
  (passed, failed) = (pass("2027-01-05"), failure("2027-01-05"))
  scenarios.run(main, autostart: false, () => {
    expect verdict(run_with(small_course(), [first, failed, passed, passed, last])) == [
      "Booking is open on 2027-01-07.",
      "- Mocks passed in a row: 2 (needs 2)",
      "- Extra passes on the same day, not counted: 1",
    ]
    expect verdict(run_with(small_course(), [first, passed, passed, failed, last]))
      == ["Booking is closed on 2027-01-07.", "- Mocks passed in a row: 1 (needs 2)"]
  })
}

test "booking closes on the day after a pass last counts" with scenarios {
  course = small_course([`"mock_valid_days": 30`])
  mocks = [pass("2026-12-08"), pass("2027-01-06")]
  scenarios.run(main, autostart: false, () => {
    expect verdict(run_with(course, mocks))
      == ["Booking is open on 2027-01-07.", "- Mocks passed in a row: 2 (needs 2)"]
    expect verdict(run_with(course, mocks, "2027-01-08")) == [
      "Booking is closed on 2027-01-08.",
      "- Mocks passed in a row: 1 (needs 2)",
      "- Passes too old to count: 1",
    ]
    expect verdict(run_with(course, mocks + [pass("2027-01-08")], "2027-01-08")) == [
      "Booking is open on 2027-01-08.",
      "- Mocks passed in a row: 2 (needs 2)",
      "- Passes too old to count: 1",
    ]
  })
}

test "what wasn't counted is printed directly under the run" with scenarios {
  course =
    small_course([`"mock_valid_days": 30`], [`{"id": "yield", "topic": "signs", "answer": "A"}`])
  dates = ["2017-03-01", "2017-03-01", "2017-03-02", "2027-01-06", "2027-01-06"]
  scenarios.run(main, autostart: false, () => {
    expect verdict(run_with(course, dates.map(on => pass(on)) + [failure("2072-01-07")])) == [
      "Booking is closed on 2027-01-07.",
      "- Mocks passed in a row: 1 (needs 2)",
      "- Passes too old to count: 3",
      "- Extra passes on the same day, not counted: 1",
      "- signs: 1 more to master",
      "Answers and mocks with a later date, not counted: 1",
    ]
  })
}

test "a course whose passes are valid for no days is refused" with scenarios {
  scenarios.run(main, autostart: false, () => {
    expect run_with(small_course([`"mock_valid_days": 0`]), [])
      == refused(`course: "booking.mock_valid_days": must be at least one day`)
  })
}

fn run_of_two() -> List<Text> { [pass("2027-01-05"), pass("2027-01-06")] }

test "a misspelled topic is refused if the course lists its topics" with scenarios {
  retirement = each("", `, "retired_on": "2027-01-01"`)
  misspelled = `{"id": "yield", "topic": "sings", "answer": "A"` + retirement + `}`
  scenarios.run(main, autostart: false, () => {
    expect run_with(small_course([`"optional_topics": []`], [misspelled]), run_of_two()) == refused(
      "course: question yield has the topic sings, "
        + "which isn't in booking.topics or booking.optional_topics"
    )
    expect verdict(run_with(small_course([], [misspelled]), run_of_two()))
      == ["Booking is open on 2027-01-07.", "- Mocks passed in a row: 2 (needs 2)"]
  })
}

test "listing the optional topics changes nothing in the printout" with scenarios {
  trailer = `{"id": "trailer", "topic": "towing", "answer": "A"}`
  listing = small_course([`"optional_topics": ["first aid", "towing"]`], [trailer])
  course = each(listing, small_course([], [trailer]))
  expected = """
    Booking is open on 2027-01-07.
    - Mocks passed in a row: 2 (needs 2)

    Topic   Required  Mastered  Levels 0-1  Status
    signs   yes       1 of 1    0 1         current
    towing  no        0 of 1    1 0         1 more to master

    To review  Topic   Level  Why
    trailer    towing  0      never answered

    """
  scenarios.run(main, autostart: false, () => {
    expect run_with(course, run_of_two()) == CommandResult { stdout: expected }
  })
}

test "a topic that's both required and optional is refused by name" with scenarios {
  scenarios.run(main, autostart: false, () => {
    expect run_with(small_course([`"optional_topics": ["signs"]`]), run_of_two())
      == refused("course: topic signs is in both booking.topics and booking.optional_topics")
  })
}
