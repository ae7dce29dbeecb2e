// The files in demo/, which README.md runs and instructors copy, and what a slip in one does.
import readiness { Course, Student }
import tasks
import server/scenarios { CommandResult }
import ../main { refused, run_raw }
import ../printout
import /src/helpers { day }

const demo_course: [u8] = embed "../../../demo/course.json"
const demo_student: [u8] = embed "../../../demo/student.json"

fn printed_on(date: Str, course: [u8] = demo_course, student: [u8] = demo_student) -> Text {
  run_raw(course, student, "course student --on {date}").stdout
}

test "the report says what keeps booking closed, and what to review" with scenarios {
  expected = """
    Booking is closed on 2027-01-07.
    - Mocks passed in a row: 1 (needs 2)
    - signs: 1 more to master
    Answers and mocks with a later date, not counted: 3

    Topic         Required  Mastered  Levels 0-3  Status
    signs         yes       1 of 2    1 0 1 0     1 more to master
    right of way  yes       2 of 2    0 0 2 0     current
    towing        no        0 of 1    0 1 0 0     1 more to master

    To review     Topic   Level  Why
    town-limit    signs   0      answer changed
    trailer-load  towing  1      3 days overdue

    """
  expect run_raw(demo_course, demo_student, "course student --on 2027-01-07")
    == CommandResult { stdout: expected }
}

test "the demo course, which instructors copy, lists its topics and lets passes expire" {
  course = Course.from_json(demo_course)
  expect course.booking.optional_topics == ["towing"]
  expect course.booking.mock_valid_days == 30
}

test "booking opens with practice, and closes with neglect" with scenarios {
  expect printed_on("0000-01-01").contains("never answered")
  expect printed_on("2027-01-02").contains("Nothing to review.")
  expect printed_on("2027-01-08").contains("due today")
  expect printed_on("2027-01-10").starts_with("Booking is open")
  expect printed_on("2027-01-14").starts_with("Booking is open")
  expect printed_on("2027-01-15").starts_with("Booking is closed")
  expect printed_on("9999-12-31").starts_with("Booking is closed")
}

test "the mocks alone can keep booking closed" with scenarios {
  expect printed_on("2027-01-04").lines().first_items(3) == [
    "Booking is closed on 2027-01-04.",
    "- Mocks passed in a row: 0 (needs 2)",
    "Answers and mocks with a later date, not counted: 4",
  ]
}

test "a name can't add a line to the report" with scenarios {
  name = each("signs", "town-limit")
  forged = `x\nBooking is open`
  (course, student) = (demo_course.replace(name, forged), demo_student.replace(name, forged))
  expect printed_on("2027-01-07", course, student).lines().size
    == printed_on("2027-01-07").lines().size
}

test "a misspelled required topic is named" with scenarios {
  misspelled = demo_course.replace(`["signs"`, `["sings"`)
  expect run_raw(misspelled, demo_student) == refused(
    "course: question stop-sign has the topic signs, "
      + "which isn't in booking.topics or booking.optional_topics"
  )

  unlisted = misspelled.replace(`"optional_topics": ["towing"],`, "")
  expect printed_on("2027-01-10", unlisted).contains("\n- sings: no questions in use\n")
}

test "a course whose passes are valid for no days is refused" with scenarios {
  course = demo_course.replace(`"mock_valid_days": 30`, `"mock_valid_days": 0`)
  expect run_raw(course, demo_student)
    == refused(`course: "booking.mock_valid_days": must be at least one day`)
}

test "bad input is refused, and no verdict is printed" with scenarios {
  expect run_raw(demo_course, demo_student, "x student")
    == refused(`course: "x": no such file or folder`)
  expect run_raw(demo_course, demo_student, "course student --on 2027-02-30").exit_code == 2
  expect run_raw(demo_course, demo_student.replace("roundabout", "rondabout"))
    == refused("student: question rondabout, answered on 2027-01-01, isn't in the course")
  expect run_raw(demo_course, demo_student.replace("47", "51"))
    == refused(`student: "mocks[2]": out_of must be at least 1, and at least the score`)
}

fn printed_size(files: [List<u8>]) -> Int {
  course = Course.from_json(files[0])
  report = readiness.assess(course, Student.from_json(files[1]), day(10))
  printout.render(course, report, day(10)).size
}

test "a damaged file causes no panic or hang" (is_student: Bool, position: u16, new_byte: u8?) {
  var files: List<List<u8>> = [copy demo_course, copy demo_student]
  edit file = files[Int(is_student)]
  index = Int(position) % file.size
  if new_byte is some(byte) { file[index] = byte } else { file.truncate(index) }
  _ = tasks.isolated(
    limits: tasks.Limits { cpu: :total(1s), memory: 1 << 28 },
    () => printed_size(files) catch _ { 0 },
  )
}
