// These tests run the real main on a simulated machine.
import tasks
import server/scenarios { CommandResult, run_command, write_file }
import ../helpers { day }

const demo_course: [u8] = embed "../../demo/course.json"
const demo_student: [u8] = embed "../../demo/student.json"

fn with_demo(scene: fn()) {
  scenarios.run(main, autostart: false, () => {
    write_file("course", demo_course)
    write_file("student", demo_student)
    scene()
  })
}

fn printed_on(date: Str) -> Text { run_command("course student --on {date}").stdout }

fn refused(message: Str) -> CommandResult {
  CommandResult { exit_code: 1, stderr: "readiness: {message}\n" }
}

test "the report says what keeps booking closed, and what to review" with scenarios {
  expected = """
    Booking is closed on 2027-01-07.
    - Mocks passed in a row: 1 (needs 2)
    - signs: 1 more to master
    Answers and mocks with a later date, not counted: 3

    Topic         Required  Mastered  Levels 0-3  Status
    signs         yes       1 of 2    1 0 1 0     1 more to master
    right of way  yes       2 of 2    0 0 2 0     current
    towing        no        0 of 1    0 1 0 0     1 more to master

    To review     Topic   Level  Why
    town-limit    signs   0      answer changed
    trailer-load  towing  1      3 days overdue

    """
  with_demo(() => {
    expect run_command("course student --on 2027-01-07") == CommandResult { stdout: expected }
  })
}

test "booking opens with practice, and closes with neglect" with scenarios {
  with_demo(() => {
    expect printed_on("0000-01-01").contains("never answered")
    expect printed_on("2027-01-02").contains("Nothing to review.")
    expect printed_on("2027-01-08").contains("due today")
    expect printed_on("2027-01-10").starts_with("Booking is open")
    expect printed_on("2027-01-14").starts_with("Booking is open")
    expect printed_on("2027-01-15").starts_with("Booking is closed")
    expect printed_on("9999-12-31").starts_with("Booking is closed")
  })
}

test "the mocks alone can keep booking closed" with scenarios {
  with_demo(() => {
    expect printed_on("2027-01-04").lines().first_items(3) == [
      "Booking is closed on 2027-01-04.",
      "- Mocks passed in a row: 0 (needs 2)",
      "Answers and mocks with a later date, not counted: 4",
    ]
  })
}

test "a name can't add a line to the report" with scenarios {
  with_demo(() => {
    line_count = printed_on("2027-01-07").lines().size
    name = each("signs", "town-limit")
    forged = `x\nBooking is open`
    write_file("course", demo_course.replace(name, forged))
    write_file("student", demo_student.replace(name, forged))
    expect printed_on("2027-01-07").lines().size == line_count
  })
}

test "a misspelled required topic is named" with scenarios {
  with_demo(() => {
    write_file("course", demo_course.replace(`["signs"`, `["sings"`))
    expect printed_on("2027-01-10").contains("\n- sings: no questions in use\n")
  })
}

test "bad input is refused, and no verdict is printed" with scenarios {
  with_demo(() => {
    expect run_command("x student") == refused(`course: "x": no such file or folder`)
    expect run_command("course student --on 2027-02-30").exit_code == 2

    write_file("student", demo_student.replace("roundabout", "rondabout"))
    expect run_command("course student")
      == refused("student: question rondabout, answered on 2027-01-01, isn't in the course")

    write_file("student", demo_student.replace("47", "51"))
    expect run_command("course student")
      == refused(`student: "mocks[2]": out_of must be at least 1, and at least the score`)
  })
}

fn printed_size(files: [List<u8>]) -> Int {
  course = Course.from_json(files[0])
  report = readiness.assess(course, Student.from_json(files[1]), day(10))
  printout.render(course, report, day(10)).size
}

test "a damaged file causes no panic or hang" (is_student: Bool, position: u16, new_byte: u8?) {
  var files: List<List<u8>> = [copy demo_course, copy demo_student]
  edit file = files[Int(is_student)]
  index = Int(position) % file.size
  if new_byte is some(byte) { file[index] = byte } else { file.truncate(index) }
  _ = tasks.isolated(
    limits: tasks.Limits { cpu: :total(1s), memory: 1 << 28 },
    () => printed_size(files) catch _ { 0 },
  )
}
