// How tests run the command and read its printout. The tests are in tests/, in a file for each
// subject, and are built from tests/samples.tests and ../helpers.tests.
import json
import server/scenarios { CommandResult, run_command, write_file }
import ../helpers { School, day }

// Writes the two files, and runs the command on them.
pub fn run(
  school: School,
  student: Student,
  on: Date = day(7),
  plan: Int? = none,
) -> CommandResult {
  var arguments = "course student --on {on}"
  if plan is some(per_day) { arguments.add(" --plan {per_day}") }
  run_raw(school.file(), json.encode(student), arguments)
}

// This is for tests of how a file or the command line is written. It runs the real main on a new
// simulated machine, where the files are named "course" and "student".
pub fn run_raw(course: [u8], student: [u8], arguments: Str = "course student") -> CommandResult {
  var ran = CommandResult {}
  scenarios.run(main, autostart: false, () => {
    write_file("course", course)
    write_file("student", student)
    ran = run_command(arguments)
  })

  ran
}

pub fn refused(message: Str) -> CommandResult {
  CommandResult { exit_code: 1, stderr: "readiness: {message}\n" }
}

// The lines of the printout, up to the first blank one.
pub fn verdict(ran: CommandResult) -> List<Text> {
  expect ran.exit_code == 0 and ran.stderr == ""
  ran.stdout.cut_text("\n\n").0.lines().map(line => "{line}")
}

// The lines of the printout, from "Plan:" on.
pub fn plan_lines(ran: CommandResult) -> List<Text> {
  expect ran.exit_code == 0 and ran.stderr == ""
  start = ran.stdout.find_bytes("Plan:") else panic("no plan was printed")
  ran.stdout[start..].lines().map(line => "{line}")
}

pub fn planned_ids(ran: CommandResult) -> Text {
  rows = ran.stdout.cut_text("\n\nTo study").1 else panic("no question was planned")
  rows.lines()[1..].map(line => line.cut(' ').0).join(" ")
}

// The forecast's line, if it finds a day.
pub fn current_on(per_day: Int, on: Str) -> Text {
  "At {per_day} a day, all answered right, required topics are current on {on}."
}
