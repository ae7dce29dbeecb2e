// readiness COURSE STUDENT [--on DATE]
import cli
import io
import readiness { Course, Student }
import system
import time { Date }
import zone
import ./printout

// Says whether a student is ready to book the theory test, and what they should review.
data Options {
  course: cli.File,
  student: cli.File,
  on: Date?,  // report on this day, such as 2027-01-07, instead of today
}

Options is cli.Cli { course as "COURSE", student as "STUDENT", on as "--on DATE" }

fn local_date() -> Date { zone.local(system.time_zone()).to_local(Clock.now()).date }

fn refuse(message: Str) -> u8 { io.report(1, "readiness: {system.unquoted_line(message)}") }

fn main() -> u8 {
  options = cli.read<Options>("readiness") catch e { return cli.report(e) }
  today = options.on else (local_date() catch e { return refuse("{e}") })
  course = Course.from_json(io.read(options.course.path())) catch e { return refuse("course: {e}") }
  student = Student.from_json(io.read(options.student.path())) catch e {
    return refuse("student: {e}")
  }

  report = readiness.assess(course, student, today) catch e { return refuse("student: {e}") }

  io.with_stdout(add => add(printout.render(course, report, today))) catch e {
    return refuse("the output is incomplete: {e}")
  }

  0
}
