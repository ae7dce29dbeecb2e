// readiness COURSE STUDENT [--on DATE] [--plan N]
import cli
import io
import readiness { Course, PerDay, Student }
import system
import time { Date }
import zone
import ./printout

// Says whether a student is ready to book the theory test, and what they should review.
data Options {
  course: cli.File,
  student: cli.File,
  on: Date?,      // report on this day, such as 2027-01-07, instead of today
  plan: PerDay?,  // plan this many questions a day, with a forecast, instead of the review list
}

Options is cli.Cli {
  course as "COURSE", student as "STUDENT", on as "--on DATE", plan as "--plan N"
}

fn local_date() -> Date { zone.local(system.time_zone()).to_local(Clock.now()).date }

fn refuse(message: Str) -> u8 { io.report(1, "readiness: {system.unquoted_line(message)}") }

fn printed(course: Course, student: Student, today: Date, asked: PerDay?) -> Text {
  report = readiness.assess(course, student, today)
  per_day = asked else return printout.render(course, report, today)
  plan = readiness.plan(course, student, today, per_day)
  printout.render_with_plan(course, report, today, plan, per_day)
}

fn main() -> u8 {
  options = cli.read<Options>("readiness") catch e { return cli.report(e) }
  today = options.on else (local_date() catch e { return refuse("{e}") })
  course = Course.from_json(io.read(options.course.path())) catch e { return refuse("course: {e}") }
  student = Student.from_json(io.read(options.student.path())) catch e {
    return refuse("student: {e}")
  }

  text = printed(course, student, today, options.plan) catch e { return refuse("student: {e}") }

  io.with_stdout(add => add(text)) catch e { return refuse("the output is incomplete: {e}") }

  0
}
