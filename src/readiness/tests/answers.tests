// Which answers count, when a question is skipped, changed or retired.
import readiness { Student }
import server/scenarios { CommandResult }
import ../main { run, verdict }
import ./samples { booking_is_open, one_question_short, ready, small_school }
import /src/helpers { School, chose, day, question }

// Booking is closed just because "stop" is on level 0, and this is why it's to review.
fn expect_back_on_level_0(ran: CommandResult, why: Str) {
  expect verdict(ran) == one_question_short
  expect ran.stdout.ends_with("\nTo review  Topic  Level  Why\nstop       signs  0      {why}\n")
}

test "a skipped question is entered as a wrong choice" with scenarios {
  student = Student { ..ready, answers: ready.answers + [chose(day(6), "stop", "-")] }
  expect_back_on_level_0(run(small_school, student), "due today")
}

test "a change resets a question even if it keeps the answer" with scenarios {
  expect_back_on_level_0(
    run(small_school.with_change("stop", day(6), "A"), ready),
    "answer changed",
  )
}

test "on the day of a change the old answer is wrong, and can't be put right" with scenarios {
  school = small_school.with_change("stop", day(4), "B")
  student = Student { ..ready, answers: [chose(day(4), "stop", "A"), chose(day(4), "stop", "B")] }
  expect_back_on_level_0(run(school, student), "2 days overdue")
}

test "an answer with a later date is reported only while its question is in use" with scenarios {
  school = School { ..small_school, questions: [question("stop"), question("y")] }
  student = Student { ..ready, answers: ready.answers + [chose(day(9), "y")] }
  retired = run(school.with_retirement("y", day(7)), student)
  expect verdict(retired) == booking_is_open
  expect retired.stdout.contains("\nsigns  yes       1 of 1 ")
  expect verdict(run(school.with_retirement("y", day(8)), student)) == [
    "Booking is closed on 2027-01-07.",
    "- Mocks passed in a row: 2 (needs 2)",
    "- signs: 1 more to master",
    "Answers and mocks with a later date, not counted: 1",
  ]
}
