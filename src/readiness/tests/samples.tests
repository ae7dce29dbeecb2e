// What the command's tests start from. Each test changes just what it's about.
import readiness { Mastery, Mock, Student }
import time { Date }
import /src/helpers { School, chose, day, question }

pub fn pass(on: Date) -> Mock { Mock { on, score: 45, out_of: 50 } }
pub fn failure(on: Date) -> Mock { Mock { on, score: 30, out_of: 50 } }

// It requires "signs" and a run of two. One right answer masters a question for three weeks.
pub const small_school = School {
  questions: [question("stop")],
  interval_days: [1, 14],
  mastery: Mastery { level: 1, percent: 100 },
}

pub const beginner = Student { answers: [], mocks: [] }

// This student may book at the small school on day 7.
pub const ready = Student { answers: [chose(day(4), "stop")], mocks: [pass(day(4)), pass(day(5))] }

// The small school's usual verdicts.
pub const booking_is_open: List<Text> = [
  "Booking is open on 2027-01-07.",
  "- Mocks passed in a row: 2 (needs 2)",
]

pub const one_pass_short: List<Text> = [
  "Booking is closed on 2027-01-07.",
  "- Mocks passed in a row: 1 (needs 2)",
]

pub const one_question_short: List<Text> = [
  "Booking is closed on 2027-01-07.",
  "- Mocks passed in a row: 2 (needs 2)",
  "- signs: 1 more to master",
]
