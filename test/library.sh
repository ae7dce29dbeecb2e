#!/bin/sh
# Adds the library to another project, as a school's own program would, and calls it from there.
set -eu

library=$(cd "$(dirname "$0")/.." && pwd)
scratch=$(mktemp -d)
trap 'rm -rf "$scratch"' EXIT
stet new "$scratch/desk" tool empty
cd "$scratch/desk"
stet add "$library" school/readiness

cat > src/main.stet <<'END'
import time { Date }
import school/readiness {
  Answer, Course, Ladder, Mastery, Mock, Period, Question, Requirements, Student, Weekday,
}

fn main() {
  today = Date { year: 2027, month: 1, day: 7 }
  course = Course.new(
    Ladder { interval_days: [1, 2], fade_days: 7 },
    Mastery { level: 1, percent: 100 },
    Requirements {
      topics: ["signs"],
      optional_topics: ["towing"],
      mock_run: 1,
      mock_pass_percent: 86,
      mock_valid_days: 3,
    },
    [Question { id: "stop", topic: "signs", answer: "A" }],
  )
  beginner = Student.from_json(`{"answers": [], "mocks": []}`)
  prepared = Student {
    answers: [Answer { on: today, question: "stop", choice: "A" }],
    mocks: [1, 7, 7, 7].map(day => Mock { on: Date { ..today, day }, score: 43, out_of: 50 }),
  }

  for student in [beginner, prepared] {
    report = readiness.assess(course, student, today)
    Console.print("{report.may_book} {report.review.size}")
    Console.print("{report.mock_run} {report.passes_too_old} {report.passes_same_day}")

    plan = readiness.plan(course, student, today, 3)
    forecast = plan.forecast else panic("one right answer is enough")
    Console.print("{plan.to_study.size} {plan.done} {forecast.on} {forecast.passes_missing}")
  }

  holiday = Period { from: Date { ..today, day: 8 }, to: Date { ..today, day: 11 } }
  for rest in [Weekday.wednesday, Weekday.thursday] {
    student = Student { ..beginner, rest_days: [rest], away: [holiday] }
    plan = readiness.plan(course, student, today, 3)
    forecast = plan.forecast else panic("the holiday is short")
    Console.print("{plan.is_day_off} {plan.to_study.size} {forecast.on}")
  }
}
END

stet run src/main.stet > out
diff - out <<'END'
false 1
0 0 0
1 0 2027-01-07 1
true 0
1 1 2
0 1 2027-01-07 0
false 1 2027-01-07
true 0 2027-01-12
END
