import readiness { Mastery, Mock, Student }
import ../helpers { School, chose, day, question }

// Unlike in the demo, a topic needs fewer questions than it has, no two settings are equal, and the
// review list isn't in the course's order.
test "each figure is printed in its own place" {
  ids = ["s1", "s2", "s3", "t1", "t2", "t3", "t4"]
  course = School {
    questions: ids.map(id => question(id, if id.starts_with("s") { "signs" } else { "towing" })),
    interval_days: [1, 2, 5],
    mastery: Mastery { level: 1, percent: 50 },
    required: ["towing", "signs"],
    mock_run: 3,
  }.course()

  student = Student {
    answers: [chose(day(3), "s1"), chose(day(2), "s2"), chose(day(5), "t1")],
    mocks: [Mock { on: day(6), score: 50, out_of: 50 }],
  }

  expected = """
    Booking is closed on 2027-01-05.
    - Mocks passed in a row: 0 (needs 3)
    - towing: 1 more to master
    Answers and mocks with a later date, not counted: 1

    Topic   Required  Mastered  Levels 0-2  Status
    towing  yes       1 of 4    3 1 0       1 more to master
    signs   yes       2 of 3    1 2 0       current

    To review  Topic   Level  Why
    s3         signs   0      never answered
    t2         towing  0      never answered
    t3         towing  0      never answered
    t4         towing  0      never answered
    s2         signs   1      1 day overdue
    s1         signs   1      due today

    """
  expect render(course, readiness.assess(course, student, day(5)), day(5)) == expected
}
