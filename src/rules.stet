// The rules of NOTES.md that are proved of the reports that `assess` returns. Nothing here is run.
// Rule 2, on booking, is claimed by `assess` itself.
part proofs/rules

import time { Date, DayNumber }
import ./course { Course }
import ./ladder { Ladder, Recall }
import ./questions { Answer, Change, Question }
import ./readiness { Student, assess }
import ./standings { Standing }

// The student's report on that day gives the question this standing.
spec fn reports(
  course: Course,
  student: Student,
  day: Date,
  question: Question,
  standing: Standing,
) -> Bool {
  assess(course, student, day) returns _
    and assess(course, student, day) returns report
    and report.standings.has(standing)
    and course.questions.has(question)
    and standing.question == question.id
}

// Rule 3. The lemmas below speak of a question's standing, and this one says that it has just one,
// which decides whether it's on the review list.
pub proof fn each_question_has_one_level(
  course: Course,
  student: Student,
  today: Date,
  question: Question,
) {
  require course.questions.has(question)

  claim if assess(course, student, today) returns report {
    report.standings.count(each => each.question == question.id)
      == if question.is_in_use(today) { 1 } else { 0 }
  }

  claim if assess(course, student, today) returns report {
    every each in report.standings {
      each.level <= course.ladder.top() and report.review.has(each) == (each.due is not none)
    }
  }

  one_standing(course, student.answers, today, question)
}

// Rule 5. The student may answer other questions meanwhile, and this one's answer may change.
pub proof fn neglected_question_fades(
  course: Course,
  student: Student,
  question: Question,
  today: Date,
  later: Date,
  was: Standing,
  now: Standing,
) {
  require reports(course, student, today, question, was),
    reports(course, student, later, question, now)
  require today <= later
  require not student.answers.any(
    given => given.question == question.id and today < given.on <= later
  )

  spec days = later.day_number() - today.day_number()
  spec faded = max(was.level - days / course.ladder.fade_days, 0)

  claim now.level <= was.level
  claim if was.due is not none { now.due is not none and now.level <= faded }
  claim if course.ladder.interval_days.get(was.level) is some(interval) and days >= interval {
    now.due is not none
  }

  reported_standing_follows(course, student, today, question, was)
  reported_standing_follows(course, student, later, question, now)
  unanswered_since(question, student.answers, today, later)
  days_are_in_order(today, later)
  nothing_later_is_marked(question, student.answers, today)
  fades_in_time(
    course.ladder,
    standings.recall_of(course.ladder, question, student.answers, today),
    today.day_number(),
    later.day_number(),
  )
}

// Rule 6. The two students may have answered anything, or nothing, before the change. That only
// decides whether a question that's yet to be answered again is called changed or never answered.
pub proof fn answers_before_a_change_count_for_nothing(
  course: Course,
  one: Student,
  other: Student,
  question: Question,
  change: Change,
  today: Date,
  ones: Standing,
  others: Standing,
) {
  require reports(course, one, today, question, ones),
    reports(course, other, today, question, others)
  require question.changes.has(change), change.on <= today
  require answers_since(one.answers, question, change.on)
    == answers_since(other.answers, question, change.on)

  claim ones.level == others.level
  claim ones.due == others.due
    or ones.due is some(:answer_changed | :never_answered)
      and others.due is some(:answer_changed | :never_answered)

  reported_standing_follows(course, one, today, question, ones)
  reported_standing_follows(course, other, today, question, others)
  marked_since(question, one.answers, change, today)
  marked_since(question, other.answers, change, today)
}

spec fn answers_since(answers: [Answer], question: Question, day: Date) -> [Answer] {
  answers.filter(given => given.question == question.id and given.on >= day)
}
