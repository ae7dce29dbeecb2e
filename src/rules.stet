// The rules of NOTES.md that are proved of what `assess` and `plan` return. Nothing here is run.
// `assess` itself claims rule 8 and the topics of rule 2, and Course claims rule 9.
part proofs/rules, proofs/plans

import time { Date }
import ./course { Course, Requirements }
import ./days_off
import ./diary { Evening }
import ./ladder {
  Ladder, answered_today_is_not_due, early_right_answer_changes_nothing,
  latest_answer_is_replayed_last, leading_up_to, neglect_never_helps,
}
import ./mocks { Mock }
import ./order
import ./plans { PerDay }
import ./questions { Answer, Change, Question }
import ../readiness { Plan, Report, Student, assess, plan }
import ./standings { Standing }
import ./topics

// The student's report on that day gives the question this standing.
spec fn reports(
  course: Course,
  student: Student,
  day: Date,
  question: Question,
  standing: Standing,
) -> Bool {
  assess(course, student, day) returns _  // Unlike the next line, this also rules out a panic.
    and assess(course, student, day) returns report
    and report.standings.has(standing)
    and course.questions.has(question)
    and standing.question == question.id
}

// Rules 1 and 5. `was` is where the question stood just before its latest answer, and `now` is
// where it stands on that day or any later one.
pub proof fn latest_answer_moves_the_question(
  course: Course,
  student: Student,
  before: Student,
  at: Int,
  question: Question,
  today: Date,
  was: Standing,
  now: Standing,
) {
  require 0 <= at < student.answers.size, before.answers == student.answers.without(at)

  spec latest = student.answers[at]

  require question.counts(latest, today)
  require every i, given in student.answers {
    if given.question == question.id and given.on <= today {
      given.on < latest.on or given.on == latest.on and i <= at
    }
  }

  require reports(course, before, latest.on, question, was),
    reports(course, student, today, question, now)

  spec is_early = was.due is none
  spec is_right = question.accepts(latest.choice, latest.on)
  spec level = if is_right { min(was.level + 1, course.ladder.top()) } else { 0 }
  spec days = today.day_number() - latest.on.day_number()
  spec overdue = days - course.ladder.interval_days[level]

  claim if is_early { now.level <= was.level }

  // Any but an early right one climbs or drops, and the question then rests, falls due and fades.
  claim if not (is_early and is_right) {
    now.level == course.ladder.faded(level, days)
      and if overdue < 0 {
        now.due is none
      } else {
        now.due is some(:overdue(count)) and count == overdue
      }
  }

  reported_standing_follows(course, before, latest.on, question, was)
  reported_standing_follows(course, student, today, question, now)
  latest_is_the_last_step(course.ladder, question, student.answers, at, today)
}

// Rule 1 again: an early right answer doesn't pay off later either, whatever follows it. `so_far`
// lacks it and what came after it, and `without` lacks just that answer.
pub proof fn early_right_answer_never_helps(
  course: Course,
  student: Student,
  so_far: Student,
  without: Student,
  at: Int,
  question: Question,
  today: Date,
  was: Standing,
  now: Standing,
  otherwise: Standing,
) {
  require 0 <= at < student.answers.size, without.answers == student.answers.without(at)

  spec extra = student.answers[at]

  require extra.question == question.id, question.accepts(extra.choice, extra.on)
  require so_far.answers == given_before(student.answers, at)
  require reports(course, so_far, extra.on, question, was), was.due is none
  require reports(course, student, today, question, now),
    reports(course, without, today, question, otherwise)

  claim now == otherwise

  reported_standing_follows(course, so_far, extra.on, question, was)
  reported_standing_follows(course, student, today, question, now)
  reported_standing_follows(course, without, today, question, otherwise)
  early_right_is_no_step(course.ladder, question, student.answers, at, today)
}

// The answers that were given before the one at this index.
spec fn given_before(answers: [Answer], at: Int) -> [Answer] {
  require 0 <= at < answers.size

  answers[..at].filter(given => given.on <= answers[at].on)
    + answers[at + 1..].filter(given => given.on < answers[at].on)
}

// Rule 3. The other lemmas speak of a question's standing, and this one says that it has just one,
// which decides whether it's on the review list.
pub proof fn each_question_has_one_level(
  course: Course,
  student: Student,
  today: Date,
  question: Question,
) {
  require course.questions.has(question)

  claim if assess(course, student, today) returns report {
    report.standings.count(each => each.question == question.id)
      == if question.is_in_use(today) { 1 } else { 0 }
  }

  claim if assess(course, student, today) returns report {
    every each in report.standings {
      each.level <= course.ladder.top() and report.review.has(each) == (each.due is not none)
    }
  }

  one_standing(course, student.answers, today, question)
}

// Rule 4. Deleting the retired questions, and the answers to them, changes nothing in the report.
pub proof fn retired_questions_count_for_nothing(
  course: Course,
  student: Student,
  pruned_course: Course,
  pruned_student: Student,
  today: Date,
) {
  require pruned_course.questions == course.questions.filter(each => each.is_in_use(today))
  require pruned_course.ladder == course.ladder, pruned_course.mastery == course.mastery
  require pruned_course.booking == course.booking, pruned_student.mocks == student.mocks
  require pruned_student.answers
    == student.answers.filter(given => course.has_in_use(given.question, today))

  claim if assess(course, student, today) returns report
      and assess(pruned_course, pruned_student, today) returns pruned_report {
    report == pruned_report
  }

  same_standings_when_pruned(course, student.answers, pruned_course, pruned_student.answers, today)
  same_later_answers_when_pruned(course, student.answers, pruned_course, today)
}

// Rule 5. The student may answer other questions meanwhile, and this one's answer may change.
pub proof fn neglected_question_fades(
  course: Course,
  student: Student,
  question: Question,
  today: Date,
  later: Date,
  was: Standing,
  now: Standing,
) {
  require reports(course, student, today, question, was),
    reports(course, student, later, question, now)
  require today <= later
  require not student.answers.any(
    given => given.question == question.id and today < given.on <= later
  )

  spec days = later.day_number() - today.day_number()
  spec faded = max(was.level - days / course.ladder.fade_days, 0)

  claim now.level <= was.level
  claim if was.due is not none { now.due is not none and now.level <= faded }
  claim if course.ladder.interval_days.get(was.level) is some(interval) and days >= interval {
    now.due is not none
  }

  reported_standing_follows(course, student, today, question, was)
  reported_standing_follows(course, student, later, question, now)
  unanswered_since(question, student.answers, today, later)
  marked_in_order(question, student.answers, today, today)
  neglect_never_helps(
    course.ladder,
    standings.recall_of(course.ladder, question, student.answers, today),
    today.day_number(),
    later.day_number(),
  )
}

// Rule 6. The two students may have answered anything, or nothing, before the change. That only
// decides whether a question that's yet to be answered again is called changed or never answered.
pub proof fn answers_before_a_change_count_for_nothing(
  course: Course,
  one: Student,
  other: Student,
  question: Question,
  change: Change,
  today: Date,
  ones: Standing,
  others: Standing,
) {
  require reports(course, one, today, question, ones),
    reports(course, other, today, question, others)
  require question.changes.has(change), change.on <= today
  require answers_since(one.answers, question, change.on)
    == answers_since(other.answers, question, change.on)

  claim if answers_since(one.answers, question, change.on).all(given => given.on > today) {
    ones.level == 0 and ones.due is not none
  }

  claim ones.level == others.level
  claim ones.due == others.due
    or ones.due is some(:answer_changed | :never_answered)
      and others.due is some(:answer_changed | :never_answered)

  reported_standing_follows(course, one, today, question, ones)
  reported_standing_follows(course, other, today, question, others)
  marked_since(question, one.answers, change, today)
  marked_since(question, other.answers, change, today)

  // With no answer since the change, there's nothing to replay.
  since = answers_since(one.answers, question, change.on)
  prove if since.all(given => given.on > today) { question.marked(since, today).size == 0 }
}

spec fn answers_since(answers: [Answer], question: Question, day: Date) -> [Answer] {
  answers.filter(given => given.question == question.id and given.on >= day)
}

// A day counts toward the run if a mock was passed on it, and none was failed on it or since.
spec fn is_in_run(day: Date, booking: Requirements, listed: [Mock], today: Date) -> Bool {
  day <= today
    and listed.any(mock => mock.on == day and mock.passes(booking.mock_pass_percent))
    and not listed.any(
      mock => day <= mock.on <= today and not mock.passes(booking.mock_pass_percent)
    )
    and not (booking.mock_valid_days is some(days) and today.day_number() > day.day_number() + days)
}

spec fn days_in_run(booking: Requirements, listed: [Mock], today: Date) -> [Date] {
  claim result.all_distinct(day => day)
  claim every day: Date { result.has(day) == is_in_run(day, booking, listed, today) }

  different_days(listed).filter(day => is_in_run(day, booking, listed, today))
}

// Rule 2. The run is made of different days, with none too old and no failure since.
pub proof fn booking_takes_passes_on_different_days(course: Course, student: Student, today: Date) {
  spec days = days_in_run(course.booking, student.mocks, today)

  claim if assess(course, student, today) returns report { report.mock_run == days.size }
  claim if assess(course, student, today) returns report and report.may_book {
    days.size >= course.booking.mock_run
  }

  run_has_the_days_that_count(course.booking, student.mocks, today)
}

// Rule 7. The two students have the same mocks, in any order and any number of times each.
pub proof fn listing_of_mocks_changes_no_verdict(
  course: Course,
  one: Student,
  other: Student,
  today: Date,
) {
  require one.answers == other.answers
  require one.mocks.all(mock => other.mocks.has(mock)), other.mocks.all(mock => one.mocks.has(mock))

  claim if assess(course, one, today) returns ones and assess(course, other, today) returns others {
    ones.mock_run == others.mock_run and ones.may_book == others.may_book
  }

  // Each report's run is its number of days, and both lists have the same days.
  booking_takes_passes_on_different_days(course, one, today)
  booking_takes_passes_on_different_days(course, other, today)
  same_mocks_same_days(course.booking, one.mocks, other.mocks, today)
}

// The list of optional topics only decides whether a course is accepted.
pub proof fn optional_topics_change_no_report(
  course: Course,
  unlisted: Course,
  student: Student,
  today: Date,
) {
  require unlisted.booking == Requirements { ..course.booking, optional_topics: none }
  require unlisted.ladder == course.ladder, unlisted.mastery == course.mastery
  require unlisted.questions == course.questions

  claim if assess(course, student, today) returns report
      and assess(unlisted, student, today) returns other {
    report == other
  }
}

// Rule 10. Asking again later in the day hands out no more than what's left of its number.
pub proof fn plan_is_part_of_the_review_list(
  course: Course,
  student: Student,
  today: Date,
  per_day: PerDay,
) {
  claim if plan(course, student, today, per_day) returns planned
      and assess(course, student, today) returns report {
    left = if planned.is_day_off { 0 } else { max(per_day - planned.done, 0) }
    planned.to_study.size == min(left, report.review.size)
      and planned.to_study.size <= per_day
      and planned.to_study.size + planned.more_due == report.review.size
      and planned.to_study.all_distinct(each => each.question)
      and planned.to_study.all(each => report.review.has(each) and each.due is not none)
  }

  standings_are_distinct(course, student.answers, today)
  if assess(course, student, today) returns report {
    due = report.standings.filter(each => each.due is not none)
    prove every each in due { report.review.has(each) }
  }
}

// Rule 10 on a day off. No other day is taken for a day off, so none loses its plan.
pub proof fn day_off_has_no_questions(
  course: Course,
  student: Student,
  today: Date,
  per_day: PerDay,
) {
  spec is_off = student.rest_days.has(days_off.weekday_of(today))
    or student.away.any(period => period.from <= today <= period.to)

  claim if plan(course, student, today, per_day) returns planned { planned.is_day_off == is_off }
  claim if is_off and plan(course, student, today, per_day) returns planned {
    planned.to_study.is_empty()
  }
}

// Rule 11. The answer may have any choice.
pub proof fn answering_the_first_leaves_the_rest(
  course: Course,
  student: Student,
  after: Student,
  given: Answer,
  per_day: PerDay,
  whole: Plan,
  rest: Plan,
) {
  require plan(course, student, given.on, per_day) returns one and one == whole
  require plan(course, after, given.on, per_day) returns other and other == rest
  require whole.to_study.size > 0, given.question == whole.to_study[0].question
  require after.answers == student.answers + [given]
  require after.rest_days == student.rest_days, after.away == student.away

  claim rest.to_study == whole.to_study[1..]
  claim rest.done == whole.done + 1 and rest.more_due == whole.more_due

  all = standings.replay(course.ladder, course.questions, student.answers, given.on)
  next = standings.replay(course.ladder, course.questions, after.answers, given.on)
  at = order.positions(course, all)[0]
  answer_settles_one_standing(course, student.answers, after.answers, given, at)
  answer_adds_one_to_done(course, student.answers, given, at)
  order.the_rest_keep_their_order(course, all, next, at)
}

// Rule 12. There's an evening for each day from `today` on, and `files[i]` is the student's file
// before the plan of that day, always with the same days off. `report` is of the last evening,
// which may be any up to the forecast day, or up to the 365th after today if no day was found.
pub proof fn following_the_plans_meets_the_forecast(
  course: Course,
  files: [Student],
  evenings: List<Evening>,
  today: Date,
  per_day: PerDay,
  first: Plan,
  report: Report,
) {
  require evenings.size > 0, files.size == evenings.size + 1
  require plan(course, files[0], today, per_day) returns _
  require plan(course, files[0], today, per_day) returns shown and shown == first
  require every i, evening in evenings {
    evening.on.day_number() == today.day_number() + i
      and evening.answers == files[i + 1].answers
      and files[i].rest_days == files[0].rest_days
      and files[i].away == files[0].away
      and plan(course, files[i], evening.on, per_day) returns _
      and plan(course, files[i], evening.on, per_day) returns planned
      and evening.carries_out(course, files[i].answers, planned.to_study)
  }

  spec day = evenings[evenings.size - 1].on

  require assess(course, files[evenings.size], day) returns _
  require assess(course, files[evenings.size], day) returns latest and latest == report
  require if first.forecast is some(found) { day <= found.on } else { evenings.size <= 366 }

  claim (first.forecast?.on == day) == every name in course.booking.topics {
    report.topics.any(topic => topic.name == name and topic.is_current)
  }

  off = files[0].days_off()
  prove every i, evening in evenings {
    evening.follows_plan(course, files[i].answers, per_day, off)
  }

  prove diary.follows_plans(course, files[0].answers, today, per_day, off, evenings)
  prove evenings[evenings.size - 1].bears_out(course, first.forecast?.on == day)
  report_bears_out(
    course,
    files[evenings.size],
    evenings[evenings.size - 1],
    report,
    first.forecast?.on == day,
  )
}

// The forecast is within 365 days, and its missing passes go by the mocks sat so far.
pub proof fn forecast_counts_the_passes_left(
  course: Course,
  student: Student,
  today: Date,
  per_day: PerDay,
) {
  spec sat = student.mocks.filter(mock => mock.on <= today)

  claim if plan(course, student, today, per_day) returns planned
      and planned.forecast is some(found) {
    0 <= found.on.day_number() - today.day_number() <= 365
      and found.passes_missing
        == max(course.booking.mock_run - days_in_run(course.booking, sat, found.on).size, 0)
  }

  if plan(course, student, today, per_day) returns planned and planned.forecast is some(found) {
    run_has_the_days_that_count(course.booking, sat, found.on)
  }
}

// Rule 13. The two students may list any days off, or none.
pub proof fn days_off_change_no_report(course: Course, one: Student, other: Student, today: Date) {
  require one.answers == other.answers, one.mocks == other.mocks

  claim if assess(course, one, today) returns ones and assess(course, other, today) returns others {
    ones == others
  }
}
