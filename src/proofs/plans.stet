// Lemmas that lead from a plan down to the standings and the forecast.
part of rules

proof fn in_use_are_distinct(course: Course, today: Date) {
  claim course.questions.filter(each => each.is_in_use(today)).all_distinct(each => each.id)
}

proof fn standings_are_distinct(course: Course, answers: [Answer], today: Date) {
  claim standings.replay(course.ladder, course.questions, answers, today)
    .all_distinct(each => each.question)
}

proof fn answer_settles_one_standing(
  course: Course,
  answers: [Answer],
  after: [Answer],
  given: Answer,
  at: Int,
) {
  spec in_use = course.questions.filter(each => each.is_in_use(given.on))

  require after == answers + [given], 0 <= at < in_use.size, in_use[at].id == given.question

  spec all = standings.replay(course.ladder, course.questions, answers, given.on)
  spec next = standings.replay(course.ladder, course.questions, after, given.on)
  claim every i in 0..in_use.size { i == at or next[i] == all[i] }
  claim next[at].due is none

  in_use_are_distinct(course, given.on)
  standings.one_more_answer(course.ladder, in_use[at], answers, given)
  prove every i, question in in_use {
    i == at
      or after.filter(each => each.question == question.id)
        == answers.filter(each => each.question == question.id)
  }
}

proof fn due_since_morning(ladder: Ladder, question: Question, answers: [Answer], today: Date) {
  spec recall = standings.recall_of(ladder, question, answers, today)

  require ladder.days_overdue(recall, today.day_number()) is not none

  claim not answers.any(given => given.question == question.id and given.on == today)
  claim standings.recall_of(ladder, question, answers.filter(given => given.on < today), today)
    == recall

  if answers.first_where(given => given.question == question.id and given.on == today)
      is some(latest) {
    // An answer from today would be one of its attempts, and would have left it resting.
    prove question.marked(answers, today).has(question.mark(latest))
    answered_today_is_not_due(ladder, question.marked(answers, today), today.day_number())
  }

  filter_twice(answers, given => given.on < today, given => question.counts(given, today))
}

proof fn answer_adds_one_to_done(course: Course, answers: [Answer], given: Answer, at: Int) {
  spec today = given.on
  spec in_use = course.questions.filter(each => each.is_in_use(today))

  require 0 <= at < in_use.size, in_use[at].id == given.question

  spec recall = standings.recall_of(course.ladder, in_use[at], answers, today)

  require course.ladder.days_overdue(recall, today.day_number()) is not none

  claim in_use.count(each => plans.is_done(course.ladder, each, answers + [given], today))
    == in_use.count(each => plans.is_done(course.ladder, each, answers, today)) + 1

  in_use_are_distinct(course, today)
  due_since_morning(course.ladder, in_use[at], answers, today)
  count_differs_at(
    in_use,
    at,
    each => plans.is_done(course.ladder, each, answers + [given], today),
    each => plans.is_done(course.ladder, each, answers, today),
  )
}

proof fn report_bears_out(
  course: Course,
  student: Student,
  evening: Evening,
  report: Report,
  are_current: Bool,
) {
  require student.answers == evening.answers, evening.bears_out(course, are_current)
  require assess(course, student, evening.on) returns _
  require assess(course, student, evening.on) returns latest and latest == report
  claim are_current == every name in course.booking.topics {
    report.topics.any(topic => topic.name == name and topic.is_current)
  }
}
