// Lemmas that lead from a report down to the ladder.
part of rules

proof fn reported_standing_follows(
  course: Course,
  student: Student,
  day: Date,
  question: Question,
  standing: Standing,
) {
  require reports(course, student, day, question, standing)
  claim standing.follows_from(course.ladder, question, student.answers, day)

  all = standings.replay(course.ladder, course.questions, student.answers, day)
  in_use = course.questions.filter(each => each.is_in_use(day))
  prove all.has(standing)
  at = all.find(standing) else return
  prove course.questions.has(in_use[at]) and in_use[at].id == question.id
  prove in_use[at] == question
}

proof fn days_are_in_order(one: Date, other: Date) {
  claim (one <= other) == (one.day_number() <= other.day_number())
  claim (one < other) == (one.day_number() < other.day_number())

  time.epoch_day_is_monotonic(one, other)
  time.epoch_day_is_monotonic(other, one)
}

proof fn unanswered_since(question: Question, answers: [Answer], today: Date, later: Date) {
  require today <= later
  require not answers.any(given => given.question == question.id and today < given.on <= later)
  claim if question.changes_between(today, later) {
    question.marked(answers, later).size == 0
  } else {
    question.marked(answers, later) == question.marked(answers, today)
  }

  if question.changes_between(today, later) {
    filter_none(answers, given => question.counts(given, later))
  } else {
    filter_same(
      answers,
      given => question.counts(given, later),
      given => question.counts(given, today),
    )
  }
}

proof fn fades_in_time(ladder: Ladder, recall: Recall, today: DayNumber, later: DayNumber) {
  require ladder.holds(recall), today <= later
  claim ladder.level(recall, later) <= ladder.level(recall, today)
  claim if ladder.days_overdue(recall, today) is not none {
    ladder.level(recall, later)
      <= max(ladder.level(recall, today) - (later - today) / ladder.fade_days, 0)
  }
}

proof fn marked_since(question: Question, answers: [Answer], change: Change, today: Date) {
  require question.changes.has(change), change.on <= today

  spec since = answers_since(answers, question, change.on)
  claim question.marked(since, today) == question.marked(answers, today)

  filter_twice(
    answers,
    given => given.question == question.id and given.on >= change.on,
    given => question.counts(given, today),
  )
}

proof fn filter_twice(answers: [Answer], wide: fn(Answer) -> Bool, narrow: fn(Answer) -> Bool) {
  require every given in answers { wide(given) or not narrow(given) }
  claim answers.filter(wide).filter(narrow) == answers.filter(narrow)

  if answers.size > 0 { filter_twice(answers[..answers.size - 1], wide, narrow) }
}

proof fn nothing_later_is_marked(question: Question, answers: [Answer], today: Date) {
  claim every attempt in question.marked(answers, today) { attempt.day <= today.day_number() }

  prove every given in answers {
    (given.on <= today) == (given.on.day_number() <= today.day_number())
  } by {
    days_are_in_order(given.on, today)
  }
}

proof fn listed_once(bank: [Question], question: Question, today: Date) {
  require every j in 0..bank.size {
    every i in 0..j { bank[i].id != bank[j].id }
  }

  require bank.has(question)
  claim bank.filter(each => each.is_in_use(today)).count(each => each.id == question.id)
    == if question.is_in_use(today) { 1 } else { 0 }

  rest = bank[..bank.size - 1]
  if rest.has(question) { listed_once(rest, question, today) }
}

proof fn one_standing(course: Course, answers: [Answer], today: Date, question: Question) {
  require course.questions.has(question)

  spec all = standings.replay(course.ladder, course.questions, answers, today)
  claim all.count(each => each.question == question.id)
    == if question.is_in_use(today) { 1 } else { 0 }

  in_use = course.questions.filter(each => each.is_in_use(today))
  listed_once(course.questions, question, today)
  prove all.count(each => each.question == question.id)
    == in_use.count(each => each.id == question.id)
}
