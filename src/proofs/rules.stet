// Lemmas that lead from a report down to the ladder.
part of rules

proof fn reported_standing_follows(
  course: Course,
  student: Student,
  day: Date,
  question: Question,
  standing: Standing,
) {
  require reports(course, student, day, question, standing)
  claim standing.follows_from(course.ladder, question, student.answers, day)

  all = standings.replay(course.ladder, course.questions, student.answers, day)
  in_use = course.questions.filter(each => each.is_in_use(day))
  at = all.find(standing) else return
  prove in_use[at] == question  // No two questions of a course share an id.
}

proof fn days_are_in_order(one: Date, other: Date) {
  claim (one <= other) == (one.day_number() <= other.day_number())
  claim (one < other) == (one.day_number() < other.day_number())
}

proof fn unanswered_since(question: Question, answers: [Answer], today: Date, later: Date) {
  require today <= later
  require not answers.any(given => given.question == question.id and today < given.on <= later)
  claim if question.changes_between(today, later) {
    question.marked(answers, later).size == 0
  } else {
    question.marked(answers, later) == question.marked(answers, today)
  }

  if not question.changes_between(today, later) {
    filter_same(
      answers,
      given => question.counts(given, later),
      given => question.counts(given, today),
    )
  }
}

proof fn marked_since(question: Question, answers: [Answer], change: Change, today: Date) {
  require question.changes.has(change), change.on <= today

  spec since = answers_since(answers, question, change.on)
  claim question.marked(since, today) == question.marked(answers, today)

  filter_twice(
    answers,
    given => given.question == question.id and given.on >= change.on,
    given => question.counts(given, today),
  )
}

proof fn filter_twice(answers: [Answer], wide: fn(Answer) -> Bool, narrow: fn(Answer) -> Bool) {
  require every given in answers { wide(given) or not narrow(given) }
  claim answers.filter(wide).filter(narrow) == answers.filter(narrow)

  if answers.size > 0 { filter_twice(answers[..answers.size - 1], wide, narrow) }
}

proof fn listed_once(bank: [Question], question: Question, today: Date) {
  require every j in 0..bank.size {
    every i in 0..j { bank[i].id != bank[j].id }
  }

  require bank.has(question)
  claim bank.filter(each => each.is_in_use(today)).count(each => each.id == question.id)
    == if question.is_in_use(today) { 1 } else { 0 }

  rest = bank[..bank.size - 1]
  if rest.has(question) { listed_once(rest, question, today) }
}

proof fn one_standing(course: Course, answers: [Answer], today: Date, question: Question) {
  require course.questions.has(question)

  spec all = standings.replay(course.ladder, course.questions, answers, today)
  claim all.count(each => each.question == question.id)
    == if question.is_in_use(today) { 1 } else { 0 }

  listed_once(course.questions, question, today)
}

proof fn marked_around(question: Question, answers: [Answer], at: Int, today: Date) {
  require 0 <= at < answers.size

  spec above = question.marked(answers[..at], today)
  spec below = question.marked(answers[at + 1..], today)
  claim question.marked(answers.without(at), today) == above + below
  claim question.marked(answers, today)
    == if question.counts(answers[at], today) {
      above + [question.mark(answers[at])] + below
    } else {
      above + below
    }
}

proof fn marked_join(question: Question, above: [Answer], below: [Answer], today: Date) {
  claim question.marked(above + below, today)
    == question.marked(above, today) + question.marked(below, today)
}

proof fn marked_in_order(question: Question, answers: [Answer], day: Date, today: Date) {
  spec attempts = question.marked(answers, today)
  claim if answers.all(given => given.on <= day or not question.counts(given, today)) {
    attempts.all(each => each.day <= day.day_number())
  }

  claim if answers.all(given => given.on < day or not question.counts(given, today)) {
    attempts.all(each => each.day < day.day_number())
  }
}

proof fn latest_is_the_last_step(
  ladder: Ladder,
  question: Question,
  answers: [Answer],
  at: Int,
  today: Date,
) {
  require 0 <= at < answers.size

  spec latest = answers[at]

  require question.counts(latest, today)
  require every i, given in answers {
    if given.question == question.id and given.on <= today {
      given.on < latest.on or given.on == latest.on and i <= at
    }
  }

  claim standings.recall_of(ladder, question, answers, today) == ladder.after(
    standings.recall_of(ladder, question, answers.without(at), latest.on),
    question.mark(latest),
  )

  marked_around(question, answers, at, today)
  unanswered_since(question, answers.without(at), latest.on, today)
  marked_in_order(question, answers[..at], latest.on, today)
  marked_in_order(question, answers[at + 1..], latest.on, today)
  latest_answer_is_replayed_last(
    ladder,
    question.marked(answers[..at], today),
    question.mark(latest),
    question.marked(answers[at + 1..], today),
  )
}

// With no change in between, an earlier day's attempts are among today's.
proof fn marked_until(question: Question, answers: [Answer], day: Date, today: Date) {
  require day <= today, not question.changes_between(day, today)

  spec attempts = question.marked(answers, today)
  claim question.marked(answers.filter(given => given.on <= day), day)
    == attempts.filter(each => each.day <= day.day_number())
  claim question.marked(answers.filter(given => given.on < day), day)
    == attempts.filter(each => each.day < day.day_number())

  last = answers.last() else return
  rest = answers[..answers.size - 1]
  marked_until(question, rest, day, today)
  days_are_in_order(last.on, day)
  prove answers == rest + [last]
  marked_join(question, rest, [last], today)
  marked_join(question, rest.filter(given => given.on <= day), [last], day)
  marked_join(question, rest.filter(given => given.on < day), [last], day)
}

proof fn early_right_is_no_step(
  ladder: Ladder,
  question: Question,
  answers: [Answer],
  at: Int,
  today: Date,
) {
  require 0 <= at < answers.size

  spec extra = answers[at]
  spec so_far = standings.recall_of(ladder, question, given_before(answers, at), extra.on)

  require extra.question == question.id, question.accepts(extra.choice, extra.on)
  require ladder.days_overdue(so_far, extra.on.day_number()) is none

  claim standings.recall_of(ladder, question, answers, today)
    == standings.recall_of(ladder, question, answers.without(at), today)
  claim answers.without(at).any(given => given.question == question.id and given.on <= extra.on)

  prove given_before(answers, at).any(given => question.counts(given, extra.on))
  marked_around(question, answers, at, today)
  if question.counts(extra, today) {
    above = question.marked(answers[..at], today)
    below = question.marked(answers[at + 1..], today)
    marked_until(question, answers[..at], extra.on, today)
    marked_until(question, answers[at + 1..], extra.on, today)
    marked_join(
      question,
      answers[..at].filter(given => given.on <= extra.on),
      answers[at + 1..].filter(given => given.on < extra.on),
      extra.on,
    )
    prove question.marked(given_before(answers, at), extra.on)
      == leading_up_to(above, extra.on.day_number(), below)
    early_right_answer_changes_nothing(ladder, above, question.mark(extra), below)
  }
}

proof fn same_standings_when_pruned(
  course: Course,
  answers: [Answer],
  pruned: Course,
  kept: [Answer],
  today: Date,
) {
  require pruned.questions == course.questions.filter(each => each.is_in_use(today))
  require pruned.ladder == course.ladder
  require kept == answers.filter(given => course.has_in_use(given.question, today))
  claim standings.replay(course.ladder, course.questions, answers, today)
    == standings.replay(pruned.ladder, pruned.questions, kept, today)

  prove every question in pruned.questions {
    kept.filter(given => given.question == question.id)
      == answers.filter(given => given.question == question.id)
  } by {
    filter_twice(
      answers,
      given => course.has_in_use(given.question, today),
      given => given.question == question.id,
    )
  }
}

proof fn same_later_answers_when_pruned(
  course: Course,
  answers: [Answer],
  pruned: Course,
  today: Date,
) {
  require pruned.questions == course.questions.filter(each => each.is_in_use(today))

  spec kept = answers.filter(given => course.has_in_use(given.question, today))
  claim kept.count(given => given.on > today and pruned.has_in_use(given.question, today))
    == answers.count(given => given.on > today and course.has_in_use(given.question, today))
}

spec fn different_days(listed: [Mock]) -> [Date] {
  claim result.all_distinct(day => day)
  claim every day: Date { result.has(day) == listed.any(mock => mock.on == day) }

  last = listed.last() else return []
  rest = different_days(listed[..listed.size - 1])
  if rest.has(last.on) { rest } else { rest + [last.on] }
}

proof fn run_has_the_days_that_count(booking: Requirements, listed: [Mock], today: Date) {
  spec days = days_in_run(booking, listed, today)
  spec percent = booking.mock_pass_percent
  claim mocks.current_run(listed, percent, booking.mock_valid_days, today).days.size == days.size

  if mocks.current_run(listed, percent, booking.mock_valid_days, today) returns run {
    same_days_same_size(run.days, days)
  }
}

proof fn same_mocks_same_days(booking: Requirements, one: [Mock], other: [Mock], today: Date) {
  require one.all(mock => other.has(mock)), other.all(mock => one.has(mock))
  claim days_in_run(booking, one, today).size == days_in_run(booking, other, today).size

  prove every day: Date {
    is_in_run(day, booking, one, today) == is_in_run(day, booking, other, today)
  }

  same_days_same_size(days_in_run(booking, one, today), days_in_run(booking, other, today))
}

proof fn same_days_same_size(one: [Date], other: [Date]) {
  require one.all_distinct(day => day), other.all_distinct(day => day)
  require every day: Date { one.has(day) == other.has(day) }
  claim one.size == other.size

  pigeonhole(one, day => day, other)
  pigeonhole(other, day => day, one)
}
