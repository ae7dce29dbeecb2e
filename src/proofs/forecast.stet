// Lemmas that keep the cards in step with a replay of all the student's answers.
part of forecast

spec fn are_on(ladder: Ladder, cards: [Card]) -> Bool {
  every card in cards { ladder.holds(card.recall) }
}

spec fn all_track(course: Course, cards: [Card], answers: [Answer], day: Date) -> Bool {
  opaque
  cards.map(card => card.question) == course.questions.filter(each => each.is_in_use(day))
    and every card in cards { card.tracks(course.ladder, answers, day) }
}

spec fn is_before_plan(
  course: Course,
  cards: [Card],
  done: Int,
  answers: [Answer],
  day: Date,
) -> Bool {
  opaque
  in_use = course.questions.filter(each => each.is_in_use(day))
  all_track(course, cards, answers, day)
    and done == in_use.count(each => plans.is_done(course.ladder, each, answers, day))
}

spec fn is_after_plan(course: Course, cards: [Card], evening: Evening) -> Bool {
  opaque
  all_track(course, cards, evening.answers, evening.on)
    and evening.answers.all(given => given.on <= evening.on)
}

spec fn after_plan(card: Card, ladder: Ladder, planned: [Standing], day: Date) -> Card {
  if not ladder.holds(card.recall) or not planned.any(each => each.question == card.question.id) {
    return card
  }

  recall = ladder.after(card.recall, Attempt { day: day.day_number(), is_right: true })
  Card { ..card, recall, was_answered: true }
}

spec fn after_changes(card: Card, day: Date) -> Card {
  if card.question.changes.any(change => change.on == day) {
    Card { ..card, recall: :unanswered }
  } else {
    card
  }
}

proof fn cards_give_the_standings(
  course: Course,
  cards: [Card],
  answers: [Answer],
  day: Date,
  shown: [Standing],
) {
  require are_on(course.ladder, cards),
    all_track(course, cards, answers, day),
    shown.size == cards.size
  require every i, card in cards { shown[i].shows(course.ladder, card, day) }

  claim if standings.replay(course.ladder, course.questions, answers, day) returns all {
    all == shown
  }
}

// A second right answer on one day is early, so only the first is a step.
proof fn right_answers_are_one_step(
  ladder: Ladder,
  question: Question,
  so_far: [Answer],
  added: [Answer],
  day: Date,
) {
  require added.all(given => given.on == day)
  require added.all(given => given.question != question.id or question.accepts(given.choice, day))

  spec before = standings.recall_of(ladder, question, so_far, day)
  claim standings.recall_of(ladder, question, so_far + added, day)
    == if added.any(given => given.question == question.id) {
      ladder.after(before, Attempt { day: day.day_number(), is_right: true })
    } else {
      before
    }

  if added.last() is some(last) {
    rest = added[..added.size - 1]
    right_answers_are_one_step(ladder, question, so_far, rest, day)
    standings.one_more_answer(ladder, question, so_far + rest, last)
  }
}

proof fn later_answers_are_not_marked(question: Question, answers: [Answer], day: Date) {
  claim question.marked(answers.filter(given => given.on <= day), day)
    == question.marked(answers, day)
}

proof fn card_tracks_the_plan(
  course: Course,
  card: Card,
  before: [Answer],
  planned: [Standing],
  evening: Evening,
) {
  require course.questions.has(card.question), card.tracks(course.ladder, before, evening.on)
  require evening.carries_out(course, before, planned)

  claim after_plan(card, course.ladder, planned, evening.on)
    .tracks(course.ladder, evening.answers, evening.on)

  so_far = before.filter(given => given.on <= evening.on)
  added = evening.answers[so_far.size..]
  prove evening.answers == so_far + added
  later_answers_are_not_marked(card.question, before, evening.on)
  right_answers_are_one_step(course.ladder, card.question, so_far, added, evening.on)
}

proof fn cards_track_the_plan(
  course: Course,
  cards: [Card],
  studied: [Card],
  before: [Answer],
  planned: [Standing],
  evening: Evening,
) {
  require all_track(course, cards, before, evening.on), evening.carries_out(course, before, planned)
  require studied == cards.map(card => after_plan(card, course.ladder, planned, evening.on))

  claim is_after_plan(course, studied, evening)

  prove every i, card in studied { card.tracks(course.ladder, evening.answers, evening.on) } by {
    card_tracks_the_plan(course, cards[i], before, planned, evening)
  }
}

proof fn card_tracks_the_night(ladder: Ladder, card: Card, evening: Evening, day: Date) {
  require card.tracks(ladder, evening.answers, evening.on),
    day.day_number() == evening.on.day_number() + 1
  require evening.answers.all(given => given.on <= evening.on)

  claim after_changes(card, day).tracks(ladder, evening.answers, day)

  question = card.question
  prove evening.on < day
  prove every change in question.changes { (change.on <= evening.on) == (change.on < day) }
  if not question.changes.any(change => change.on == day) {
    filter_same(
      evening.answers,
      given => question.counts(given, day),
      given => question.counts(given, evening.on),
    )
  }
}

proof fn retired_stay_retired(bank: [Question], earlier: Date, day: Date) {
  require earlier <= day
  claim bank.filter(each => each.is_in_use(earlier)).filter(each => each.is_in_use(day))
    == bank.filter(each => each.is_in_use(day))
}

proof fn cards_retire_with_their_questions(cards: [Card], day: Date) {
  claim cards.filter(card => card.question.is_in_use(day)).map(card => card.question)
    == cards.map(card => card.question).filter(each => each.is_in_use(day))
}

proof fn cards_track_the_night(
  course: Course,
  cards: [Card],
  next: [Card],
  evening: Evening,
  day: Date,
) {
  spec kept = cards.filter(card => card.question.is_in_use(day))

  require is_after_plan(course, cards, evening), day.day_number() == evening.on.day_number() + 1
  require next == kept.map(card => after_changes(card, day))

  claim is_before_plan(course, next, 0, evening.answers, day)

  retired_stay_retired(course.questions, evening.on, day)
  cards_retire_with_their_questions(cards, day)
  prove next.map(card => card.question) == kept.map(card => card.question)
  prove every i, card in next { card.tracks(course.ladder, evening.answers, day) } by {
    card_tracks_the_night(course.ladder, kept[i], evening, day)
  }
}
