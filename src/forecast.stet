// When the required topics would be current, for a student who answers every plan right.
import time { Date }
import ./course { Course }
import ./ladder { Attempt, Ladder, Recall }
import ./plans { PerDay }
import ./questions { Answer, Question }
import ./standings { Standing }
import ./topics

pub const horizon_days = 365

// All that a question's answers have left behind. Carrying this from one day to the next saves
// replaying the whole history for each.
data Card { question: Question, recall: Recall, was_answered: Bool }

pub fn first_current_day(course: Course, answers: [Answer], today: Date, per_day: PerDay) -> Date? {
  var cards = deal(course, answers, today)
  var done = plans.done(course, answers, today)
  var day = today
  for _ in 0..horizon_days + 1 {
    invariant are_on(course.ladder, cards)

    planned = plans.to_study(course, standings_of(course.ladder, cards, day), per_day, done)
    answer_right(course.ladder, edit cards, planned, day)

    evening = standings_of(course.ladder, cards, day)
    if topics.are_current(course.booking.topics, evening, course.ladder.top(), course.mastery) {
      return day
    }

    day = try day.plus_days(1)
    done = 0
    begin_day(edit cards, day)
  }

  none
}

spec fn are_on(ladder: Ladder, cards: [Card]) -> Bool {
  every card in cards { ladder.holds(card.recall) }
}

// One card for each question in use.
fn deal(course: Course, answers: [Answer], today: Date) -> List<Card> {
  claim are_on(course.ladder, result)

  by_question = answers.group_by(given => given.question)
  course.questions.filter(question => question.is_in_use(today)).map(question => {
    card_for(course.ladder, question, by_question.get(question.id) else [], today)
  })
}

fn card_for(ladder: Ladder, question: Question, own: [Answer], today: Date) -> Card {
  Card {
    question,
    recall: ladder.replay(question.attempts(own, today)),
    was_answered: own.any(given => given.on <= today),
  }
}

fn standings_of(ladder: Ladder, cards: [Card], day: Date) -> List<Standing> {
  proved require are_on(ladder, cards)

  cards.map(
    card => standings.from_recall(ladder, card.question, card.recall, card.was_answered, day)
  )
}

fn answer_right(ladder: Ladder, edit cards: List<Card>, planned: [Standing], day: Date) {
  proved require are_on(ladder, cards)
  claim are_on(ladder, cards)

  ids = Set.of(planned.map(each => each.question))
  for edit card in cards {
    if ids.has(card.question.id) {
      card.recall = ladder.after(card.recall, Attempt { day: day.day_number(), is_right: true })
      card.was_answered = true
    }
  }
}

// The day's retirements and changes take effect.
fn begin_day(edit cards: List<Card>, day: Date) {
  cards.retain(card => card.question.is_in_use(day))
  for edit card in cards {
    if card.question.changes.any(change => change.on == day) { card.recall = :unanswered }
  }
}
