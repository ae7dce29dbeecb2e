// Where each question stands on a given day, and which ones to review.
part proofs/standings

import time { Date }
import ./ladder { Ladder, Level, Recall, latest_answer_is_replayed_last }
import ./questions { Answer, Label, Question }

// Why a question is on the review list.
pub type Reason = never_answered | answer_changed | overdue(days: Size)

pub data Standing { question: Label, topic: Label, level: Level, due: Reason? }

// All that a question's answers have left behind. `was_answered` counts answers from before a
// change too, which `recall` has forgotten.
internal data Card { question: Question, recall: Recall, was_answered: Bool }

pub fn replay(ladder: Ladder, bank: [Question], answers: [Answer], today: Date) -> List<Standing> {
  spec in_use = bank.filter(question => question.is_in_use(today))

  // Each question in use has one standing, on a level of the ladder. A retired one has none.
  claim result.size == in_use.size
  claim every i, question in in_use {
    result[i].question == question.id
      and result[i].topic == question.topic
      and result[i].level <= ladder.top()
  }

  claim every i, question in in_use { result[i].follows_from(ladder, question, answers, today) }

  // Only its own answers decide a standing, so those to a retired question reach none.
  claim every i, question in in_use {
    own = answers.filter(given => given.question == question.id)
    result[i].follows_from(ladder, question, own, today)
  }

  cards = deal(ladder, bank, answers, today)
  prove every card in cards {
    card.tracks(ladder, answers.filter(given => given.question == card.question.id), today)
  } by {
    own_answers_are_enough(ladder, card, answers, today)
  }

  cards.map(card => card.standing(ladder, today))
}

// One card for each question in use.
internal fn deal(ladder: Ladder, bank: [Question], answers: [Answer], today: Date) -> List<Card> {
  claim result.map(card => card.question) == bank.filter(question => question.is_in_use(today))
  claim every card in result {
    ladder.holds(card.recall) and card.tracks(ladder, answers, today)
  }

  by_question = answers.group_by(given => given.question)
  prove every question in bank {
    (by_question.get(question.id) else []) == answers.filter(given => given.question == question.id)
  }

  // Filtering the bank first would copy each question twice.
  var cards = List<Card>()
  cards.reserve(bank.size)
  for question in bank {
    if not question.is_in_use(today) { continue }
    dealt = card_for(ladder, question, by_question.get(question.id) else [], today)
    proof own_answers_are_enough(ladder, dealt, answers, today)
    cards.push(dealt)
  }

  cards
}

fn card_for(ladder: Ladder, question: Question, answers: [Answer], today: Date) -> Card {
  claim result.question == question and ladder.holds(result.recall)
  claim result.tracks(ladder, answers, today)
  claim result.standing(ladder, today).level
    <= answers.count(given => question.counts(given, today))

  // A changed question is due on level 0 until it's answered again, however well it was known.
  claim every change in question.changes {
    if change.on <= today and answers.all(given => given.on < change.on) {
      result.standing(ladder, today).level == 0 and result.standing(ladder, today).due is not none
    }
  }

  Card {
    question,
    recall: ladder.replay(question.attempts(answers, today)),
    was_answered: answers.any(given => given.question == question.id and given.on <= today),
  }
}

internal fn Card.standing(self, ladder: Ladder, today: Date) -> Standing {
  require ladder.holds(@recall)
  claim result.shows(ladder, self, today)

  due: Reason? = if @recall is :placed(_, _) {
    ladder.days_overdue(@recall, today.day_number()).map(days => Reason.overdue(days))
  } else if @was_answered {
    :answer_changed
  } else {
    :never_answered
  }

  level = ladder.level(@recall, today.day_number())
  Standing { question: @question.id, topic: @question.topic, level, due }
}

// Lists the weakest first, and on each level the most overdue.
pub fn review_list(standings: [Standing]) -> List<Standing> {
  claim is_permutation(result, standings.filter(each => each.due is not none))
  claim result.sorted((a, b) => a.is_more_urgent_than(b))
  claim keeps_ties(
    result,
    standings.filter(each => each.due is not none),
    (a, b) => a.is_more_urgent_than(b),
  )

  standings.filter(each => each.due is not none).sorted_by(each => {
    (each.level, if each.due is some(:overdue(days)) { -days } else { 0 })
  })
}

pub spec fn recall_of(
  ladder: Ladder,
  question: Question,
  answers: [Answer],
  today: Date,
) -> Recall {
  ladder.replayed(question.marked(answers, today))
}

// The card that these answers should leave.
spec fn expected_card(ladder: Ladder, question: Question, answers: [Answer], today: Date) -> Card {
  Card {
    question,
    recall: recall_of(ladder, question, answers, today),
    was_answered: answers.any(given => given.question == question.id and given.on <= today),
  }
}

internal spec fn Card.tracks(self, ladder: Ladder, answers: [Answer], today: Date) -> Bool {
  opaque
  self == expected_card(ladder, @question, answers, today)
}

pub spec fn Standing.follows_from(
  self,
  ladder: Ladder,
  question: Question,
  answers: [Answer],
  today: Date,
) -> Bool {
  @shows(ladder, expected_card(ladder, question, answers, today), today)
}

// The level and the days overdue are the ladder's, and a question that isn't on it says why.
internal spec fn Standing.shows(self, ladder: Ladder, card: Card, today: Date) -> Bool {
  require ladder.holds(card.recall)

  overdue = ladder.days_overdue(card.recall, today.day_number())
  @question == card.question.id
    and @topic == card.question.topic
    and @level == ladder.level(card.recall, today.day_number())
    and match @due {
      none => overdue is none
      some(:overdue(days)) => card.recall is :placed(_, _) and overdue == days
      some(:answer_changed) => card.recall is :unanswered and card.was_answered
      some(:never_answered) => card.recall is :unanswered and not card.was_answered
    }
}

spec fn Standing.is_more_urgent_than(self, other: Standing) -> Bool {
  @level < other.level or @level == other.level and @days_late() > other.days_late()
}

spec fn Standing.days_late(self) -> Int {
  if @due is some(:overdue(days)) { days } else { 0 }
}
