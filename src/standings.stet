// Where each question stands on a given day, and which ones to review.
part proofs/standings

import time { Date }
import ./ladder { Ladder, Level, Recall, latest_answer_is_replayed_last }
import ./questions { Answer, Label, Question }

// Why a question is on the review list.
pub type Reason = never_answered | answer_changed | overdue(days: Size)

pub data Standing { question: Label, topic: Label, level: Level, due: Reason? }

pub spec fn recall_of(
  ladder: Ladder,
  question: Question,
  answers: [Answer],
  today: Date,
) -> Recall {
  ladder.replayed(question.marked(answers, today))
}

// The level and the days overdue are the ladder's, and a question that isn't on it says why.
pub spec fn Standing.follows_from(
  self,
  ladder: Ladder,
  question: Question,
  answers: [Answer],
  today: Date,
) -> Bool {
  recall = recall_of(ladder, question, answers, today)
  was_answered = answers.any(given => given.question == question.id and given.on <= today)
  @shows(ladder, question, recall, was_answered, today)
}

internal spec fn Standing.shows(
  self,
  ladder: Ladder,
  question: Question,
  recall: Recall,
  was_answered: Bool,
  today: Date,
) -> Bool {
  require ladder.holds(recall)

  overdue = ladder.days_overdue(recall, today.day_number())
  @question == question.id
    and @topic == question.topic
    and @level == ladder.level(recall, today.day_number())
    and match @due {
      none => overdue is none
      some(:overdue(days)) => recall is :placed(_, _) and overdue == days
      some(:answer_changed) => recall is :unanswered and was_answered
      some(:never_answered) => recall is :unanswered and not was_answered
    }
}

// Answers to other questions are ignored.
pub fn standing(ladder: Ladder, question: Question, answers: [Answer], today: Date) -> Standing {
  claim result.question == question.id and result.topic == question.topic
  claim result.follows_from(ladder, question, answers, today)
  claim result.level <= ladder.top()
  claim result.level <= answers.count(given => question.counts(given, today))

  // A changed question is due on level 0 until it's answered again, however well it was known.
  claim every change in question.changes {
    if change.on <= today and answers.all(given => given.on < change.on) {
      result.level == 0 and result.due is not none
    }
  }

  recall = ladder.replay(question.attempts(answers, today))
  was_answered = answers.any(given => given.question == question.id and given.on <= today)
  from_recall(ladder, question, recall, was_answered, today)
}

// `was_answered` counts answers from before a change too, which `recall` has forgotten.
internal fn from_recall(
  ladder: Ladder,
  question: Question,
  recall: Recall,
  was_answered: Bool,
  today: Date,
) -> Standing {
  require ladder.holds(recall)
  claim result.shows(ladder, question, recall, was_answered, today)

  due: Reason? = if recall is :placed(_, _) {
    ladder.days_overdue(recall, today.day_number()).map(days => Reason.overdue(days))
  } else if was_answered {
    :answer_changed
  } else {
    :never_answered
  }

  level = ladder.level(recall, today.day_number())
  Standing { question: question.id, topic: question.topic, level, due }
}

pub fn replay(ladder: Ladder, bank: [Question], answers: [Answer], today: Date) -> List<Standing> {
  spec in_use = bank.filter(question => question.is_in_use(today))

  // Each question in use has one standing, on a level of the ladder. A retired one has none.
  claim result.size == in_use.size
  claim every i, question in in_use {
    result[i].question == question.id
      and result[i].topic == question.topic
      and result[i].level <= ladder.top()
  }

  // Only its own answers decide a standing, so those to a retired question reach none.
  claim every i, question in in_use {
    result[i]
      == standing(ladder, question, answers.filter(given => given.question == question.id), today)
  }

  claim every i, question in in_use { result[i].follows_from(ladder, question, answers, today) }

  prove every question in bank {
    question.marked(answers.filter(given => given.question == question.id), today)
      == question.marked(answers, today)
  } by {
    only_own_answers_are_marked(question, answers, today)
  }

  by_question = answers.group_by(given => given.question)
  prove every question in bank {
    (by_question.get(question.id) else []) == answers.filter(given => given.question == question.id)
  }

  bank.filter(question => question.is_in_use(today)).map(question => {
    standing(ladder, question, by_question.get(question.id) else [], today)
  })
}

// Lists the weakest first, and on each level the most overdue.
pub fn review_list(standings: [Standing]) -> List<Standing> {
  claim is_permutation(result, standings.filter(each => each.due is not none))
  claim result.sorted((a, b) => a.is_more_urgent_than(b))
  claim keeps_ties(
    result,
    standings.filter(each => each.due is not none),
    (a, b) => a.is_more_urgent_than(b),
  )

  standings.filter(each => each.due is not none).sorted_by(each => {
    (each.level, if each.due is some(:overdue(days)) { -days } else { 0 })
  })
}

spec fn Standing.is_more_urgent_than(self, other: Standing) -> Bool {
  @level < other.level or @level == other.level and @days_late() > other.days_late()
}

spec fn Standing.days_late(self) -> Int {
  if @due is some(:overdue(days)) { days } else { 0 }
}
