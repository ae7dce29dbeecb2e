// Lemmas about which answers move a question.
part of standings

// An answer that's added today moves its own question one step, and no other.
pub proof fn one_more_answer(ladder: Ladder, question: Question, answers: [Answer], extra: Answer) {
  spec before = recall_of(ladder, question, answers, extra.on)
  claim recall_of(ladder, question, answers + [extra], extra.on)
    == if extra.question == question.id {
      ladder.after(before, question.mark(extra))
    } else {
      before
    }

  attempts = question.marked(answers, extra.on)
  if extra.question == question.id {
    prove question.marked(answers + [extra], extra.on) == attempts + [question.mark(extra)]
    latest_answer_is_replayed_last(ladder, attempts, question.mark(extra), [])
  }
}

proof fn only_own_answers_are_marked(question: Question, answers: [Answer], today: Date) {
  spec own = answers.filter(given => given.question == question.id)
  claim question.marked(own, today) == question.marked(answers, today)
}

proof fn own_answers_are_enough(ladder: Ladder, card: Card, answers: [Answer], today: Date) {
  spec own = answers.filter(given => given.question == card.question.id)
  claim card.tracks(ladder, own, today) == card.tracks(ladder, answers, today)

  only_own_answers_are_marked(card.question, answers, today)
}
