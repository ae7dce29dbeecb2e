// What the proofs about `assess` need.
part of readiness

proof fn current_topics_were_practised(course: Course, answers: [Answer], today: Date) {
  spec all = standings.replay(course.ladder, course.questions, answers, today)
  claim every name in course.booking.topics {
    if topics.is_current(name, all, course.mastery) {
      any question in course.questions {
        question.topic == name
          and question.is_in_use(today)
          and answers.any(given => question.counts(given, today))
      }
    }
  }

  // A question only leaves level 0 by an answer that counts.
  in_use = course.questions.filter(question => question.is_in_use(today))
  prove every i, question in in_use {
    if all[i].level > 0 { answers.any(given => question.counts(given, today)) }
  }
}
