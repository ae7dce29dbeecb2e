// What the proofs about `assess` need.
part of readiness

// Ties each part of a report to the function that works it out, so that a proof about the report
// can use that function's claims.
spec fn Report.is_built_from(self, course: Course, student: Student, today: Date) -> Bool {
  booking = course.booking
  run = mocks.current_run(student.mocks, booking.mock_pass_percent, booking.mock_valid_days, today)
  @standings == standings.replay(course.ladder, course.questions, student.answers, today)
    and @mock_run == run.days.size
    and @passes_too_old == run.too_old
    and @passes_same_day == run.same_day
    and @review == standings.review_list(@standings)
    and @dated_later == count_later(course, student, today)
    and @topics.map(topic => topic.name) == topics.names(booking.topics, @standings)
    and every topic in @topics {
      topic == topics.summarize(topic.name, @standings, course.ladder.top(), course.mastery)
    }
}

proof fn current_topics_were_practised(course: Course, answers: [Answer], today: Date) {
  spec all = standings.replay(course.ladder, course.questions, answers, today)
  claim every name in course.booking.topics {
    if topics.is_current(name, all, course.mastery) {
      any question in course.questions {
        question.topic == name
          and question.is_in_use(today)
          and answers.any(given => question.counts(given, today))
      }
    }
  }

  // A question only leaves level 0 by an answer that counts.
  in_use = course.questions.filter(question => question.is_in_use(today))
  prove every i, question in in_use {
    if all[i].level > 0 { answers.any(given => question.counts(given, today)) }
  }
}
