// How much of a day's studying is done, and which questions are left.
import time { Date }
import ./course { Course }
import ./ladder { Ladder }
import ./order
import ./questions { Answer, Question }
import ./standings { Standing }

pub type PerDay = Int where it >= 1, "must be at least 1"

// The question was due when the day began, and has been answered on it.
pub spec fn is_done(ladder: Ladder, question: Question, answers: [Answer], today: Date) -> Bool {
  morning = standings.recall_of(ladder, question, answers.filter(given => given.on < today), today)
  ladder.days_overdue(morning, today.day_number()) is not none
    and answers.any(given => given.question == question.id and given.on == today)
}

pub fn done(course: Course, answers: [Answer], today: Date) -> Size {
  spec in_use = course.questions.filter(question => question.is_in_use(today))
  claim result == in_use.count(question => is_done(course.ladder, question, answers, today))

  answered = Set.of(answers.filter(given => given.on == today).map(given => given.question))
  earlier = answers.filter(given => given.on < today)
  morning = standings.replay(course.ladder, course.questions, earlier, today)
  prove every question in in_use {
    answered.has(question.id)
      == answers.any(given => given.question == question.id and given.on == today)
  }

  prove every i, each in morning {
    is_done(course.ladder, in_use[i], answers, today)
      == (each.due is not none and answered.has(each.question))
  }

  morning.count(each => each.due is not none and answered.has(each.question))
}

pub fn to_study(
  course: Course,
  all: [Standing],
  per_day: PerDay,
  done_today: Size,
  is_day_off: Bool,
) -> List<Standing> {
  if is_day_off { return [] }
  order.first(course, all, max(per_day - done_today, 0))
}
