// How much of a day's studying is done, and which questions are left.
import time { Date }
import ./course { Course }
import ./order
import ./questions { Answer }
import ./standings { Standing }

pub type PerDay = Int where it >= 1, "must be at least 1"

// How many questions in use were due when the day began, and have been answered on it.
pub fn done(course: Course, answers: [Answer], today: Date) -> Size {
  answered = Set.of(answers.filter(given => given.on == today).map(given => given.question))
  earlier = answers.filter(given => given.on < today)
  standings.replay(course.ladder, course.questions, earlier, today)
    .count(each => each.due is not none and answered.has(each.question))
}

pub fn to_study(
  course: Course,
  all: [Standing],
  per_day: PerDay,
  done_today: Size,
) -> List<Standing> {
  order.first(course, all, max(per_day - done_today, 0))
}
