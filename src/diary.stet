// What it means to follow the plans, for the claims about the forecast. Nothing here is run.
import time { Date }
import ./course { Course }
import ./days_off { DaysOff }
import ./plans { PerDay }
import ./questions { Answer }
import ./standings { Standing }
import ./topics

// All of a student's answers, as they are at the end of a day.
pub data Evening { on: Date, answers: List<Answer> }

// The evening has the answers so far, and then right ones to just the planned questions, in any
// order.
pub spec fn Evening.carries_out(
  self,
  course: Course,
  before: [Answer],
  planned: [Standing],
) -> Bool {
  opaque
  so_far = before.filter(given => given.on <= @on)
  if not so_far.is_prefix_of(@answers) { return false }

  added = @answers[so_far.size..]
  added.all(given => given.on == @on) and every question in course.questions {
    added.any(given => given.question == question.id)
        == planned.any(each => each.question == question.id)
      and added.all(given => given.question != question.id or question.accepts(given.choice, @on))
  }
}

pub spec fn Evening.follows_plan(
  self,
  course: Course,
  before: [Answer],
  per_day: PerDay,
  off: DaysOff,
) -> Bool {
  opaque
  if standings.replay(course.ladder, course.questions, before, @on) returns all
      and plans.done(course, before, @on) returns done
      and plans.to_study(course, all, per_day, done, off.has(@on)) returns planned {
    return @carries_out(course, before, planned)
  }

  false
}

// There's an evening for each day from `today` on, and each follows that day's plan.
pub spec fn follows_plans(
  course: Course,
  answers: [Answer],
  today: Date,
  per_day: PerDay,
  off: DaysOff,
  evenings: [Evening],
) -> Bool {
  every i, evening in evenings {
    evening.on.day_number() == today.day_number() + i
      and evening.follows_plan(course, answers_before_plan(answers, evenings, i), per_day, off)
  }
}

// The answers that the plan for `evenings[i]` is made from.
pub spec fn answers_before_plan(answers: [Answer], evenings: [Evening], i: Int) -> [Answer] {
  if 0 < i <= evenings.size { evenings[i - 1].answers } else { answers }
}

// `are_current` says rightly whether every required topic is current that evening.
pub spec fn Evening.bears_out(self, course: Course, are_current: Bool) -> Bool {
  opaque
  if standings.replay(course.ladder, course.questions, @answers, @on) returns all {
    return are_current
      == every name in course.booking.topics { topics.is_current(name, all, course.mastery) }
  }

  true
}
