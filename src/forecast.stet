// When the required topics would be current, for a student who answers every plan right. A day off
// has an empty plan, but passes like any other, and a retirement can make a topic current on it.
part proofs/forecast

import time { Date }
import ./course { Course }
import ./days_off { DaysOff }
import ./diary { Evening }
import ./ladder { Attempt, Ladder }
import ./plans { PerDay }
import ./questions { Answer, Question }
import ./standings { Card, Standing }
import ./topics

pub const horizon_days = 365

// Carrying the cards from one day to the next saves replaying the whole history for each day.
pub fn first_current_day(
  course: Course,
  answers: [Answer],
  today: Date,
  per_day: PerDay,
  off: DaysOff,
) -> Date? {
  spec last = if result is some(found) { found.day_number() - today.day_number() } else { 365 }
  claim 0 <= last <= 365
  claim every evenings: List<Evening> {
    if diary.follows_plans(course, answers, today, per_day, off, evenings) {
      every i, evening in evenings {
        i > last or evening.bears_out(course, result is not none and i == last)
      }
    }
  }

  var cards = standings.deal(course.ladder, course.questions, answers, today)
  var done = plans.done(course, answers, today)
  var day = today
  for past in 0..horizon_days + 1 {
    invariant are_on(course.ladder, cards)
    invariant day.day_number() == today.day_number() + past
    invariant every evenings: List<Evening> {
      if diary.follows_plans(course, answers, today, per_day, off, evenings)
          and past < evenings.size {
        is_before_plan(course, cards, done, diary.answers_before_plan(answers, evenings, past), day)
      }
    }

    invariant every evenings: List<Evening> {
      if diary.follows_plans(course, answers, today, per_day, off, evenings) {
        every i, evening in evenings { i >= past or evening.bears_out(course, false) }
      }
    }

    if study(course, edit cards, day, per_day, off, done) { return day }
    day = try day.plus_days(1)
    done = 0
    spec studied = cards
    begin_day(edit cards, day)
    prove every evening: Evening {
      if is_after_plan(course, studied, evening)
          and day.day_number() == evening.on.day_number() + 1 {
        is_before_plan(course, cards, 0, evening.answers, day)
      }
    } by {
      cards_track_the_night(course, studied, cards, evening, day)
    }
  }

  none
}

// Answers what's left of the day's plan, and returns whether every required topic is then current.
fn study(
  course: Course,
  edit cards: List<Card>,
  day: Date,
  per_day: PerDay,
  off: DaysOff,
  done: Size,
) -> Bool {
  proved require are_on(course.ladder, cards)
  claim are_on(course.ladder, cards)
  claim every before: List<Answer> {
    every evening: Evening {
      if is_before_plan(course, old cards, done, before, day)
          and evening.on == day
          and evening.follows_plan(course, before, per_day, off) {
        is_after_plan(course, cards, evening) and evening.bears_out(course, result)
      }
    }
  }

  at_start = standings_of(course.ladder, cards, day)
  planned = plans.to_study(course, at_start, per_day, done, off.has(day))
  answer_right(course.ladder, edit cards, planned, day)
  at_end = standings_of(course.ladder, cards, day)
  are_current =
    topics.are_current(course.booking.topics, at_end, course.ladder.top(), course.mastery)
  prove every before: List<Answer> {
    every evening: Evening {
      if is_before_plan(course, old cards, done, before, day)
          and evening.on == day
          and evening.follows_plan(course, before, per_day, off) {
        is_after_plan(course, cards, evening) and evening.bears_out(course, are_current)
      }
    }
  } by {
    cards_give_the_standings(course, old cards, before, day, at_start)
    cards_track_the_plan(course, old cards, cards, before, planned, evening)
    cards_give_the_standings(course, cards, evening.answers, day, at_end)
  }

  are_current
}

fn standings_of(ladder: Ladder, cards: [Card], day: Date) -> List<Standing> {
  proved require are_on(ladder, cards)
  claim result.size == cards.size and result.all(each => each.level <= ladder.top())
  claim every i, card in cards { result[i].shows(ladder, card, day) }

  cards.map(card => card.standing(ladder, day))
}

fn answer_right(ladder: Ladder, edit cards: List<Card>, planned: [Standing], day: Date) {
  proved require are_on(ladder, cards)
  claim are_on(ladder, cards)
  claim cards == (old cards).map(card => after_plan(card, ladder, planned, day))

  ids = Set.of(planned.map(each => each.question))
  prove every card in cards {
    ids.has(card.question.id) == planned.any(each => each.question == card.question.id)
  }

  for edit card in cards {
    if ids.has(card.question.id) {
      card.recall = ladder.after(card.recall, Attempt { day: day.day_number(), is_right: true })
      card.was_answered = true
    }
  }
}

// The day's retirements and changes take effect.
fn begin_day(edit cards: List<Card>, day: Date) {
  claim cards == (old cards)
    .filter(card => card.question.is_in_use(day))
    .map(card => after_changes(card, day))

  cards.retain(card => card.question.is_in_use(day))
  for edit card in cards {
    if card.question.changes.any(change => change.on == day) { card.recall = :unanswered }
  }
}
