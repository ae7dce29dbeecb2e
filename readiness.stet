// The library's entry point: `assess` says whether a student may book the theory test, and `plan`
// says what they should study today and when they could be ready.
pub module

must not panic

part src/proofs/readiness

import json { Json }
import time { Date }
import ./src/course as courses
import ./src/days_off { DaysOff }
import ./src/forecast
import ./src/ladder
import ./src/mocks
import ./src/order
import ./src/plans
import ./src/questions
import ./src/standings
import ./src/topics

// What the instructor supplies.
pub type Course = courses.Course
pub type CourseProblem = courses.Problem
pub type Requirements = courses.Requirements
pub type Ladder = ladder.Ladder
pub type Intervals = ladder.Intervals
pub type Days = ladder.Days
pub type Mastery = topics.Mastery
pub type Percent = mocks.Percent
pub type Question = questions.Question
pub type Change = questions.Change
pub type Changes = questions.Changes
pub type Label = questions.Label

// What a student has done.
pub type Answer = questions.Answer
pub type Mock = mocks.Mock

// When a student takes days off.
pub type Weekday = days_off.Weekday
pub type Period = days_off.Period

// The parts of a report.
pub type Topic = topics.Topic
pub type Standing = standings.Standing
pub type Reason = standings.Reason

// How many questions a plan hands out in a day.
pub type PerDay = plans.PerDay

// The dates may be in any order, but answers of the same day go in the order that they were given.
pub data Student is Json {
  answers: List<Answer>,
  mocks: List<Mock>,
  // A day that's in either of these is a day off.
  rest_days: List<Weekday> = [],
  away: List<Period> = [],
}

pub data Report {
  may_book: Bool,
  topics: List<Topic>,  // The required ones first.
  // These three add up to the passes since the latest failure. The run counts one pass a day.
  mock_run: Size,
  passes_too_old: Size,
  passes_same_day: Size,
  standings: List<Standing>,
  review: List<Standing>,
  // How many answers and mocks were left out for their date. A mistyped year could hide a failure.
  dated_later: Int,
}

pub data Plan {
  is_day_off: Bool,
  to_study: List<Standing>,  // This is empty on a day off.
  done: Size,  // The questions that were due when the day began, and have been answered on it.
  more_due: Size,  // The questions on the review list that aren't in `to_study`.
  forecast: Forecast?,  // This is none if no day is found within `forecast_days`.
}

// It supposes that every day's plan is answered right, and that no more mocks are sat.
pub data Forecast {
  on: Date,  // The first day at whose end every required topic is current.
  passes_missing: Size,
}

// How many days after the report's a forecast looks at.
pub const forecast_days = forecast.horizon_days

pub data UnknownQuestion { id: Text, on: Date }

pub UnknownQuestion is Shown {
  fn text(self) -> Text { "question {@id}, answered on {@on}, isn't in the course" }
}

pub fn Student.from_json(source: [u8]) -> Student fails json.Error {
  json.decode_strict<Student>(source)
}

internal fn Student.days_off(self) -> DaysOff { DaysOff { rest_days: @rest_days, away: @away } }

pub fn assess(course: Course, student: Student, today: Date) -> Report fails UnknownQuestion {
  claim succeeds
    == student.answers.all(given => course.questions.any(each => each.id == given.question))

  // Booking opens exactly when the run of mocks is long enough and every required topic is current.
  claim if succeeds {
    result.may_book
      == (result.mock_run >= course.booking.mock_run and every name in course.booking.topics {
        result.topics.any(topic => topic.name == name and topic.is_current)
      })
  }

  // Every required topic is listed, and whether a topic is current goes by its questions' levels.
  claim if succeeds {
    course.booking.topics.all(name => result.topics.any(topic => topic.name == name))
      and every topic in result.topics {
        topic.is_current == topics.is_current(topic.name, result.standings, course.mastery)
      }
  }

  // Nobody pays for the test without having practised a question in use from each required topic.
  claim if succeeds and result.may_book {
    every name in course.booking.topics {
      any question in course.questions {
        question.topic == name
          and question.is_in_use(today)
          and student.answers.any(given => question.counts(given, today))
      }
    }
  }

  // Every pass since the latest failure is accounted for.
  claim if succeeds {
    result.mock_run + result.passes_too_old + result.passes_same_day
      == mocks.passes_since_failure(student.mocks, course.booking.mock_pass_percent, today).size
  }

  // The review list has each due question once, and nothing else.
  claim if succeeds {
    is_permutation(result.review, result.standings.filter(each => each.due is not none))
  }

  // Those were promises to a caller. This one is a step for src/rules.stet, which proves the rest.
  claim if succeeds { result.is_built_from(course, student, today) }

  // Skipping such an answer could hide a wrong one behind a mistyped id.
  if first_unknown(course, student.answers) is some(unknown) { fail unknown }

  all = standings.replay(course.ladder, course.questions, student.answers, today)
  proof current_topics_were_practised(course, student.answers, today)
  summaries = topics.names(course.booking.topics, all).map(name => {
    topics.summarize(name, all, course.ladder.top(), course.mastery)
  })

  run = mocks.current_run(
    student.mocks, course.booking.mock_pass_percent, course.booking.mock_valid_days, today,
  )
  may_book = run.days.size >= course.booking.mock_run
    and summaries.all(topic => topic.is_current or not course.requires(topic.name))

  Report {
    may_book,
    topics: summaries,
    mock_run: run.days.size,
    passes_too_old: run.too_old,
    passes_same_day: run.same_day,
    review: standings.review_list(all),
    standings: all,
    dated_later: count_later(course, student, today),
  }
}

pub fn plan(course: Course, student: Student, today: Date, per_day: PerDay) -> Plan
    fails UnknownQuestion {
  claim succeeds
    == student.answers.all(given => course.questions.any(each => each.id == given.question))

  spec now = standings.replay(course.ladder, course.questions, student.answers, today)
  claim if succeeds {
    result.done == plans.done(course, student.answers, today)
      and result.is_day_off == student.days_off().has(today)
      and result.to_study.size + result.more_due == now.count(each => each.due is not none)
  }

  claim if succeeds and result.is_day_off { result.to_study.is_empty() }
  claim if succeeds and not result.is_day_off {
    result.to_study == order.first(course, now, max(per_day - result.done, 0))
  }

  claim if succeeds {
    result.forecast?.on
      == forecast.first_current_day(course, student.answers, today, per_day, student.days_off())
  }

  claim if succeeds and result.forecast is some(found) {
    found.passes_missing == passes_missing(course.booking, student.mocks, today, found.on)
  }

  if first_unknown(course, student.answers) is some(unknown) { fail unknown }

  all = standings.replay(course.ladder, course.questions, student.answers, today)
  done = plans.done(course, student.answers, today)
  off = student.days_off()
  is_day_off = off.has(today)
  to_study = plans.to_study(course, all, per_day, done, is_day_off)
  Plan {
    is_day_off,
    more_due: all.count(each => each.due is not none) - to_study.size,
    to_study,
    done,
    forecast: forecast.first_current_day(course, student.answers, today, per_day, off).map(on => {
      Forecast { on, passes_missing: passes_missing(course.booking, student.mocks, today, on) }
    }),
  }
}

// How far the mocks that were sat by `today` fall short of the run on a later day.
fn passes_missing(booking: Requirements, listed: [Mock], today: Date, later: Date) -> Size {
  spec passes = mocks.current_run(
    listed.filter(mock => mock.on <= today),
    booking.mock_pass_percent,
    booking.mock_valid_days,
    later,
  )
  claim result == max(booking.mock_run - passes.days.size, 0)

  sat = listed.filter(mock => mock.on <= today)
  run = mocks.current_run(sat, booking.mock_pass_percent, booking.mock_valid_days, later)
  max(booking.mock_run - run.days.size, 0)
}

fn first_unknown(course: Course, answers: [Answer]) -> UnknownQuestion? {
  claim (result is none)
    == answers.all(given => course.questions.any(each => each.id == given.question))

  ids = Set.of(course.questions.map(each => each.id))
  stray = try answers.first_where(given => not ids.has(given.question))
  UnknownQuestion { id: stray.question, on: stray.on }
}

fn count_later(course: Course, student: Student, today: Date) -> Int {
  claim result
    == student.answers.count(given => given.on > today and course.has_in_use(given.question, today))
      + student.mocks.count(mock => mock.on > today)

  in_use = Set.of(course.questions.filter(each => each.is_in_use(today)).map(each => each.id))
  prove every given in student.answers {
    in_use.has(given.question) == course.has_in_use(given.question, today)
  }

  student.answers.count(given => given.on > today and in_use.has(given.question))
    + student.mocks.count(mock => mock.on > today)
}
