// Compares `assess` and `plan` with a model that lives through each day in turn, and shares none of
// their code.
import random
import ./course { Course, Requirements }
import ./days_off { Period, Weekday }
import ./helpers { day }
import ./ladder { Ladder }
import ./mocks { Mock, Percent }
import ./questions { Answer, Change, Label, Question }
import ../readiness { Forecast, Plan, Report, Student }
import ./standings { Reason, Standing }
import ./topics { Mastery, Topic }

// The world is small, so that answers, changes and mocks often fall on the same day.
type Day = Int where 1 <= it <= 16
type Span = Int where 1 <= it <= 4
type Spans = List<Span> where 2 <= it.size <= 4
type Few = Int where 0 <= it <= 3
type Choice = a | b
type Subject = signs | towing | parking  // Parking has no questions.

table Id | topic: Subject {
  hitch  | :towing
  stop   | :signs
  yield  | :signs
  load   | :towing
  tram   | :signs
}

// Longer lists would leave few days to study on.
type RestDays = List<Weekday> where it.size <= 7
type Trips = List<Trip> where it.size <= 3

data Reply { on: Day, id: Id, choice: Choice }
data Sitting { on: Day, score: Few }  // The score is out of 3.
data Trip { from: Day, days: Day }

data World {
  intervals: Spans,
  fade_days: Span,
  mastery_level: Span,
  mastery_percent: Percent,
  required: List<Subject>,
  lists_optional: Bool,
  run_needed: Few,
  pass_percent: Percent,
  valid_days: Day?,
  changes: List<Reply>,
  retirements: List<(Id, Day)>,
  replies: List<Reply>,
  sittings: List<Sitting>,
  rest_days: RestDays,
  trips: Trips,
}

fn World.top(self) -> Size { @intervals.size - 1 }

fn World.mastery(self) -> Mastery {
  Mastery { level: min(@mastery_level, @top()), percent: @mastery_percent }
}

fn World.change(self, id: Id, on: Int) -> Choice? {
  @changes.first_where(change => change.id == id and change.on == on)?.choice
}

fn World.retired_on(self, id: Id) -> Int? {
  @retirements.first_where(entry => entry.0 == id).map(entry => Int(entry.1))
}

fn World.in_use(self, today: Int) -> List<Id> {
  Id.all.filter(id => not (@retired_on(id) is some(on) and on <= today))
}

data Life {
  id: Id,
  level: Int = 0,
  rest: Int = 0,
  neglected: Int = 0,
  right: Choice = :a,
  due: Reason? = :never_answered,
}

fn Life.wake(edit self, world: World, on: Int) {
  if @due is some(:overdue(days)) { @due = :overdue(days + 1) }
  if @rest == 1 { @due = :overdue(0) }
  if @rest > 0 { @rest -= 1 } else { @neglected += 1 }
  if @neglected == world.fade_days {
    @level = max(@level - 1, 0)
    @neglected = 0
  }

  if world.change(@id, on) is some(choice) {
    @right = choice
    @level = 0
    @rest = 0
    if @due != :never_answered { @due = :answer_changed }
  }
}

fn Life.answer(edit self, world: World, choice: Choice) {
  if choice == @right and @rest > 0 { return }
  @level = if choice == @right { min(@level + 1, world.top()) } else { 0 }
  @rest = world.intervals[@level]
  @neglected = 0
  @due = none
}

fn Life.standing(self) -> Standing {
  Standing { question: @id.name, topic: @id.topic.name, level: @level, due: @due }
}

fn World.live(self, id: Id, today: Int) -> Life {
  var life = Life { id }
  for on in 1..=today {
    life.wake(self, on)
    for reply in @replies {
      if reply.id == id and reply.on == on { life.answer(self, reply.choice) }
    }
  }

  life
}

data Tally { run: Size = 0, too_old: Size = 0, same_day: Size = 0 }

fn World.tally(self, today: Int) -> Tally {
  var tally = Tally {}
  for on in 1..=today {
    sat = @sittings.filter(sitting => sitting.on == on)
    if sat.any(sitting => sitting.score * 100 / 3 < @pass_percent) {
      tally = Tally {}
    } else if @valid_days is some(days) and today > on + days {
      tally.too_old += sat.size
    } else if not sat.is_empty() {
      tally.run += 1
      tally.same_day += sat.size - 1
    }
  }

  tally
}

fn World.topic(self, subject: Subject, all: [Standing]) -> Topic {
  levels = all.filter(each => each.topic == subject.name).map(each => each.level)
  mastered = levels.count(level => level >= @mastery().level)
  var needed = 0
  while needed * 100 < levels.size * @mastery_percent { needed += 1 }

  Topic {
    name: subject.name,
    questions: levels.size,
    by_level: List.filled_by(@intervals.size, level => levels.count(each => each == level)),
    mastered,
    needed,
    is_current: mastered >= max(needed, 1),
  }
}

fn days_late(standing: Standing) -> Int? {
  if (try standing.due) is :overdue(days) { days } else { 0 }
}

fn in_review_order(all: [Standing], today: Int) -> List<Standing> {
  var review = List<Standing>()
  for level in 0..4 {
    for days in reverse 0..=today {
      for each in all {
        if each.level == level and days_late(each) == days { review.push(each) }
      }
    }
  }

  review
}

fn World.topic_table(self, all: [Standing], today: Int) -> List<Topic> {
  var subjects = List<Subject>()
  for subject in @required { _ = subjects.push_unique(subject) }
  for id in @in_use(today) { _ = subjects.push_unique(id.topic) }
  subjects.map(subject => @topic(subject, all))
}

fn World.report(self, today: Int) -> Report {
  in_use = @in_use(today)
  all = in_use.map(id => @live(id, today).standing())
  tally = @tally(today)
  Report {
    may_book: tally.run >= @run_needed
      and @required.all(subject => @topic(subject, all).is_current),
    topics: @topic_table(all, today),
    mock_run: tally.run,
    passes_too_old: tally.too_old,
    passes_same_day: tally.same_day,
    review: in_review_order(all, today),
    standings: all,
    dated_later: @replies.count(reply => reply.on > today and in_use.has(reply.id))
      + @sittings.count(sitting => sitting.on > today),
  }
}

fn World.question(self, id: Id) -> Question {
  var changes = List<Change>()
  for on in 1..=16 {
    if @change(id, on) is some(choice) { changes.push(Change { on: day(on), answer: choice.name }) }
  }

  Question {
    id: id.name,
    topic: id.topic.name,
    answer: "a",
    changes,
    retired_on: @retired_on(id).map(on => day(on)),
  }
}

fn World.school(self, ids: [Id]) -> Course {
  optional: List<Label> =
    Subject.all.reversed().filter(each => not @required.has(each)).map(each => each.name)
  Course.new(
    Ladder { interval_days: @intervals.map(days => days), fade_days: @fade_days },
    @mastery(),
    Requirements {
      topics: @required.map(subject => subject.name),
      optional_topics: if @lists_optional { optional } else { none },
      mock_run: @run_needed,
      mock_pass_percent: @pass_percent,
      mock_valid_days: @valid_days.map(days => days),
    },
    ids.map(id => @question(id)),
  )
}

fn World.student(self, ids: [Id]) -> Student {
  answers = @replies.filter(reply => ids.has(reply.id)).map(reply => {
    Answer { on: day(reply.on), question: reply.id.name, choice: reply.choice.name }
  })

  sat = @sittings.map(each => Mock { on: day(each.on), score: u32(each.score), out_of: 3 })
  away = @trips.map(trip => Period { from: day(trip.from), to: day(trip.from + trip.days - 1) })
  Student { answers, mocks: sat, rest_days: @rest_days, away }
}

// Runs the real library, as if only these questions had ever existed.
fn World.assess(self, ids: [Id], today: Int) -> Report {
  readiness.assess(@school(ids), @student(ids), day(today))
}

fn World.expect_every_report(self) {
  for today in 0..=32 { expect @assess(Id.all, today) == @report(today) }
}

test "the whole report matches the model on every day" (world: World) {
  world.expect_every_report()
}

// Random replies seldom reach the upper levels or open booking, so this adds steady practice.
fn World.with_practice(self, skipped: [Id?]) -> World {
  var world = World {
    ..self,
    changes: @changes.first_items(1),
    retirements: @retirements.first_items(1),
  }

  for at, left_out in skipped {
    for id in Id.all {
      if left_out != id { world.replies.push(Reply { on: at + 1, id, choice: :a }) }
    }
  }

  world
}

test "a diligent student's report matches the model on every day" (
  drawn: World,
  skipped: [Id?; 16],
) {
  drawn.with_practice(skipped).expect_every_report()
}

test "the report is the same as if the retired questions had never existed" (
  world: World,
  today: Day,
) {
  expect world.assess(Id.all, today) == world.assess(world.in_use(today), today)
}

test "shuffling the mocks, and entering some again, changes neither the run nor the verdict" (
  world: World,
  repeats: List<u8>,
  seed: u8,
) {
  var relisted = world
  for at in repeats {
    if world.sittings.is_empty() { break }
    relisted.sittings.push(world.sittings[Int(at) % world.sittings.size])
  }

  var rng = random.new(seed)
  rng.shuffle(edit relisted.sittings)
  for today in 1..=16 {
    (was, now) = (world.assess(Id.all, today), relisted.assess(Id.all, today))
    expect now.mock_run == was.mock_run and now.may_book == was.may_book
  }
}

type Pace = Int where 1 <= it <= 6

// Picks the never-answered questions one at a time.
fn shared_out(rows: [Topic], due: [Standing]) -> List<Standing> {
  var left = due.filter(each => each.due == :never_answered), placed = List<Standing>()
  while not left.is_empty() {
    var best: Text = "", best_count = 0, best_size = 1
    for topic in rows {
      count = left.count(each => each.topic == topic.name)
      if count * best_size > best_count * topic.questions {
        best = topic.name
        best_count = count
        best_size = topic.questions
      }
    }

    at = left.find_where(each => each.topic == best) else panic("that topic has one left")
    placed.push(left.remove(at))
  }

  placed
}

fn World.study_order(self, all: [Standing], today: Int) -> List<Standing> {
  var in_order = List<Standing>()
  for is_required in [true, false] {
    own = all.filter(each => {
      @required.any(subject => subject.name == each.topic) == is_required
    })

    late = own
      .filter(each => each.due is some(:overdue(_)))
      .sorted_by(each => -(days_late(each) else panic("it's due")))
    in_order += own.filter(each => each.due == :answer_changed)
    in_order += late.filter(each => each.level <= @mastery().level)
    in_order += shared_out(@topic_table(all, today), own)
    in_order += late.filter(each => each.level > @mastery().level)
  }

  in_order
}

fn World.is_day_off(self, on: Int) -> Bool {
  // Day 7 is a Thursday.
  week: List<Weekday> = [:thursday, :friday, :saturday, :sunday, :monday, :tuesday, :wednesday]
  @rest_days.has(week[on % 7]) or @trips.any(trip => 0 <= on - trip.from < trip.days)
}

fn World.forecast(self, today: Int, pace: Pace, done: Int) -> Forecast? {
  var lives = Id.all.map(id => @live(id, today))
  for on in today..=today + 365 {
    if not @is_day_off(on) {
      in_order = @study_order(@in_use(on).map(id => lives[Int(id)].standing()), on)
      planned = in_order.first_items(if on == today { max(pace - done, 0) } else { pace })
      for edit life in lives {
        if planned.any(each => each.question == life.id.name) { life.answer(self, life.right) }
      }
    }

    evening = @in_use(on).map(id => lives[Int(id)].standing())
    if @required.all(subject => @topic(subject, evening).is_current) {
      so_far = World { ..self, sittings: @sittings.filter(sitting => sitting.on <= today) }
      return Forecast { on: day(on), passes_missing: max(@run_needed - so_far.tally(on).run, 0) }
    }

    for edit life in lives { life.wake(self, on + 1) }
  }

  none
}

fn World.plan(self, today: Int, pace: Pace) -> Plan {
  morning = World { ..self, replies: @replies.filter(reply => reply.on != today) }
  done = @in_use(today).count(id => {
    morning.live(id, today).due is not none
      and @replies.any(reply => reply.id == id and reply.on == today)
  })

  report = @report(today)
  var to_study = List<Standing>()
  for each in @study_order(report.standings, today) {
    if not @is_day_off(today) and done + to_study.size < pace { to_study.push(each) }
  }

  Plan {
    is_day_off: @is_day_off(today),
    more_due: report.review.count(each => not to_study.has(each)),
    to_study,
    done,
    forecast: @forecast(today, pace, done),
  }
}

fn World.expect_every_plan(self, pace: Pace) {
  for today in 0..=20 {
    expect readiness.plan(@school(Id.all), @student(Id.all), day(today), pace) == @plan(today, pace)
  }
}

// Most worlds have days off, so the tests of plans try each one without them too.
fn World.without_days_off(self) -> World { World { ..self, rest_days: [], trips: [] } }

test "the plan matches the model on every day" (world: World, pace: Pace) {
  world.expect_every_plan(pace)
}

test "with no days off, the plan matches the model on every day" (world: World, pace: Pace) {
  world.without_days_off().expect_every_plan(pace)
}

test "a diligent student's plan matches the model on every day" (
  drawn: World,
  skipped: [Id?; 8],
  pace: Pace,
) {
  drawn.with_practice(skipped).expect_every_plan(pace)
}

test "with no days off, a diligent student's plan matches the model on every day" (
  drawn: World,
  skipped: [Id?; 8],
  pace: Pace,
) {
  drawn.without_days_off().with_practice(skipped).expect_every_plan(pace)
}

test "answering a plan's first question, right or wrong, leaves the rest of it" (
  world: World,
  today: Day,
  pace: Pace,
  choices: [Choice; 5],
) {
  school = world.school(Id.all)
  var student = each(world, world.without_days_off()).student(Id.all)
  whole = readiness.plan(school, student, day(today), pace)
  for at, each in whole.to_study {
    student.answers.push(Answer {
      on: day(today),
      question: each.question,
      choice: choices[at].name,
    })

    rest = readiness.plan(school, student, day(today), pace)
    expect rest.to_study == whole.to_study[at + 1..]
    expect rest.done == whole.done + at + 1 and rest.more_due == whole.more_due
  }
}
