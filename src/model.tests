// Compares `assess` with a model that lives through each day in turn, and shares none of its code.
import ./course { Course, Requirements }
import ./helpers { day }
import ./ladder { Ladder }
import ./mocks { Mock }
import ./questions { Answer, Change, Question }
import ./readiness { Report, Student }
import ./topics { Mastery }

// The world is small, so that answers, changes and mocks often fall on the same day.
type Day = Int where 1 <= it <= 16
type Span = Int where 1 <= it <= 4
type Score = Int where 0 <= it <= 4
type Choice = a | b

table Id | topic: Str {
  stop   | "signs"
  yield  | "signs"
  tram   | "signs"
  hitch  | "towing"
}

data Reply { on: Day, id: Id, choice: Choice }

data World {
  intervals: [Span; 4],
  fade_days: Span,
  changes: List<Reply>,
  retirements: List<(Id, Day)>,
  replies: List<Reply>,
  scores: List<(Day, Score)>,
}

fn World.change(self, id: Id, on: Int) -> Choice? {
  @changes.first_where(change => change.id == id and change.on == on)?.choice
}

fn World.retired_on(self, id: Id) -> Int? {
  @retirements.first_where(entry => entry.0 == id).map(entry => Int(entry.1))
}

fn World.in_use(self, today: Int) -> List<Id> {
  Id.all.filter(id => not (@retired_on(id) is some(on) and on <= today))
}

// Returns the question's level, and whether it's due.
fn World.live(self, id: Id, today: Int) -> (Int, Bool) {
  var level = 0, rest = 0, neglected = 0, right = Choice.a
  for on in 1..=today {
    if rest > 0 { rest -= 1 } else { neglected += 1 }
    if neglected == @fade_days {
      level = max(level - 1, 0)
      neglected = 0
    }

    if @change(id, on) is some(choice) {
      right = choice
      level = 0
      rest = 0
    }

    for reply in @replies {
      if reply.id != id or reply.on != on or (reply.choice == right and rest > 0) { continue }
      level = if reply.choice == right { min(level + 1, 3) } else { 0 }
      rest = @intervals[level]
      neglected = 0
    }
  }

  (level, rest == 0)
}

fn World.mock_run(self, today: Int) -> Int {
  var run = 0
  for on in 1..=today {
    for (sat_on, score) in @scores {
      if sat_on == on {
        run = if score >= 1 { run + 1 } else { 0 }
      }
    }
  }

  run
}

fn World.question(self, id: Id) -> Question {
  var changes = List<Change>()
  for on in 1..=16 {
    if @change(id, on) is some(choice) { changes.push(Change { on: day(on), answer: choice.name }) }
  }

  Question {
    id: id.name,
    topic: id.topic,
    answer: "a",
    changes,
    retired_on: @retired_on(id).map(on => day(on)),
  }
}

// Runs the real library, as if only these questions had ever existed.
fn World.assess(self, ids: [Id], today: Int) -> Report {
  school = Course.new(
    Ladder { interval_days: @intervals.map(days => days), fade_days: @fade_days },
    Mastery { level: 1, percent: 50 },
    Requirements { topics: ["signs"], mock_run: 1, mock_pass_percent: 25 },
    ids.map(id => @question(id)),
  )
  answers = @replies.filter(reply => ids.has(reply.id)).map(reply => {
    Answer { on: day(reply.on), question: reply.id.name, choice: reply.choice.name }
  })

  sat = @scores.map(((on, score)) => Mock { on: day(on), score: u32(score), out_of: 4 })
  readiness.assess(school, Student { answers, mocks: sat }, day(today))
}

test "levels, reviews and booking match the model on every day" (
  drawn: World,
  practice: [Bool; 16],
) {
  // Random replies seldom reach the upper levels, so one question gets steady practice too.
  var world = copy drawn
  for at, did_practise in practice {
    if did_practise {
      world.replies.push(Reply { on: at + 1, id: :stop, choice: :a })
    }
  }

  for today in 0..=32 {
    report = world.assess(Id.all, today)
    in_use = world.in_use(today)
    expect report.standings.map(each => "{each.question} {each.level}")
      == in_use.map(id => "{id.name} {world.live(id, today).0}")
    expect report.review.map(each => "{each.question}").sorted()
      == in_use.filter(id => world.live(id, today).1).map(id => "{id.name}").sorted()

    levels = in_use.filter(id => id.topic == "signs").map(id => world.live(id, today).0)
    for level in 0..4 {
      expect report.topics[0].by_level[level] == levels.count(each => each == level)
    }

    is_current = levels.size > 0 and levels.count(level => level >= 1) * 2 >= levels.size
    expect report.mock_run == world.mock_run(today)
    expect report.may_book == (is_current and world.mock_run(today) >= 1)
  }
}

test "the report is the same as if the retired questions had never existed" (
  world: World,
  today: Day,
) {
  expect world.assess(Id.all, today) == world.assess(world.in_use(today), today)
}
