import ./src/course { Requirements }
import ./src/helpers { day }
import ./src/ladder { Ladder }
import ./src/questions { Change, Label, Question }
import ./src/topics { Mastery }

fn school(take bank: List<Question>, take required: List<Label> = ["signs"]) -> Course {
  Course.new(
    Ladder { interval_days: [1, 2, 5], fade_days: 3 },
    Mastery { level: 2, percent: 100 },
    Requirements { topics: required, mock_run: 2, mock_pass_percent: 86 },
    bank,
  )
}

fn sign(take id: Label) -> Question { Question { id, topic: "signs", answer: "A" } }

// By day 4, has "stop" on level 2 and has passed two mocks.
fn diligent() -> Student {
  Student {
    answers: [1, 3].map(on => Answer { on: day(on), question: "stop", choice: "A" }),
    mocks: [2, 4].map(on => Mock { on: day(on), score: 43, out_of: 50 }),
  }
}

fn open_days(course: Course, student: Student) -> List<Int> {
  List.filled_by(20, on => Int(on)).filter(on => assess(course, student, day(on)).may_book)
}

test "booking opens with the last mock of the run, and closes when a topic fades" {
  expect open_days(school([sign("stop")]), diligent()) == [4, 5, 6, 7, 8, 9, 10]
}

test "a failed mock closes booking" {
  var student = diligent()
  student.mocks.push(Mock { on: day(6), score: 42, out_of: 50 })
  expect open_days(school([sign("stop")]), student) == [4, 5]
}

test "relearning after a wrong answer can outlast the same practice with no mistake" {
  var student = diligent()
  for on in [4, 5, 7] {
    student.answers.push(Answer { on: day(on), question: "stop", choice: "A" })
  }

  expect open_days(school([sign("stop")]), student) == [4, 5, 6, 7, 8, 9, 10]

  student.answers[2].choice = "B"
  expect open_days(school([sign("stop")]), student) == [7, 8, 9, 10, 11, 12, 13, 14]
}

test "a slip that leaves the files valid can open booking" {
  misspelled = Question { ..sign("tram"), topic: "sings" }
  expect assess(school([sign("stop"), misspelled]), diligent(), day(4)).may_book

  course = school([sign("stop")])
  var misdated = diligent()
  misdated.mocks.push(Mock { on: day(4 + each(-365, 365)), score: 0, out_of: 50 })
  expect assess(course, misdated, day(4)).may_book
}

test "one pass entered twice doesn't open booking" {
  pass = Mock { on: day(2), score: 43, out_of: 50 }
  report = assess(school([sign("stop")]), Student { ..diligent(), mocks: [pass, pass] }, day(4))
  expect report is Report { may_book: false, mock_run: 1, passes_same_day: 1, .. }
}

test "a changed answer closes booking" {
  changed = Question { ..sign("stop"), changes: [Change { on: day(6), answer: "B" }] }
  expect open_days(school([changed]), diligent()) == [4, 5]
}

test "a retired question neither holds a student back nor carries them" {
  unlearned = Question { ..sign("tram"), retired_on: day(9) }
  expect open_days(school([sign("stop"), unlearned]), diligent()) == [9, 10]
  learned = Question { ..sign("stop"), retired_on: day(6) }
  expect open_days(school([learned]), diligent()) == [4, 5]
}

test "only required topics decide, and one with no questions keeps booking closed" {
  bank: List<Question> = [Question { ..sign("hitch"), topic: "towing" }, sign("stop")]
  report = assess(school(bank), diligent(), day(4))
  expect report.may_book
  expect report.topics.map(topic => topic.name) == ["signs", "towing"]
  expect open_days(school(bank, ["signs", each("towing", "sings")]), diligent()).is_empty()
}

test "an answer to a question that the course lacks is refused" {
  expect assess(school([sign("tram")]), diligent(), day(4)) fails UnknownQuestion { id: "stop", .. }
  expect plan(school([sign("tram")]), diligent(), day(4), 1) fails UnknownQuestion {
    id: "stop",
    ..,
  }
}

test "ids and topics match only in the same case" {
  expect assess(school([sign("Stop")]), diligent(), day(4)) fails UnknownQuestion { id: "stop", .. }
  expect open_days(school([sign("stop")], ["Signs"]), diligent()).is_empty()
}

const valid_student = `{"answers": [{"on": "2027-01-01", "question": "stop", "choice": "A"}],`
  + `"mocks": [{"on": "2027-01-02", "score": 0, "out_of": 50}]}`

// Why the student is refused once `right` is replaced by `wrong`.
fn refusal(right: Str, wrong: Str) -> Text {
  _ = Student.from_json(valid_student.replace(right, wrong)) catch e { return "{e}" }
  "accepted"
}

test "a student's file that could be miscounted is refused" {
  expect refusal("50", "1") == "accepted"
  expect refusal("50", "0") == `"mocks[0]": out_of must be at least 1, and at least the score`
  expect refusal(`"A"`, each(`""`, `" A"`))
    == `"answers[0].choice": can't be empty, or begin or end with a space`
  expect refusal(`"mocks"`, `"mocks": [], "mocks"`) == `"mocks": appears twice`
  expect refusal(`"mocks"`, `"mocks": [], "resits"`)
    == "line 1: the name at column 84 isn't allowed here"
}

fn done_on_day_4(take question: Question, choices: [Label]) -> Int {
  var student = diligent()
  for choice in choices {
    student.answers.push(Answer { on: day(4), question: "stop", choice })
  }

  plan(school([question]), student, day(4), 5).done
}

test "an early answer isn't done, even if it's wrong" {
  expect done_on_day_4(sign("stop"), [each("A", "B"), "A"]) == 0
}

test "a question that changed today is done once it's answered, unless it's retired" {
  changed = Question { ..sign("stop"), changes: [Change { on: day(4), answer: "B" }] }
  expect done_on_day_4(changed, []) == 0
  expect done_on_day_4(changed, ["A", "B"]) == 1
  expect done_on_day_4(Question { ..changed, retired_on: day(4) }, ["B"]) == 0
}

test "days off are read as they're listed, and a file without them has none" {
  fields = `"rest_days": ["sunday", "monday", "sunday"],`
    + `"away": [{"from": "2027-01-08", "to": "2027-01-11"}], "mocks"`
  listed = Student.from_json(valid_student.replace(`"mocks"`, fields))
  expect listed.rest_days == [:sunday, :monday, :sunday]
  expect listed.away == [Period { from: day(8), to: day(11) }]
  expect Student.from_json(valid_student) == Student { ..listed, rest_days: [], away: [] }
}
