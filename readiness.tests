import ./src/helpers { School, chose, day, question, refusal }

// Its questions fade within the 20 days that `open_days` tries.
const school = School { questions: [question("stop")], interval_days: [1, 2, 5], fade_days: 3 }

// By day 4, has "stop" on level 2 and has passed two mocks.
fn diligent() -> Student {
  Student {
    answers: [1, 3].map(on => chose(day(on), "stop")),
    mocks: [2, 4].map(on => Mock { on: day(on), score: 43, out_of: 50 }),
  }
}

fn open_days(course: Course, student: Student) -> List<Int> {
  List.filled_by(20, on => Int(on)).filter(on => assess(course, student, day(on)).may_book)
}

test "booking opens with the last mock of the run, and closes when a topic fades" {
  expect open_days(school.course(), diligent()) == [4, 5, 6, 7, 8, 9, 10]
}

test "a failed mock closes booking" {
  var student = diligent()
  student.mocks.push(Mock { on: day(6), score: 42, out_of: 50 })
  expect open_days(school.course(), student) == [4, 5]
}

test "relearning after a wrong answer can outlast the same practice with no mistake" {
  var student = diligent()
  for on in [4, 5, 7] { student.answers.push(chose(day(on), "stop")) }

  expect open_days(school.course(), student) == [4, 5, 6, 7, 8, 9, 10]

  student.answers[2].choice = "B"
  expect open_days(school.course(), student) == [7, 8, 9, 10, 11, 12, 13, 14]
}

test "a slip that leaves the files valid can open booking" {
  misspelled = question("tram", "sings")
  expect assess(school.course_with([question("stop"), misspelled]), diligent(), day(4)).may_book

  course = school.course()
  var misdated = diligent()
  misdated.mocks.push(Mock { on: day(4 + each(-365, 365)), score: 0, out_of: 50 })
  expect assess(course, misdated, day(4)).may_book
}

test "one pass entered twice doesn't open booking" {
  pass = Mock { on: day(2), score: 43, out_of: 50 }
  report = assess(school.course(), Student { ..diligent(), mocks: [pass, pass] }, day(4))
  expect report is Report { may_book: false, mock_run: 1, passes_same_day: 1, .. }
}

test "a changed answer closes booking" {
  changed = Question { ..question("stop"), changes: [Change { on: day(6), answer: "B" }] }
  expect open_days(school.course_with([changed]), diligent()) == [4, 5]
}

test "a retired question neither holds a student back nor carries them" {
  unlearned = Question { ..question("tram"), retired_on: day(9) }
  expect open_days(school.course_with([question("stop"), unlearned]), diligent()) == [9, 10]
  learned = Question { ..question("stop"), retired_on: day(6) }
  expect open_days(school.course_with([learned]), diligent()) == [4, 5]
}

test "only required topics decide, and one with no questions keeps booking closed" {
  bank: List<Question> = [question("hitch", "towing"), question("stop")]
  report = assess(school.course_with(bank), diligent(), day(4))
  expect report.may_book
  expect report.topics.map(topic => topic.name) == ["signs", "towing"]
  stricter = School { ..school, questions: bank, required: ["signs", each("towing", "sings")] }
  expect open_days(stricter.course(), diligent()).is_empty()
}

test "an answer to a question that the course lacks is refused" {
  course = school.course_with([question("tram")])
  expect assess(course, diligent(), day(4)) fails UnknownQuestion { id: "stop", .. }
  expect plan(course, diligent(), day(4), 1) fails UnknownQuestion { id: "stop", .. }
}

test "ids and topics match only in the same case" {
  course = school.course_with([question("Stop")])
  expect assess(course, diligent(), day(4)) fails UnknownQuestion { id: "stop", .. }
  expect open_days(School { ..school, required: ["Signs"] }.course(), diligent()).is_empty()
}

const valid_student = `{"answers": [{"on": "2027-01-01", "question": "stop", "choice": "A"}],`
  + `"mocks": [{"on": "2027-01-02", "score": 0, "out_of": 50}]}`

test "a student's file that could be miscounted is refused" {
  expect refusal(Student.from_json, valid_student.replace("50", "1")) == "accepted"
  expect refusal(Student.from_json, valid_student.replace("50", "0"))
    == `"mocks[0]": out_of must be at least 1, and at least the score`
  expect refusal(Student.from_json, valid_student.replace(`"A"`, each(`""`, `" A"`)))
    == `"answers[0].choice": can't be empty, or begin or end with a space`
  expect refusal(Student.from_json, valid_student.replace(`"mocks"`, `"mocks": [], "mocks"`))
    == `"mocks": appears twice`
  expect refusal(Student.from_json, valid_student.replace(`"mocks"`, `"mocks": [], "resits"`))
    == "line 1: the name at column 84 isn't allowed here"
}

fn done_on_day_4(take stop: Question, choices: [Label]) -> Int {
  var student = diligent()
  for choice in choices { student.answers.push(chose(day(4), "stop", choice)) }

  plan(school.course_with([stop]), student, day(4), 5).done
}

test "an early answer isn't done, even if it's wrong" {
  expect done_on_day_4(question("stop"), [each("A", "B"), "A"]) == 0
}

test "a question that changed today is done once it's answered, unless it's retired" {
  changed = Question { ..question("stop"), changes: [Change { on: day(4), answer: "B" }] }
  expect done_on_day_4(changed, []) == 0
  expect done_on_day_4(changed, ["A", "B"]) == 1
  expect done_on_day_4(Question { ..changed, retired_on: day(4) }, ["B"]) == 0
}

test "days off are read as they're listed, and a file without them has none" {
  fields = `"rest_days": ["sunday", "monday", "sunday"],`
    + `"away": [{"from": "2027-01-08", "to": "2027-01-11"}], "mocks"`
  listed = Student.from_json(valid_student.replace(`"mocks"`, fields))
  expect listed.rest_days == [:sunday, :monday, :sunday]
  expect listed.away == [Period { from: day(8), to: day(11) }]
  expect Student.from_json(valid_student) == Student { ..listed, rest_days: [], away: [] }
}
