import ./helpers { School, question, refusal }
import ./typings { Typed }

const valid = `{"ladder": {"interval_days": [1, 3], "fade_days": 7},`
  + `"mastery": {"level": 1, "percent": 80},`
  + `"booking": {"topics": ["signs"], "mock_run": 2, "mock_pass_percent": 86},`
  + `"questions": [{"id": "q1", "topic": "signs", "answer": "A", "retired_on": "2027-01-09"},`
  + `{"id": "q2", "topic": "signs", "answer": "B", "changes":`
  + `[{"on": "2027-01-01", "answer": "C"}, {"on": "2027-01-02", "answer": "D"}]}]}`

test "a course is read from JSON" {
  course = Course.from_json(valid)
  expect course.booking == Requirements { topics: ["signs"], mock_run: 2, mock_pass_percent: 86 }
  expect course.questions.map(question => question.changes.size) == [0, 2]
}

test "a course that contradicts itself is refused" {
  expect refusal(Course.from_json, valid.replace("q2", "q1")) == "question q1 is listed twice"
  expect refusal(Course.from_json, valid.replace(`"level": 1`, `"level": 2`))
    == "the mastery level is above the ladder's top level, 1"
}

test "a bad value is refused, with its place" {
  expect refusal(Course.from_json, valid.replace("[1, 3]", "[0, 3]"))
    == `"ladder.interval_days[0]": must be at least one day`
  expect refusal(Course.from_json, valid.replace("[1, 3]", "[1]"))
    == `"ladder.interval_days": needs an interval for level 0 and for level 1`
  expect refusal(Course.from_json, valid.replace(`"level": 1`, `"level": 0`))
    .starts_with(`"mastery": the level must be at least 1`)
  expect refusal(Course.from_json, valid.replace("80", each("0", "101")))
    == `"mastery.percent": must be 1 to 100`
  expect refusal(Course.from_json, valid.replace(`"B"`, each(`""`, `"B "`)))
    == `"questions[1].answer": can't be empty, or begin or end with a space`
  expect refusal(Course.from_json, valid.replace("01-02", "01-01"))
    == `"questions[1].changes": must be on different dates, oldest first`
  expect refusal(Course.from_json, valid.replace("retired_on", "retired"))
    .contains("retired isn't allowed here")
}

test "a pass is valid for a whole number of days, and at least one" {
  expect refusal(Course.from_json, valid.replace("86", `86, "mock_valid_days": 1`)) == "accepted"
  expect refusal(Course.from_json, valid.replace("86", `86, "mock_valid_days": ` + each("0", "-1")))
    == `"booking.mock_valid_days": must be at least one day`
  not_whole = each("1.5", `"30"`, "null")
  expect refusal(Course.from_json, valid.replace("86", `86, "mock_valid_days": ` + not_whole))
    .starts_with(`"booking.mock_valid_days": `)
}

test "a space of any kind around a name or an answer is refused" {
  label = each("q1", "signs", "A", "D")
  space = each(" ", "\u{a0}", "\u{202f}", "\u{3000}")
  spaced = each("{space}{label}", "{label}{space}")
  expect refusal(Course.from_json, valid.replace(label, spaced))
    .ends_with("can't be empty, or begin or end with a space")
}

// Why a course is refused when its questions have these topics.
fn refusal_of_topics(names: [Text], optional_topics: List<Label>? = none) -> Text {
  bank = List.filled_by(names.size, at => question("q{at}", names[at]))
  refusal(School.course, School { questions: bank, optional_topics })
}

test "a question can't slip out of its topic by how the name was typed" {
  retyped = each("Signs", "signs\u{200f}", "si\u{ad}gns")
  expect refusal_of_topics(["signs", "towing", "signs", retyped])
    == "questions q0 and q3 write the same topic in different ways"
}

test "topics are refused just when one word is typed in two ways" (typed: List<Typed>) {
  is_consistent = typed.all(a => typed.all(b => a.word != b.word or a.text() == b.text()))
  expect (refusal_of_topics(typed.map(each => each.text())) == "accepted") == is_consistent
}

test "the first question with an unlisted topic is named, even if that reads as a listed one" {
  stray = each("sings", "Signs", "Towing", "signs\u{200f}")
  expect refusal_of_topics(["signs", "towing", stray, "parking"], ["towing"])
    == "question q2 has the topic {stray}, which isn't in booking.topics or booking.optional_topics"
}

test "a topic in both lists is refused, even if it has no questions" {
  expect refusal_of_topics([], ["towing", "signs"])
    == "topic signs is in both booking.topics and booking.optional_topics"
}

test "an optional topic may be repeated or unused" {
  expect refusal_of_topics(["signs", "towing"], ["towing", "towing", "Signs"]) == "accepted"
}

test "listing a second way to write a required topic doesn't let a question slip out of it" {
  expect refusal_of_topics(["signs", "Signs"], ["Signs"])
    == "questions q0 and q1 write the same topic in different ways"
}

test "the optional topics have to be a list of names" {
  expect refusal(Course.from_json, valid.replace("86", `86, "optional_topics": []`)) == "accepted"
  not_names = each("null", `"towing"`, `[""]`, `["towing "]`)
  expect refusal(Course.from_json, valid.replace("86", `86, "optional_topics": ` + not_names))
    .starts_with(`"booking.optional_topics`)
}
