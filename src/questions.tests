import ./helpers { day }
import ./typings { Quirk, Typed, Word }

fn speed_limit() -> Question {
  changes: Changes = [Change { on: day(10), answer: "B" }, Change { on: day(20), answer: "A" }]
  Question { id: "limit", topic: "rules", answer: "A", changes, retired_on: day(30) }
}

fn chose(on: Int, take choice: Label) -> Answer {
  Answer { on: day(on), question: "limit", choice }
}

fn marks(answers: [Answer], today: Int) -> List<Bool> {
  speed_limit().attempts(answers, day(today)).map(attempt => attempt.is_right)
}

test "a choice is marked whatever its case" {
  expect marks([chose(1, "A"), chose(2, "a"), chose(3, "B")], 9) == [true, true, false]
}

test "a change resets the question from its own date" {
  answers = [chose(8, "A"), chose(9, "B"), chose(10, "A"), chose(10, "B")]
  expect marks(answers, 9) == [true, false]
  expect marks(answers, 10) == [false, true]
}

test "changing an answer back doesn't revive old answers" {
  expect marks([chose(1, "A"), chose(15, "B")], 20).is_empty()
}

test "answers from the future, or to another question, don't count" {
  expect marks([chose(6, "A"), Answer { ..chose(1, "A"), question: "other" }], 5).is_empty()
}

test "a question is retired from its own date" {
  expect speed_limit().is_in_use(day(29))
  expect not speed_limit().is_in_use(day(30))
}

fn is_right(take answer: Label, choice: Str) -> Bool {
  Question { id: "limit", topic: "rules", answer }.accepts(choice, day(1))
}

test "a right choice is right in any alphabet, and whatever was pasted with it" {
  expect is_right("A\u{200b}", "A")
  expect is_right("pavé", "pave\u{301}")
  expect is_right("Б", "б")
}

test "a choice is right just when it's the answer's word" (answer: Typed, quirks: List<Quirk>) {
  choice = Typed { word: each(Word.all), quirks }
  expect is_right(answer.text(), choice.text()) == (choice.word == answer.word)
}
