import ./helpers { chose, day }
import ./typings { Quirk, Typed, Word }

fn speed_limit() -> Question {
  changes: Changes = [Change { on: day(10), answer: "B" }, Change { on: day(20), answer: "A" }]
  Question { id: "limit", topic: "rules", answer: "A", changes, retired_on: day(30) }
}

// Marks the speed limit's answers that count, each given as its day and its choice.
fn marks(choices: [(Int, Label)], today: Int) -> List<Bool> {
  answers = choices.map(((on, choice)) => chose(day(on), "limit", choice))
  speed_limit().attempts(answers, day(today)).map(attempt => attempt.is_right)
}

test "a choice is marked whatever its case" {
  expect marks([(1, "A"), (2, "a"), (3, "B")], 9) == [true, true, false]
}

test "a change resets the question from its own date" {
  choices: List<(Int, Label)> = [(8, "A"), (9, "B"), (10, "A"), (10, "B")]
  expect marks(choices, 9) == [true, false]
  expect marks(choices, 10) == [false, true]
}

test "changing an answer back doesn't revive old answers" {
  expect marks([(1, "A"), (15, "B")], 20).is_empty()
}

test "answers from the future, or to another question, don't count" {
  answers = [chose(day(6), "limit"), chose(day(1), "other")]
  expect speed_limit().attempts(answers, day(5)).is_empty()
}

test "a question is retired from its own date" {
  expect speed_limit().is_in_use(day(29))
  expect not speed_limit().is_in_use(day(30))
}

fn is_right(take answer: Label, choice: Str) -> Bool {
  Question { id: "limit", topic: "rules", answer }.accepts(choice, day(1))
}

test "a right choice is right in any alphabet, and whatever was pasted with it" {
  expect is_right("A\u{200b}", "A")
  expect is_right("pavé", "pave\u{301}")
  expect is_right("Б", "б")
}

test "a choice is right just when it's the answer's word" (answer: Typed, quirks: List<Quirk>) {
  choice = Typed { word: each(Word.all), quirks }
  expect is_right(answer.text(), choice.text()) == (choice.word == answer.word)
}
