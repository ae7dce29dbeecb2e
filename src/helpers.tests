// The dates, questions, answers and courses that tests are built from.
import json { Json }
import time { Date }
import ./course { Course, Requirements }
import ./ladder { Days, Intervals, Ladder }
import ./questions { Answer, Change, Label, Question }
import ./topics { Mastery }

// Day 1 is 2027-01-01, a Friday.
pub fn day(number: Int) -> Date {
  Date { year: 2027, month: 1, day: 1 }.plus_days(number - 1) else panic("that's a date")
}

pub fn date(text: Str) -> Date { Date.parse(text) else panic("that's a date") }

pub fn question(take id: Label, take topic: Label = "signs") -> Question {
  Question { id, topic, answer: "A" }
}

// The default choice is right for a `question`.
pub fn chose(on: Date, take id: Label, take choice: Label = "A") -> Answer {
  Answer { on, question: id, choice }
}

// A course before it's checked, so that a test can give or change just the settings it's about.
pub data School {
  questions: List<Question> = [],
  interval_days: Intervals = [1, 2, 5, 14],
  fade_days: Days = 7,
  mastery: Mastery = Mastery { level: 2, percent: 100 },
  required: List<Label> = ["signs"],
  optional_topics: List<Label>? = none,
  mock_run: Size = 2,
  mock_valid_days: Days? = none,
}

pub fn School.with_change(take self, id: Str, on: Date, take answer: Label) -> School {
  @questions[@index_of(id)].changes = [Change { on, answer }]
  self
}

pub fn School.with_retirement(take self, id: Str, on: Date) -> School {
  @questions[@index_of(id)].retired_on = on
  self
}

fn School.index_of(self, id: Str) -> Int {
  @questions.find_where(each => each.id == id) else panic("the school has that question")
}

pub fn School.course(self) -> Course { @course_with(@questions) }

// The school's course, with these questions in place of its own.
pub fn School.course_with(self, take bank: List<Question>) -> Course {
  Course.new(@ladder(), @mastery, @booking(), bank)
}

data CourseFile is Json {
  ladder: Ladder,
  mastery: Mastery,
  booking: Requirements,
  questions: List<Question>,
}

// The course as an instructor's file, even if it's one that would be refused.
pub fn School.file(self) -> Text {
  json.encode(CourseFile {
    ladder: @ladder(),
    mastery: @mastery,
    booking: @booking(),
    questions: @questions,
  })
}

fn School.ladder(self) -> Ladder {
  Ladder { interval_days: @interval_days, fade_days: @fade_days }
}

fn School.booking(self) -> Requirements {
  Requirements {
    topics: @required,
    optional_topics: @optional_topics,
    mock_run: @mock_run,
    mock_pass_percent: 86,
    mock_valid_days: @mock_valid_days,
  }
}

// Why `reader` refuses the input, or else "accepted".
pub fn refusal<Input, Value, Failure: Shown>(
  reader: fn(Input) -> Value fails Failure,
  input: Input,
) -> Text {
  _ = reader(input) catch e { return "{e}" }
  "accepted"
}
