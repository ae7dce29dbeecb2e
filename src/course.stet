// All that the instructor supplies, checked as a whole.
import json { Json }
import time { Date }
import ./ladder { Days, Ladder }
import ./mocks { Percent }
import ./questions { Label, Question }
import ./spelling
import ./topics { Mastery }

pub data Requirements {
  topics: List<Label>,
  optional_topics: List<Label>? = none,  // Without this list, a question may have any topic.
  mock_run: Size,  // On how many different days a mock has to be passed, with no failure since.
  mock_pass_percent: Percent,
  mock_valid_days: Days? = none,  // For how many days after it was sat a pass still counts.
}

// A null is refused, since it would quietly turn off a check that the file seems to have.
Requirements is Json { null_is_none = false }

pub type Course {
  pub readonly ladder: Ladder,
  pub readonly mastery: Mastery,
  pub readonly booking: Requirements,
  pub readonly questions: List<Question>,
}
  // No question is listed twice.
  claim every j in 0..@questions.size {
    every i in 0..j { @questions[i].id != @questions[j].id }
  }

  // Topics that read the same are the same, so no question slips out of a required one.
  claim writes_topics_alike(@questions)

  // If the optional topics are listed, each question's topic is in exactly one of the two lists.
  claim if @booking.optional_topics is some(optional) {
    every question in @questions {
      @booking.topics.has(question.topic) != optional.has(question.topic)
    }
  }

pub type Problem =
  | repeated_question(id: Text)
  | required_and_optional(topic: Text)
  | unlisted_topic(question: Text, topic: Text)
  | retyped_topic(first: Text, second: Text)
  | mastery_above_top(top: Int)

pub Problem is Shown {
  fn text(self) -> Text {
    match self {
      :repeated_question(id) => "question {id} is listed twice"
      :required_and_optional(topic) =>
        "topic {topic} is in both booking.topics and booking.optional_topics"
      :unlisted_topic(question, topic) => "question {question} has the topic {topic}, "
        + "which isn't in booking.topics or booking.optional_topics"
      :retyped_topic(first, second) =>
        "questions {first} and {second} write the same topic in different ways"
      :mastery_above_top(top) => "the mastery level is above the ladder's top level, {top}"
    }
  }
}

pub fn Course.new(
  take ladder: Ladder,
  mastery: Mastery,
  take booking: Requirements,
  take questions: List<Question>,
) -> Course fails Problem {
  claim succeeds
    == (mastery.level < ladder.interval_days.size
      and questions.all_distinct(each => each.id)
      and booking.lists_topics_of(questions)
      and writes_topics_alike(questions))
  claim if succeeds {
    result.ladder == ladder
      and result.mastery == mastery
      and result.booking == booking
      and result.questions == questions
  }

  if mastery.level > ladder.top() { fail Problem.mastery_above_top(ladder.top()) }
  if repeated_id(questions) is some(id) { fail Problem.repeated_question(id) }

  // The lists come first, since they can tell which of two spellings is the wrong one.
  if listing_problem(booking, questions) is some(problem) { fail problem }
  if retyped_topic(questions) is some(problem) { fail problem }
  Course { ladder, mastery, booking, questions }
}

pub fn Course.requires(self, topic: Str) -> Bool { @booking.topics.any(name => name == topic) }

pub spec fn Course.has_in_use(self, id: Str, today: Date) -> Bool {
  @questions.any(question => question.id == id and question.is_in_use(today))
}

fn repeated_id(bank: [Question]) -> Text? {
  claim (result is none) == every j in 0..bank.size {
    every i in 0..j { bank[i].id != bank[j].id }
  }

  var seen = Set<Text>()
  for question in bank {
    if not seen.add(question.id) { return question.id }
  }

  none
}

spec fn Requirements.lists_topics_of(self, bank: [Question]) -> Bool {
  optional = @optional_topics else return true
  optional.all(name => not @topics.has(name))
    and bank.all(question => @topics.has(question.topic) or optional.has(question.topic))
}

fn listing_problem(booking: Requirements, bank: [Question]) -> Problem? {
  claim (result is none) == booking.lists_topics_of(bank)

  optional = try booking.optional_topics
  required = Set.of(booking.topics)
  if optional.first_where(name => required.has(name)) is some(name) {
    return :required_and_optional(name)
  }

  listed = Set.of(booking.topics + optional)
  stray = try bank.first_where(question => not listed.has(question.topic))
  :unlisted_topic(stray.id, stray.topic)
}

spec fn writes_topics_alike(bank: [Question]) -> Bool {
  every one in bank {
    every other in bank {
      if spelling.key(one.topic) == spelling.key(other.topic) { one.topic == other.topic }
    }
  }
}

fn retyped_topic(bank: [Question]) -> Problem? {
  claim (result is none) == writes_topics_alike(bank)

  var first_with = Map<Text, Int>()
  for at, question in bank {
    invariant every key, i in first_with { 0 <= i < at and spelling.key(bank[i].topic) == key }
    invariant every each in bank[..at] {
      first_with.get(spelling.key(each.topic)) is some(i) and bank[i].topic == each.topic
    }

    first = bank[first_with.get_or_insert(spelling.key(question.topic), at)]
    if first.topic != question.topic { return :retyped_topic(first.id, question.id) }
  }

  none
}

data CourseFile is Json {
  ladder: Ladder,
  mastery: Mastery,
  booking: Requirements,
  questions: List<Question>,
}

pub fn Course.from_json(source: [u8]) -> Course fails Problem | json.Error {
  // This is strict so that a misspelled "retired_on" or "changes" can't go unnoticed.
  file = json.decode_strict<CourseFile>(source)
  Course.new(file.ladder, file.mastery, file.booking, file.questions)
}
