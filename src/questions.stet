// The instructor's questions, and which of a student's answers count toward them.
import json { Json }
import time { Date }
import unicode
import ./ladder { Attempt }
import ./spelling

// A stray space would make a second topic, or turn a right answer into a wrong one.
pub type Label = Text
  where not it.is_empty() and it == unicode.trim(it), "can't be empty, or begin or end with a space"

// From this date, `answer` is the right answer.
pub data Change { on: Date, answer: Label }

pub type Changes = List<Change>
  where every i in 1..it.size { it[i - 1].on < it[i].on },
    "must be on different dates, oldest first"

pub data Question is Json {
  id: Label,
  topic: Label,
  answer: Label,  // The right answer, until the first change.
  changes: Changes = [],
  retired_on: Date? = none,
}

// What a student chose for a question.
pub data Answer is Json { on: Date, question: Label, choice: Label }

pub fn Question.is_in_use(self, today: Date) -> Bool {
  claim result == not (@retired_on is some(date) and date <= today)

  retired_on = @retired_on else return true
  today < retired_on
}

fn Question.latest_change(self, today: Date) -> Change? {
  claim (result is none) == @changes.all(change => change.on > today)
  claim if result is some(latest) {
    @changes.has(latest)
      and latest.on <= today
      and @changes.all(change => change.on > today or change.on <= latest.on)
  }

  @changes.last_where(change => change.on <= today)
}

pub spec fn Question.changes_between(self, after: Date, until: Date) -> Bool {
  @changes.any(change => after < change.on <= until)
}

// An answer counts if it has been given, and the question's answer hasn't changed since.
pub fn Question.counts(self, given: Answer, today: Date) -> Bool {
  claim result
    == (given.question == @id
      and given.on <= today
      and not @changes.any(change => given.on < change.on <= today))

  if given.question != @id or given.on > today { return false }
  change = @latest_change(today) else return true
  given.on >= change.on
}

pub fn Question.accepts(self, choice: Str, today: Date) -> Bool {
  claim if @changes.all(change => change.on > today) {
    result == spelling.read_the_same(choice, @answer)
  }

  claim every change in @changes {
    if change.on <= today and not @changes_between(change.on, today) {
      result == spelling.read_the_same(choice, change.answer)
    }
  }

  prove every change in @changes {
    if change.on <= today and not @changes_between(change.on, today) {
      @latest_change(today) == change
    }
  }

  spelling.read_the_same(choice, @latest_change(today)?.answer else @answer)
}

// Marks the answers that count.
internal fn Question.attempts(self, answers: [Answer], today: Date) -> List<Attempt> {
  claim result.size == answers.count(given => @counts(given, today))
  claim result == @marked(answers, today)

  answers
    .filter(given => @counts(given, today))
    .map(given => Attempt { day: given.on.day_number(), is_right: @accepts(given.choice, today) })
}

internal spec fn Question.marked(self, answers: [Answer], today: Date) -> [Attempt] {
  answers.filter(given => @counts(given, today)).map(given => @mark(given))
}

// An answer is marked as it would have been on the day that it was given.
internal spec fn Question.mark(self, given: Answer) -> Attempt {
  Attempt { day: given.on.day_number(), is_right: @accepts(given.choice, given.on) }
}
