import ./helpers { chose, day, question }
import ./questions { Change }

fn on_day_six() -> List<Standing> {
  ladder = Ladder { interval_days: [1, 2, 5], fade_days: 10 }
  bank = [
    question("resting"),
    question("due"),
    question("late"),
    question("new"),
    Question { ..question("changed"), changes: [Change { on: day(5), answer: "B" }] },
    Question { ..question("retired"), retired_on: day(6) },
    question("missed"),
  ]
  answers = [
    chose(day(3), "resting", "A"),
    chose(day(1), "resting", "A"),
    chose(day(4), "due", "A"),
    chose(day(1), "late", "A"),
    chose(day(7), "new", "A"),
    chose(day(4), "changed", "A"),
    chose(day(1), "retired", "B"),
    chose(day(4), "missed", "B"),
  ]
  replay(ladder, bank, answers, day(6))
}

test "each question in use has a level" {
  expect on_day_six().map(each => "{each.question} {each.level}")
    == ["resting 2", "due 1", "late 1", "new 0", "changed 0", "missed 0"]
}

test "the review list has the weakest first, and then the most overdue" {
  review = review_list(on_day_six())
  expect review.map(each => each.question) == ["missed", "new", "changed", "late", "due"]
  expect review.filter_map(each => each.due)
    == [:overdue(1), :never_answered, :answer_changed, :overdue(3), :overdue(0)]
}
