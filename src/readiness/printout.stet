// The report as the command prints it.
import printf
import readiness { Course, PerDay, Plan, Reason, Report, Standing, Topic }
import time { Date }
import unicode

pub fn render(course: Course, report: Report, today: Date) -> Text {
  [
    verdict(course, report, today),
    topic_table(course, report.topics),
    due_table(report.review, "To review", if_empty: "Nothing to review."),
  ].join("\n")
}

pub fn render_with_plan(
  course: Course,
  report: Report,
  today: Date,
  plan: Plan,
  per_day: PerDay,
) -> Text {
  if_empty = if plan.is_day_off { "Today is a day off." } else { "Nothing more to study today." }
  [
    verdict(course, report, today),
    topic_table(course, report.topics),
    plan_summary(plan, per_day),
    due_table(plan.to_study, "To study", if_empty),
  ].join("\n")
}

fn verdict(course: Course, report: Report, today: Date) -> Text {
  var text = "Booking is {if report.may_book { "open" } else { "closed" }} on {today}.\n"
  text.add("- Mocks passed in a row: {report.mock_run} (needs {course.booking.mock_run})\n")
  if report.passes_too_old > 0 {
    text.add("- Passes too old to count: {report.passes_too_old}\n")
  }

  if report.passes_same_day > 0 {
    text.add("- Extra passes on the same day, not counted: {report.passes_same_day}\n")
  }

  for topic in report.topics {
    if topic.is_current or not course.requires(topic.name) { continue }
    text.add("- {printf.replace_control_chars(topic.name)}: {status(topic)}\n")
  }

  if report.dated_later > 0 {
    text.add("Answers and mocks with a later date, not counted: {report.dated_later}\n")
  }

  text
}

fn status(topic: Topic) -> Text {
  if topic.is_current { return "current" }
  if topic.questions == 0 { return "no questions in use" }
  "{topic.needed - topic.mastered} more to master"
}

fn topic_table(course: Course, summaries: [Topic]) -> Text {
  var rows: List<List<Text>> = [
    ["Topic", "Required", "Mastered", "Levels 0-{course.ladder.top()}", "Status"],
  ]
  for topic in summaries {
    rows.push([
      topic.name,
      if course.requires(topic.name) { "yes" } else { "no" },
      "{topic.mastered} of {topic.questions}",
      topic.by_level.map(count => "{count}").join(" "),
      status(topic),
    ])
  }

  unicode.format_table(rows, [])
}

fn plan_summary(plan: Plan, per_day: PerDay) -> Text {
  var text = "Plan: {plan.to_study.size} to do, {plan.done} done, {plan.more_due} more due.\n"
  text.add("At {per_day} a day, all answered right, required topics are ")
  if plan.forecast is some(forecast) {
    text.add("current on {forecast.on}.\n")
    text.add("Mock passes still missing on that day: {forecast.passes_missing}\n")
  } else {
    text.add("not current within {readiness.forecast_days} days.\n")
  }

  text
}

fn due_table(due: [Standing], heading: Str, if_empty: Str) -> Text {
  if due.is_empty() { return "{if_empty}\n" }

  var rows: List<List<Text>> = [[heading, "Topic", "Level", "Why"]]
  for each in due {
    reason = each.due else panic("only questions that are due are listed")
    rows.push([each.question, each.topic, "{each.level}", explain(reason)])
  }

  unicode.format_table(rows, [])
}

fn explain(reason: Reason) -> Text {
  match reason {
    :never_answered => "never answered"
    :answer_changed => "answer changed"
    :overdue(0) => "due today"
    :overdue(days) => "{days.with_noun("day", "days")} overdue"
  }
}
