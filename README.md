# Theory Test Readiness

A Stet library, with a small command, that replays a learner's answers and mock exams. It reports
readiness by topic and today's review list, and says whether they may book the real theory test.
It can also plan each day's studying, and forecast when the required topics will be current.

    stet build src/readiness/main.stet -o tmp/readiness
    tmp/readiness demo/course.json demo/student.json --on 2027-01-07

```
Booking is closed on 2027-01-07.
- Mocks passed in a row: 1 (needs 2)
- signs: 1 more to master
Answers and mocks with a later date, not counted: 3

Topic         Required  Mastered  Levels 0-3  Status
signs         yes       1 of 2    1 0 1 0     1 more to master
right of way  yes       2 of 2    0 0 2 0     current
towing        no        0 of 1    0 1 0 0     1 more to master

To review     Topic   Level  Why
town-limit    signs   0      answer changed
trailer-load  towing  1      3 days overdue
```

Without `--on`, it reports on today's local date. It exits with 0 for any report, open or closed,
with 1 if a file is unreadable or invalid, and with 2 for a wrong command line.

## The files
The instructor writes the course, as in [demo/course.json](demo/course.json):

| Field | Meaning |
|-|-|
| `ladder.interval_days` | How long a question rests on each level before it's due, from level 0 up |
| `ladder.fade_days` | A question loses a level for every this many days that it's overdue |
| `mastery` | A topic is current when `percent` of its questions are on `level` or higher |
| `booking` | The `topics` that must be current, and the `mock_run`: on how many different days a mock must have reached `mock_pass_percent` since the latest failure |
| `booking.mock_valid_days` | Optional, and at least 1. A pass counts on the day it was sat and for this many days after |
| `booking.optional_topics` | Optional. The topics that aren't required. If it's given, even as `[]`, every question's topic must be in it or in `booking.topics`, written exactly, even if the question is retired. No topic may be in both |
| `questions` | Each has an `id`, a `topic` and an `answer`, and may have dated `changes` and a `retired_on` date |

Keep both optional fields, since leaving either out can cost a student the fee:
- **Without `mock_valid_days`,** passes never expire, so ones from years ago can open booking.
- **Without `optional_topics`,** any topic is allowed. A question tagged "sings" then drops out of the
  required topic "signs", and booking can open with it unanswered.

When a question's answer changes, add to its `changes`. Editing `answer` instead marks all the old
choices again, and resets nothing.

Each student has a file of dated answers and mock scores, as in [demo/student.json](demo/student.json).
Entries may be in any order, but list one day's answers in the order that they were given. It may also list
[days off](#days-off). An empty choice is refused, so enter a skipped question as a wrong choice.

**A mistyped date can hide a failure,** and can't be told from a true one. A failed mock dated after the
report's day is left out, and shows only in the count of entries with a later date. One dated before
the passes doesn't end their run, and doesn't show at all.

## Which texts read the same
A choice is right if it *reads the same* as the answer. A course is refused if two questions' topics read
the same but aren't identical, even if one of the questions is retired. Ids, and the names in
`booking.topics` and `booking.optional_topics`, have to match exactly.

Two texts read the same if they differ only in these ways:
- **Case,** or whether an accent is encoded apart from its letter.
- **Spaces** of any kind, so "50km/h" is "50 km/h". But between two digits, in any script, having a space
  or none counts, so "1 1/2" isn't "11/2".
- **Invisible characters,** such as a soft hyphen or a control character. A control character that's a
  space, such as a tab, is taken as a space.
- **i, ı, I and İ,** which are one letter in any text, so "HAYIR" is "Hayır".
- **Accents on Greek letters,** including the diaeresis and the breathings, so "ΟΧΙ" is "Όχι". Accents on
  other letters count, so "Si" isn't "Sí".

A text doesn't say what language it's in, so no rule can always be right:
- A few different words read the same, such as "πότε" and "ποτέ", or "sınır" and "sinir". One is marked right
  for the other, and a course's questions can't have both as topics.
- "STRASSE" is wrong for "Straße". So is a full-width or Cyrillic letter for a Latin one, and a curly
  apostrophe for a straight one. A topic that's retyped in such a way is caught only by `optional_topics`.

**Option letters, such as "A", are the safest answers.**

## The run of mocks
Every failure ends the run. Mocks have no time of day, so a pass on a failure's day is like any before it,
however it's listed. Of the passes on later days, one a day counts, unless it's too old. The others are
printed under "Mocks passed in a row", each line only if its number is above 0:

    - Passes too old to count: 3
    - Extra passes on the same day, not counted: 1

## The ladder
- A question starts on level 0, and is due at once.
- A right answer to a due question raises it one level, up to the top, and starts its interval.
  An early right answer changes nothing.
- A wrong answer, early or not, drops it to level 0 and starts that level's interval.
- From the date of a change, a question starts afresh. From the date it's retired, it's left out.

## The daily plan
The review list can run to hundreds. `--plan N` replaces it with a plan of N questions a day, where N is a
whole number of at least 1. With `--plan 1`, the report above ends:

```
Plan: 1 to do, 0 done, 1 more due.
At 1 a day, all answered right, required topics are current on 2027-01-10.
Mock passes still missing on that day: 1

To study    Topic  Level  Why
town-limit  signs  0      answer changed
```

**The order.** The required topics' due questions come first, and then the others'. Each part goes:
1. Those whose answer changed, in the course's order.
2. Those due or overdue on the mastery level or lower: most overdue first, then in the course's order.
3. Those never answered. Each comes from the topic that has the largest fraction of its questions never
   answered and not yet placed, or on a tie from the earlier one in the table. A topic's own go in the
   course's order.
4. Those above the mastery level, ordered as in 2.

**The size.** A question is *done* if it was due when the day began and has been answered that day, right
or wrong, planned or not. The plan is the first N minus done, so asking again doesn't hand out another N.
"More due" counts the rest of the review list.

**The forecast** is the first day at whose end every required topic would be current, if the student
answered every day's plan right and nothing else. It looks up to 365 days ahead, and says so if it finds
no day. It allows for fading, the student's days off and the course's coming changes and retirements, and
leaves out answers and mocks with a later date. The passes missing are how far the run would fall short on
that day if no more mocks were sat, and some may have expired by then.

**Mistakes and skipped plans usually delay it, and a forecast never opens booking.** Go by the verdict on
the day.

## Days off
A student's file may have two more fields:

    "rest_days": ["saturday", "sunday"],
    "away": [{"from": "2027-02-13", "to": "2027-02-21"}]

A day is a *day off* if its weekday is in `rest_days`, or it's within a period of `away`, counting both ends.
Either list may be left out, empty or in any order. Weekdays may be repeated, and periods may overlap. The
file is invalid if either field is null, a weekday isn't written in full in lower-case English, or a period
lacks a date or ends before it begins.

On a day off, the plan has no questions, the whole review list is "more due", and the printout of `--plan`
ends with "Today is a day off." The forecast supposes that nothing is answered on such days.

Questions still fall due and fade, and passes still expire. Answers and mocks from a day off count as usual.

## The library
It reads no file and no clock. In another project, run `stet add DIR school/readiness`, where DIR is
this folder, and then:

```stet
import time { Date }
import school/readiness { Course, Student }

pub fn may_book(course_json: Str, student_json: Str, today: Date) -> Bool {
  readiness.assess(Course.from_json(course_json), Student.from_json(student_json), today).may_book
}
```

`Course.new` and `Student { answers, mocks }` take values instead of JSON. The report also has
`topics`, `mock_run`, `passes_too_old`, `passes_same_day`, `review`, and each question's level in
`standings`.

`readiness.plan(course, student, today, per_day)` returns `is_day_off`, `to_study`, `done`, `more_due` and a
`forecast`, which has `on` and `passes_missing`, or is none if no day was found. To give days off as values,
write `Student { answers, mocks, rest_days: [:sunday], away: [Period { from, to }] }`.

## What's proved
These hold of every report that `readiness.assess` returns, for any course, student and day. They're
stated in [src/rules.stet](src/rules.stet), and on `assess` and the functions that it calls.

- **Early answers.** Answering a question before it's due never raises its level. An early right
  answer changes neither its level nor its due day, then or later, whatever answers follow it.
- **The ladder.** A right answer to a due question raises it one level, up to the top, and a wrong
  one drops it to level 0. It's next due exactly when that level's interval has passed. Each answer
  is marked against what was right on its own day.
- **Neglect.** A question that's left alone never rises. It falls due, loses a level for every
  `fade_days` that it's overdue, and stays on the review list until it's answered or retired.
- **Changed answers.** After a change, a question is due on level 0 until it's answered again. Its
  level and due day are always what they'd be without the answers from before the change.
- **One level each.** Each question in use sits on exactly one level, which only its own answers decide.
- **Retired questions.** The report is what it would be without them and the answers to them.
- **Booking** is open exactly when the report shows every required topic as current, and the run is
  as long as the course requires.
- **The run** counts one pass for each day that has one, after the day of the latest failure. It leaves out
  passes that are too old, and any mock dated after the report's day.
- **Uncounted passes.** Each pass since the latest failure is reported once: as too old if it has expired,
  and otherwise as part of the run or as an extra pass on the same day.
- **Topics.** Each one that's required or has a question in use is listed once. Its counts, and whether
  it's current, follow from its questions' levels.
- **Listed topics.** In a course that lists its optional topics, each question's topic is in exactly one
  of the two lists. The list changes nothing in a report.
- **The review list** has each due question once and nothing else: lowest level first, then most
  overdue, then in the course's order.
- **Order.** Answers are taken by date, and one day's in the order listed. Listing the mocks in another
  order, or entering one again anywhere, never changes the run or whether booking is open.
- **Listing days off** changes nothing in a report: not a level, the review list or whether booking is open.

These hold of every plan that `readiness.plan` returns:

- **On a day off** it has no questions. It says that the day is off exactly when the weekday is a rest day,
  or the date is within a period away.
- **On any other day** it takes due questions in the plan's order, until they and those done make N, or
  none are left. So it never has more than N, a question twice, or one that isn't due.
- **"Done" and "more due"** mean what [The daily plan](#the-daily-plan) says, even on a day off.
- **Its order** follows that section's four steps. Step 3 is proved as one sort of the never-answered
  questions. That this gives the same order as picking them one at a time is only tested.
- **Answering its first question** that day, right or wrong, leaves exactly the rest of it. That's proved
  for an answer added at the end of the student's list.
- **The forecast.** A student who answers each day's plan right, in any order, and nothing else, first has
  every required topic current on the forecast day. If there's no forecast, that doesn't happen within 365
  days. This supposes that the course, N and the days off stay the same, and leaves out answers already
  dated after the report's day. [src/diary.stet](src/diary.stet) defines following the plans.
- **The passes missing** are how far the run would fall short on the forecast day, if no mock were sat after
  the report's day.

`assess` and `plan` refuse a student only for an answer to a question that the course lacks. `Course.new`
refuses just a repeated id, two questions whose topics read the same but aren't identical (such as "signs" and
"Signs"), a mastery level above the top and, if optional topics are listed, a topic in both lists or a
question's topic in neither. Otherwise it keeps what it's given.

**Which texts read the same is only tested.** So the proofs say what a right or a wrong choice does, but not
that "a" is right and "B" is wrong when the answer is "A". Nor do they say which spellings of a topic are
caught. The tests try every Unicode character, and generated ways of typing a list of words.

It's proved that no call of the library panics, even on damaged JSON. The other proofs start at a `Course`
and a `Student`, and stop at the `Report` or the `Plan`. None says how much time or memory a call takes.

**Checked at run time,** as the files are read: the limits on each value, such as an interval of at
least a day, a score within its total, names with no space around them, changes in date order, and a
period that doesn't end before it begins. Code that builds such a value itself panics if it's outside
those limits.

**Also only tested:** what's read from the files, which question or topic a refusal names, finding today's
date, the order of the topics, the printout and the exit codes.

The tests compare whole reports, plans and forecasts with a day-by-day model, on generated ladders, mastery
rules, booking requirements and days off. They run the built command on 500,000 each of answers, mocks and
periods away, and call the library from another project. With 1,000 questions and 20,000 answers, a forecast
that finds no day has to finish in one second of processor time.
