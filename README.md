# Theory Test Readiness

This program helps a driving school stop students from paying for a theory test that they aren't ready to
pass. It replays a student's answers and mock exams, says whether they may book, and lists what to review.
It's a Stet library with a small command.

## How it decides
Each question sits on one **level** of a ladder, which says how well the student remembers it. After an
answer, it rests for that level's interval, and is then **due** to be answered again.

- A question starts on level 0, and is due at once.
- A right answer to a due question raises it one level, up to the top. An early right answer changes nothing.
- A wrong answer, early or not, drops it to level 0, where it starts a new interval.
- A neglected question fades, losing a level for every so many days that it's overdue (`fade_days`).
- From the date that its answer changes, a question starts afresh. From the date it's retired, it's left out.

A question is **mastered** when it's on the instructor's mastery level or higher, even if it's overdue. A topic
is **current** when it has questions, and the instructor's percentage of them are mastered.

The **run** is the number of days with a passed mock, after the day of the latest failure, however old that
is. Passes that have expired don't count, and nor does a second pass on one day.

**Booking is open when every required topic is current and the run is long enough.**

## Running it
Run these in the project's folder:

    stet build src/readiness/main.stet -o tmp/readiness
    tmp/readiness demo/course.json demo/student.json --on 2027-01-07

```
Booking is closed on 2027-01-07.
- Mocks passed in a row: 1 (needs 2)
- signs: 1 more to master
Answers and mocks with a later date, not counted: 3

Topic         Required  Mastered  Levels 0-3  Status
signs         yes       1 of 2    1 0 1 0     1 more to master
right of way  yes       2 of 2    0 0 2 0     current
towing        no        0 of 1    0 1 0 0     1 more to master

To review     Topic   Level  Why
town-limit    signs   0      answer changed
trailer-load  towing  1      3 days overdue
```

"Levels 0-3" counts the topic's questions on each level. Answers and mocks dated after the report's day are
left out, even failed mocks, and one line says how many. If any passes are too old, or are extra on their day,
lines under the run say how many.

Without `--on`, the report is for today's local date. The command exits with 0 for any report, with 1 if a
file is unreadable or invalid, and with 2 for a wrong command line.

## The two files
The instructor writes the course, as in [demo/course.json](demo/course.json).

- `ladder` has `fade_days`, and each level's `interval_days` from level 0 up.
- `mastery` has the mastery `level` and `percent`.
- `booking` has the required `topics` and `mock_run`, and the pass mark, `mock_pass_percent`.
- `booking.mock_valid_days` is optional. A pass counts on its own day, and for this many days after.
- `booking.optional_topics` may list the other topics. If it's given, even as `[]`, every question's topic must
  be in one of the two lists, even if the question is retired. No topic may be in both.
- `questions` each have an `id`, a `topic` and an `answer`. Add to a question's `changes` when its answer
  changes, and give it a `retired_on` date instead of deleting it.

Each student has a file of dated answers and mock scores, as in [demo/student.json](demo/student.json).
Entries may be in any order, but list one day's answers in the order that they were given.

## Limits that can mislead a school
- **A mistyped date can't be told from a true one,** whether it's on a mock, an answer, a change, a retirement
  or a period away. A wrong year can hide a failure and open booking, or leave a student with empty plans. The
  only warning is the line about answers and mocks with a later date.
- **A mock has no least size,** so a score of 1 out of 1 is a pass.
- **A skipped question has to be entered as a wrong choice,** such as "-". An empty choice is refused, and if
  the entry is left out, the question keeps its level.
- **An `answer` that's edited in place resets nothing.** The old choices are marked again, so wrong ones can
  become right. Use `changes` instead.
- **Without `mock_valid_days`, passes never expire,** so ones from years ago can open booking.
- **Without `optional_topics`, any topic is allowed.** A question tagged "sings" then drops out of "signs",
  and booking can open with it unanswered.
- **A course may require no topics or no mocks.** If it requires neither, anyone may book.
- **A forecast supposes that every answer is right.** Mistakes and skipped plans usually delay it, so go by the
  verdict on the day.
- **Words can be marked wrongly, so option letters such as "A" are the safest answers.** A few different words
  [read the same](#which-texts-read-the-same), such as "πότε" and "ποτέ". But "STRASSE" is wrong for "Straße", as is
  a full-width or Cyrillic letter for a Latin one, or a curly apostrophe for a straight one.

## The daily plan
`--plan N` replaces the review list with a plan of N questions a day. With `--plan 1`, the report above ends:

```
Plan: 1 to do, 0 done, 1 more due.
At 1 a day, all answered right, required topics are current on 2027-01-10.
Mock passes still missing on that day: 1

To study    Topic  Level  Why
town-limit  signs  0      answer changed
```

A question is **done** if it was due when the day began and has been answered that day, right or wrong, planned
or not. The plan has the first N due questions, less one for each that's done, and "more due" counts the rest.
The required topics' questions come first, and then the others. Each group goes in this order:

1. Those whose answer changed come first.
2. Those due on the mastery level or lower follow, most overdue first.
3. Those never answered are next. Each comes from the topic with the largest fraction of its questions never
   answered and not yet placed, or on a tie from the earlier topic in the table.
4. Those above the mastery level come last, most overdue first.

Other ties go by the course's order.

The **forecast** is the first day at whose end every required topic would be current, if the student answered
each day's plan right and nothing else. It looks up to 365 days ahead, and allows for fading, days off, and
coming changes and retirements. It leaves out answers and mocks with a later date.

A student's file may list **days off**, as weekdays and as periods that include both ends:

    "rest_days": ["saturday", "sunday"],
    "away": [{"from": "2027-02-13", "to": "2027-02-21"}]

On those days the plan is empty, and says "Today is a day off." Questions still fade, passes still expire, and
answers and mocks count as usual.

## Which texts read the same
A choice is right if it reads the same as the answer. A course is refused if two questions' topics read the
same but aren't identical, even if one is retired. Ids, and the names in the two lists of topics, have to match
exactly. Only these differences are ignored:

- Case doesn't count, and nor does whether an accent is encoded apart from its letter.
- Spaces of any kind, including tabs, count only between two digits. So "50km/h" is "50 km/h", but "1 1/2"
  isn't "11/2".
- Invisible characters don't count, such as a soft hyphen, or a control character that isn't a space.
- The letters i, ı, I and İ are one, so "HAYIR" is "Hayır".
- Accents on Greek letters don't count, including the diaeresis and the breathings, so "ΟΧΙ" is "Όχι". But
  "Si" isn't "Sí".

## The library
The library reads no file and no clock. In another project, run `stet add DIR school/readiness`, where DIR is
this folder, and then write:

```stet
import time { Date }
import school/readiness { Course, Student }

pub fn may_book(course_json: Str, student_json: Str, today: Date) -> Bool {
  readiness.assess(Course.from_json(course_json), Student.from_json(student_json), today).may_book
}
```

`readiness.plan` returns the plan and the forecast. `Course.new` and `Student { answers, mocks }` take values
instead of JSON. [readiness.stet](readiness.stet) has every public name.

## What's proved, and what's only tested
These are proved of every report and plan that the library returns. They're stated in
[src/rules.stet](src/rules.stet), and on `assess`, `plan` and the functions that they call.

- Each question in use sits on exactly one level, which only its own answers decide. It climbs, drops, falls
  due and fades as "How it decides" says, so an early answer never raises it.
- Answers from before a change never affect a question's level or when it's due. Retired questions count for
  nothing.
- Each topic that's required or has a question in use is listed once, and its counts and whether it's current
  follow from its questions' levels.
- Booking is open exactly when every required topic is current and the run is long enough.
- The run is counted as described, from the mocks up to the report's day, however they're ordered or repeated.
  Each pass since the latest failure is reported once: as too old if it has expired, and otherwise in the run or
  as extra on its day.
- The review list has each due question once and nothing else. It goes by lowest level, then most overdue, then
  the course's order.
- Listing days off or optional topics changes nothing in a report.
- A plan has the size, counts and order given above, and is empty on a day off. Step 3 is proved as one sort, and
  it's only tested that this is the same as picking one question at a time.
- Adding that day's answer to a plan's first question, at the end of the student's list, leaves exactly the rest.
- A student who [follows the plans](src/diary.stet) first has every required topic current on the forecast day,
  or not within 365 days if there's none. This supposes that the course, N and the days off stay the same.
- The passes missing are how far the run would fall short on the forecast day, if no more mocks were sat.

It's also proved that no call of the library panics, even on damaged JSON, and that `assess` and `plan` refuse
only an answer to a question that the course lacks. `Course.new` refuses just a repeated id, a mastery level
above the top, and topics that break the rules above. Otherwise it keeps what it's given.

**The limits on each value are checked at run time,** such as an interval of at least a day, or a score within
its total. A file that breaks one is refused, and a caller's code that builds such a value panics.

**Which texts read the same is only tested,** on every Unicode character and on generated ways of typing words.
So the proofs say what a right or a wrong choice does, but not which choices are right, or which spellings of a
topic are caught.

**The rest is only tested too.** That covers reading the files, what a refusal names, today's date, the order of
the topics, the printout, the exit codes and speed. The tests also compare whole reports and plans with a
day-by-day model, and run the command on 500,000 each of answers, mocks and periods away.
