# Theory Test Readiness

A Stet library, with a small command, that replays a learner's answers and mock exams. It reports
readiness by topic and today's review list, and says whether they may book the real theory test.

    stet build src/readiness/main.stet -o tmp/readiness
    tmp/readiness demo/course.json demo/student.json --on 2027-01-07

```
Booking is closed on 2027-01-07.
- Mocks passed in a row: 1 (needs 2)
- signs: 1 more to master
Answers and mocks with a later date, not counted: 3

Topic         Required  Mastered  Levels 0-3  Status
signs         yes       1 of 2    1 0 1 0     1 more to master
right of way  yes       2 of 2    0 0 2 0     current
towing        no        0 of 1    0 1 0 0     1 more to master

To review     Topic   Level  Why
town-limit    signs   0      answer changed
trailer-load  towing  1      3 days overdue
```

Without `--on`, it reports on today's local date. It exits with 0 for any report, open or closed,
with 1 if a file is unreadable or invalid, and with 2 for a wrong command line.

## The files
The instructor writes the course, as in [demo/course.json](demo/course.json):

| Field | Meaning |
|-|-|
| `ladder.interval_days` | How long a question rests on each level before it's due, from level 0 up |
| `ladder.fade_days` | A question loses a level for every this many days that it's overdue |
| `mastery` | A topic is current when `percent` of its questions are on `level` or higher |
| `booking` | The `topics` that must be current, and a `mock_run` of latest mocks that must each reach `mock_pass_percent` |
| `questions` | Each has an `id`, a `topic` and an `answer`, and may have dated `changes` and a `retired_on` date |

When a question's answer changes, add to its `changes`. Editing `answer` instead marks all the old
choices again, and resets nothing.

Each student has a file of dated answers and mock scores, as in [demo/student.json](demo/student.json).
Dates may be in any order, but list one day's entries in the order that they happened.

## The ladder
- A question starts on level 0, and is due at once.
- A right answer to a due question raises it one level, up to the top, and starts its interval.
  An early right answer changes nothing.
- A wrong answer, early or not, drops it to level 0 and starts that level's interval.
- From the date of a change, a question starts afresh. From the date it's retired, it's left out.

## The library
It reads no file and no clock. In another project, run `stet add DIR school/readiness`, where DIR is
this folder, and then:

```stet
import time { Date }
import school/readiness { Course, Student }

pub fn may_book(course_json: Str, student_json: Str, today: Date) -> Bool {
  readiness.assess(Course.from_json(course_json), Student.from_json(student_json), today).may_book
}
```

`Course.new` and `Student { answers, mocks }` take values instead of JSON. The report also has
`topics`, `mock_run`, `review`, and each question's level in `standings`.

## What's proved
These hold of every report that `readiness.assess` returns, for any course, student and day. They're
stated in [src/rules.stet](src/rules.stet), and on `assess` and the functions that it calls.

- **Early answers.** Answering a question before it's due never raises its level. An early right
  answer changes neither its level nor its due day, then or later, whatever answers follow it.
- **The ladder.** A right answer to a due question raises it one level, up to the top, and a wrong
  one drops it to level 0. It's next due exactly when that level's interval has passed. Each answer
  is marked against what was right on its own day.
- **Neglect.** A question that's left alone never rises. It falls due, loses a level for every
  `fade_days` that it's overdue, and stays on the review list until it's answered or retired.
- **Changed answers.** After a change, a question is due on level 0 until it's answered again. Its
  level and due day are always what they'd be without the answers from before the change.
- **One level each.** Each question in use sits on exactly one level, which only its own answers decide.
- **Retired questions.** Deleting them, and the answers to them, changes nothing in the report.
- **Booking** is open exactly when the report shows every required topic as current, and the required
  run of latest mocks are all passes. Passes from before the day of a failure never count toward the run.
- **Topics.** Each one that's required or has a question in use is listed once. Its counts, and whether
  it's current, follow from its questions' levels.
- **The review list** has each due question once and nothing else: lowest level first, then most
  overdue, then in the course's order.
- **Order.** Answers and mocks are taken by date, and one day's in the order listed.

`assess` refuses a student only for an answer to a question that the course lacks. `Course.new`
refuses just a repeated id, a topic that two questions write in different ways, and a mastery level
above the top, and otherwise keeps what it's given.

The proofs start at a `Course` and a `Student`, and stop at the `Report`. Only one goes further: no
call of the library panics, even on damaged JSON. None says how much time or memory a call takes.

**Checked at run time,** as the files are read: the limits on each value, such as an interval of at
least a day, a score within its total, names with no space around them, and changes in date order.
Code that builds such a value itself panics if it's outside those limits.

**Only tested:** what's read from the files, which ways of typing a choice or a topic count as the
same, finding today's date, the order of the topics, the printout and the exit codes. The tests also
compare whole reports with a day-by-day model, on generated ladders, mastery rules and booking
requirements, run the built command on 500,000 answers, and call the library from another project.
