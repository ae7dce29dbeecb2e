# Notes

## Open questions about the spec
None.

## Rules that must always hold
1. Answering a question again before its interval has passed never raises its level.
2. Booking opens only when every required topic is current and the required run of mock exams has
   been passed, on that many different days, with none of those passes too old. A forecast never opens it.
3. Each question sits on exactly one level.
4. Retired questions count for nothing.
5. A neglected question fades, and stays on the review list until it is answered.
6. Once a question's answer has changed, nothing that the student answered before then counts.
7. Listing the mocks in another order, or entering one again anywhere, never changes the run or whether
   booking is open.
8. The run, the passes too old to count and the extra passes on the same day add up to the passes
   since the latest failure, which are those dated on a later day than it.
9. No course is accepted in which two questions' topics read the same but aren't identical. Nor is one that
   lists its optional topics, and has a question whose topic the instructor didn't list.
10. A plan never has more than the day's number of questions, a question twice, or one that isn't due. On a
    day off it has none.
11. Answering a plan's first question that day, right or wrong, leaves exactly the rest of it.
12. A student who follows the plans, answering right, first has every required topic current on the
    forecast day. Entries that were already dated after the report's day play no part.
13. Listing days off never changes a level, the review list or whether booking is open.
14. Texts read the same just when they differ only in the ways that README.md lists. That one rule marks
    choices and compares questions' topics.

## Other rules
- An early right answer changes nothing: it neither restarts the interval nor puts off fading.
- A mistake may leave a student better off later, since right answers that would have been early
  then count.
- A topic is current when the instructor's percentage of its questions are on the instructor's level
  or higher, after fading, even while reviews are overdue.
- A required topic with no questions in use keeps booking closed.
- A mock is only a score, out of any total from 1 up. It moves no question and is never marked again.
- Every failure ends the run, however old.
- A pass that's too old is counted only as that, even if it shares its day with another.
- `booking.optional_topics` changes nothing in a report. A name may be repeated in it, and is in both
  lists only if it's written exactly as in `booking.topics`.
- A null for `booking.mock_valid_days` or `booking.optional_topics` is refused. Leave the field out.
- Ids, topics, answers and choices may not be empty, or begin or end with any kind of space.
- A Greek iota subscript reads as the letter ι. An accent that's parted from it by a space or a control
  character is on that ι, and so is ignored.
- An answer to a question that the course lacks is refused, so retire a question instead of deleting it.
- An unknown field, a repeated question id and a mastery level of 0 or above the top are refused.
- A question's changes are listed oldest first, on different dates. Each one resets it, even if it
  keeps the same letter, since that option may have been reworded.
- An answer given on the day of a change is marked against the new answer.
- A question has no starting date, so one that's added counts in reports on earlier days too.
- Answers and mocks dated after the report's day are left out and counted, failed mocks too.
- Nothing is rounded up to a pass mark or a mastery percentage.
- A course may require no topics, or a run of no mocks.
- The review list has every due question, required or not: lowest level first, then most overdue,
  then in the course's order.
- A change takes effect as its day begins, so a question that's answered on that day is done.
- An early answer uses up none of the day's plan, even if it's wrong.
- A `--plan` number above 2^63 - 1 is a wrong command line.
- A forecast looks no further than 9999-12-31, the last date there is.
- By rules 10 and 12, a forecast supposes that nothing is answered on a day off. Such days count toward
  its 365, and it can fall on one, as when the last unmastered question is retired then.
- All seven weekdays may be rest days, and a period away may be of any length, past or future.
