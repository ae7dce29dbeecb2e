# Notes

## Open questions about the spec
None.

## Rules that must always hold
1. Answering a question again before its interval has passed never raises its level.
2. Booking opens only when every required topic is current and the required run of mock exams has
   been passed, on that many different days, with none of those passes too old. A forecast never opens it.
3. Each question sits on exactly one level.
4. Retired questions count for nothing.
5. A neglected question fades, and stays on the review list until it is answered.
6. Once a question's answer has changed, nothing that the student answered before then counts.
7. Listing the mocks in another order, or entering one again anywhere, never changes the run or whether
   booking is open.
8. The run, the passes too old to count and the extra passes on the same day add up to the passes
   since the latest failure, which are those dated on a later day than it.
9. No course is accepted in which two questions' topics read the same but aren't identical. Nor is one that
   lists its optional topics, and has a question whose topic the instructor didn't list.
10. A plan never has more than the day's number of questions, a question twice, or one that isn't due. On a
    day off it has none.
11. Answering a plan's first question that day, right or wrong, leaves exactly the rest of it.
12. A student who follows the plans, answering right, first has every required topic current on the
    forecast day. Entries that were already dated after the report's day play no part.
13. Listing days off never changes a level, the review list or whether booking is open.
14. Texts read the same just when they differ only in the ways that README.md lists. That one rule marks
    choices and compares questions' topics.

## Other rules
Questions and mocks:
- A mistake may leave a student better off later, since right answers that would have been early then count.
- A change takes effect as its day begins, so an answer on that day is marked against the new answer, and
  makes the question done. It resets the question even if it keeps the same letter, since that option may have
  been reworded.
- A question has no starting date, so one that's added counts in reports on earlier days too.
- A mock is only a score. It moves no question and is never marked again.
- Nothing is rounded up to a pass mark or a mastery percentage.

What a file may hold:
- An unknown field is refused, and so is a null for `mock_valid_days`, `optional_topics`, `rest_days` or `away`.
- The mastery level, `mock_valid_days` and a mock's total are each at least 1.
- Ids, topics, answers and choices may not be empty, or begin or end with any kind of space.
- A question's changes are listed oldest first, on different dates.
- A name may be repeated in `optional_topics`.
- A weekday is written in full, in lower-case English. A period away needs both dates, and can't end before it
  begins.
- The lists of days off may be empty or in any order, and may repeat or overlap. All seven weekdays may be rest
  days, and a period may be of any length, past or future.

Texts:
- Between two decimal digits of any script, what counts is whether there's a space, and not how many or which.
- A Greek iota subscript reads as the letter ι. An accent that's parted from it by a space or a control
  character is on that ι, and so is ignored.

Plans:
- A `--plan` number that isn't a whole number from 1 to 2^63 - 1 is a wrong command line.
- A forecast looks no further than 9999-12-31, the last date there is.
- Days off count toward a forecast's 365, and it can fall on one, as when the last unmastered question is
  retired then.
- With 1,000 questions and 20,000 answers, a forecast that finds no day takes under a second of processor time.
