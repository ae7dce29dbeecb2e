# Notes

## Open questions about the spec
- **Does an early right answer restart the interval?** Here it changes nothing. If it restarted the
  interval, a student who practised every day would never climb.
- **May a mistake leave a student better off later?** Here it can. After a wrong answer the question
  is soon due again, so right answers that would have been early now count, and it starts to fade
  later. Booking can then be open on a day when it would be closed had every answer been right.
  The alternative is to let an early right answer put off fading, though it raises nothing.
- **When is a topic "current"?** Here, when the instructor's percentage of its questions stand on the
  instructor's level or higher, after fading. A question that is due counts until it fades below it,
  so booking can be open while reviews are overdue. The alternative is to count only resting questions.
- **What of a required topic with no questions in use?** Here it is never current, so a topic that's
  emptied, or misspelled in `booking.topics`, keeps booking closed, and the report says why.
- **Should a course list all of its topics?** Here it doesn't, so a question tagged "sings" forms an
  optional topic, shown in the report, and booking can open without it. A list would let it be refused.
- **Should a failed mock with a later date hold booking back?** Here it's left out, so a mistyped year
  can open booking, with only a line that counts such entries. The command could instead refuse dates
  after the real today. A year that's mistyped as an earlier one would still go unnoticed.
- **May a run of mocks be sat on one day?** Here it may, so one pass entered twice is a run of two.
  The alternative is to count one pass a day, or to give each sitting an id.
- **Do mock results change with time?** Here a result is a score. It doesn't expire, moves no
  question, and isn't marked again when a question is retired or its answer changes.

## Rules that must always hold
1. Answering a question again before its interval has passed never raises its level.
2. Booking opens only when every required topic is current and the required run of mock exams has
   been passed.
3. Each question sits on exactly one level.
4. Retired questions count for nothing.
5. A neglected question fades, and stays on the review list until it is answered.
6. Once a question's answer has changed, nothing that the student answered before then counts.

## Other rules
- Ids, topics, answers and choices may not be empty, or begin or end with any kind of space.
- Two texts *read the same* if they differ only in case, spacing, invisible characters or how an
  accent is encoded. A course is refused if two questions' topics read the same but aren't identical,
  even if one of the questions is retired. Otherwise ids and topics match exactly.
- A choice is right if it reads the same as the answer.
- An answer to a question that the course lacks is refused, so retire a question instead of deleting it.
- An unknown field, a repeated question id and a mastery level of 0 or above the top are refused.
- A question's changes are listed oldest first, on different dates. Each one resets it, even if it
  keeps the same letter, since that option may have been reworded.
- An answer given on the day of a change is marked against the new answer.
- A question has no starting date, so one that's added counts in reports on earlier days too.
- Answers and mocks dated after the report's day are left out, and the report says how many.
- Nothing is rounded up to a pass mark or a mastery percentage.
- A course may require no topics, or a run of no mocks.
- The review list has every due question, required or not: lowest level first, then most overdue,
  then in the course's order.
