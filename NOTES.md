# Notes

## Open questions about the spec
- **Does an early right answer restart the interval?** Here it changes nothing. If it restarted the
  interval, a student who practised every day would never climb.
- **When is a topic "current"?** Here, when the instructor's percentage of its questions stand on the
  instructor's level or higher, after fading. A question that is due counts until it fades below it.
- **What of a required topic with no questions in use?** Here it is never current, so a misspelled
  or emptied topic keeps booking closed, and the report says why.
- **Do mock results change with time?** Here a result is a score. It doesn't expire, moves no
  question, and isn't marked again when a question is retired or its answer changes.

## Rules that must always hold
1. Answering a question again before its interval has passed never raises its level.
2. Booking opens only when every required topic is current and the required run of mock exams has
   been passed.
3. Each question sits on exactly one level.
4. Retired questions count for nothing.
5. A neglected question fades, and stays on the review list until it is answered.
6. Once a question's answer has changed, nothing that the student answered before then counts.
