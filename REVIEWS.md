# Reviews

## 2027-01-08, at 1e2d5f3
Two small bugs, both in which texts read the same. None was found in the ladder, the run of mocks, the
plan, the forecast or days off.

### What was tried
- 4,000 random courses and students, with changes, retirements, ties, later dates and days off, against a
  new model of the tickets' rules. Every printout agreed, apart from padding, which wasn't compared.
- Files that were cut short, doubled, swapped, deeply nested, linked or piped, and ones with nulls, repeated
  fields, control characters, or bad weekdays, periods, dates and scores. Each was read or refused rightly.
- The first and last dates, the forecast's 365th day, intervals and plans of 2^63 - 1, and time zones.
- The library from another project. Following the plans across a holiday met the forecast.
- Forecasts that find no day: 0.1 s with 1,000 questions and 20,000 answers, and under 6 s with a million
  answers, 50,000 questions, 20,000 topics or 500,000 periods away.

Each case below edits these files, for which booking is open with `--on 2027-01-07`:

    {"ladder": {"interval_days": [1, 14], "fade_days": 7}, "mastery": {"level": 1, "percent": 100},
     "booking": {"topics": ["signs"], "mock_run": 2, "mock_pass_percent": 86},
     "questions": [{"id": "stop", "topic": "signs", "answer": "A"}]}

    {"answers": [{"on": "2027-01-04", "question": "stop", "choice": "A"}],
     "mocks": [{"on": "2027-01-04", "score": 45, "out_of": 50}, {"on": "2027-01-05", "score": 45, "out_of": 50}]}

### Bugs
NOTES.md says that texts read the same if they differ only in case or spacing. Such a choice is right, and
a course with two such topics is refused.

1. **Texts that differ only by a missing space don't read the same.**
   - Rename "signs" to "road signs" in both places, and add `{"id": "y", "topic": "roadsigns", "answer": "A"}`.
     The course should be refused. The program prints "Booking is open", with y never answered. A course
     that lists `optional_topics` is safe from this.
   - Make the answer and the choice "50 km/h", and add the choice "50km/h" on 2027-01-06. That's an early
     right answer, so booking should stay open, as it does for "50  KM/H". The program drops the question to
     level 0, and closes booking.
2. **Turkish words that differ only in the case of an i don't read the same.**
   - As above, with the required topic "ilk yardım", and "İlk yardım" on y. The course should be refused,
     as it is for "signs" and "Signs". Booking opens, with y never answered.
   - Make the answer "Hayır" and the choice "HAYIR". It should be right, as "EVET" is for "Evet". It's
     marked wrong, and booking is closed.

### For the owner to decide
These follow the written rules or look deliberate, but could hurt a student.
- **Should answers on the day of a change count?** With `"changes": [{"on": "2027-01-04", "answer": "A"}]`,
  booking stays open, though the student may have answered before the question was reworded. If the new
  answer is "B", their "A" is marked wrong, and a "B" later that day is early, so it stays on level 0.
- **Should README.md warn of other mistyped dates?** It names only failed mocks. A wrong answer dated
  2026-01-06 for 2027-01-06 also leaves booking open, and so does a change to "B" dated 2072-01-06. Neither
  shows in the printout.
- **Should a day off say when it ends?** A student with no answers, who's away from 2027-01-07 to 2072-01-09
  by mistake, gets an empty plan and "not current within 365 days". Nothing points to the period.
- **Is "STRASSE" right for "Straße"?** It's marked wrong. src/spelling.stet keeps ß and ss apart on purpose,
  but NOTES.md doesn't say so. A Cyrillic "А" for "A", and "driver’s" for "driver's", are marked wrong too.
- **Should a mock have a least size?** Two scores of 1 out of 1 open booking.

The risks that README.md and NOTES.md already accept are as they say. Booking opens with a failed mock dated
2026 or 2072 by mistake, with a review six days overdue, and for a new student if the course requires nothing.
Without the two optional fields, it also opens with passes from 2017, or an unanswered question in "sings".

## 2027-01-08, at 1a3af0e
A second look at the same code, so the two bugs above are still there. It found two more small ones in
which texts read the same, and none elsewhere.

### What was tried
- 15,723 pairs of a character and its other case or encoding, as answer and choice. Only ß, the dotless ı,
  ŉ, ẚ, and ligatures such as ﬁ and the Armenian և, were marked wrong. Then whole words in several scripts.
- The tables' padding, with wide, right-to-left, combining and control characters. The columns line up. A
  right-to-left mark in a topic prints as "�" under the verdict, though not in the table.
- Odd and repeated options, numbers and dates in other JSON forms, a byte-order mark, UTF-16 and Latin-1.
- From another project: saving a student and a course's parts as JSON and reading them back, which lost
  nothing, and giving a mock a total of 0, which panics as README.md says.
- Six courses of 100 or 700 questions, at 19 or 55 sizes of plan each. Neither a smaller plan nor resting on
  Sundays ever brought the forecast forward.
- Forecasts that find no day, on 1,000 questions: under a second with 365 levels, 300 changes to each
  question, ids and answers of 200 letters, 500,000 answers to one question, or mocks on 500,000 days.

Each case below edits the two files in the first review, and uses `--on 2027-01-07`.

### Bugs
NOTES.md says that texts read the same if they differ only in case or invisible characters. A course that
lists `optional_topics` is safe from the cases about topics, but not from those about choices.

1. **A Greek word doesn't read the same in capitals,** which Greek writes without the accent.
   - Rename "signs" to "Σήματα" in both places, and add `{"id": "y", "topic": "ΣΗΜΑΤΑ", "answer": "A"}`. The
     course should be refused, as it is for "σήματα". The program prints "Booking is open", with y never
     answered.
   - Make the answer "Όχι" (no) and the choice "ΟΧΙ". It should be right, as "ΝΑΙ" is for "Ναι" (yes). It's
     marked wrong, and booking is closed.
2. **An invisible control character counts as a difference,** such as the NUL that pads an exported field.
   U+001F and U+007F do the same.
   - Add `{"id": "y", "topic": "signs\u0000", "answer": "A"}`. The course should be refused, as it is for
     `"signs\u200b"`. Booking opens, with y never answered.
   - Add the choice `"A\u0000"` on 2027-01-06. That's an early right answer, so booking should stay open, as
     it does for `"A\u200b"`. The program drops the question to level 0, and closes booking.

### For the owner to decide
These follow the written rules, but could hurt a student. The first three open booking with no warning.
- **Should a pass count on a day that also has a failure?** Add 30 of 50 on 2027-01-05 and a pass on
  2027-01-06, and booking is closed. It opens if the same mocks are listed newest first, or if the pass of
  2027-01-05 is entered again at the end. README.md asks for a day's entries in order, but doesn't say that
  a slip can cost the fee.
- **Should the report count the retired questions?** Add an unanswered question in "signs" that's to retire
  on 2027-06-01, and booking is closed. Mistype that as 2026-06-01, and it opens, with "1 of 1" mastered.
- **Should an answer record what was right when it was given?** Make the student's only choice a wrong "B",
  and then edit the course's `answer` to "B" instead of adding a change. Booking opens, though they've never
  given an answer that was right at the time. README.md warns against the edit, but nothing detects it.
- **How is a skipped question entered?** One choice of "" refuses the whole file, and leaving the entry out
  keeps the question's level. README.md doesn't say to enter it as a wrong choice.
- **Is a full-width "Ａ" right for "A", or "５０" for "50"?** Japanese keyboards type these. Both are marked wrong.
