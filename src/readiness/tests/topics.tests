// A course's lists of required and optional topics.
import readiness { Question }
import server/scenarios { CommandResult }
import ../main { refused, run, verdict }
import ./samples { beginner, booking_is_open, ready, small_school }
import /src/helpers { School, day, question }

test "a misspelled topic is refused if the course lists its topics" with scenarios {
  misspelled = Question { ..question("yield", "sings"), retired_on: each(none, some(day(1))) }
  school = School { ..small_school, questions: [question("stop"), misspelled] }
  expect run(School { ..school, optional_topics: [] }, ready) == refused(
    "course: question yield has the topic sings, "
      + "which isn't in booking.topics or booking.optional_topics"
  )
  expect verdict(run(school, ready)) == booking_is_open
}

test "listing the optional topics changes nothing in the printout" with scenarios {
  school = School { ..small_school, questions: [question("stop"), question("trailer", "towing")] }
  listing = School { ..school, optional_topics: ["first aid", "towing"] }
  expected = """
    Booking is open on 2027-01-07.
    - Mocks passed in a row: 2 (needs 2)

    Topic   Required  Mastered  Levels 0-1  Status
    signs   yes       1 of 1    0 1         current
    towing  no        0 of 1    1 0         1 more to master

    To review  Topic   Level  Why
    trailer    towing  0      never answered

    """
  expect run(each(listing, school), ready) == CommandResult { stdout: expected }
}

test "a topic that's both required and optional is refused by name" with scenarios {
  expect run(School { ..small_school, optional_topics: ["signs"] }, ready)
    == refused("course: topic signs is in both booking.topics and booking.optional_topics")
}

test "a course that requires nothing opens booking for a beginner" with scenarios {
  expected = """
    Booking is open on 2027-01-07.
    - Mocks passed in a row: 0 (needs 0)

    Topic  Required  Mastered  Levels 0-1  Status
    signs  no        0 of 1    1 0         1 more to master

    To review  Topic  Level  Why
    stop       signs  0      never answered

    """
  expect run(School { ..small_school, required: [], mock_run: 0 }, beginner)
    == CommandResult { stdout: expected }
}
