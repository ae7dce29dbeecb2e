// Which choices and topics read the same.
import json
import readiness { Label, Question, Student }
import server/scenarios
import ../main { refused, run, run_raw, verdict }
import ./samples { booking_is_open, one_question_short, ready, small_school }
import /src/helpers { School, chose, day, question }

// A course that requires one topic is refused if question "y" has the other, even if y is retired.
fn expect_retyped(required: Label, other: Label) {
  school = School {
    ..small_school,
    questions: [question("stop", required), question("y", other)],
    required: [required],
  }

  retyped = refused("course: questions stop and y write the same topic in different ways")
  expect run(school, ready) == retyped
  expect run(school.with_retirement("y", day(1)), ready) == retyped
}

fn verdict_on_choice(answer: Label, choice: Label) -> List<Text> {
  school = School { ..small_school, questions: [Question { ..question("stop"), answer }] }
  verdict(run(school, Student { ..ready, answers: [chose(day(4), "stop", choice)] }))
}

fn expect_right(answer: Label, choice: Label) {
  expect verdict_on_choice(answer, choice) == booking_is_open
}

fn expect_wrong(answer: Label, choice: Label) {
  expect verdict_on_choice(answer, choice) == one_question_short
}

test "a space makes no difference, except between two digits" with scenarios {
  expect_retyped("road signs", "roadsigns")
  expect_right("50 km/h", "50km/h")
  expect_right("50km/h", "50 KM / H")
  expect_right("1 1/2", "1 \t1/2")
  expect_wrong("1 1/2", "11/2")
  expect_wrong("12", "1\t2")
  expect_wrong("1.5", "15")
}

test "a control character makes no difference" with scenarios {
  expect_retyped("signs", "signs\u{0}")
  expect_retyped("signs", "si\u{7f}gns")
  expect_right("A", "A\u{0}")
  expect_right("12", "1\u{1f}2")
  expect_wrong("A", "\u{0}")
}

test "i, ı, I and İ are one letter" with scenarios {
  expect_retyped("ilk yardım", "İlk yardım")
  expect_right("Hayır", "HAYIR")
  expect_right("İki", "iki")
  expect_right("I\u{307}ki", "IKI")
  expect_wrong("Sí", "Si")
  expect_wrong("ön", "on")
}

test "an accent on a Greek letter makes no difference" with scenarios {
  expect_retyped("Σήματα", "ΣΗΜΑΤΑ")
  expect_right("Όχι", "ΟΧΙ")
  expect_right("Μάιος", "ΜΑΪΟΣ")
  expect_right("πότε", "ποτέ")
}

test "a choice that only looks or sounds like the answer is wrong" with scenarios {
  expect_wrong("Straße", "STRASSE")
  expect_wrong("A", "Ａ")
  expect_wrong("A", "\u{410}")
  expect_wrong("driver's", "driver’s")
}

test "a choice is marked the same if its file writes it in escapes" with scenarios {
  (answer, escaped, choice) = each(
    ("IKI", `I\u0307ki`, "I\u{307}ki"),
    ("signs", `si\u007fgns`, "si\u{7f}gns"),
    ("A", `\u0410`, "\u{410}"),
  )
  school = School { ..small_school, questions: [Question { ..question("stop"), answer }] }
  student = json.encode(ready).replace(`"choice":"A"`, `"choice":"` + escaped + `"`)
  expect verdict(run_raw(school.file(), student, "course student --on 2027-01-07"))
    == verdict_on_choice(answer, choice)
}

test "an early answer to a changed question is right however it's spaced or padded" with scenarios {
  school = small_school.with_change("stop", day(3), "50 km/h")
  student = Student {
    ..ready,
    answers: [chose(day(4), "stop", "50km/h"), chose(day(6), "stop", "50 km/h\u{0}")],
  }

  expect verdict(run(school, student)) == booking_is_open
  for on in 7..18 {
    expect run(school, student, day(on)).stdout.ends_with("\nNothing to review.\n")
  }

  expect run(school, student, day(18)).stdout.ends_with("\nstop       signs  1      due today\n")
}

test "ids and required topics still match exactly" with scenarios {
  for (id, shown) in [("st op", "st op"), ("stop\u{0}", `stop\x00`)] {
    expect run(small_school, Student { ..ready, answers: [chose(day(4), id)] })
      == refused("student: question {shown}, answered on 2027-01-04, isn't in the course")
  }

  untagged = School {
    ..small_school,
    questions: [question("stop", "roadsigns")],
    required: ["road signs"],
  }

  expect verdict(run(untagged, ready)) == [
    "Booking is closed on 2027-01-07.",
    "- Mocks passed in a row: 2 (needs 2)",
    "- road signs: no questions in use",
  ]
}
