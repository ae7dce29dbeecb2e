#!/bin/sh
# Tries what only the built command shows: large files, time zones and a full disk. It starts in the
# project's folder. Each check makes its own files in an empty folder, and is listed at the end.
set -eu

# These print the files that several checks use.

# 5,000 questions in 50 topics, of which t0 and t49 are required.
large_course() {
  awk 'BEGIN {
    print "{\"ladder\": {\"interval_days\": [1, 2, 5, 14], \"fade_days\": 7},"
    print "\"mastery\": {\"level\": 3, \"percent\": 100},"
    print "\"booking\": {\"topics\": [\"t0\", \"t49\"], \"mock_run\": 1, \"mock_pass_percent\": 86},"
    print "\"questions\": ["
    for (q = 0; q < 5000; q++)
      printf "%s{\"id\": \"q%d\", \"topic\": \"t%d\", \"answer\": \"A\"}\n", q ? "," : "", q, q % 50
    print "]}"
  }'
}

# The large course, with its other 48 topics listed as optional, and passes that expire.
strict_course() {
  optional=$(awk 'BEGIN { for (t = 1; t < 49; t++) printf "%s\"t%d\"", (t > 1 ? "," : ""), t }')
  large_course | sed "s/\"mock_run\"/\"optional_topics\": [$optional], \"mock_valid_days\": 31, &/"
}

# 1,000 questions, each a required topic. One more required topic is empty, so a forecast tries every
# day.
endless_course() {
  awk 'BEGIN {
    print "{\"ladder\": {\"interval_days\": [1, 2, 5, 14], \"fade_days\": 7},"
    print "\"mastery\": {\"level\": 2, \"percent\": 100}, \"booking\": {\"topics\": ["
    for (q = 0; q < 1000; q++) printf "\"t%d\",", q
    print "\"empty\"], \"mock_run\": 1, \"mock_pass_percent\": 86}, \"questions\": ["
    for (q = 0; q < 1000; q++)
      printf "%s{\"id\": \"q%d\", \"topic\": \"t%d\", \"answer\": \"A\"}\n", q ? "," : "", q, q
    print "]}"
  }'
}

# Each question of the large course is answered rightly on 100 days, with the newest answers first.
diligent_student() {
  awk 'BEGIN {
    print "{\"mocks\": [{\"on\": \"2026-04-01\", \"score\": 43, \"out_of\": 50}], \"answers\": ["
    for (d = 99; d >= 0; d--) for (q = 0; q < 5000; q++)
      printf "%s{\"on\": \"2026-%02d-%02d\", \"question\": \"q%d\", \"choice\": \"A\"}\n",
        n++ ? "," : "", 1 + int(d / 25), 1 + d % 25, q
    print "]}"
  }'
}

# 500,000 passes, 5,000 on each of 100 days, with the newest first.
student_with_many_passes() {
  awk 'BEGIN {
    print "{\"answers\": [], \"mocks\": ["
    for (copy = 0; copy < 5000; copy++) for (d = 99; d >= 0; d--)
      printf "%s{\"on\": \"2026-%02d-%02d\", \"score\": 43, \"out_of\": 50}\n",
        n++ ? "," : "", 1 + int(d / 25), 1 + d % 25
    print "]}"
  }'
}

new_student() {
  echo '{"answers": [], "mocks": []}'
}

# These are the checks.

long_history_is_mastered_and_then_fades() {
  large_course > course.json
  diligent_student > student.json

  "$PROGRAM" course.json student.json --on 2026-04-25 > out
  test "$(head -n 1 out)" = "Booking is open on 2026-04-25."
  test "$(grep -c ' 0 0 0 100 *current$' out)" = 50

  "$PROGRAM" course.json student.json --on 2026-12-01 > out
  test "$(head -n 1 out)" = "Booking is closed on 2026-12-01."
  test "$(grep -c ' overdue$' out)" = 5000

  # All 200 required questions have faded to level 0, and are back on level 3 after 2 + 5 days.
  "$PROGRAM" course.json student.json --on 2026-12-01 --plan 200 > out
  grep -qx 'Plan: 200 to do, 0 done, 4800 more due.' out
  grep -q 'required topics are current on 2026-12-08.$' out
}

# The student has 20,000 answers, and the second is of processor time.
longest_forecast_takes_under_a_second() {
  endless_course > course.json
  awk 'BEGIN {
    print "{\"mocks\": [], \"answers\": ["
    for (d = 1; d <= 25; d++) for (q = 0; q < 800; q++)
      printf "%s{\"on\": \"2026-04-%02d\", \"question\": \"q%d\", \"choice\": \"%s\"}\n",
        n++ ? "," : "", d, q, (q + d) % 7 ? "A" : "B"
    print "]}"
  }' > student.json

  for per_day in 1 50 1000; do
    (ulimit -t 1; "$PROGRAM" course.json student.json --on 2026-04-26 --plan $per_day) > out
    grep -q 'required topics are not current within 365 days.$' out
  done
}

# There are 500,000 rest days and periods away. Only the last period is still to come, so nearly every
# day of the forecast is looked for in all of them. 2026-04-26 is a Sunday.
day_off_is_found_among_many() {
  endless_course > course.json
  awk 'BEGIN {
    print "{\"answers\": [], \"mocks\": [], \"rest_days\": ["
    for (i = 1; i < 500000; i++) print "\"saturday\","
    print "\"sunday\"], \"away\": ["
    for (i = 1; i < 500000; i++)
      printf "{\"from\": \"%04d-02-13\", \"to\": \"%04d-02-21\"},\n", i % 2026, i % 2026
    print "{\"from\": \"2026-04-27\", \"to\": \"2026-04-28\"}]}"
  }' > student.json

  for day in 26 28; do
    "$PROGRAM" course.json student.json --on 2026-04-$day --plan 50 > out
    test "$(tail -n 1 out)" = "Today is a day off."
  done

  "$PROGRAM" course.json student.json --on 2026-04-29 --plan 50 > out
  grep -qx 'Plan: 50 to do, 0 done, 950 more due.' out
}

# The last 26 of the 100 days count.
many_passes_are_all_accounted_for() {
  strict_course > course.json
  student_with_many_passes > student.json

  "$PROGRAM" course.json student.json --on 2026-04-25 > out
  test "$(sed -n 2p out)" = "- Mocks passed in a row: 26 (needs 1)"
  test "$(sed -n 3p out)" = "- Passes too old to count: 370000"
  test "$(sed -n 4p out)" = "- Extra passes on the same day, not counted: 129974"
}

# A failure on the third day from the end, listed before that day's 5,000 passes, leaves two days.
one_failure_among_many_passes_ends_the_run() {
  strict_course > course.json
  student_with_many_passes | sed '1s/$/{"on": "2026-04-23", "score": 30, "out_of": 50},/' > student.json

  "$PROGRAM" course.json student.json --on 2026-04-25 > out
  test "$(sed -n 2p out)" = "- Mocks passed in a row: 2 (needs 1)"
  test "$(sed -n 3p out)" = "- Extra passes on the same day, not counted: 9998"
}

# All 500,000 choices are right only once their spaces, padding, i and Greek accents are evened out.
many_retyped_choices_are_right() {
  large_course | sed 's/"A"/"Όχι, hayır: 50 km"/' > course.json
  diligent_student | sed 's/"A"/"ΟΧΙ,HAYIR:50KM\\u0000"/' > student.json

  "$PROGRAM" course.json student.json --on 2026-04-25 > out
  test "$(grep -c ' 0 0 0 100 *current$' out)" = 50
}

# These two zones never share a date.
default_day_is_the_local_one() {
  large_course > course.json
  new_student > student.json

  for zone in EAST-13 WEST12; do
    before=$(TZ=$zone date +%F)
    TZ=$zone "$PROGRAM" course.json student.json > out
    grep -qE "^Booking is closed on ($before|$(TZ=$zone date +%F))" out
  done
}

# The day could be wrong.
unknown_zone_gives_no_verdict() {
  large_course > course.json
  new_student > student.json

  status=0
  TZ=Nowhere/Town "$PROGRAM" course.json student.json > out 2> err || status=$?
  test "$status" = 1
  test ! -s out
  grep -q '^readiness: TZ is Nowhere/Town' err
}

unwritten_report_is_a_failure() {
  [ -w /dev/full ] || return 0
  large_course > course.json
  new_student > student.json

  status=0
  "$PROGRAM" course.json student.json > /dev/full 2> err || status=$?
  test "$status" = 1
  grep -q '^readiness: the output is incomplete' err
}

scratch=$(mktemp -d)
trap 'rm -rf "$scratch"' EXIT
PROGRAM=$scratch/readiness
stet build src/readiness/main.stet -o "$PROGRAM"

# The script stops at the first line that fails, so the last name that it printed is that check's.
check() {
  echo "$1"
  mkdir "$scratch/files"
  (cd "$scratch/files"; "$1")
  rm -r "$scratch/files"
}

check long_history_is_mastered_and_then_fades
check longest_forecast_takes_under_a_second
check day_off_is_found_among_many
check many_passes_are_all_accounted_for
check one_failure_among_many_passes_ends_the_run
check many_retyped_choices_are_right
check default_day_is_the_local_one
check unknown_zone_gives_no_verdict
check unwritten_report_is_a_failure
