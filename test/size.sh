#!/bin/sh
# Runs a million state changes through the built program: four weeks of a line of 20 machines, with
# a jam every 96 seconds that stops them all for a minute.
set -eu
. "$(dirname "$0")/size_helpers.sh"

awk 'BEGIN { print "machine,rate,capacity"; for (m = 0; m < 20; m++) print "m" m ",60,10" }' > line.csv
write_changes '
  for (jam = 0; jam < 25000; jam++) {
    for (m = 0; m < 20; m++) {
      away = m - jam % 20
      start = jam * 96 + (away < 0 ? -away : away)
      change(start, "m" m, away == 0 ? "fault" : away > 0 ? "starved" : "blocked")
      change(start + 60, "m" m, "running")
    }
  }
'

write_report

[ "$(grep -c '^Episode .* fault, 60.0 items lost$' report)" = 25000 ]
grep -Eq '^  unexplained +0.0 +0s$' report
grep -Eq '^  total +1500000.0 +416h40m00s$' report
