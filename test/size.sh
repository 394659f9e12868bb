#!/bin/sh
# Runs a million state changes through the built program: four weeks of a line of 20 machines, with
# a jam every 96 seconds that stops them all for a minute.
set -eu

awk 'BEGIN { print "machine,rate,capacity"; for (m = 0; m < 20; m++) print "m" m ",60,10" }' > line.csv
awk '
function change(t, m, state) {
  printf "2027-01-%02d %02d:%02d:%02d,m%d,%s\n", 1 + t / 86400, t / 3600 % 24, t / 60 % 60, t % 60, m, state
}
BEGIN {
  print "time,machine,state"
  for (jam = 0; jam < 25000; jam++) {
    for (m = 0; m < 20; m++) {
      away = m - jam % 20
      start = jam * 96 + (away < 0 ? -away : away)
      change(start, m, away == 0 ? "fault" : away > 0 ? "starved" : "blocked")
      change(start + 60, m, "running")
    }
  }
}' > changes.csv

start=$(date +%s)
"$PROGRAM" line.csv changes.csv > report
echo "a million changes took $(( $(date +%s) - start )) s"

[ "$(grep -c '^Episode .* fault, 60.0 items lost$' report)" = 25000 ]
grep -Eq '^  unexplained +0.0 +0s$' report
grep -Eq '^  total +1500000.0 +416h40m00s$' report
