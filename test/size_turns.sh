#!/bin/sh
# Runs a million state changes that can all be felt at once, across conveyors with a huge delay.
# a flickers 240,000 times, and then has as many faults during one wait of b's. c waits throughout.
set -eu

printf 'machine,rate,capacity\na,60,9000000\nb,60,9000000\nc,60,\n' > line.csv
awk '
function change(t, m, state) {
  printf "2027-01-%02d %02d:%02d:%02d,%s,%s\n", 1 + t / 86400, t / 3600 % 24, t / 60 % 60, t % 60, m, state
}
BEGIN {
  print "time,machine,state"
  for (t = 0; t < 480000; t += 2) {
    change(t, "a", "starved")
    change(t + 1, "a", "running")
  }
  change(t, "b", "starved")
  for (; t < 1200000; t += 3) {
    change(t, "a", "fault")
    change(t + 2, "a", "running")
  }
  change(t, "b", "running")
  for (; t < 2400000; t += 60) {
    change(t, "c", "starved")
    change(t + 59, "c", "running")
  }
}' > changes.csv

start=$(date +%s)
"$PROGRAM" line.csv changes.csv --flicker 1 > report
echo "a million changes took $(( $(date +%s) - start )) s"

# Every flicker loses its turn. Each fault has 3 s of b's wait, so the last gets what's left of c's.
[ "$(grep -c '^Episode ' report)" = 240000 ]
[ "$(grep -c '^Episode .* fault, 3.0 items lost$' report)" = 239999 ]
grep -qx 'Episode 240000: a fault, 460003.0 items lost' report
grep -Eq '^  unexplained +0.0 +0s$' report
grep -Eq '^  a +66h40m00s +0s$' report
