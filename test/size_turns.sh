#!/bin/sh
# Runs a million state changes that can all be felt at once, across conveyors with a huge delay.
# a flickers 240,000 times, and then has as many faults during one wait of b's. c waits throughout.
set -eu
. "$(dirname "$0")/size_helpers.sh"

printf 'machine,rate,capacity\na,60,9000000\nb,60,9000000\nc,60,\n' > line.csv
write_changes '
  for (t = 0; t < 480000; t += 2) {
    change(t, "a", "starved")
    change(t + 1, "a", "running")
  }
  change(t, "b", "starved")
  for (; t < 1200000; t += 3) {
    change(t, "a", "fault")
    change(t + 2, "a", "running")
  }
  change(t, "b", "running")
  for (; t < 2400000; t += 60) {
    change(t, "c", "starved")
    change(t + 59, "c", "running")
  }
'

write_report --flicker 1

# Every flicker loses its turn. Each fault has 3 s of b's wait, so the last gets what's left of c's.
[ "$(grep -c '^Episode ' report)" = 240000 ]
[ "$(grep -c '^Episode .* fault, 3.0 items lost$' report)" = 239999 ]
grep -qx 'Episode 240000: a fault, 460003.0 items lost' report
grep -Eq '^  unexplained +0.0 +0s$' report
grep -Eq '^  a +66h40m00s +0s$' report
