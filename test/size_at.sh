#!/bin/sh
# Runs a million state changes through --at: a line of 20 machines whose slowest is m10. Every 96
# seconds, each of the others waits for it for 5 seconds, and later it jams for 3.
set -eu
. "$(dirname "$0")/size_helpers.sh"

awk 'BEGIN {
  print "machine,rate,capacity"
  for (m = 0; m < 20; m++) print "m" m "," (m == 10 ? 60 : 120) ",10"
}' > line.csv
write_changes '
  for (round = 0; round < 25000; round++) {
    for (m = 0; m < 20; m++) {
      start = round * 96 + (m == 10 ? 70 : m % 2 * 30)
      change(start, "m" m, m == 10 ? "fault" : m > 10 ? "starved" : "blocked")
      change(start + (m == 10 ? 3 : 5), "m" m, "running")
    }
  }
'

write_report --at m10

[ "$(grep -c '^Episode ' report)" = 25000 ]
grep -qx 'Episode 25000: m10 fault, 3.0 items lost' report
grep -Eq '^  total +75000.0 +20h50m00s$' report
[ "$(grep -Ec '^  m[0-9] +0s +34h43m20s$' report)" = 10 ]
[ "$(grep -Ec '^  m1[1-9] +34h43m20s +0s$' report)" = 9 ]
