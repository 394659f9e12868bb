#!/bin/sh
# Runs a million state changes through --flicker: a line of 20 machines of one speed. Every 96
# seconds, each of them is starved for 2 seconds, and only the last one's wait loses output.
set -eu
. "$(dirname "$0")/size_helpers.sh"

awk 'BEGIN { print "machine,rate,capacity"; for (m = 0; m < 20; m++) print "m" m ",60,1" }' > line.csv
write_changes '
  for (round = 0; round < 25000; round++) {
    for (m = 0; m < 20; m++) {
      change(round * 96 + m * 4, "m" m, "starved")
      change(round * 96 + m * 4 + 2, "m" m, "running")
    }
  }
'

write_report --flicker 2

[ "$(grep -c '^Episode ' report)" = 25000 ]
grep -qx 'Episode 25000: unexplained, m19 ran empty, 2.0 items lost' report
grep -Eq '^  total +50000.0 +13h53m20s$' report
[ "$(grep -Ec '^  m[0-9]+ +13h53m20s +0s$' report)" = 19 ]
