#!/bin/sh
# Runs the built program on real files, a pipe and a full disk.
set -eu

printf 'machine,rate,capacity\nfiller,60,30\npacker,60\n' > line.csv
cat > changes.csv <<'END'
time,machine,state,reason
2027-01-06 08:00:00,filler,fault,jam
2027-01-06 08:00:20,packer,starved
2027-01-06 08:02:00,filler,running
2027-01-06 08:02:10,packer,running
END

"$PROGRAM" line.csv changes.csv > from_file
grep -qx 'Episode 1: filler fault (jam), 110.0 items lost' from_file
cat changes.csv | "$PROGRAM" line.csv - > from_pipe
diff from_file from_pipe

code=0
"$PROGRAM" changes.csv line.csv > out 2> err || code=$?
[ "$code" = 1 ]
[ ! -s out ]
grep -q 'no "rate" column' err

if [ -c /dev/full ]; then
  code=0
  "$PROGRAM" line.csv changes.csv > /dev/full 2> err || code=$?
  [ "$code" = 3 ]
fi
