Line: filler > packer
Log:  2027-01-06 23:59:00 to 2027-01-07 00:01:00 UTC+01:00
Note: filler is still stopped when the log ends.
Note: packer is still stopped when the log ends.

Episode 1: filler fault, 11.4 items lost
  2027-01-06 23:59:00 to 2027-01-07 00:01:00     2m00s  filler  fault
  2027-01-06 23:59:29 to 2027-01-07 00:01:00     1m31s  packer  starved by filler

Original faults, by output lost at packer
  rank         items lost  time lost  lasted  episode  started              machine  reason
  1                  11.4      1m31s   2m00s        1  2027-01-06 23:59:00  filler
  unexplained         0.0         0s
  total              11.4      1m31s

Stopped time, by machine
  machine  own faults  other faults  unexplained  total
  filler        2m00s            0s           0s  2m00s
  packer           0s         1m31s           0s  1m31s
