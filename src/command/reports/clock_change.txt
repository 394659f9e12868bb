Line: a > b
Log:  2027-03-27 23:59:30 to 2027-03-28 02:01:10 UTC+01:00

Episode 1: a fault (jam), 110.0 items lost
  2027-03-28 01:59:00 to 2027-03-28 02:01:00     2m00s  a  fault
  2027-03-28 01:59:20 to 2027-03-28 02:01:10     1m50s  b  starved by a

Original faults, by output lost at b
  rank         items lost  time lost  lasted  episode  started              machine  reason
  1                 110.0      1m50s   2m00s        1  2027-03-28 01:59:00  a        jam
  unexplained         0.0         0s
  total             110.0      1m50s

Stopped time, by machine
  machine  own faults  other faults  unexplained  total
  a             2m00s            0s           0s  2m00s
  b                0s         1m50s           0s  1m50s
