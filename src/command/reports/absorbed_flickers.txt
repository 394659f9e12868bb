Line: a > b
Log:  2027-01-06 08:00:10 to 2027-01-06 08:10:10

Episode 1: a fault (jam), 60.0 items lost
  08:09:00 to 08:10:00     1m00s  a  fault
  08:09:10 to 08:10:10     1m00s  b  starved by a

Original faults, by output lost at b
  rank         items lost  time lost  lasted  episode  started   machine  reason
  1                  60.0      1m00s   1m00s        1  08:09:00  a        jam
  unexplained         0.0         0s
  total              60.0      1m00s

Stopped time, by machine
  machine  own faults  other faults  unexplained  total
  a             1m00s            0s          54s  1m54s
  b                0s         1m00s           0s  1m00s

Routine waits, which are part of the unexplained time
  machine  starved  blocked
  a            54s       0s
