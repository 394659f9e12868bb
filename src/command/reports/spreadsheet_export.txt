Line: a > b
Log:  2027-01-06 08:00:00 to 2027-01-06 08:01:20

Episode 1: a fault, 70.0 items lost
  08:00:00 to 08:01:00     1m00s  a  fault
  08:00:10 to 08:01:20     1m10s  b  starved by a

Original faults, by output lost at b
  rank         items lost  time lost  lasted  episode  started   machine  reason
  1                  70.0      1m10s   1m00s        1  08:00:00  a
  unexplained         0.0         0s
  total              70.0      1m10s

Stopped time, by machine
  machine  own faults  other faults  unexplained  total
  a             1m00s            0s           0s  1m00s
  b                0s         1m10s           0s  1m10s
