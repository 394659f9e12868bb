Line: a > b
Log:  2027-01-06 08:00:00 to 2027-01-06 08:03:01

Episode 1: a fault (jam), 168.0 items lost
  08:00:00 to 08:01:00     1m00s  a  fault
  08:00:10 to 08:01:10     1m00s  b  starved by a
  08:01:13 to 08:03:01     1m48s  b  starved by a

Episode 2: a fault (stumble), 2.0 items lost
  08:01:02 to 08:01:04        2s  a  fault
  08:01:11 to 08:01:13        2s  b  starved by a

Original faults, by output lost at b
  rank         items lost  time lost  lasted  episode  started   machine  reason
  1                 168.0      2m48s   1m00s        1  08:00:00  a        jam
  2                   2.0         2s      2s        2  08:01:02  a        stumble
  unexplained         0.0         0s
  total             170.0      2m50s

Stopped time, by machine
  machine  own faults  other faults  unexplained  total
  a             1m02s            0s           0s  1m02s
  b                0s         2m50s           0s  2m50s
