Line: a > b
Log:  2027-01-06 08:00:00 to 2027-01-06 08:02:10

Episode 1: a fault (jam), 60.0 items lost
  08:00:00 to 08:01:00     1m00s  a  fault
  08:00:10 to 08:01:10     1m00s  b  starved by a

Episode 2: a fault (door), 50.0 items lost
  08:01:10 to 08:01:40       30s  a  fault
  08:01:20 to 08:02:10       50s  b  starved by a

Original faults, by output lost at b
  rank         items lost  time lost  lasted  episode  started   machine  reason
  1                  60.0      1m00s   1m00s        1  08:00:00  a        jam
  2                  50.0        50s     30s        2  08:01:10  a        door
  unexplained         0.0         0s
  total             110.0      1m50s

Stopped time, by machine
  machine  own faults  other faults  unexplained  total
  a             1m30s            0s           0s  1m30s
  b                0s         1m50s           0s  1m50s
