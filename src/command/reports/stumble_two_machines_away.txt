Line: a > b > c
Log:  2027-01-06 08:00:00 to 2027-01-06 08:06:00

Episode 1: a fault (jam), 268.0 items lost
  08:00:00 to 08:01:00     1m00s  a  fault
  08:00:10 to 08:01:10     1m00s  b  starved by a
  08:00:20 to 08:01:20     1m00s  c  starved by b
  08:01:12 to 08:02:10       58s  b  starved by a
  08:01:22 to 08:02:20       58s  c  starved by b
  08:03:30 to 08:06:00     2m30s  c  starved by b

Episode 2: a fault (stumble), 2.0 items lost
  08:01:02 to 08:01:04        2s  a  fault
  08:01:10 to 08:01:12        2s  b  starved by a
  08:01:20 to 08:01:22        2s  c  starved by b

Episode 3: b fault (door), 70.0 items lost
  08:02:10 to 08:03:20     1m10s  b  fault
  08:02:20 to 08:03:30     1m10s  c  starved by b

Original faults, by output lost at c
  rank         items lost  time lost  lasted  episode  started   machine  reason
  1                 268.0      4m28s   1m00s        1  08:00:00  a        jam
  2                  70.0      1m10s   1m10s        3  08:02:10  b        door
  3                   2.0         2s      2s        2  08:01:02  a        stumble
  unexplained         0.0         0s
  total             340.0      5m40s

Stopped time, by machine
  machine  own faults  other faults  unexplained  total
  a             1m02s            0s           0s  1m02s
  b             1m10s         2m00s           0s  3m10s
  c                0s         5m40s           0s  5m40s
