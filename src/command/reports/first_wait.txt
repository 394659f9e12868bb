Line: a > b > c
Log:  2027-01-06 08:00:20 to 2027-01-06 08:02:20

Episode 1: unexplained, b ran empty, 0.0 items lost
  08:00:20 to 08:00:40       20s  b  starved, no cause found upstream

Episode 2: unexplained, a ran empty, 30.0 items lost
  08:00:40 to 08:01:00       20s  a  starved, no cause found upstream
  08:00:40 to 08:01:00       20s  b  starved by a
  08:01:50 to 08:02:20       30s  c  starved by b

Episode 3: b fault (door), 30.0 items lost
  08:01:10 to 08:01:40       30s  b  fault
  08:01:20 to 08:01:50       30s  c  starved by b

Original faults, by output lost at c
  rank         items lost  time lost  lasted  episode  started   machine  reason
  1                  30.0        30s     30s        3  08:01:10  b        door
  unexplained        30.0        30s
  total              60.0      1m00s

Stopped time, by machine
  machine  own faults  other faults  unexplained  total
  a                0s            0s          20s    20s
  b               30s            0s          40s  1m10s
  c                0s           30s          30s  1m00s
