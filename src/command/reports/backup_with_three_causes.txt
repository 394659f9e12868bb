Line: a > b > c
Log:  2027-01-06 08:00:00 to 2027-01-06 08:04:00

Episode 1: c fault (jam), 120.0 items lost
  08:00:00 to 08:00:40       40s  c  fault
  08:00:10 to 08:00:50       40s  b  blocked by c
  08:00:20 to 08:01:00       40s  a  blocked by b
  08:02:40 to 08:04:00     1m20s  a  blocked by b

Episode 2: c fault (film), 30.0 items lost
  08:00:40 to 08:01:10       30s  c  fault
  08:00:50 to 08:01:20       30s  b  blocked by c
  08:01:00 to 08:01:30       30s  a  blocked by b

Episode 3: c fault (jam), 10.0 items lost
  08:01:10 to 08:01:20       10s  c  fault
  08:01:20 to 08:01:30       10s  b  blocked by c
  08:01:30 to 08:01:40       10s  a  blocked by b

Episode 4: b fault (door), 60.0 items lost
  08:01:30 to 08:02:30     1m00s  b  fault
  08:01:40 to 08:02:40     1m00s  a  blocked by b

Original faults, by output lost at a
  rank         items lost  time lost  lasted  episode  started   machine  reason
  1                 120.0      2m00s     40s        1  08:00:00  c        jam
  2                  60.0      1m00s   1m00s        4  08:01:30  b        door
  3                  30.0        30s     30s        2  08:00:40  c        film
  4                  10.0        10s     10s        3  08:01:10  c        jam
  unexplained         0.0         0s
  total             220.0      3m40s

Stopped time, by machine
  machine  own faults  other faults  unexplained  total
  a                0s         3m40s           0s  3m40s
  b             1m00s         1m20s           0s  2m20s
  c             1m20s            0s           0s  1m20s
