Line: a > b
Log:  2027-01-06 08:00:00 to 2027-01-06 08:20:01

Episode 1: unexplained, a ran empty, 10.0 items lost
  08:00:05 to 08:00:15       10s  a  starved, no cause found upstream
  08:00:40 to 08:00:50       10s  b  starved by a

Episode 2: a fault (door), 10.0 items lost
  08:00:20 to 08:00:30       10s  a  fault
  08:00:50 to 08:01:00       10s  b  starved by a

Episode 3: unexplained, b ran empty, 1.0 items lost
  08:20:00 to 08:20:01        1s  b  starved, no cause found upstream

Original faults, by output lost at b
  rank         items lost  time lost  lasted  episode  started   machine  reason
  1                  10.0        10s     10s        2  08:00:20  a        door
  unexplained        11.0        11s
  total              21.0        21s

Stopped time, by machine
  machine  own faults  other faults  unexplained  total
  a               10s            0s          12s    22s
  b                0s           10s          11s    21s

Routine waits, which are part of the unexplained time
  machine  starved  blocked
  a             2s       0s
