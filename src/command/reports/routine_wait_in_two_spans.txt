Line: filler > packer
Log:  2027-01-06 08:00:00 to 2027-01-06 08:05:28

Episode 1: filler fault (jam), 45.5 items lost
  08:00:10 to 08:01:10     1m00s  filler  fault
  08:00:10 to 08:01:10     1m00s  packer  starved by filler

Episode 2: unexplained, packer ran empty, 0.0 items lost
  08:05:00 to 08:05:11       11s  packer  starved, no cause found upstream
  08:05:18 to 08:05:28       10s  packer  starved, no cause found upstream

Episode 3: filler fault (door), 5.3 items lost
  08:05:11 to 08:05:18        7s  filler  fault
  08:05:11 to 08:05:18        7s  packer  starved by filler

Original faults, by output lost at filler
  rank         items lost  time lost  lasted  episode  started   machine  reason
  1                  45.5      1m00s   1m00s        1  08:00:10  filler   jam
  2                   5.3         7s      7s        3  08:05:11  filler   door
  unexplained         0.0         0s
  total              50.8      1m07s

Stopped time, by machine
  machine  own faults  other faults  unexplained  total
  filler        1m07s            0s           0s  1m07s
  packer           0s         1m07s          41s  1m48s

Routine waits, which are part of the unexplained time
  machine  starved  blocked
  packer       20s       0s
