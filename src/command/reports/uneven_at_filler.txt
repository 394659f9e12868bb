Line: filler > packer
Log:  2027-01-06 08:00:00 to 2027-01-06 08:21:40

Episode 1: packer fault (film), 0.0 items lost
  08:02:00 to 08:03:20     1m20s  packer  fault

Episode 2: filler fault (jam), 60.0 items lost
  08:10:00 to 08:11:00     1m00s  filler  fault
  08:10:20 to 08:11:10       50s  packer  starved by filler

Episode 3: packer fault (door), 40.0 items lost
  08:20:00 to 08:21:30     1m30s  packer  fault
  08:21:00 to 08:21:40       40s  filler  blocked by packer

Original faults, by output lost at filler
  rank         items lost  time lost  lasted  episode  started   machine  reason
  1                  60.0      1m00s   1m00s        2  08:10:00  filler   jam
  2                  40.0        40s   1m30s        3  08:20:00  packer   door
  3                   0.0         0s   1m20s        1  08:02:00  packer   film
  unexplained         0.0         0s
  total             100.0      1m40s

Stopped time, by machine
  machine  own faults  other faults  unexplained  total
  filler        1m00s           40s           0s  1m40s
  packer        2m50s           50s          30s  4m10s

Routine waits, which are part of the unexplained time
  machine  starved  blocked
  packer       30s       0s
