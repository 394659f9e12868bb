Line: filler > packer
Log:  2027-01-06 08:00:00 to 2027-01-06 08:21:40
Note: filler is slower than packer. Use --at to count losses at the slowest machine.

Episode 1: unexplained, packer ran empty, 45.0 items lost
  08:00:00 to 08:00:30       30s  packer  starved, no cause found upstream

Episode 2: packer fault (film), 120.0 items lost
  08:02:00 to 08:03:20     1m20s  packer  fault

Episode 3: filler fault (jam), 75.0 items lost
  08:10:00 to 08:11:00     1m00s  filler  fault
  08:10:20 to 08:11:10       50s  packer  starved by filler

Episode 4: packer fault (door), 135.0 items lost
  08:20:00 to 08:21:30     1m30s  packer  fault
  08:21:00 to 08:21:40       40s  filler  blocked by packer

Original faults, by output lost at packer
  rank         items lost  time lost  lasted  episode  started   machine  reason
  1                 135.0      1m30s   1m30s        4  08:20:00  packer   door
  2                 120.0      1m20s   1m20s        2  08:02:00  packer   film
  3                  75.0        50s   1m00s        3  08:10:00  filler   jam
  unexplained        45.0        30s
  total             375.0      4m10s

Stopped time, by machine
  machine  own faults  other faults  unexplained  total
  filler        1m00s           40s           0s  1m40s
  packer        2m50s           50s          30s  4m10s
