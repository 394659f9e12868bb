Line: filler > capper > packer
Log:  2027-01-06 08:00:00 to 2027-01-06 08:03:00

Episode 1: unexplained, capper backed up, 0.0 items lost
  08:00:00 to 08:01:00     1m00s  capper  blocked, no cause found downstream
  08:00:20 to 08:01:20     1m00s  filler  blocked by capper
  08:01:10 to 08:01:20       10s  capper  blocked, no cause found downstream
  08:01:25 to 08:03:00     1m35s  capper  blocked, no cause found downstream
  08:01:30 to 08:01:40       10s  filler  blocked by capper
  08:01:45 to 08:03:00     1m15s  filler  blocked by capper

Episode 2: packer fault (film), 10.0 items lost
  08:01:00 to 08:01:10       10s  packer  fault
  08:01:00 to 08:01:10       10s  capper  blocked by packer
  08:01:20 to 08:01:30       10s  filler  blocked by capper

Episode 3: packer fault (door), 5.0 items lost
  08:01:20 to 08:01:25        5s  packer  fault
  08:01:20 to 08:01:25        5s  capper  blocked by packer
  08:01:40 to 08:01:45        5s  filler  blocked by capper

Original faults, by output lost at packer
  rank         items lost  time lost  lasted  episode  started   machine  reason
  1                  10.0        10s     10s        2  08:01:00  packer   film
  2                   5.0         5s      5s        3  08:01:20  packer   door
  unexplained         0.0         0s
  total              15.0        15s

Stopped time, by machine
  machine  own faults  other faults  unexplained  total
  filler           0s           15s        2m25s  2m40s
  capper           0s           15s        2m45s  3m00s
  packer          15s            0s           0s    15s
