Line: filler > packer
Log:  2027-01-06 08:00:00 to 2027-01-06 08:04:30

Episode 1: packer fault, 60.0 items lost
  08:00:00 to 08:01:00     1m00s  packer  fault

Episode 2: packer fault (jam), 120.0 items lost
  08:02:00 to 08:04:00     2m00s  packer  fault

Episode 3: packer fault (door), 30.0 items lost
  08:04:00 to 08:04:30       30s  packer  fault

Original faults, by output lost at packer
  rank         items lost  time lost  lasted  episode  started   machine  reason
  1                 120.0      2m00s   2m00s        2  08:02:00  packer   jam
  2                  60.0      1m00s   1m00s        1  08:00:00  packer
  3                  30.0        30s     30s        3  08:04:00  packer   door
  unexplained         0.0         0s
  total             210.0      3m30s

Stopped time, by machine
  machine  own faults  other faults  unexplained  total
  filler           0s            0s           0s     0s
  packer        3m30s            0s           0s  3m30s
