Line: filler > packer
Log:  2027-01-06 08:00:00 to 2027-01-06 08:04:00

Episode 1: packer fault (jam), 240.0 items lost
  08:00:00 to 08:04:00     4m00s  packer  fault

Original faults, by output lost at packer
  rank         items lost  time lost  lasted  episode  started   machine  reason
  1                 240.0      4m00s   4m00s        1  08:00:00  packer   jam
  unexplained         0.0         0s
  total             240.0      4m00s

Stopped time, by machine
  machine  own faults  other faults  unexplained  total
  filler           0s            0s           0s     0s
  packer        4m00s            0s           0s  4m00s
