Line: filler > packer
Log:  2027-01-06 07:00:00 to 2027-01-06 09:00:30

Episode 1: packer fault (film), 30.0 items lost
  09:00:00 to 09:00:30       30s  packer  fault

Original faults, by output lost at packer
  rank         items lost  time lost  lasted  episode  started   machine  reason
  1                  30.0        30s     30s        1  09:00:00  packer   film
  unexplained         0.0         0s
  total              30.0        30s

Stopped time, by machine
  machine  own faults  other faults  unexplained  total
  filler           0s            0s           0s     0s
  packer          30s            0s           0s    30s
