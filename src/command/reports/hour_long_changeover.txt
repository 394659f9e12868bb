Line: filler > packer
Log:  2027-01-06 08:00:00 to 2027-01-06 09:05:20

Episode 1: packer fault (changeover), 2957.5 items lost
  08:00:00 to 09:05:00  1h05m00s  packer  fault
  08:00:14 to 09:05:14  1h05m00s  filler  blocked by packer

Episode 2: unexplained, filler backed up, 0.0 items lost
  09:05:14 to 09:05:20        6s  filler  blocked, no cause found downstream

Original faults, by output lost at packer
  rank         items lost  time lost    lasted  episode  started   machine  reason
  1                2957.5   1h05m00s  1h05m00s        1  08:00:00  packer   changeover
  unexplained         0.0         0s
  total            2957.5   1h05m00s

Stopped time, by machine
  machine  own faults  other faults  unexplained     total
  filler           0s      1h05m00s           6s  1h05m06s
  packer     1h05m00s            0s           0s  1h05m00s
