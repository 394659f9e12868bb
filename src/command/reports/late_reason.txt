Line: filler > packer
Log:  2027-01-06 08:00:00 to 2027-01-06 09:06:00

Episode 1: packer fault (jam), 480.0 items lost
  08:00:00 to 08:08:00     8m00s  packer  fault

Episode 2: packer fault (film), 360.0 items lost
  09:00:00 to 09:06:00     6m00s  packer  fault

Original faults, by output lost at packer
  rank         items lost  time lost  lasted  episode  started   machine  reason
  1                 480.0      8m00s   8m00s        1  08:00:00  packer   jam
  2                 360.0      6m00s   6m00s        2  09:00:00  packer   film
  unexplained         0.0         0s
  total             840.0     14m00s

Stopped time, by machine
  machine  own faults  other faults  unexplained   total
  filler           0s            0s           0s      0s
  packer       14m00s            0s           0s  14m00s
