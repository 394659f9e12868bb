Line: filler > capper > labeler > packer
Log:  2027-01-06 08:00:00 to 2027-01-06 08:05:30

Episode 1: packer fault (film), 30.0 items lost
  08:05:00 to 08:05:30       30s  packer  fault

Original faults, by output lost at packer
  rank         items lost  time lost  lasted  episode  started   machine  reason
  1                  30.0        30s     30s        1  08:05:00  packer   film
  unexplained         0.0         0s
  total              30.0        30s

Stopped time, by machine
  machine  own faults  other faults  unexplained  total
  filler           0s            0s           7s     7s
  capper           0s            0s          10s    10s
  labeler          0s            0s           2s     2s
  packer          30s            0s           0s    30s

Routine waits, which are part of the unexplained time
  machine  starved  blocked
  filler        0s       7s
  capper        0s      10s
  labeler       0s       2s
