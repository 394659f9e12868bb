Line: filler > packer
Log:  2027-01-06 08:00:00 to 2027-01-06 08:20:00

Episode 1: unexplained, packer ran empty, 1199.0 items lost
  08:00:00 to 08:05:00     5m00s  packer  starved, no cause found upstream
  08:05:01 to 08:20:00    14m59s  packer  starved, no cause found upstream

Episode 2: filler fault (door), 1.0 items lost
  08:05:00 to 08:05:01        1s  filler  fault
  08:05:00 to 08:05:01        1s  packer  starved by filler

Original faults, by output lost at packer
  rank         items lost  time lost  lasted  episode  started   machine  reason
  1                   1.0         1s      1s        2  08:05:00  filler   door
  unexplained      1199.0     19m59s
  total            1200.0     20m00s

Stopped time, by machine
  machine  own faults  other faults  unexplained   total
  filler           1s            0s           0s      1s
  packer           0s            1s       19m59s  20m00s
