Line: filler > packer
Log:  2027-01-06 08:00:00 to 2027-01-06 09:01:30

Episode 1: unexplained, packer ran empty, 31.0 items lost
  08:00:00 to 08:00:01        1s  packer  starved, no cause found upstream
  08:10:01 to 08:10:31       30s  packer  starved, no cause found upstream

Episode 2: filler fault (jam), 600.0 items lost
  08:00:01 to 08:10:01    10m00s  filler  fault
  08:00:01 to 08:10:01    10m00s  packer  starved by filler

Episode 3: filler fault (door), 90.0 items lost
  09:00:00 to 09:01:00     1m00s  filler  fault
  09:00:00 to 09:01:30     1m30s  packer  starved by filler

Original faults, by output lost at packer
  rank         items lost  time lost  lasted  episode  started   machine  reason
  1                 600.0     10m00s  10m00s        2  08:00:01  filler   jam
  2                  90.0      1m30s   1m00s        3  09:00:00  filler   door
  unexplained        31.0        31s
  total             721.0     12m01s

Stopped time, by machine
  machine  own faults  other faults  unexplained   total
  filler       11m00s            0s           0s  11m00s
  packer           0s        11m30s          31s  12m01s
