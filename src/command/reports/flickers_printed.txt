Line: filler > capper > labeler > packer
Log:  2027-01-06 08:00:00 to 2027-01-06 08:11:10

Episode 1: unexplained, filler ran empty, 0.0 items lost
  08:01:00 to 08:01:02        2s  filler  starved, no cause found upstream

Episode 2: unexplained, capper backed up, 0.0 items lost
  08:02:00 to 08:02:03        3s  capper  blocked, no cause found downstream

Episode 3: unexplained, capper ran empty, 0.0 items lost
  08:03:00 to 08:03:04        4s  capper  starved, no cause found upstream

Episode 4: labeler fault (door), 0.0 items lost
  08:04:00 to 08:04:01        1s  labeler  fault

Episode 5: labeler fault (jam), 50.0 items lost
  08:10:00 to 08:11:00     1m00s  labeler  fault
  08:10:20 to 08:11:10       50s  packer   starved by labeler

Original faults, by output lost at packer
  rank         items lost  time lost  lasted  episode  started   machine  reason
  1                  50.0        50s   1m00s        5  08:10:00  labeler  jam
  2                   0.0         0s      1s        4  08:04:00  labeler  door
  unexplained         0.0         0s
  total              50.0        50s

Stopped time, by machine
  machine  own faults  other faults  unexplained  total
  filler           0s            0s           2s     2s
  capper           0s            0s           7s     7s
  labeler       1m01s            0s           0s  1m01s
  packer           0s           50s           0s    50s
