Line: filler > capper > labeler > packer
Log:  2027-01-06 08:00:00 to 2027-01-06 08:47:20

Episode 1: capper fault (cap jam), 440.0 items lost
  08:10:00 to 08:14:00     4m00s  capper   fault
  08:10:12 to 08:14:08     3m56s  labeler  starved by capper
  08:10:25 to 08:14:06     3m41s  filler   blocked by capper
  08:10:50 to 08:14:30     3m40s  packer   starved by labeler

Episode 2: filler fault (low level), 0.0 items lost
  08:25:00 to 08:25:15       15s  filler  fault

Episode 3: packer fault (out of cartons), 180.0 items lost
  08:31:00 to 08:32:30     1m30s  packer   fault
  08:31:40 to 08:32:35       55s  labeler  blocked by packer

Episode 4: unexplained, packer ran empty, 40.0 items lost
  08:47:00 to 08:47:20       20s  packer  starved, no cause found upstream

Original faults, by output lost at packer
  rank         items lost  time lost  lasted  episode  started   machine  reason
  1                 440.0      3m40s   4m00s        1  08:10:00  capper   cap jam
  2                 180.0      1m30s   1m30s        3  08:31:00  packer   out of cartons
  3                   0.0         0s     15s        2  08:25:00  filler   low level
  unexplained        40.0        20s
  total             660.0      5m30s

Stopped time, by machine
  machine  own faults  other faults  unexplained  total
  filler          15s         3m41s           0s  3m56s
  capper        4m00s            0s           0s  4m00s
  labeler          0s         4m51s           0s  4m51s
  packer        1m30s         3m40s          20s  5m30s
