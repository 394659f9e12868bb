Line: filler > capper > labeler > packer
Log:  2027-01-06 08:00:00 to 2027-01-06 08:05:13

Episode 1: unexplained, capper ran empty, 0.0 items lost
  08:01:00 to 08:01:02        2s  capper  starved, no cause found upstream
  08:01:12 to 08:01:14        2s  capper  starved, no cause found upstream

Episode 2: filler fault (jam), 0.0 items lost
  08:01:02 to 08:01:12       10s  filler  fault
  08:01:02 to 08:01:12       10s  capper  starved by filler

Episode 3: filler fault (door), 0.0 items lost
  08:05:01 to 08:05:11       10s  filler  fault
  08:05:01 to 08:05:11       10s  capper  starved by filler

Original faults, by output lost at packer
  rank         items lost  time lost  lasted  episode  started   machine  reason
  1                   0.0         0s     10s        2  08:01:02  filler   jam
  2                   0.0         0s     10s        3  08:05:01  filler   door
  unexplained         0.0         0s
  total               0.0         0s

Stopped time, by machine
  machine  own faults  other faults  unexplained  total
  filler          20s            0s           0s    20s
  capper           0s           20s           7s    27s
  labeler          0s            0s           0s     0s
  packer           0s            0s           0s     0s

Routine waits, which are part of the unexplained time
  machine  starved  blocked
  capper        3s       0s
