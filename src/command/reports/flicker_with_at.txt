Line: depal > filler > labeler > packer
Log:  2027-01-06 08:00:00 to 2027-01-06 08:10:40

Episode 1: unexplained, depal ran empty, 0.0 items lost
  08:08:00 to 08:08:09        9s  depal  starved, no cause found upstream

Episode 2: filler fault (jam), 40.0 items lost
  08:10:00 to 08:10:40       40s  filler  fault

Original faults, by output lost at filler
  rank         items lost  time lost  lasted  episode  started   machine  reason
  1                  40.0        40s     40s        2  08:10:00  filler   jam
  unexplained         0.0         0s
  total              40.0        40s

Stopped time, by machine
  machine  own faults  other faults  unexplained  total
  depal            0s            0s          10s    10s
  filler          40s            0s           0s    40s
  labeler          0s            0s          34s    34s
  packer           0s            0s           0s     0s

Routine waits, which are part of the unexplained time
  machine  starved  blocked
  depal         1s       0s
  labeler      32s       2s
