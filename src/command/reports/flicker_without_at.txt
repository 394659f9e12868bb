Line: depal > filler > labeler > packer
Log:  2027-01-06 08:00:00 to 2027-01-06 08:10:40
Note: filler is slower than packer. Use --at to count losses at the slowest machine.

Episode 1: unexplained, labeler ran empty, 0.0 items lost
  08:00:00 to 08:00:30       30s  labeler  starved, no cause found upstream

Episode 2: unexplained, depal ran empty, 0.0 items lost
  08:08:00 to 08:08:09        9s  depal  starved, no cause found upstream

Episode 3: filler fault (jam), 0.0 items lost
  08:10:00 to 08:10:40       40s  filler  fault

Original faults, by output lost at packer
  rank         items lost  time lost  lasted  episode  started   machine  reason
  1                   0.0         0s     40s        3  08:10:00  filler   jam
  unexplained         0.0         0s
  total               0.0         0s

Stopped time, by machine
  machine  own faults  other faults  unexplained  total
  depal            0s            0s          10s    10s
  filler          40s            0s           0s    40s
  labeler          0s            0s          34s    34s
  packer           0s            0s           0s     0s

Routine waits, which are part of the unexplained time
  machine  starved  blocked
  depal         1s       0s
  labeler       2s       2s
