Line: filler > capper > labeler > packer
Log:  2027-01-06 08:00:00 to 2027-01-06 08:05:22
Note: capper isn't in the log, so it counts as running throughout.
Note: capper is slower than packer. Use --at to count losses at the slowest machine.

Episode 1: unexplained, labeler ran empty, 18.0 items lost
  08:05:00 to 08:05:20       20s  labeler  starved, no cause found upstream
  08:05:10 to 08:05:22       12s  packer   starved by labeler

Original faults, by output lost at packer
  rank         items lost  time lost  lasted  episode  started  machine  reason
  unexplained        18.0        12s
  total              18.0        12s

Stopped time, by machine
  machine  own faults  other faults  unexplained  total
  filler           0s            0s           0s     0s
  capper           0s            0s           0s     0s
  labeler          0s            0s          40s    40s
  packer           0s            0s          12s    12s

Routine waits, which are part of the unexplained time
  machine  starved  blocked
  labeler      20s       0s
