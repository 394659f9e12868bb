Line: filler > capper > labeler > packer
Log:  2027-01-06 08:00:00 to 2027-01-06 08:02:05
Note: labeler is still stopped when the log ends.

Original faults, by output lost at filler
  rank         items lost  time lost  lasted  episode  started  machine  reason
  unexplained         0.0         0s
  total               0.0         0s

Stopped time, by machine
  machine  own faults  other faults  unexplained  total
  filler           0s            0s           0s     0s
  capper           0s            0s           0s     0s
  labeler          0s            0s           5s     5s
  packer           0s            0s           2s     2s

Routine waits, which are part of the unexplained time
  machine  starved  blocked
  labeler       5s       0s
  packer        0s       2s
