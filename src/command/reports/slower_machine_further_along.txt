Line: filler > labeler > packer > wrapper
Log:  2027-01-06 08:00:00 to 2027-01-06 08:03:05

Episode 1: unexplained, packer backed up, 0.0 items lost
  08:03:00 to 08:03:05        5s  packer  blocked, no cause found downstream

Original faults, by output lost at filler
  rank         items lost  time lost  lasted  episode  started  machine  reason
  unexplained         0.0         0s
  total               0.0         0s

Stopped time, by machine
  machine  own faults  other faults  unexplained  total
  filler           0s            0s           0s     0s
  labeler          0s            0s          30s    30s
  packer           0s            0s          20s    20s
  wrapper          0s            0s           0s     0s

Routine waits, which are part of the unexplained time
  machine  starved  blocked
  labeler      20s      10s
  packer       15s       0s
