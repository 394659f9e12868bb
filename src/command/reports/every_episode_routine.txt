Line: filler > packer
Log:  2027-01-06 08:00:00 to 2027-01-06 08:02:15
Note: packer is still stopped when the log ends.

Original faults, by output lost at filler
  rank         items lost  time lost  lasted  episode  started  machine  reason
  unexplained         0.0         0s
  total               0.0         0s

Stopped time, by machine
  machine  own faults  other faults  unexplained  total
  filler           0s            0s           0s     0s
  packer           0s            0s          45s    45s

Routine waits, which are part of the unexplained time
  machine  starved  blocked
  packer       45s       0s
