Line: depal > rinser > filler > labeler > packer
Log:  2027-01-06 08:00:00 to 2027-01-06 08:21:15

Episode 1: unexplained, rinser backed up, 0.0 items lost
  08:05:00 to 08:05:31       31s  rinser  blocked, no cause found downstream

Episode 2: unexplained, labeler backed up, 0.0 items lost
  08:15:00 to 08:15:05        5s  labeler  blocked, no cause found downstream

Episode 3: depal fault (glass), 45.0 items lost
  08:20:00 to 08:21:00     1m00s  depal   fault
  08:20:10 to 08:21:05       55s  rinser  starved by depal
  08:20:30 to 08:21:15       45s  filler  starved by rinser

Original faults, by output lost at filler
  rank         items lost  time lost  lasted  episode  started   machine  reason
  1                  45.0        45s   1m00s        3  08:20:00  depal    glass
  unexplained         0.0         0s
  total              45.0        45s

Stopped time, by machine
  machine  own faults  other faults  unexplained  total
  depal         1m00s            0s          35s  1m35s
  rinser           0s           55s        1m01s  1m56s
  filler           0s           45s           0s    45s
  labeler          0s            0s        1m05s  1m05s
  packer           0s            0s          45s    45s

Routine waits, which are part of the unexplained time
  machine  starved  blocked
  depal         0s      35s
  rinser        0s      30s
  labeler    1m00s       0s
  packer       45s       0s
