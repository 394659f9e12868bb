Line: filler > capper > labeler > packer
Log:  2027-01-06 08:00:00 to 2027-01-06 08:02:16

Episode 1: unexplained, packer ran empty, 2.0 items lost
  08:01:00 to 08:01:02        2s  packer  starved, no cause found upstream

Episode 2: unexplained, labeler ran empty, 15.0 items lost
  08:02:00 to 08:02:02        2s  labeler  starved, no cause found upstream
  08:02:01 to 08:02:16       15s  packer   starved by labeler

Original faults, by output lost at packer
  rank         items lost  time lost  lasted  episode  started  machine  reason
  unexplained        17.0        17s
  total              17.0        17s

Stopped time, by machine
  machine  own faults  other faults  unexplained  total
  filler           0s            0s           1s     1s
  capper           0s            0s           0s     0s
  labeler          0s            0s           2s     2s
  packer           0s            0s          17s    17s

Routine waits, which are part of the unexplained time
  machine  starved  blocked
  filler        1s       0s
