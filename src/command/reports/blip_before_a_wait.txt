Line: a > b
Log:  2027-01-06 08:00:00 to 2027-01-06 08:20:30

Episode 1: a fault (blip), 571.0 items lost
  08:00:00 to 08:00:01        1s  a  fault
  08:00:30 to 08:10:01     9m31s  b  starved by a

Episode 2: unexplained, b ran empty, 629.0 items lost
  08:10:01 to 08:20:30    10m29s  b  starved, no cause found upstream

Original faults, by output lost at b
  rank         items lost  time lost  lasted  episode  started   machine  reason
  1                 571.0      9m31s      1s        1  08:00:00  a        blip
  unexplained       629.0     10m29s
  total            1200.0     20m00s

Stopped time, by machine
  machine  own faults  other faults  unexplained   total
  a                1s            0s           0s      1s
  b                0s         9m31s       10m29s  20m00s
