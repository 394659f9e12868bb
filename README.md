# firststop

On a packing line, one jam soon leaves every machine standing still. `firststop` traces each stoppage back to the machine that started it, and ranks the original faults by the output lost at the line's end.

    stet build
    tmp/main examples/line.csv examples/changes.csv

prints

    Line: filler > capper > labeler > packer
    Log:  2027-01-06 08:00:00 to 2027-01-06 08:47:20

    Episode 1: capper fault (cap jam), 440.0 items lost
      08:10:00 to 08:14:00     4m00s  capper   fault
      08:10:12 to 08:14:08     3m56s  labeler  starved by capper
      08:10:25 to 08:14:06     3m41s  filler   blocked by capper
      08:10:50 to 08:14:30     3m40s  packer   starved by labeler

    Episode 2: filler fault (low level), 0.0 items lost
      08:25:00 to 08:25:15       15s  filler  fault

    Episode 3: packer fault (out of cartons), 180.0 items lost
      08:31:00 to 08:32:30     1m30s  packer   fault
      08:31:40 to 08:32:35       55s  labeler  blocked by packer

    Episode 4: unexplained, packer ran empty, 40.0 items lost
      08:47:00 to 08:47:20       20s  packer  starved, no cause found upstream

    Original faults, by output lost at packer
      rank         items lost  time lost  lasted  episode  started   machine  reason
      1                 440.0      3m40s   4m00s        1  08:10:00  capper   cap jam
      2                 180.0      1m30s   1m30s        3  08:31:00  packer   out of cartons
      3                   0.0         0s     15s        2  08:25:00  filler   low level
      unexplained        40.0        20s
      total             660.0      5m30s

    Stopped time, by machine
      machine  own faults  other faults  unexplained  total
      filler          15s         3m41s           0s  3m56s
      capper        4m00s            0s           0s  4m00s
      labeler          0s         4m51s           0s  4m51s
      packer        1m30s         3m40s          20s  5m30s

## Input
`firststop LINE CHANGES [--end TIME]` takes two CSV files with headers. CHANGES may be `-`, for standard input.

**LINE** has a row for each machine, from first to last.

| Column | Holds |
|-|-|
| `machine` | its name |
| `rate` | its speed in items per minute. Count the same item all along the line: bottles, say, even at the case packer |
| `capacity` | how many items fit on the conveyor after it. The last machine needs none |
| `delay` (optional) | that conveyor's delay in seconds, if you've measured it. It replaces the one worked out from the capacity |

**CHANGES** has a row for each state change, in any order.

| Column | Holds |
|-|-|
| `time` | such as `2027-01-06 08:30:00`. If the clocks change during the log, give every time its offset, as in `2027-03-28T03:00:00+02:00` |
| `machine` | a name from LINE |
| `state` | `running`, `fault` (stopped for a reason of its own, even a planned one), `starved` (ran empty) or `blocked` (nowhere to unload) |
| `reason` (optional) | what the fault was |

The log ends at its last change. If a machine is still stopped then, say when the shift ended, as in `--end "2027-01-06 14:00:00"`.

It exits with 1 for a mistake in a file, 2 for a wrong command line or a file it can't read, and 3 if it couldn't write the report.

## How blame is decided
- A machine's own fault is an original fault.
- A starved machine is linked to a fault or a shortage of the machine before it, and a blocked one to a fault or a backup of the machine after it. The links lead back to an original fault.
- A stop can be felt across a conveyor from when it starts until the conveyor's *delay* after it ends. The delay is the time that the waiting machine takes to empty or fill the conveyor: the capacity divided by its rate.
- If several stops can be felt, they're blamed in the order they happened, each for as long as it lasted, and the last one for what's left. So a stumble at the restart doesn't take the blame for the jam before it. This is an estimate, since the log doesn't say how full a conveyor was.
- If none can be felt, the wait is *unexplained*, and so are the waits that it causes.
- The output lost is the time that the last machine stood still, at that machine's rate.

## What's proved, and what's tested
Given each machine's stops and delays, these are proved for every line:
- Every stopped second is in exactly one episode, a fault's or an unexplained one, and no running second is in any.
- Running empty is only blamed on a fault upstream, and backing up only on one downstream.
- No second is blamed on a fault that started after it.
- A wait takes its cause from the next machine along, and only from a stop there that can still be felt. If there is such a stop, the wait is always linked to one.
- Each fault has one episode and one place in the ranking, which is in order of time lost. The episodes' losses add up to the time that the last machine stood still.

These are only tested:
- Reading the files into stops and delays, though it's proved that a machine's stops never overlap.
- Which stop is blamed when several can be felt. That's compared with a second-by-second model, and the whole method with a simulated line on which items really move.
- Turning seconds into items, and the report's text and totals.

Overflow and indexes are checked as the program runs. A million state changes on 20 machines take about a second and 160 MB.
