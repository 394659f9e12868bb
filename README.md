# firststop

On a packing line, one jam soon leaves every machine standing still. `firststop` traces each stoppage back to the machine that started it, and ranks the original faults by the output lost at the line's end, or at a machine that you choose.

    stet build
    tmp/main examples/line.csv examples/changes.csv

prints

    Line: filler > capper > labeler > packer
    Log:  2027-01-06 08:00:00 to 2027-01-06 08:47:20

    Episode 1: capper fault (cap jam), 440.0 items lost
      08:10:00 to 08:14:00     4m00s  capper   fault
      08:10:12 to 08:14:08     3m56s  labeler  starved by capper
      08:10:25 to 08:14:06     3m41s  filler   blocked by capper
      08:10:50 to 08:14:30     3m40s  packer   starved by labeler

    Episode 2: filler fault (low level), 0.0 items lost
      08:25:00 to 08:25:15       15s  filler  fault

    Episode 3: packer fault (out of cartons), 180.0 items lost
      08:31:00 to 08:32:30     1m30s  packer   fault
      08:31:40 to 08:32:35       55s  labeler  blocked by packer

    Episode 4: unexplained, packer ran empty, 40.0 items lost
      08:47:00 to 08:47:20       20s  packer  starved, no cause found upstream

    Original faults, by output lost at packer
      rank         items lost  time lost  lasted  episode  started   machine  reason
      1                 440.0      3m40s   4m00s        1  08:10:00  capper   cap jam
      2                 180.0      1m30s   1m30s        3  08:31:00  packer   out of cartons
      3                   0.0         0s     15s        2  08:25:00  filler   low level
      unexplained        40.0        20s
      total             660.0      5m30s

    Stopped time, by machine
      machine  own faults  other faults  unexplained  total
      filler          15s         3m41s           0s  3m56s
      capper        4m00s            0s           0s  4m00s
      labeler          0s         4m51s           0s  4m51s
      packer        1m30s         3m40s          20s  5m30s

## Input
`firststop LINE CHANGES [--end TIME] [--at MACHINE] [--flicker SECONDS]` takes two CSV files with headers. CHANGES may be `-`, for standard input.

**LINE** has a row for each machine, from first to last.

| Column | Holds |
|-|-|
| `machine` | its name |
| `rate` | its speed in items per minute, which every machine needs. Count the same item all along the line: bottles, say, even at the case packer |
| `capacity` | how many items fit on the conveyor after it. The last machine needs none |
| `delay` (optional) | that conveyor's delay in seconds, if you've measured it. It replaces the one worked out from the capacity |

If LINE has no `delay` column, but has a heading with "delay" in it, such as `Delay (s)`, it's refused, so that your measurements aren't ignored.

**CHANGES** has a row for each state change, in any order. Of rows with the same time, the upper happened first, unless the log is *newest first*: no row's time is later than that of the row above it, and the first row's is later than the last row's. That goes by the whole file, fractions of a second included. Such a log is read from the bottom up, though messages still give the file's own line numbers.

| Column | Holds |
|-|-|
| `time` | such as `2027-01-06 08:30:00`. If the clocks change during the log, give every time its offset, as in `2027-03-28T03:00:00+02:00` |
| `machine` | a name from LINE |
| `state` | `running`, `fault` (stopped for a reason of its own, even a planned one), `starved` (ran empty) or `blocked` (nowhere to unload) |
| `reason` (optional) | what the fault was |

A fault that began with no reason takes the first reason in that machine's following fault rows, before any row of another state. That row counts even if it lasts no time, as when the reason is entered at the restart or is the log's last row. A different reason after that begins a new fault.

The log ends at its last change. If a machine is still stopped then, say when the shift ended, as in `--end "2027-01-06 14:00:00"`.

It exits with 1 for a mistake in a file, 2 for a wrong command line (such as a MACHINE that isn't exactly a name in LINE, or SECONDS that isn't a whole number, 0 or more) or a file it can't read, and 3 if it couldn't write the report.

## When one machine sets the pace
On most lines the faster machines stop and start all day around the slowest one, and catch up after a short jam. Counting the last machine's stops then overstates the loss, and buries the faults among those waits. So use `--at` with the slowest machine, even if that's the last. The report's heading has a note whenever a machine is slower than the one where losses are counted.

Here the filler makes 60 items a minute and the packer 90. Without `--at`, the total is 375 items, and a film fault that never stopped the filler is charged 120 of them.

    tmp/main examples/uneven_line.csv examples/uneven_changes.csv --at filler

prints

    Line: filler > packer
    Log:  2027-01-06 08:00:00 to 2027-01-06 08:21:40

    Episode 1: packer fault (film), 0.0 items lost
      08:02:00 to 08:03:20     1m20s  packer  fault

    Episode 2: filler fault (jam), 60.0 items lost
      08:10:00 to 08:11:00     1m00s  filler  fault
      08:10:20 to 08:11:10       50s  packer  starved by filler

    Episode 3: packer fault (door), 40.0 items lost
      08:20:00 to 08:21:30     1m30s  packer  fault
      08:21:00 to 08:21:40       40s  filler  blocked by packer

    Original faults, by output lost at filler
      rank         items lost  time lost  lasted  episode  started   machine  reason
      1                  60.0      1m00s   1m00s        2  08:10:00  filler   jam
      2                  40.0        40s   1m30s        3  08:20:00  packer   door
      3                   0.0         0s   1m20s        1  08:02:00  packer   film
      unexplained         0.0         0s
      total             100.0      1m40s

    Stopped time, by machine
      machine  own faults  other faults  unexplained  total
      filler        1m00s           40s           0s  1m40s
      packer        2m50s           50s          30s  4m10s

    Routine waits, which are part of the unexplained time
      machine  starved  blocked
      packer       30s       0s

The output lost is then the time that MACHINE stood still, in any state, at its rate. A fault that never stopped it is still listed and ranked. Blame is traced just as it is without `--at`.

With `--at`, an unexplained episode is *routine* if all of these hold. Its first machine is the one whose wait had no cause found.
1. Some machine on the side that it waited for has a strictly lower rate: anywhere upstream if it was starved, or downstream if it was blocked.
2. Its seconds in the episode, all parts together, are no more than its delay for the conveyor on that side.
3. The episode has no second of MACHINE's.

Routine episodes aren't printed or numbered. Their seconds stay unexplained in the table by machine, and the last table adds them up, with the waits that they caused.

## When sensors flicker
A gap between bottles can make a sensor report a machine as starved or blocked for a second or two, and each such flicker is an unexplained episode. `--at` only sets it aside if there's a slower machine on that side. So if the report is full of very short unexplained episodes, as it can be on a line of one speed, use `--flicker` with the length of the longest flicker, as in `--flicker 2`. It works with `--at` or without it.

With `--flicker SECONDS`, an unexplained episode is also routine if both of these hold.
1. Its first machine's seconds in the episode, all parts together, are no more than SECONDS. Rates and delays don't matter, and nor does the length of the waits that it caused.
2. It lost no output: it has no second of the last machine's, or of the one that `--at` names. So a flicker of that machine's own sensor is still printed.

It's then treated like any routine episode, and is in the last table just once if it's routine on both grounds. Without `--at`, only flickers are routine, and losses are still counted at the last machine. A fault is never a flicker, however short, and `--flicker 0` sets nothing more aside.

## How blame is decided
- A machine's own fault is an original fault.
- A starved machine is linked to a fault or a shortage of the machine before it, and a blocked one to a fault or a backup of the machine after it. The links lead back to an original fault.
- A stop can be felt across a conveyor from when it starts until the conveyor's *delay* after it ends. The delay is the time that the waiting machine takes to empty or fill the conveyor: the capacity divided by its rate.
- If several stops can be felt, they're blamed in the order they happened, each for as long as it lasted. If a stop had several causes, each unbroken *part* of it with one cause takes its own *turn*. This is an estimate, since the log doesn't say how full a conveyor was.
- An unexplained part loses its turn if it was over when the wait began and, when its turn would begin, a later and strictly longer part that leads back to a fault has begun. So flickers that a conveyor absorbed don't take a later jam's loss. That's the same with or without options, and an absorbed fault keeps its turn.
- What's left of the wait goes to the longest stop that can be felt, measured whole: one fault or one wait, however many causes it had. Within that stop, it goes to the cause with the most seconds in it, among those whose seconds there can still be felt. Both ties go to the latest. So a stumble at the restart doesn't take the blame for the jam before it, within the limits below.
- When a machine has run and its next wait begins with a new stop, earlier stops get no more of what's left. That's only if the new stop, taken whole, began at or after the end of the machine's previous wait of that kind.
- If none can be felt, the wait is *unexplained*, and so are the waits that it causes.
- Once a wait has had a second with no cause found, the rest of it is linked only in seconds when the neighbor is itself stopped, by a fault or a wait of the same kind. Its other seconds stay unexplained, whatever the delay, until the waiting machine changes state. So a one-second fault in the middle of such a wait gets one second. Being linked to a neighbor's unexplained wait doesn't set this off.
- The output lost is the time that the last machine, or the one that `--at` names, stood still, at that machine's rate.

## Limits
- Blame is given to seconds, and not to whole waits. So a wait's later seconds can go to a fault that began during it.
- Overlapping faults share no seconds. A machine's own fault keeps its seconds, and each second of a wait goes to just one stop.
- Without `--at`, loss is at the last machine's rate even if another machine is slower, and includes any logged waits for a slower neighbor. The same goes for a machine that `--at` names, if it isn't the slowest.
- A log can't show why a machine waited. So a short unlogged stop can pass as routine or as a flicker, and a long routine wait is still listed.
- When something unlogged holds a machine up, a short stop can be charged up to its length plus the conveyors' delays between the two machines, since it gets what's left for as long as it can be felt. With a delay of 10 minutes, a 1 s fault can get 571 items of a 20-minute wait. The log can't settle that, but comparing `time lost` with `lasted` in the ranking shows it: doubt a fault that cost far longer than it lasted.
- The machines' clocks must agree. If a jam is logged even a second after the wait that it caused, the wait can begin with no cause found. The jam then gets no more of it than it lasted, and the rest is unexplained.
- Whether a machine had got over a jam is judged only by when the next stop began. A stumble that begins once the wait has ended can still take what's left of the next wait, even if that was the jam's doing. And a new fault that begins just before the wait ends can lose what's left to an earlier, longer stop.
- A log can't show what a conveyor absorbed, so the rule for losing a turn can be wrong both ways. An unexplained stop that did cost output can lose its turn to a later fault. One that was absorbed still takes its turn if it wasn't over when the wait began, if it's at least as long as the fault's part, or if that part hasn't begun yet. An absorbed fault always keeps its turn, and a part that lost its turn can still get what's left.
- Each second has the state of the machine's last change in it. So a stop that starts and ends within one second is dropped, and can't explain a wait.
- A clock change in a log without offsets isn't noticed. The times are read as written.
- A quoted cell may span lines. So two ditto marks (`"`) make one cell of the rows between them.

## What's proved, and what's tested
The proofs start once the input has been read, and end at the episodes and the cells of the report's tables. A *stop* here is one fault or one wait of one machine. src/rules.stet states the rules about episodes. For any files that are accepted, these are proved:
- A machine counts as stopped in just the seconds that its rows say, and in the state that they say, up to the log's end. Each second has the state of the last change in it, so a stop within one second, or one that starts as the log ends, isn't counted.
- A delay from a capacity is the fewest whole seconds in which the waiting machine can empty or fill the conveyor, and a measured delay is used unchanged. Blame is traced with these delays.
- Every stopped second is in exactly one episode, a fault's or an unexplained one, and no running second is in any.
- Running empty is only blamed on a fault upstream, and backing up only on one downstream.
- No second is blamed on a fault that started after it. The wait that it's part of may have begun before the fault.
- A wait is only blamed on a fault that had stopped the neighbor that it's waiting for, at most the conveyor's delay earlier. So nothing is blamed on a fault once it's over and the delays of the conveyors in between have passed.
- A wait is linked to the neighbor whenever a fault there, or a wait of the same kind, can be felt. The exception is a wait that has had a second with no cause found: the rest of it is linked in just the seconds when the neighbor is in such a stop.
  A linked second is still unexplained if it goes to the neighbor's unexplained wait, such as a flicker. That can happen even while a fault can be felt too.
- A fault that begins while its neighbor is already waiting with no cause found never gets more of that wait than it lasted.
- When a part's turn comes and it can still be felt, it loses that turn just if it's unexplained, it was over when the wait began, and a later, strictly longer part that leads back to a fault has begun. So an absorbed stop with no cause never begins a turn ahead of such a fault. When a turn comes is only tested.
- Episodes are in the order that they began. Each fault has one episode and one place in the ranking, which is in order of time lost, and earliest first in a tie.
- The ranking's total is the time that the last machine stood still, or the one that `--at` names. The faults' time lost and the unexplained time add up to it. Each row's items are its time at that machine's rate, to the nearest tenth.
- In the table by machine, each row adds up, and its own faults and its total are as the log has them. Its cells are the same with `--at` or without it, and with `--flicker` or without it.
- An episode is set aside just when it meets the conditions above for `--at` or `--flicker`, and that option is given.
- Setting episodes aside hides no fault and no lost output. A machine's seconds in the episodes that are left and in the routine table add up to the time that it stood still.
- The routine table has a row for just the machines with a second in a routine episode, in line order, with their starved and blocked seconds in those episodes.

These are only tested:
- Reading the options, and passing them on to the report.
- Reading the files: CSV, times, numbers and states, which machine or conveyor a row is about, that a measured delay is chosen over the capacity, which files are refused, and whether the log is newest first. Generated logs in time order give the same report upside down.
- A fault's reason, and whether a repeated state continues a stop or starts a new one. The rules above rely on that for what counts as one fault or one wait. Both are compared with a model, and generated logs give the same report when their reasons are entered late.
- The order and length of the turns, and which stop and cause get what's left. Those can decide the ranking. They're compared with a second-by-second model, and generated cases check that stumbles and flickers don't take a longer jam's loss, or move it to another machine's fault.
- The rest of the report: its heading and notes, each episode's text and figures, whether the routine table is shown, lining up the tables, and printing. In the ranking, only the two columns of losses are proved, and not the title or the columns that say which fault a row is. Whole reports on generated lines, with and without each of `--at` and `--flicker`, are compared with a model's, and `--flicker 0` changes none of them.
- That the method fits a real line. On simulated lines whose items really move, each jam that overlaps no other gets just the time that it cost. Their conveyors start full, and their machines all have one speed, or get slower toward one end. Overlapping jams are only tried at one speed. Each one's cost is checked on a line of two machines, and otherwise only their total. With a slow machine between two faster ones, the total at that machine is within an item of the output that's missing.

Overflow and indexes are checked as the program runs, and the proofs say nothing of a run that such a check stops. A million state changes on 20 machines take a second or two and 170 to 500 MB, the most when every stop is a separate fault.
