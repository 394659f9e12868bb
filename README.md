# firststop

On a packing line, one jam soon leaves every machine standing still, and the log then shows them all as stopped. `firststop` is a command for the line's supervisor. It traces each stoppage back to the machine that started it, and ranks those original faults by the output that they cost.

## Try it
You give it two CSV files. The first lists the machines in order, each with its speed in items per minute and the number of items that fit on the conveyor after it. This is examples/line.csv:

    machine,rate,capacity
    filler,120,80
    capper,120,40
    labeler,120,120
    packer,120,

The second is the log, which has a row for each time that a machine changed its state. A *starved* machine has run empty, and a *blocked* one has nowhere to unload. These are the first rows of examples/changes.csv:

    time,machine,state,reason
    2027-01-06 08:00:00,filler,running,
    2027-01-06 08:10:00,capper,fault,cap jam
    2027-01-06 08:10:12,labeler,starved,
    2027-01-06 08:10:25,filler,blocked,
    2027-01-06 08:10:50,packer,starved,
    2027-01-06 08:14:00,capper,running,
    2027-01-06 08:14:06,filler,running,
    2027-01-06 08:14:08,labeler,running,
    2027-01-06 08:14:30,packer,running,

Build the program, and run it on the two files:

    stet build
    tmp/main examples/line.csv examples/changes.csv

It prints this report:

    Line: filler > capper > labeler > packer
    Log:  2027-01-06 08:00:00 to 2027-01-06 08:47:20

    Episode 1: capper fault (cap jam), 440.0 items lost
      08:10:00 to 08:14:00     4m00s  capper   fault
      08:10:12 to 08:14:08     3m56s  labeler  starved by capper
      08:10:25 to 08:14:06     3m41s  filler   blocked by capper
      08:10:50 to 08:14:30     3m40s  packer   starved by labeler

    Episode 2: filler fault (low level), 0.0 items lost
      08:25:00 to 08:25:15       15s  filler  fault

    Episode 3: packer fault (out of cartons), 180.0 items lost
      08:31:00 to 08:32:30     1m30s  packer   fault
      08:31:40 to 08:32:35       55s  labeler  blocked by packer

    Episode 4: unexplained, packer ran empty, 40.0 items lost
      08:47:00 to 08:47:20       20s  packer  starved, no cause found upstream

    Original faults, by output lost at packer
      rank         items lost  time lost  lasted  episode  started   machine  reason
      1                 440.0      3m40s   4m00s        1  08:10:00  capper   cap jam
      2                 180.0      1m30s   1m30s        3  08:31:00  packer   out of cartons
      3                   0.0         0s     15s        2  08:25:00  filler   low level
      unexplained        40.0        20s
      total             660.0      5m30s

    Stopped time, by machine
      machine  own faults  other faults  unexplained  total
      filler          15s         3m41s           0s  3m56s
      capper        4m00s            0s           0s  4m00s
      labeler          0s         4m51s           0s  4m51s
      packer        1m30s         3m40s          20s  5m30s

## How to read the report
**Start with the ranking,** which is headed "Original faults". It lists every fault, with the costliest first and the earliest first in a tie. Here the cap jam is the one to fix. It `lasted` 4m00s, and kept the packer still for 3m40s, which is its `time lost`. At the packer's 120 items a minute, that makes 440 `items lost`. The filler's fault cost nothing, because the conveyors kept the packer supplied.

**An episode tells the story of one fault.** The ranking gives its number, and the episodes are in the order that they began. In episode 1, the capper jammed, the labeler and then the packer ran empty, and the filler backed up. Each row for a waiting machine names the neighbor that it waited for.

**An unexplained episode is a wait that nothing in the log accounts for.** In episode 4, the packer ran empty while the labeler was running. Its loss is in the ranking's total, but no fault is blamed for it.

**The last table shows why each machine stood still.** It divides that time among the machine's own faults, other machines' faults and unexplained waits.

The blame is an estimate, since a log doesn't say how full a conveyor was. Doubt a fault whose `time lost` is far longer than it `lasted`, and see [Limits](#limits).

## Using your own files
    firststop LINE CHANGES [--end TIME] [--at MACHINE] [--flicker SECONDS]

Both files need a header, and CHANGES may be `-` for standard input. Columns that aren't listed below are ignored, even one headed `Reason code`. The one exception protects your measurements: if LINE has no `delay` column, but has a heading with that word in it, such as `Delay (s)`, the file is refused.

**LINE** has a row for each machine, from the first to the last.

| Column | What it holds |
|-|-|
| `machine` | The machine's name. |
| `rate` | Its speed in items per minute. Count the same item all along the line, such as bottles, even at the case packer. |
| `capacity` | How many items fit on the conveyor after it. The last machine needs none. |
| `delay` (optional) | That conveyor's delay in seconds, if you've measured it. |

A conveyor's *delay* is how long a stop can go on being felt across it. Unless you give one, it's the time that the waiting machine takes to empty or fill the conveyor, which is the capacity divided by that machine's rate, rounded up to a whole second.

**CHANGES** has a row for each change of state, in any order.

| Column | What it holds |
|-|-|
| `time` | A time such as `2027-01-06 08:30:00`. If the clocks change during the log, give every time its offset, as in `2027-03-28T03:00:00+02:00`. |
| `machine` | A name from LINE. |
| `state` | `running`, `starved`, `blocked` or `fault`. A fault is any stop for a reason of the machine's own, even a planned one. |
| `reason` (optional) | What the fault was. |

The log ends at its last change. If a machine is still stopped then, say when the shift ended, as in `--end "2027-01-06 14:00:00"`.

The command exits with 1 for a mistake in a file, with 2 for a wrong command line or a file that it can't read, and with 3 if it couldn't write the report. MACHINE has to be exactly a name in LINE, and SECONDS a whole number, 0 or more. A million changes on 20 machines take a second or two, and 170 to 500 MB of memory.

### When one machine sets the pace
The output lost is normally the time that the last machine stood still, at that machine's rate. But on most lines, the faster machines stop and start all day around the slowest one, and catch up after a short jam. Counting their stops overstates the loss, and buries the faults among those waits. So name the slowest machine with `--at`, even if it's the last, and losses are counted there, at its rate. The report has a note whenever a machine is slower than the one where they're counted.

In this example, the filler makes 60 items a minute and the packer 90:

    tmp/main examples/uneven_line.csv examples/uneven_changes.csv --at filler

The report ends with these tables:

    Original faults, by output lost at filler
      rank         items lost  time lost  lasted  episode  started   machine  reason
      1                  60.0      1m00s   1m00s        2  08:10:00  filler   jam
      2                  40.0        40s   1m30s        3  08:20:00  packer   door
      3                   0.0         0s   1m20s        1  08:02:00  packer   film
      unexplained         0.0         0s
      total             100.0      1m40s

    Stopped time, by machine
      machine  own faults  other faults  unexplained  total
      filler        1m00s           40s           0s  1m40s
      packer        2m50s           50s          30s  4m10s

    Routine waits, which are part of the unexplained time
      machine  starved  blocked
      packer       30s       0s

Without `--at`, the total would be 375 items, and the film fault would be charged 120 of them, though it never stopped the filler.

The packer also waited 30 s just to keep pace with the filler. Such an episode is *routine*, so it's set aside: it isn't printed or numbered, and the last table adds up its seconds, with those of any waits that it caused. They still count as unexplained time.

### When sensors flicker
A gap between bottles can make a sensor report a machine as starved or blocked for a second or two. If the report is full of very short unexplained episodes, give the length of the longest flicker, as in `--flicker 2`. Those episodes are then routine too, unless they lost output. You can use `--flicker` with `--at` or without it, and neither option changes who is blamed.

## Limits
Some of these use words that [The rules in full](#the-rules-in-full) explains.

- **The machines' clocks must agree.** If a jam is logged even a second after the wait that it caused, the wait can begin with no cause found. The jam then gets no more of it than it lasted, and the rest is unexplained.
- **A short stop can be overcharged** when something unlogged holds a machine up. It can be charged its own length plus the delays of the conveyors in between. With a delay of 10 minutes, a 1 s fault can get 571 items of a 20-minute wait.
- **Losses can be overstated unless they're counted at the slowest machine.** Any other machine's loss is at its own rate, and includes its logged waits for a slower neighbor.
- **A log can't show why a machine waited.** A short unlogged stop can pass as routine or as a flicker, and a long routine wait is still listed.
- **Blame is given to seconds, and not to whole waits.** A wait's later seconds can go to a fault that began during it.
- **Overlapping faults share no seconds.** A machine's own fault keeps its seconds, and each second of a wait goes to just one stop.
- **Whether a machine had got over a jam is judged only by when the next stop began.** A stumble that begins once the wait has ended can take what's left of the next wait, even if that was the jam's doing. A new fault that begins just before the wait ends can lose what's left to an earlier, longer stop.
- **A log can't show what a conveyor absorbed.** An unexplained stop that did cost output can lose its turn to a later fault. One that was absorbed keeps its turn if it wasn't over when the wait began, if it's at least as long as the fault's span, or if that span hasn't begun yet.
- **A stop that starts and ends within one second is dropped,** and can't explain a wait. Each second has the state of the machine's last change in it.
- **A clock change isn't noticed in a log without offsets.** The times are read as written.
- **Two ditto marks (`"`) make one cell of the rows between them,** because a quoted cell may run over several lines.

## The rules in full
You only need these to see why a particular second went where it did. NOTES.md has the finest points.

### Who is blamed
A *stop* is one fault or one wait of one machine. A *span* is an unbroken stretch of a stop that has one cause, and each row of an episode is one.

**Linking** (src/conveyor.stet). A machine's own fault is an original fault. A starved machine is linked to a fault or a shortage of the machine before it, and a blocked one to a fault or a backup of the machine after it. A stop can be felt from when it starts until the conveyor's delay after it ends. If none can be felt, the wait is unexplained, and so are the waits that it causes.

Once a wait has had a second with no cause found, it has no delay until the machine changes state. It's then linked only while the neighbor is itself stopped, by a fault or a wait of the same kind, so a one-second fault in the middle of it gets one second. Being linked to a neighbor's unexplained wait doesn't take the delay away.

**Taking turns** (src/turns.stet). If several of the neighbor's spans can be felt, they take *turns* at being blamed, in the order that they happened. Each turn is as long as its span lasted.

**Losing a turn** (src/absorbed.stet). An unexplained span loses its turn if it was over when the wait began and, by the time of its turn, a later and strictly longer span that leads back to a fault has begun. So flickers that a conveyor absorbed don't take a later jam's loss. An absorbed fault always keeps its turn.

**What's left** (src/leftover.stet). When every turn is over, the rest of the wait goes to the longest stop that can be felt, measured whole, even if its spans lost their turns. Within that stop, it goes to the cause with the most seconds, among those whose seconds there can still be felt. Both ties go to the latest. So a stumble at the restart doesn't take the blame for the jam before it.

**Shutting earlier stops out** (src/turns.stet). When a machine has run and its next wait begins with a new stop, earlier stops get no more of what's left. A stop is new if, taken whole, it began at or after the end of the machine's previous wait of that kind.

### Which episodes are routine
A routine episode is unexplained, and has no second of the machine where losses are counted. So a fault is never routine, and nor is a flicker of that machine's own sensor. The rest depends on the machine whose wait had no cause found, and on all of that machine's seconds in the episode. One of these has to hold:
- With `--at`, those seconds are no more than its delay on the side that it waited for, and some machine anywhere on that side has a strictly lower rate.
- With `--flicker SECONDS`, they're no more than SECONDS. So `--flicker 0` changes nothing.

### How the log is read
Of rows with the same time, the upper one happened first, unless the log is *newest first*. That means that no row's time is later than that of the row above it, and the first row's is later than the last row's, counting fractions of a second. Such a log is read from the bottom up, though messages still give the file's own line numbers.

A fault that began with no reason takes the first reason in that machine's following fault rows, before any row of another state. That row counts even if it lasts no time, as when the reason is entered at the restart. A different reason after that begins a new fault.

## What's proved, and what's only tested
`stet prove` checks the proofs, and `stet test --scripts` runs the tests. The proofs start once the files have been read, and end at the episodes and the cells of the report's tables. Overflow and indexes are checked as the program runs, and the proofs say nothing of a run that such a check stops.

**These are proved** for any files that are accepted. src/rules.stet states the ones about episodes.
- A machine counts as stopped in just the seconds that its rows say, and in the state that they say, up to the log's end. Each second has the state of the last change in it.
- A delay from a capacity is the fewest whole seconds in which the waiting machine can empty or fill the conveyor, and a measured delay is used unchanged. Blame is traced with these delays.
- Every stopped second is in exactly one episode, and no running second is in any.
- Running empty is only blamed on a fault upstream, and backing up only on one downstream.
- No second is blamed on a fault that started after it.
- A wait is only blamed on a fault that had stopped the neighbor that it's waiting for, at most the conveyor's delay earlier. So nothing is blamed on a fault once it's over and the delays in between have passed.
- A wait is linked to its neighbor in just the seconds that "Linking" says. A linked second can still go to the neighbor's unexplained wait, even while a fault can be felt too.
- A fault that begins while its neighbor is already waiting with no cause found never gets more of that wait than it lasted.
- When a span's turn comes and it can still be felt, it loses that turn just as "Losing a turn" says.
- The episodes are in the order that they began. Each fault has one episode and one place in the ranking, which is in order of time lost, and earliest first in a tie.
- The ranking's total is the time that the machine where losses are counted stood still, and its rows add up to that time. Each row's items are its time at that machine's rate, to the nearest tenth.
- In the table by machine, each row adds up, and its own faults and its total are as the log has them. Neither `--at` nor `--flicker` changes any of its cells.
- An episode is set aside just when the rules above call it routine, and that hides no fault and no lost output. A machine's seconds in the other episodes and in the routine table add up to the time that it stood still.
- The routine table has a row for just the machines with a second in a routine episode, in line order, with their starved and blocked seconds in those episodes.

**These are only tested.**
- Reading the options and the files is only tested. That includes which files are refused, which machine or conveyor a row is about, choosing a measured delay over the capacity, and whether the log is newest first. Generated logs give the same report upside down, and with their reasons entered late.
- A fault's reason, and whether a repeated state begins a new stop, are compared with a model. The proofs rely on that for what counts as one stop.
- When a turn comes, how long it is, and who gets what's left can all decide the ranking. They're compared with a second-by-second model, and generated cases check that stumbles and flickers don't take a longer jam's loss.
- The rest of the report is compared with a model's, with and without each of `--at` and `--flicker`. That covers its heading, each episode's text and figures, whether the routine table is shown, and all of the ranking but its two columns of losses. Saved reports check how it's lined up and printed.
- Whether the method fits a real line is tested on simulated lines whose items really move. Their conveyors start full, and their machines have one speed or get slower toward one end. There, each jam that overlaps no other gets just the time that it cost. Overlapping jams are only tried at one speed, and on more than two machines only their total is checked. With a slow machine between two faster ones, the total at that machine is within an item of the output that's missing.
