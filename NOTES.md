# Notes

## Rules that must always hold
Comments in the code cite these by number. README.md explains the words that they use.

1. Every second that a machine stood still is counted exactly once, for one original fault or as unexplained. It's in one printed episode, or else in the routine table. No second of running is counted.
2. Running empty is only blamed on something upstream, and backing up only on something downstream.
3. No second is blamed on a fault that started after it.
4. Blame never skips a machine or outlasts a conveyor: a wait is only blamed on a fault that had stopped the next machine along, at most the conveyor's delay earlier.
5. A wait is always linked to the neighbor while that neighbor has a stop that could explain it. The one exception is a wait that has had a second with no cause found: the rest of it is linked only in seconds when the neighbor is itself stopped, by a fault or a wait of the same kind.
6. The ranking has every fault once, worst first, and with the unexplained stops it adds up to the time that the machine where losses are counted stood still. That's the one that `--at` names, or else the last.
7. A fault that begins while its neighbor is already waiting with no cause found never gets more of that wait than it lasted.
8. A log in time order, with at least two different times, gives the same report when its rows are turned upside down.
9. The report is the same whether a fault's reason is on its first row or is entered later in that fault.
10. Setting routine waits aside never hides a fault or any lost output.
11. Neither `--at` nor `--flicker` changes any blame: the table of stopped time by machine is the same with them or without them.
12. An unexplained stop that the conveyor absorbed never begins a turn ahead of a later, longer fault that has begun.

## Other rules
These are the ones that neither SPEC.md nor README.md gives.

### Reading the files and the options
- Column names and states may be in any case, but machine names have to match exactly. Cells are trimmed, and blank rows are ignored. A column that's used can't be there twice. Files are UTF-8, separated by commas, semicolons, tabs or bars.
- Of LINE's misnamed delay headings, in any case, the first is quoted, even if its cells are empty. A missing or repeated column is reported before that, and a mistake in a row after it.
- A rate is above 0, with at most three decimal places. A capacity or a delay is a whole number, and may be 0.
- A machine counts as running until its first row.
- Fractions of a second only order the rows, to the microsecond. Times in the same microsecond count as the same, also in deciding whether a log is newest first.
- A row that repeats a machine's state continues its stop. A fault row with no reason continues the fault before it, so a fault that directly follows another begins at the row that gives its reason. Other states' reasons are ignored.
- A log can't mix times with and without offsets, and `--end` has to match it and can't be before its last change.
- The name after `--at` isn't trimmed. It's checked once LINE has been read, so a wrong one is reported before any mistake in CHANGES.
- SECONDS is written in digits alone, with no sign or spaces, and may be of any size. A wrong one is reported before any mistake in a file.

### Blame
- If the waiting machine runs and then waits again, the neighbor's next stop is blamed first, if it has begun. The stop whose turn was interrupted then gets the rest of its length, while it can still be felt. A turn simply goes on after the waiting machine's own fault, or its wait of the other kind.
- Once a wait has had a second with no cause, each linked second of it goes to the stop that the neighbor is in, and counts toward that stop's turn. A change of state that's undone within the same second doesn't begin a new wait.
- A span that lost its turn never gets it back, but still counts in its stop. A wait begins with the first span that keeps its turn. A turn that has begun is never lost.
- For what's left of a wait, a stop and a cause's seconds in it are counted in full, even those that can no longer be felt. Of two causes that tie, the latest is the one with the later last second in that stop.
- A machine's first wait of a kind shuts no earlier stop out of what's left. A later wait only does so if every turn that had begun is over.

### The report
- The heading notes each machine that has no rows, or is still stopped at the end.
- The note about a slower machine is the heading's last, and is there even if nothing stopped or the slower machine isn't in the log. It names the slowest machine, the last of them in a tie.
- Times are printed with the offset of the earliest change, and with dates only if the log crosses midnight. One that this offset takes past the year 9999 is printed as that year's last second.
- The unexplained spans of one wait are one episode, which begins at the first of them. The episodes that are printed are numbered from 1 without gaps.
- Each figure for items is rounded to a tenth by itself, so a column's total can differ slightly from the sum of its rows.
- A wait that's cut off by the log's end is routine or not by the seconds that it has. Seconds of the same wait that went to another episode don't count.
- The routine table is left out if no episode is routine. If every episode is, the tables follow the heading.
