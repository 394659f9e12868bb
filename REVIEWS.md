# Reviews

## 2027-01-06
Tried, through the built program: interrupted and overlapping waits, ties, fractions of a second, far dates, repeated rows, a file cut short, links, pipes, odd CSV, each gap that NOTES.md names, and a million changes with a huge delay. Also read the claims and guards, ran the tests for three minutes on generated and damaged input, and compared the blame with what each jam cost on simulated belts. Nothing panicked, and no total was wrong.

### Bugs, all fixed
In the examples, `a` feeds `b`, both make 60 items a minute, and the conveyor holds 600.

| Input | The right answer | What it did |
|-|-|-|
| `a` jams for 5 minutes, then stumbles for 2 s. `b` runs for 1 s early in its wait | The jam loses 300 items and the stumble 2, as README.md promised | Ranked the stumble first, 292 to 10 |
| `a` jams for 1 minute, then stumbles for 2 s. `b` waits for 170 s on end | The jam loses 168, for the same reason | Ranked the stumble first, 110 to 60 |
| A no-break space after `delay` or a reason | Cells are trimmed | Silently ignored the delays, or split the fault |
| Two unused columns with one name, or a blank row above the header | They're ignored | Refused the file |
| The only fault is the log's last row | Don't deny it | "No machine stopped." |

### Cases for the owner, all settled on 2027-01-07
README.md gives the rule for each.

| Case | Decision |
|-|-|
| A one-second fault during a wait that had already begun was charged 601 items | Mended: it gets its own length |
| A log that's newest first got its ties backward | Mended: it's read from the bottom up |
| A reason that's entered late split a fault | Mended: it's one fault |
| Lost output is at the last machine's rate, even if another is slower | As built, and `--at` has since been added for it |
| Clocks that go back aren't noticed in a log without offsets | As built |
| Two ditto marks (`"`) swallow the rows between them | As built |
| A fault within one second is dropped | As built |
| A stop that a conveyor absorbed is still blamed first | As built |

## 2027-01-07, after `--at` and `--flicker`
**No bug was found.** Tried, through the built program:
- 40,000 random logs, against a separate second-by-second model of README.md and NOTES.md. They had ties, fractions of a second, late reasons and rows in any order, with and without `--at`, `--flicker` and `--end`. Every episode and table agreed.
- Odd and repeated options, odd CSV, far dates, a leap second, a file cut short, the same rows twice, links, pipes, a full disk, and each gap that README.md or NOTES.md names and the owner hasn't settled. Nothing panicked.
- A million flickers, faults or random changes, a huge delay, and a line of 50,000 machines. The worst took 3.2 s and 540 MB.

### Cases for the owner, all since settled
The first two were mended, and README.md gives their rules. The rest stay as built.

Each followed a rule in README.md or NOTES.md, but could mislead a supervisor. The worst is first. `a` feeds `b`, both make 60 items a minute, and the conveyor holds 600.

| Input | What it does | To decide |
|-|-|-|
| With `--flicker 2`, `a` is starved for 2 s every 20 s, 27 times from 08:00:10, and `b` keeps running. `a` jams from 08:09:00 to 08:10:00, and `b` is starved from 08:09:10 to 08:10:10 | The jam loses 6 items, and 54 are unexplained. Each flicker takes 2 s of `b`'s wait, so it has lost output, and all 27 are printed | Should a flicker keep its turn, as other absorbed stops do? Changing that under `--flicker` alone would break rule 12 |
| `a` jams from 08:00:00 to 08:01:00, and stumbles from 08:01:02 to 08:01:04. `b` is starved from 08:00:10 to 08:03:01, but runs for 1 s at 08:01:10 | The stumble is ranked first, 110 items to 60. If `b` runs a second earlier, the jam is first, 168 to 2 | Should the jam still get what's left? NOTES.md says that it gets no more, but README.md says without exception that a stumble doesn't take a jam's blame |
| `b` is starved from 08:00 to 08:20, but shows `blocked` for 1 s at 08:05:10. `a` faults for 1 s at 08:05:00 | That fault is charged 591 items, even with `--flicker 2`. Without the flicker it gets 1 | Should a flicker begin a new wait, which has the delay again? |
| With `--flicker 2`, `b` is starved for 1 s | It's printed, as 1 item lost, though the ticket makes it routine | Should a flicker that lost output be set aside? |
| `b` logs `fault,jam` at 08:00, `fault` at 08:01, `fault,door` at 08:09 and `running` at 08:10 | The jam loses 540 items and the door 60. With `door` on the 08:01 row too, it's the other way round | Should rule 9 cover a fault that directly follows another? The 08:01 row may only be a repeat |
| With `--flicker 2`, and `c` after `b`, `b` is blocked for 1 s, and then `a` for 10 minutes | No episode is printed. The 10 minutes show only in the last two tables | Should so long a wait be set aside with its flicker? The ticket says that it is |
| Two newest-first exports in one file, each with `b` running at 09:00:00, running at 08:00:00 and `fault` at 08:00:00 | The file isn't newest first, so it has an hour's fault of 3600 items, with no warning | Should a log that's nearly newest first get a note? |

## 2027-01-07, a second look
**One bug was found.** Tried, through the built program, what the review above didn't:
- Cases worked by hand from README.md and NOTES.md, also across two conveyors.
- 4,000 random logs, each against a changed copy of itself: the line mirrored, a second shift added, cut short with `--end`, sorted by machine, doubled, with states repeated, across a clock change, three times as slow, and with a machine added at each end. Blame never moved.
- Other spellings of times and numbers, other line ends and encodings, control characters and wide letters in names, and closed standard input or output. Nothing panicked.
- A reason of a megabyte, 16,000 columns, a million rows at one time, ever shorter faults, and 100,000 faults during one wait of 19 machines. The worst took 2.2 s and 420 MB.

In the examples, `a` feeds `b`, which feeds `c` if there is one. Each makes 60 items a minute, and each conveyor holds 600.

### Bug, since fixed
**A stumble two machines away gives a jam's loss to another machine's fault, and reverses the ranking.**

    machine,rate,capacity
    a,60,600
    b,60,600
    c,60,

    time,machine,state,reason
    2027-01-06 08:00:00,a,fault,jam
    2027-01-06 08:00:10,b,starved,
    2027-01-06 08:00:20,c,starved,
    2027-01-06 08:01:00,a,running,
    2027-01-06 08:01:02,a,fault,stumble
    2027-01-06 08:01:04,a,running,
    2027-01-06 08:02:10,b,fault,door
    2027-01-06 08:03:20,b,running,
    2027-01-06 08:06:00,c,running,

- **The right answer** is jam 268, door 70 and stumble 2. `c` waits for 340 s, and can feel two stops of `b`'s throughout: a wait of 120 s, and the door's fault of 70 s. README.md and NOTES.md give the 150 s that are left to the longest stop, and README.md calls a stop "one fault or one wait of one machine". That's the wait, of which 118 s are the jam's.
- **It printed** door 220, jam 118 and stumble 2. Without the stumble's two rows, it prints jam 270 and door 70. So a 2 s stumble moves 150 items between two other faults, though `b` and `c` logged just the same.
- A 1 s flicker of `a`'s in place of the stumble does it too, even with `--flicker 2`. So do backups, on the mirrored line with `--at a`.

### More cases for the owner, all since settled
A heading such as `Delay (s)` is now refused. The rest stay as built, and README.md's "Limits" warns of short stops and of clocks.

Each followed a written rule, but could mislead a supervisor. The worst is first.

| Input | What it does | To decide |
|-|-|-|
| `a` faults for 1 s at 08:00:00. `b` is starved from 08:00:30 to 08:20:30 | The fault is charged 571 items. README.md's "Limits" says that an absorbed stop is blamed first "for up to its own length", but it's also the longest, so it gets what's left | Should what's left have a limit that depends on the stop's length? |
| `a` jams from 08:00 to 08:01, and faults for 1 s at 08:10:50. `b` is starved from 08:00:10 to 08:30 | The 1 s fault is charged 592 items, which are unexplained without it. At 08:11:01 it gets 1, by rule 7 | Should rule 7 cover a wait that has outlasted every turn? |
| `b` is starved from 08:00:00 to 08:02:50, and `a`'s jam of 60 s is logged from 08:00:01, as when its clock is a second ahead | The jam loses 60 items, and 110 are unexplained. Logged a second earlier, it loses all 170 | Should README.md warn that the machines' clocks have to agree? |
| LINE's column is headed `Delay (s)` and holds 600, and the capacity is 5. `a` jams from 08:00 to 08:01, and `b` is starved from 08:01:40 to 08:02:40 | The column is ignored with no note, so the jam loses 0 items and not 60 | Should the heading show the delays that were used, or name the columns that weren't? |
| The review above's last case, but in one export that's sorted by machine, and then newest first | The same false fault of 3600 items | Should newest first be judged for each machine? |
