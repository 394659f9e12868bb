# Reviews

## 2027-01-06
Tried, through the built program: interrupted and overlapping waits, ties, fractions of a second, far dates, repeated rows, a file cut short, links, pipes, odd CSV, each gap that NOTES.md names, and a million changes with a huge delay. Also read the claims and guards, ran the tests for three minutes on generated and damaged input, and compared the blame with what each jam cost on simulated belts. Nothing panicked, and no total was wrong.

### Bugs, all fixed
In the examples, `a` feeds `b`, both make 60 items a minute, and the conveyor holds 600.

| Input | The right answer | What it did |
|-|-|-|
| `a` jams for 5 minutes, then stumbles for 2 s. `b` runs for 1 s early in its wait | The jam loses 300 items and the stumble 2, as README.md promised | Ranked the stumble first, 292 to 10 |
| `a` jams for 1 minute, then stumbles for 2 s. `b` waits for 170 s on end | The jam loses 168, for the same reason | Ranked the stumble first, 110 to 60 |
| A no-break space after `delay` or a reason | Cells are trimmed | Silently ignored the delays, or split the fault |
| Two unused columns with one name, or a blank row above the header | They're ignored | Refused the file |
| The only fault is the log's last row | Don't deny it | "No machine stopped." |

### Cases for the owner, all settled on 2027-01-07
README.md gives the rule for each.

| Case | Decision |
|-|-|
| A one-second fault during a wait that had already begun was charged 601 items | Mended: it gets its own length |
| A log that's newest first got its ties backward | Mended: it's read from the bottom up |
| A reason that's entered late split a fault | Mended: it's one fault |
| Lost output is at the last machine's rate, even if another is slower | As built, and `--at` has since been added for it |
| Clocks that go back aren't noticed in a log without offsets | As built |
| Two ditto marks (`"`) swallow the rows between them | As built |
| A fault within one second is dropped | As built |
| A stop that a conveyor absorbed is still blamed first | As built |

## 2027-01-07, after `--at` and `--flicker`
**No bug was found.** Tried, through the built program:
- 40,000 random logs, against a separate second-by-second model of README.md and NOTES.md. They had ties, fractions of a second, late reasons and rows in any order, with and without `--at`, `--flicker` and `--end`. Every episode and table agreed.
- Odd and repeated options, odd CSV, far dates, a leap second, a file cut short, the same rows twice, links, pipes, a full disk, and each gap that README.md or NOTES.md names and the owner hasn't settled. Nothing panicked.
- A million flickers, faults or random changes, a huge delay, and a line of 50,000 machines. The worst took 3.2 s and 540 MB.

### Cases for the owner to decide
Each follows a rule in README.md or NOTES.md, but could mislead a supervisor. The worst is first. `a` feeds `b`, both make 60 items a minute, and the conveyor holds 600.

| Input | What it does | To decide |
|-|-|-|
| With `--flicker 2`, `a` is starved for 2 s every 20 s, 27 times from 08:00:10, and `b` keeps running. `a` jams from 08:09:00 to 08:10:00, and `b` is starved from 08:09:10 to 08:10:10 | The jam loses 6 items, and 54 are unexplained. Each flicker takes 2 s of `b`'s wait, so it has lost output, and all 27 are printed | Should a flicker keep its turn, as other absorbed stops do? Changing that under `--flicker` alone would break rule 12 |
| `a` jams from 08:00:00 to 08:01:00, and stumbles from 08:01:02 to 08:01:04. `b` is starved from 08:00:10 to 08:03:01, but runs for 1 s at 08:01:10 | The stumble is ranked first, 110 items to 60. If `b` runs a second earlier, the jam is first, 168 to 2 | Should the jam still get what's left? NOTES.md says that it gets no more, but README.md says without exception that a stumble doesn't take a jam's blame |
| `b` is starved from 08:00 to 08:20, but shows `blocked` for 1 s at 08:05:10. `a` faults for 1 s at 08:05:00 | That fault is charged 591 items, even with `--flicker 2`. Without the flicker it gets 1 | Should a flicker begin a new wait, which has the delay again? |
| With `--flicker 2`, `b` is starved for 1 s | It's printed, as 1 item lost, though the ticket makes it routine | The open question in NOTES.md |
| `b` logs `fault,jam` at 08:00, `fault` at 08:01, `fault,door` at 08:09 and `running` at 08:10 | The jam loses 540 items and the door 60. With `door` on the 08:01 row too, it's the other way round | Should rule 9 cover a fault that directly follows another? The 08:01 row may only be a repeat |
| With `--flicker 2`, and `c` after `b`, `b` is blocked for 1 s, and then `a` for 10 minutes | No episode is printed. The 10 minutes show only in the last two tables | Should so long a wait be set aside with its flicker? The ticket says that it is |
| Two newest-first exports in one file, each with `b` running at 09:00:00, running at 08:00:00 and `fault` at 08:00:00 | The file isn't newest first, so it has an hour's fault of 3600 items, with no warning | Should a log that's nearly newest first get a note? |
