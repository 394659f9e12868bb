# Reviews

## 2027-01-06
Tried, through the built program: interrupted and overlapping waits, ties, fractions of a second, far dates, repeated rows, a file cut short, links, pipes, odd CSV, each gap that NOTES.md names, and a million changes with a huge delay. Also read the claims and guards, ran the tests for three minutes on generated and damaged input, and compared the blame with what each jam cost on simulated belts. Nothing panicked, and no total was wrong.

### Bugs, all fixed
In the examples, `a` feeds `b`, both make 60 items a minute, and the conveyor holds 600.

| Input | The right answer | What it did |
|-|-|-|
| `a` jams for 5 minutes, then stumbles for 2 s. `b` runs for 1 s early in its wait | The jam loses 300 items and the stumble 2, as README.md promised | Ranked the stumble first, 292 to 10 |
| `a` jams for 1 minute, then stumbles for 2 s. `b` waits for 170 s on end | The jam loses 168, for the same reason | Ranked the stumble first, 110 to 60 |
| A no-break space after `delay` or a reason | Cells are trimmed | Silently ignored the delays, or split the fault |
| Two unused columns with one name, or a blank row above the header | They're ignored | Refused the file |
| The only fault is the log's last row | Don't deny it | "No machine stopped." |

### Cases for the owner, all settled on 2027-01-07
README.md gives the rule for each.

| Case | Decision |
|-|-|
| A one-second fault during a wait that had already begun was charged 601 items | Mended: it gets its own length |
| A log that's newest first got its ties backward | Mended: it's read from the bottom up |
| A reason that's entered late split a fault | Mended: it's one fault |
| Lost output is at the last machine's rate, even if another is slower | As built, and `--at` has since been added for it |
| Clocks that go back aren't noticed in a log without offsets | As built |
| Two ditto marks (`"`) swallow the rows between them | As built |
| A fault within one second is dropped | As built |
| A stop that a conveyor absorbed is still blamed first | As built |
