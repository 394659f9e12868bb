# Reviews

## 2027-01-06
Tried, through the built program: interrupted and overlapping waits, ties, fractions of a second, far dates, repeated rows, a file cut short, links, pipes, odd CSV, each gap that NOTES.md names, and a million changes with a huge delay. Also read the claims and guards, ran the tests for three minutes on generated and damaged input, and compared the blame with what each jam cost on simulated belts. Nothing panicked, and no total was wrong.

### Bugs, all fixed
In the examples, `a` feeds `b`, both make 60 items a minute, and the conveyor holds 600.

| Input | The right answer | What it did |
|-|-|-|
| `a` jams for 5 minutes, then stumbles for 2 s. `b` runs for 1 s early in its wait | The jam loses 300 items and the stumble 2, as README.md promised | Ranked the stumble first, 292 to 10 |
| `a` jams for 1 minute, then stumbles for 2 s. `b` waits for 170 s on end | The jam loses 168, for the same reason | Ranked the stumble first, 110 to 60 |
| A no-break space after `delay` or a reason | Cells are trimmed | Silently ignored the delays, or split the fault |
| Two unused columns with one name, or a blank row above the header | They're ignored | Refused the file |
| The only fault is the log's last row | Don't deny it | "No machine stopped." |

### For the owner to decide
Each of these follows README.md or NOTES.md, and is unchanged.
1. **A wait can be blamed on a fault that began during it.** `b` is empty from 08:00 to 08:20, and `a` faults for one second at 08:05. That fault is charged 601 items. If "a cause never starts after its effect" is about whole waits, it should get none. A middle way is to charge it only its own length. Either changes rule 5.
2. **Lost output is at the last machine's rate.** If `b` is rated at 120, a ten-minute jam loses 1,200 items, though the line could only have made 600. `b`'s routine waits count as lost too. The slowest machine's rate could be used.
3. **A log that's newest first gets its ties backward.** A fault and its restart in one second then leave the machine stopped until its next row, which was an hour in my test. Such ties could be noted in the report, or refused.
4. **Clocks that go back aren't noticed in a log without offsets.** A fault at 02:50 that's mended at the second 02:10 lasts until the machine's next row. Rows may come in any order, so this can't be told from a good log without a time zone.
5. **Two ditto marks (`"`) swallow the rows between them,** since that's CSV for one cell of several lines. Two five-minute faults became one of 65 minutes. Cells with line breaks could be refused.
6. **A reason that's entered late splits a fault.** `fault`, and five minutes later `fault,jam`, are ranked as two faults. They could be one.
7. **A fault within one second is dropped,** so the waits that it causes are unexplained. It could count as a second.
8. **A stop that a conveyor absorbed is still blamed first,** for up to its own length, if a later one starves the machine within the delay. That's right if the conveyor hadn't refilled, which the log doesn't say.
