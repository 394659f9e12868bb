// The examples in README.md.

import server/scenarios { CommandResult }
import ./helpers { run_on_example }

with scenarios

const example_report: [u8] = embed "../../examples/report.txt"

test "the first example prints examples/report.txt" {
  expect run_on_example("line.csv changes.csv")
    == CommandResult { stdout: example_report.utf8_lossy() }
}
