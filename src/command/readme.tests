// The examples in README.md.

import server/scenarios { CommandResult }
import ./helpers {
  example_changes, example_line, report_on, run_on_example, uneven_changes, uneven_line,
}

with scenarios

const readme: [u8] = embed "../../README.md"
const example_report: [u8] = embed "../../examples/report.txt"

test "the first example prints examples/report.txt" {
  expect run_on_example("line.csv changes.csv")
    == CommandResult { stdout: example_report.utf8_lossy() }
}

// Whether README.md has these lines as an indented block.
fn is_shown(lines: [Str]) -> Bool {
  readme.contains(lines.map(line => if line.is_empty() { "\n" } else { "    {line}\n" }).join(""))
}

test "README.md shows the first example's files and its report as they are" {
  expect is_shown(example_line.utf8_lossy().lines())
  expect is_shown(example_changes.utf8_lossy().lines()[..10])
  expect is_shown(example_report.utf8_lossy().lines())
}

test "README.md shows the tables that the example of --at prints" {
  report = report_on(uneven_line, uneven_changes, "--at filler")
  tables = report.find_bytes("Original faults") else panic("there's a ranking")
  expect is_shown(report[tables..].lines())
}
