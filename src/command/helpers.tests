// The tests in this folder run the whole command, with a file for each subject. Each test states
// its point, and most then compare the whole report with one that's saved in reports/.

import server/scenarios { CommandResult }
import ../main { run_with }

const saved_reports = embed "reports/"

// README.md's two examples. In the uneven one, the filler is slower than the packer.
pub const example_line: [u8] = embed "../../examples/line.csv"
pub const example_changes: [u8] = embed "../../examples/changes.csv"
pub const uneven_line: [u8] = embed "../../examples/uneven_line.csv"
pub const uneven_changes: [u8] = embed "../../examples/uneven_changes.csv"

// Few lengths of time give a whole number of items at this packer's rate.
pub const slow_packer_line = "machine,rate,capacity\nfiller,60,10\npacker,7.5\n"

// Each machine has a name, a rate and the capacity of the conveyor after it.
pub fn line_file(machines: [(Str, Int, Int)]) -> Text {
  rows = machines.map(((name, rate, capacity)) => "{name},{rate},{capacity},\n")
  "machine,rate,capacity,delay\n{rows.join("")}"
}

// Every machine makes an item a second, so a second lost is an item lost.
pub fn one_speed_line(names: [Str], delay_seconds: Int) -> Text {
  line_file(names.map(name => (name, 60, delay_seconds)))
}

// Each row has a time of day, a machine, a state and perhaps a reason, with spaces between them.
pub fn log_file(rows: Str) -> Text {
  var text = "time,machine,state,reason\n"
  for row in rows.lines() {
    cells = row.words().list()
    text.add("2027-01-06 {cells[..3].join(",")},{cells[3..].join(" ")}\n")
  }

  text
}

// The line is in line.csv, and the log comes from standard input.
pub fn run_on(line: [u8], log: [u8], options: Str = "") -> CommandResult {
  run_with([("line.csv", line)], "line.csv - {options}", input: log)
}

// The first example is in line.csv and changes.csv.
pub fn run_on_example(arguments: Str) -> CommandResult {
  run_with([("line.csv", example_line), ("changes.csv", example_changes)], arguments)
}

// Returns what the command prints. It has to succeed, with nothing on standard error.
pub fn report_on(line: [u8], log: [u8], options: Str = "") -> Text {
  result = run_on(line, log, options)
  expect result.exit_code == 0 and result.stderr == ""
  result.stdout
}

// Returns the title of each episode that's printed, without its number.
pub fn episodes_in(report: Str) -> List<Text> {
  report.lines().filter_map(line => copy try line.strip_prefix("Episode ")?.cut_text(": ").1)
}

// Returns the rows of the routine table, each as a machine, its starved time and its blocked time.
pub fn routine_waits_in(report: Str) -> List<Text> {
  rest = report.cut_text("Routine waits").1 else return []
  rest.lines()[2..].map(row => row.words().list().join(" "))
}

pub fn saved_report(name: Str) -> Text {
  file = saved_reports.first_where(it => it.0 == "{name}.txt") else panic("there's no such report")
  file.1.utf8_lossy()
}
