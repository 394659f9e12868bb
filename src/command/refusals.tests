// A mistake in a file exits with 1, and a wrong command line with 2. Neither prints a report.

import server/scenarios { CommandResult }
import ../main { run_with }
import ./helpers {
  example_changes, example_line, log_file, one_speed_line, run_on, run_on_example, slow_packer_line,
  uneven_changes, uneven_line,
}

with scenarios

fn refusal(exit_code: u8, message: Str) -> CommandResult {
  CommandResult { exit_code, stderr: "firststop: {message}\n" }
}

test "a mistake in a row names its file and its line" {
  files: [(Str, [u8])] = [("no_capper.csv", slow_packer_line), ("changes.csv", example_changes)]
  expect run_with(files, "no_capper.csv changes.csv")
    == refusal(1, `"changes.csv": line 3: the line has no machine "capper"`)
}

test "a name in the wrong case is refused, on the file's own line in a log that's newest first" {
  log = log_file("""
    08:03:00  a  running
    08:02:00  B  starved
    08:01:00  a  fault jam
    08:00:00  a  running
    """)

  expect run_on(one_speed_line(["a", "b"], delay_seconds: 600), log)
    == refusal(1, `standard input: line 3: the line has no machine "B"`)
}

test "a mistake in a file as a whole names the file, or standard input" {
  expect run_on_example("changes.csv line.csv")
    == refusal(1, `"changes.csv": the header has no "rate" column`)
  expect run_on(example_line, "") == refusal(1, "standard input: the file is empty")
  expect run_on([u8(0xe9)], example_changes) == refusal(1, `"line.csv": the file isn't UTF-8`)
}

test "measured delays under another heading are refused, and not ignored" {
  log = log_file("""
    08:00:00  a  fault jam
    08:01:00  a  running
    08:01:40  b  starved
    08:02:40  b  running
    """)

  expect run_on("machine,rate,capacity,Delay (s)\na,60,5,600\nb,60,0,\n", log)
    == refusal(1, `"line.csv": the column "Delay (s)" must be named "delay"`)
}

test "both files have to be named, and to exist" {
  expect run_on_example("line.csv").exit_code == 2
  expect run_on_example("line.csv none") == refusal(2, `"none": no such file or folder`)
  expect run_on_example("line.csv missing.csv")
    == refusal(2, `"missing.csv": no such file or folder`)
}

test "--end has to be a time, and not before the last change" {
  expect run_on_example("line.csv changes.csv --end noon")
    == refusal(2, "--end isn't a time such as 2027-01-06 08:30:00")
  expect run_on_example("line.csv changes.csv --end 2027-01-06T08:00:00")
    == refusal(1, `"changes.csv": --end is before the last state change`)
}

test "--end can't be even a second before the last change" {
  log = log_file("08:00:00 a fault jam\n08:01:00 a running")
  expect run_on(one_speed_line(["a", "b"], delay_seconds: 600), log, "--end '2027-01-06 08:00:59'")
    == refusal(1, "standard input: --end is before the last state change")
}

test "--at has to match a machine's name exactly" {
  name = each("Filler", "fill", "füller", "0", `12"`)
  expect run_on(uneven_line, uneven_changes, "--at '{name}'")
    == refusal(2, "--at: the line has no machine \"{name}\"")
}

test "--flicker has to be a whole number, 0 or more" {
  seconds = each("1.5", "2.0", "-1", "+1", "", " 2", "2s", "1e3", "0x2", "1_0", "two", "２")
  expect run_on_example("line.csv changes.csv --flicker '{seconds}'")
    == refusal(2, "--flicker isn't a whole number of seconds, 0 or more")
}

test "--flicker is named if its value is missing, and before a mistake in a file" {
  result = run_on_example("changes.csv line.csv {each("--flicker", "--flicker -x", "--flicker x")}")
  expect result.exit_code == 2 and result.stdout.is_empty()
  expect result.stderr.contains("--flicker")
}
