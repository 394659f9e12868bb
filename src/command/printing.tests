// How the report is written: its heading and notes, its times, and the text that a file gave it.

import server/scenarios
import ./helpers {
  log_file, one_speed_line, report_on, saved_report, slow_packer_line, uneven_changes, uneven_line,
}

with scenarios

test "a night shift has dates, its first offset, and a note for each machine that's still stopped" {
  log = """
    time,machine,state,reason
    2027-01-06T23:59:00+01:00,filler,fault,
    2027-01-06T22:59:29Z,packer,starved,
    """

  report = report_on(slow_packer_line, log, "--end 2027-01-07T00:01:00+01:00")
  expect report.lines()[1..4] == [
    "Log:  2027-01-06 23:59:00 to 2027-01-07 00:01:00 UTC+01:00",
    "Note: filler is still stopped when the log ends.",
    "Note: packer is still stopped when the log ends.",
  ]

  expect report == saved_report("night_shift")
}

test "the heading says if a machine is slower than the last" {
  report = report_on(uneven_line, uneven_changes)
  expect report.lines()[2]
    == "Note: filler is slower than packer. Use --at to count losses at the slowest machine."
  expect report == saved_report("uneven_without_at")
}

test "the note on a slower machine is last, and names the last of a tie, even if nothing stopped" {
  line = "machine,rate,capacity\na,59.999,1\nb,59.999,1\nc,60,1\nd,60\n"
  expect report_on(line, log_file("08:00:00 a running\n08:00:00 c running")) == """
    Line: a > b > c > d
    Log:  2027-01-06 08:00:00 to 2027-01-06 08:00:00
    Note: b isn't in the log, so it counts as running throughout.
    Note: d isn't in the log, so it counts as running throughout.
    Note: b is slower than d. Use --at to count losses at the slowest machine.

    The log has no stopped seconds to trace.

    """
}

test "a log with no stops gets a heading, and no tables" {
  log = "time,machine,state,reason\n2027-01-06 08:00:00,filler,running"
  expect report_on(slow_packer_line, log) == """
    Line: filler > packer
    Log:  2027-01-06 08:00:00 to 2027-01-06 08:00:00
    Note: packer isn't in the log, so it counts as running throughout.

    The log has no stopped seconds to trace.

    """
}

test "a stop that's too late or too brief to have a second isn't denied" {
  restart = each("", "08:00:00.9 filler running")
  report = report_on(slow_packer_line, log_file("08:00:00 filler fault jam\n{restart}"))
  expect report.lines().last() == "The log has no stopped seconds to trace."
}

test "a reason can't break a line or control the terminal" {
  log = "time,machine,state,reason\n2027-01-06 08:00:00,filler,fault,\"a\nb\u{1b}c\"\n"
  report = report_on(slow_packer_line, log, "--end 2027-01-06T08:01:00")
  expect report.count("a\u{fffd}b\u{fffd}c") == 2
}

test "times after a clock change are printed with the offset of the log's first change" {
  log = """
    time,machine,state,reason
    2027-03-27T23:59:30+01:00,a,running,
    2027-03-28T01:59:00+01:00,a,fault,jam
    2027-03-28T01:59:20+01:00,b,starved,
    2027-03-28T03:01:00+02:00,a,running,
    2027-03-28T03:01:10+02:00,b,running,
    """

  report = report_on(one_speed_line(["a", "b"], delay_seconds: 600), log)
  expect report.contains("2027-03-28 01:59:00 to 2027-03-28 02:01:00     2m00s  a  fault\n")
  expect report == saved_report("clock_change")
}

test "a fault that begins as the log ends has no seconds, but has a note" {
  log = log_file("""
    08:00:00.2  a  fault jam
    08:00:00.9  a  running
    08:05:00    a  fault door
    """)

  expect report_on(one_speed_line(["a", "b"], delay_seconds: 600), log) == """
    Line: a > b
    Log:  2027-01-06 08:00:00 to 2027-01-06 08:05:00
    Note: a is still stopped when the log ends.
    Note: b isn't in the log, so it counts as running throughout.

    The log has no stopped seconds to trace.

    """
}
