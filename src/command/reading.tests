// Reading the files: the order of the log's rows, a fault's reason, and the columns.

import server/scenarios
import ./helpers { episodes_in, log_file, one_speed_line, report_on, saved_report }

with scenarios

const filler_and_packer = one_speed_line(["filler", "packer"], delay_seconds: 600)

test "a log that's newest first is read from the bottom up" {
  log = log_file("""
    09:00:30  packer  running
    09:00:00  packer  fault film
    08:00:00  packer  running
    08:00:00  packer  fault door
    07:00:00  filler  running
    """)

  // Read from the top down, the door would have stopped the packer for an hour.
  report = report_on(filler_and_packer, log)
  expect episodes_in(report) == ["packer fault (film), 30.0 items lost"]
  expect report == saved_report("door_shut_within_its_second")
}

test "a log that's in neither order has its ties read from the top down" {
  log = log_file("""
    09:00:00  packer  fault film
    09:00:30  packer  running
    08:00:00  packer  fault door
    08:00:00  packer  running
    07:00:00  filler  running
    """)

  report = report_on(filler_and_packer, log)
  expect episodes_in(report) == ["packer fault (film), 30.0 items lost"]
  expect report == saved_report("door_shut_within_its_second")
}

test "a reason that's entered late doesn't split its fault" {
  log = log_file("""
    08:00:00  filler  running
    08:00:00  packer  fault
    08:05:00  packer  fault jam
    08:08:00  packer  running
    09:00:00  packer  fault film
    09:06:00  packer  running
    """)

  report = report_on(filler_and_packer, log)
  expect episodes_in(report)
    == ["packer fault (jam), 480.0 items lost", "packer fault (film), 360.0 items lost"]
  expect report == saved_report("late_reason")
}

test "a fault takes its first reason, and a second one begins a new fault" {
  log = log_file("""
    08:00:00  filler  running
    08:00:00  packer  fault
    08:01:00  packer  running
    08:02:00  packer  fault
    08:02:30  packer  fault
    08:03:00  packer  fault jam
    08:04:00  packer  fault door
    08:04:30  packer  running
    """)

  report = report_on(filler_and_packer, log)
  expect episodes_in(report) == [
    "packer fault, 60.0 items lost",
    "packer fault (jam), 120.0 items lost",
    "packer fault (door), 30.0 items lost",
  ]

  expect report == saved_report("second_reason")
}

test "a reason can be entered at the restart, in a log that's newest first" {
  log = log_file("""
    08:04:00  packer  running
    08:04:00  packer  fault jam
    08:00:00  packer  fault
    08:00:00  filler  running
    """)

  report = report_on(filler_and_packer, log)
  expect episodes_in(report) == ["packer fault (jam), 240.0 items lost"]
  expect report == saved_report("reason_at_the_restart")
}

test "a spreadsheet's export is read, and other columns are ignored, even Reason code" {
  line = "\u{feff}Capacity; Machine ;Note;RATE\r\n600; a ;new belt;60\r\n;;;\r\n;b;;60\r\n"
  log = """
    State|Time|Machine|Reason code
    FAULT|2027-01-06T08:00:00|a|jam

    Starved|2027-01-06T08:00:10|b|
    fault|2027-01-06T08:00:30|a|door
    running|2027-01-06T08:01:00|a|
    running|2027-01-06T08:01:20|b|

    """

  report = report_on(line, log)
  expect episodes_in(report) == ["a fault, 70.0 items lost"]
  expect report == saved_report("spreadsheet_export")
}
