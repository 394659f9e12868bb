// Waits that have no cause in the log, and what a fault near them can be charged.

import server/scenarios
import ./helpers {
  episodes_in, line_file, log_file, one_speed_line, report_on, saved_report, slow_packer_line,
}

with scenarios

test "a backup from beyond the line's end is unexplained" {
  log = log_file("""
    08:00:00  packer  blocked
    08:00:09  filler  blocked
    """)

  report = report_on(slow_packer_line, log, "--end 2027-01-06T08:01:20")
  expect report.contains("Episode 1: unexplained, packer backed up, 10.0 items lost\n")
  expect report.contains("1m20s  packer  blocked, no cause found downstream\n")
  expect report.contains("1m11s  filler  blocked by packer\n")
}

test "a blip only gets its own second of a wait that began before it" {
  log = log_file("""
    08:00:00  packer  starved
    08:05:00  filler  fault door
    08:05:01  filler  running
    08:20:00  packer  running
    """)

  report = report_on(one_speed_line(["filler", "packer"], delay_seconds: 600), log)
  expect episodes_in(report).has("filler fault (door), 1.0 items lost")
  expect report == saved_report("blip_during_a_wait")
}

test "a jam that's logged a second after its wait gets its length, and no more" {
  log = log_file("""
    08:00:00  packer  starved
    08:00:01  filler  fault jam
    08:10:01  filler  running
    08:10:31  packer  running
    09:00:00  filler  fault door
    09:00:00  packer  starved
    09:01:00  filler  running
    09:01:30  packer  running
    """)

  // The door is logged in time, so it also gets the 30 s that its wait went on for.
  report = report_on(one_speed_line(["filler", "packer"], delay_seconds: 600), log)
  expect episodes_in(report) == [
    "unexplained, packer ran empty, 31.0 items lost",
    "filler fault (jam), 600.0 items lost",
    "filler fault (door), 90.0 items lost",
  ]

  expect report == saved_report("jam_logged_late")
}

test "blips in an unexplained backup only pass their own lengths up the line" {
  log = log_file("""
    08:00:00  capper  blocked
    08:00:20  filler  blocked
    08:01:00  packer  fault film
    08:01:10  packer  running
    08:01:20  packer  fault door
    08:01:25  packer  running
    08:03:00  capper  running
    08:03:00  filler  running
    """)

  report = report_on(line_file([("filler", 60, 120), ("capper", 60, 30), ("packer", 60, 0)]), log)
  expect report.contains("08:01:20 to 08:01:30       10s  filler  blocked by capper\n")
  expect report.contains("08:01:40 to 08:01:45        5s  filler  blocked by capper\n")
  expect report == saved_report("blips_during_a_backup")
}

test "a blip can be charged its length and the delay, if nothing else explains a wait" {
  log = log_file("""
    08:00:00  a  fault blip
    08:00:01  a  running
    08:00:30  b  starved
    08:20:30  b  running
    """)

  report = report_on(one_speed_line(["a", "b"], delay_seconds: 600), log)
  expect episodes_in(report)
    == ["a fault (blip), 571.0 items lost", "unexplained, b ran empty, 629.0 items lost"]
  expect report == saved_report("blip_before_a_wait")
}

test "a backup that outlasts its fault and the delay, rounded up, is unexplained from then on" {
  // The filler takes 13.2 s to fill the conveyor.
  line = "machine,rate,capacity,delay\nfiller,45.5,10,\npacker,45.5,0,\n"
  log = log_file("""
    08:00:00  packer  fault changeover
    08:00:14  filler  blocked
    09:05:00  packer  running
    09:05:20  filler  running
    """)

  report = report_on(line, log)
  expect report.contains("09:05:14 to 09:05:20        6s  filler  blocked, no cause found")
  expect report == saved_report("hour_long_changeover")
}
