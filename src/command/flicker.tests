// --flicker SECONDS sets aside the brief unexplained waits that lost no output.

import server/scenarios
import ./helpers {
  episodes_in, line_file, log_file, one_speed_line, report_on, routine_waits_in, saved_report,
}

with scenarios

// No machine is slower than another, so no wait is routine for keeping pace.
const four_at_one_speed =
  one_speed_line(["filler", "capper", "labeler", "packer"], delay_seconds: 20)

test "--flicker sets aside the waits up to its length, and 0 sets none aside" {
  log = log_file("""
    08:00:00  filler   running
    08:00:00  capper   running
    08:00:00  labeler  running
    08:00:00  packer   running
    08:01:00  filler   starved
    08:01:02  filler   running
    08:02:00  capper   blocked
    08:02:03  capper   running
    08:03:00  capper   starved
    08:03:04  capper   running
    08:04:00  labeler  fault door
    08:04:01  labeler  running
    08:10:00  labeler  fault jam
    08:10:20  packer   starved
    08:11:00  labeler  running
    08:11:10  packer   running
    """)

  report = report_on(four_at_one_speed, log, "--flicker 3")
  expect routine_waits_in(report) == ["filler 2s 0s", "capper 0s 3s"]
  expect report == saved_report("flickers_set_aside")

  whole_report = report_on(four_at_one_speed, log)
  expect whole_report == saved_report("flickers_printed")
  expect report_on(four_at_one_speed, log, "--flicker 0") == whole_report
}

test "a flicker takes the waits that it caused with it, however long they are" {
  log = log_file("""
    08:00:00  filler   running
    08:00:00  capper   running
    08:00:00  labeler  running
    08:00:00  packer   running
    08:01:00  labeler  blocked
    08:01:01  capper   blocked
    08:01:02  labeler  running
    08:01:05  filler   blocked
    08:01:11  capper   running
    08:01:12  filler   running
    08:05:00  packer   fault film
    08:05:30  packer   running
    """)

  report = report_on(four_at_one_speed, log, "--flicker 2")
  expect routine_waits_in(report) == ["filler 0s 7s", "capper 0s 10s", "labeler 0s 2s"]
  expect report == saved_report("flicker_with_longer_waits")
}

test "a wait that's routine on both grounds counts once, and pace needs --at" {
  line =
    line_file([("depal", 120, 40), ("filler", 60, 90), ("labeler", 90, 60), ("packer", 120, 0)])

  log = log_file("""
    08:00:00  filler   running
    08:00:00  packer   running
    08:00:00  labeler  starved
    08:00:30  labeler  running
    08:02:00  labeler  starved
    08:02:02  labeler  running
    08:04:00  labeler  blocked
    08:04:02  labeler  running
    08:06:00  depal    starved
    08:06:01  depal    running
    08:08:00  depal    starved
    08:08:09  depal    running
    08:10:00  filler   fault jam
    08:10:40  filler   running
    """)

  // The labeler keeps pace when it's starved for 30 s and for 2 s. The second is a flicker too.
  with_at = report_on(line, log, "--at filler --flicker 2")
  expect routine_waits_in(with_at) == ["depal 1s 0s", "labeler 32s 2s"]
  expect with_at == saved_report("flicker_with_at")

  without_at = report_on(line, log, "--flicker 2")
  expect routine_waits_in(without_at) == ["depal 1s 0s", "labeler 2s 2s"]
  expect without_at == saved_report("flicker_without_at")
}

test "a flicker's spans are added together, without its other seconds" {
  log = log_file("""
    08:00:00  filler   running
    08:00:00  capper   running
    08:00:00  labeler  running
    08:00:00  packer   running
    08:01:00  capper   starved
    08:01:02  filler   fault jam
    08:01:12  filler   running
    08:01:14  capper   running
    08:05:00  capper   starved
    08:05:01  filler   fault door
    08:05:11  filler   running
    08:05:13  capper   running
    """)

  // The first wait's two unexplained spans add up to 4 s, and the second's to 3 s.
  report = report_on(four_at_one_speed, log, "--flicker 3")
  expect routine_waits_in(report) == ["capper 3s 0s"]
  expect report == saved_report("flicker_in_two_spans")
}

test "a flicker may be at the line's end, or cut off by the log's" {
  log = log_file("""
    08:00:00  filler   running
    08:00:00  capper   running
    08:00:00  labeler  running
    08:00:00  packer   running
    08:01:00  packer   blocked
    08:01:02  packer   running
    08:02:00  labeler  starved
    """)

  report = report_on(four_at_one_speed, log, "--at filler --end '2027-01-06 08:02:05' --flicker 5")
  expect routine_waits_in(report) == ["labeler 5s 0s", "packer 0s 2s"]
  expect report == saved_report("flickers_at_the_ends")
}

test "a flicker that lost output is still printed" {
  log = log_file("""
    08:00:00  filler   starved
    08:00:01  filler   running
    08:01:00  packer   starved
    08:01:02  packer   running
    08:02:00  labeler  starved
    08:02:01  packer   starved
    08:02:02  labeler  running
    08:02:16  packer   running
    08:02:16  capper   running
    """)

  report = report_on(four_at_one_speed, log, "--flicker 2 {each("", "--at packer")}")
  expect episodes_in(report) == [
    "unexplained, packer ran empty, 2.0 items lost",
    "unexplained, labeler ran empty, 15.0 items lost",
  ]

  expect report == saved_report("flickers_that_lost_output")
}

test "--flicker has no upper limit" {
  seconds = each("20", "020", "9223372036854775807", "1{"0".repeat(40)}")
  log = log_file("08:00:00 capper starved\n08:00:20 capper running")
  report = report_on(four_at_one_speed, log, "--flicker {seconds}")
  expect not report.contains("Episode")
  expect report.lines().last() == "  capper       20s       0s"
}
