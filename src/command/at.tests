// --at MACHINE counts losses at that machine, and sets aside the waits that only keep pace.

import server/scenarios
import ./helpers {
  episodes_in, example_changes, example_line, line_file, log_file, report_on, routine_waits_in,
  saved_report, uneven_changes, uneven_line,
}

with scenarios

test "--at counts losses at its machine, and ranks the faults by them" {
  report = report_on(example_line, example_changes, "--at filler")
  expect report.contains("Episode 1: capper fault (cap jam), 442.0 items lost\n")
  expect report.contains("""
    Original faults, by output lost at filler
      rank         items lost  time lost  lasted  episode  started   machine  reason
      1                 442.0      3m41s   4m00s        1  08:10:00  capper   cap jam
      2                  30.0        15s     15s        2  08:25:00  filler   low level
      3                   0.0         0s   1m30s        3  08:31:00  packer   out of cartons
      unexplained         0.0         0s
      total             472.0      3m56s
    """)
}

test "--at sets a routine wait aside, and numbers the other episodes without gaps" {
  report = report_on(uneven_line, uneven_changes, "--at filler")
  expect routine_waits_in(report) == ["packer 30s 0s"]
  expect report.contains("Episode 1: packer fault (film)")
  expect report == saved_report("uneven_at_filler")
}

test "waits on both sides are routine up to their delays, with the waits that they cause" {
  // The rinser's delay downstream is 30 s, and the labeler's upstream is 60 s.
  line = line_file([
    ("depal", 120, 40),
    ("rinser", 90, 45),
    ("filler", 60, 90),
    ("labeler", 90, 60),
    ("packer", 120, 0),
  ])

  log = log_file("""
    08:00:00  filler   running
    08:00:00  rinser   blocked
    08:00:10  depal    blocked
    08:00:30  rinser   running
    08:00:45  depal    running
    08:05:00  rinser   blocked
    08:05:31  rinser   running
    08:10:00  labeler  starved
    08:10:20  packer   starved
    08:11:00  labeler  running
    08:11:05  packer   running
    08:15:00  labeler  blocked
    08:15:05  labeler  running
    08:20:00  depal    fault glass
    08:20:10  rinser   starved
    08:20:30  filler   starved
    08:21:00  depal    running
    08:21:05  rinser   running
    08:21:15  filler   running
    """)

  report = report_on(line, log, "--at filler")
  expect routine_waits_in(report)
    == ["depal 0s 35s", "rinser 0s 30s", "labeler 1m00s 0s", "packer 45s 0s"]
  expect report == saved_report("routine_on_both_sides")
}

test "a routine wait's slower machine may be further along, but can't have the same rate" {
  line =
    line_file([("filler", 60, 90), ("labeler", 120, 60), ("packer", 90, 60), ("wrapper", 90, 0)])

  log = log_file("""
    08:00:00  filler   running
    08:00:00  wrapper  running
    08:00:00  packer   starved
    08:00:15  packer   running
    08:01:00  labeler  blocked
    08:01:10  labeler  running
    08:02:00  labeler  starved
    08:02:20  labeler  running
    08:03:00  packer   blocked
    08:03:05  packer   running
    """)

  report = report_on(line, log, "--at filler")
  expect episodes_in(report) == ["unexplained, packer backed up, 0.0 items lost"]
  expect routine_waits_in(report) == ["labeler 20s 10s", "packer 15s 0s"]
  expect report == saved_report("slower_machine_further_along")
}

test "--at the last machine sets waits aside too, but not one that stopped it" {
  line =
    line_file([("filler", 60, 90), ("capper", 60, 90), ("labeler", 120, 60), ("packer", 90, 0)])

  log = log_file("""
    08:00:00  filler   running
    08:00:00  labeler  starved
    08:00:20  labeler  running
    08:05:00  labeler  starved
    08:05:10  packer   starved
    08:05:20  labeler  running
    08:05:22  packer   running
    """)

  report = report_on(line, log, "--at packer")
  expect episodes_in(report) == ["unexplained, labeler ran empty, 18.0 items lost"]
  expect routine_waits_in(report) == ["labeler 20s 0s"]
  expect report == saved_report("at_the_last_machine")
}

test "a wait's unexplained spans are added together, without its other seconds" {
  line = "machine,rate,capacity,delay\nfiller,45.5,600,20\npacker,90,0,\n"
  log = log_file("""
    08:00:00  packer  starved
    08:00:10  filler  fault jam
    08:01:10  filler  running
    08:01:20  packer  running
    08:05:00  packer  starved
    08:05:11  filler  fault door
    08:05:18  filler  running
    08:05:28  packer  running
    """)

  // The first wait's two spans add up to the delay of 20 s, and the second's to 21 s.
  report = report_on(line, log, "--at filler")
  expect routine_waits_in(report) == ["packer 20s 0s"]
  expect report == saved_report("routine_wait_in_two_spans")
}

test "if every episode is routine, the tables follow the heading" {
  log = log_file("""
    08:00:00  filler  running
    08:00:00  packer  starved
    08:00:30  packer  running
    08:02:00  packer  starved
    """)

  report = report_on(uneven_line, log, "--at filler --end 2027-01-06T08:02:15")
  expect report.contains("when the log ends.\n\nOriginal faults")
  expect report == saved_report("every_episode_routine")
}
