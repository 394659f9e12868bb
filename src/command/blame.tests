// Who is blamed when a wait can feel several stops: the turns, and then what's left.

import server/scenarios
import ./helpers { episodes_in, log_file, one_speed_line, report_on, saved_report }

with scenarios

// Any stop in these logs can be felt for ten minutes after it ends.
const two_with_long_delay = one_speed_line(["a", "b"], delay_seconds: 600)
const three_with_long_delays = one_speed_line(["a", "b", "c"], delay_seconds: 600)

test "a stumble two machines away doesn't give a jam's loss to another fault" {
  log = log_file("""
    08:00:00  a  fault jam
    08:00:10  b  starved
    08:00:20  c  starved
    08:01:00  a  running
    08:01:02  a  fault stumble
    08:01:04  a  running
    08:02:10  b  fault door
    08:03:20  b  running
    08:06:00  c  running
    """)

  report = report_on(three_with_long_delays, log)
  expect episodes_in(report) == [
    "a fault (jam), 268.0 items lost",
    "a fault (stumble), 2.0 items lost",
    "b fault (door), 70.0 items lost",
  ]

  expect report == saved_report("stumble_two_machines_away")
}

test "what's left of a backup goes to the main cause of the longest stop" {
  log = log_file("""
    08:00:00  c  fault jam
    08:00:10  b  blocked
    08:00:20  a  blocked
    08:00:40  c  fault film
    08:01:10  c  fault jam
    08:01:20  c  running
    08:01:30  b  fault door
    08:02:30  b  running
    08:04:00  a  running
    """)

  // The longest stop is b's wait. Its main cause is the first jam, which gets the 80 s left over.
  report = report_on(three_with_long_delays, log, "--at a")
  expect episodes_in(report)[0] == "c fault (jam), 120.0 items lost"
  expect report == saved_report("backup_with_three_causes")
}

test "a second of running doesn't let a stumble outrank its jam" {
  log = log_file("""
    08:00:00  a  fault jam
    08:00:10  b  starved
    08:01:00  a  running
    08:01:02  a  fault stumble
    08:01:04  a  running
    08:01:10  b  running
    08:01:11  b  starved
    08:03:01  b  running
    """)

  report = report_on(two_with_long_delay, log)
  expect episodes_in(report)
    == ["a fault (jam), 168.0 items lost", "a fault (stumble), 2.0 items lost"]
  expect report == saved_report("second_of_running")
}

test "a fault that begins as the last wait ends gets what's left of the next" {
  log = log_file("""
    08:00:00  a  fault jam
    08:00:10  b  starved
    08:01:00  a  running
    08:01:10  b  running
    08:01:10  a  fault door
    08:01:20  b  starved
    08:01:40  a  running
    08:02:10  b  running
    """)

  report = report_on(two_with_long_delay, log)
  expect episodes_in(report).has("a fault (door), 50.0 items lost")
  expect report == saved_report("new_fault_as_a_wait_ends")
}

test "flickers that the conveyor absorbed don't take a later jam's loss" {
  // a is starved for 2 s in every 20, 27 times, and b keeps running.
  flickers = List.filled_by(27, count => {
    start = 10 + 20 * count
    minute = "08:0{start / 60}"
    "{minute}:{start % 60} a starved\n{minute}:{start % 60 + 2} a running\n"
  })

  log = log_file(
    flickers.join("") + """
      08:09:00  a  fault jam
      08:09:10  b  starved
      08:10:00  a  running
      08:10:10  b  running
      """
  )

  report = report_on(two_with_long_delay, log, "--flicker 2")
  expect episodes_in(report) == ["a fault (jam), 60.0 items lost"]
  expect report == saved_report("absorbed_flickers")
}

test "an unexplained stop that's as long as the later fault keeps its turn" {
  log = log_file("""
    08:00:00  a  starved
    08:00:02  a  running
    08:00:05  a  starved
    08:00:15  a  running
    08:00:20  a  fault door
    08:00:30  a  running
    08:00:40  b  starved
    08:01:00  b  running
    08:20:00  b  starved
    08:20:01  b  running
    """)

  report = report_on(two_with_long_delay, log, "--flicker 2")
  expect episodes_in(report)[..2]
    == ["unexplained, a ran empty, 10.0 items lost", "a fault (door), 10.0 items lost"]
  expect report == saved_report("unexplained_stop_keeps_its_turn")
}

test "a machine's first wait shuts no earlier stop out of what's left" {
  log = log_file("""
    08:00:20  b  starved
    08:00:40  a  starved
    08:01:00  a  running
    08:01:00  b  running
    08:01:10  b  fault door
    08:01:20  c  starved
    08:01:40  b  running
    08:02:20  c  running
    """)

  // Both spans of b's wait lose their turns to the door, but that wait is the longer stop.
  report = report_on(three_with_long_delays, log)
  expect episodes_in(report)[1..]
    == ["unexplained, a ran empty, 30.0 items lost", "b fault (door), 30.0 items lost"]
  expect report == saved_report("first_wait")
}
