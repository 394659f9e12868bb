import ./changes

// Each row is a second after 08:00, a machine and its state. The machines are m0, m1 and so on, and
// every conveyor's delay is 10 seconds.
fn marks(
  rates: [Int],
  counted: Size,
  rows: [(Int, Str)],
  grounds: Grounds = Grounds { pace: true },
) -> List<Bool> {
  var line_file = "machine,rate,capacity,delay\n", log_file = "time,machine,state\n"
  for at, rate in rates { line_file.add("m{at},{rate},,10\n") }
  for (second, change) in rows {
    log_file.add("2027-01-06 08:00:{second.zero_pad(2)},{change}\n")
  }

  line = layout.parse(line_file)
  mark(episodes.find(line, changes.parse(log_file, line)), line, counted, grounds)
}

test "a routine wait has a slower machine somewhere on the side that it waits for" {
  starved: [(Int, Str)] = [(0, "m2,starved"), (5, "m2,running")]
  expect marks([59, 90, 60, 90], 0, starved) == [true]
  expect marks([60, 90, 60, 59], 0, starved) == [false]

  blocked: [(Int, Str)] = [(0, "m1,blocked"), (5, "m1,running")]
  expect marks([90, 60, 90, 59], 0, blocked) == [true]
  expect marks([59, 60, 90, 60], 0, blocked) == [false]
}

test "a wait for what's beyond the line's ends isn't routine" {
  expect marks([90, 60, 90], 1, [(0, "m0,starved"), (0, "m2,blocked"), (5, "m1,running")])
    == [false, false]
}

test "a routine wait is no longer than the delay, however long the waits that it causes" {
  end = each(10, 11)
  rows: [(Int, Str)] = [
    (0, "m1,starved"),
    (0, "m2,starved"),
    (end, "m1,running"),
    (20, "m2,running"),
  ]
  expect marks([60, 90, 90], 0, rows) == [end == 10]
}

test "a wait that stops the machine where losses are counted isn't routine" {
  counted = each(0, 1, 2)
  rows: [(Int, Str)] = [(0, "m1,starved"), (4, "m2,starved"), (5, "m0,running")]
  expect marks([60, 90, 90], counted, rows) == [counted == 0]
}

test "a fault isn't routine, however short" {
  expect marks([60, 90, 60], 0, [(0, "m1,fault"), (1, "m1,running")]) == [false]
}

test "a flicker is routine up to the limit, whatever the rates, the delays and the neighbors" {
  wait = each("m0,starved", "m0,blocked", "m2,starved", "m2,blocked")
  limit = each(0, 14, 15, 16)
  grounds = Grounds { pace: each(false, true), flicker: limit }
  expect marks([60, 60, 60], 1, [(0, wait), (15, "m1,running")], grounds) == [limit >= 15]
}

test "a wait that keeps pace is only routine if that's one of the grounds" {
  pace = each(false, true)
  rows: [(Int, Str)] = [(0, "m1,starved"), (5, "m1,running")]
  expect marks([60, 90], 0, rows, Grounds { pace, flicker: each(0, 4) }) == [pace]
}

test "a flicker isn't routine if it, or a wait that it caused, lost output" {
  counted = each(0, 1, 2)
  rows: [(Int, Str)] = [(0, "m1,starved"), (1, "m2,starved"), (2, "m1,running"), (9, "m2,running")]
  expect marks([60, 60, 60], counted, rows, Grounds { flicker: 2 }) == [counted == 0]
}

test "a short fault isn't a flicker" {
  rows: [(Int, Str)] = [(0, "m0,fault"), (1, "m0,running")]
  expect marks([60, 60], 1, rows, Grounds { flicker: 5 }) == [false]
}
