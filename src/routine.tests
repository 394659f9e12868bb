import ./changes

// Each row is a second after 08:00, a machine and its state. The machines are m0, m1 and so on, and
// every conveyor's delay is 10 seconds.
fn marks(rates: [Int], rows: [(Int, Str)], options: Options) -> List<Bool> {
  var line_file = "machine,rate,capacity,delay\n", log_file = "time,machine,state\n"
  for at, rate in rates { line_file.add("m{at},{rate},,10\n") }
  for (second, change) in rows {
    log_file.add("2027-01-06 08:00:{second.zero_pad(2)},{change}\n")
  }

  line = layout.parse(line_file)
  mark(episodes.find(line, changes.parse(log_file, line)), line, options)
}

test "a routine wait has a slower machine somewhere on the side that it waits for" {
  at_m0 = Options { count_at: 0 }
  starved: [(Int, Str)] = [(0, "m2,starved"), (5, "m2,running")]
  expect marks([59, 90, 60, 90], starved, at_m0) == [true]
  expect marks([60, 90, 60, 59], starved, at_m0) == [false]

  blocked: [(Int, Str)] = [(0, "m1,blocked"), (5, "m1,running")]
  expect marks([90, 60, 90, 59], blocked, at_m0) == [true]
  expect marks([59, 60, 90, 60], blocked, at_m0) == [false]
}

test "a wait for what's beyond the line's ends isn't routine" {
  rows: [(Int, Str)] = [(0, "m0,starved"), (0, "m2,blocked"), (5, "m1,running")]
  expect marks([90, 60, 90], rows, Options { count_at: 1 }) == [false, false]
}

test "a routine wait is no longer than the delay, however long the waits that it causes" {
  end = each(10, 11)
  rows: [(Int, Str)] = [
    (0, "m1,starved"),
    (0, "m2,starved"),
    (end, "m1,running"),
    (20, "m2,running"),
  ]
  expect marks([60, 90, 90], rows, Options { count_at: 0 }) == [end == 10]
}

test "a wait that stops the machine where losses are counted isn't routine" {
  count_at = each(0, 1, 2)
  rows: [(Int, Str)] = [(0, "m1,starved"), (4, "m2,starved"), (5, "m0,running")]
  expect marks([60, 90, 90], rows, Options { count_at }) == [count_at == 0]
}

test "a fault isn't routine, however short" {
  rows: [(Int, Str)] = [(0, "m1,fault"), (1, "m1,running")]
  expect marks([60, 90, 60], rows, Options { count_at: 0 }) == [false]
}

test "a flicker is routine up to the limit, whatever the rates, the delays and the neighbors" {
  wait = each("m0,starved", "m0,blocked", "m2,starved", "m2,blocked")
  limit = each(0, 14, 15, 16)
  rows: [(Int, Str)] = [(0, wait), (15, "m1,running")]
  expect marks([60, 60, 60], rows, Options { count_at: 1, flicker: limit }) == [limit >= 15]

  // Without --at, losses are counted at the last machine, so that mustn't be m2.
  expect marks([60, 60, 60, 60], rows, Options { flicker: limit }) == [limit >= 15]
}

test "a wait that keeps pace is only routine with --at" {
  rows: [(Int, Str)] = [(0, "m1,starved"), (5, "m1,running")]
  flicker = each(0, 4)
  expect marks([60, 90], rows, Options { count_at: 0, flicker }) == [true]
  expect marks([60, 90, 90], rows, Options { count_at: 2, flicker }) == [true]
  expect marks([60, 90, 90], rows, Options { flicker }) == [false]
}

test "a flicker isn't routine if it, or a wait that it caused, lost output" {
  count_at = each(0, 1, 2)
  rows: [(Int, Str)] = [(0, "m1,starved"), (1, "m2,starved"), (2, "m1,running"), (9, "m2,running")]
  expect marks([60, 60, 60], rows, Options { count_at, flicker: 2 }) == [count_at == 0]
  expect marks([60, 60, 60], rows, Options { flicker: 2 }) == [false]
}

test "a short fault isn't a flicker" {
  rows: [(Int, Str)] = [(0, "m0,fault"), (1, "m0,running")]
  expect marks([60, 60], rows, Options { flicker: 5 }) == [false]
}
