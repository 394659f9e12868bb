import random
import ./model
import ./spans { Origin }
import ./stops { State }

// Builds a history from a letter for each second: f, s or b for a stop, and a dot for running.
fn history_of(seconds: Str, upstream_delay: Size, downstream_delay: Size) -> History {
  var stops = List<Stop>()
  for now, letter in seconds.bytes {
    state = State.all.first_where(state => state.name[0] == letter) else continue
    if now > 0 and seconds[now - 1] == letter {
      stops[stops.size - 1].end += 1
    } else {
      stops.push(Stop { state, start: now, end: now + 1 })
    }
  }

  History { stops, upstream_delay, downstream_delay }
}

// Returns the origin of each second, and checks that no second has two.
fn origin_by_second(spans: [Span], length: Size) -> List<Origin?> {
  var origins = List<Origin?>.filled(length, none)
  for span in spans {
    for now in span.start..span.end {
      expect origins[now] is none
      origins[now] = span.origin
    }
  }

  origins
}

// Draws a stopped second as the number of the machine at fault, or as ? if it's unexplained.
fn draw(line: [History], second: Origin?) -> Text {
  origin = second else return "."
  if line[origin.machine].stops[origin.stop].state == :fault { "{origin.machine}" } else { "?" }
}

// Each row has what a machine did, and beside it the blame for each second.
fn expect_blame(delay: Size, rows: [(Str, Str)]) {
  line = rows.map(row => history_of(row.0, delay, delay))
  for machine, spans in trace_line(line) {
    origins = origin_by_second(spans, rows[machine].0.size)
    expect origins.map(second => draw(line, second)).join("") == rows[machine].1
  }
}

test "one jam stops the line in both directions" {
  expect_blame(2, [
    (".....bbbbb..", ".....22222.."),
    ("...bbbbbb...", "...222222..."),
    (".ffffff.....", ".222222....."),
    ("...ssssss...", "...222222..."),
    (".....ssssss.", ".....222222."),
  ])
}

test "a machine's own fault interrupts a shortage, and takes over from it" {
  expect_blame(1, [
    ("ffffffffff..", "0000000000.."),
    (".sssfffsss..", ".000111000.."),
    ("..sssssssss.", "..000111000."),
  ])
}

test "a shortage and a backup can meet in one machine" {
  expect_blame(1, [
    ("....ffffff", "....000000"),
    (".bbbb.ssss", ".2222.0000"),
    ("fffff.....", "22222....."),
  ])
}

test "blame doesn't skip a machine that kept running" {
  expect_blame(9, [("ffffff", "000000"), ("......", "......"), (".sssss", ".?????")])
}

test "blame doesn't flow the wrong way" {
  expect_blame(9, [(".sssss", ".?????"), ("ffffff", "111111"), (".bbbbb", ".?????")])
}

test "two machines that wait for each other are unexplained" {
  expect_blame(9, [("bbbb", "????"), ("ssss", "????")])
}

test "what follows from an unexplained wait is unexplained" {
  expect_blame(1, [("ssss..", "????.."), (".ssss.", ".????.")])
}

test "a wait with no cause only follows a neighbor's wait while that lasts" {
  expect_blame(3, [
    ("...f......", "...0......"),
    ("....ss.b..", "....00.?.."),
    ("ssssssssss", "????00????"),
  ])
}

test "the delay comes back when the waiting machine has a fault or the other kind of wait" {
  expect_blame(4, [(".f......", ".0......"), ("sssfssss", "?0?100??")])
  expect_blame(4, [("bbbsbbbb", "?1??11??"), (".f......", ".1......")])
}

test "a wait that's linked to a neighbor's unexplained wait keeps the delay" {
  expect_blame(3, [("s.f......", "?.0......"), ("sssssssss", "??0000???")])
}

test "what's left goes to the cause with the most seconds in the stop, in all its spans" {
  expect_blame(20, [
    ("ffff.......", "0000......."),
    ("ssfffss....", "0011100...."),
    ("sssssss....", "0011100...."),
    ("sssssssssss", "00111000000"),
  ])
}

test "of two causes with as many seconds in a stop, what's left goes to the later" {
  expect_blame(20, [
    ("fff..........", "000.........."),
    ("sssfff.......", "000111......."),
    ("ssssss.......", "000111......."),
    ("....sssssssss", "....000111111"),
  ])
}

test "of two stops that are as long, what's left goes to the later, however it's split" {
  expect_blame(20, [
    ("....s.f......", "....?.0......"),
    ("fff.sss......", "111.??0......"),
    ("...ssssssssss", "...111??0????"),
  ])
}

test "a stop is measured whole, but only a cause that can still be felt gets what's left" {
  expect_blame(6, [
    ("......ff.........", "......00........."),
    ("ssssssss.fff.....", "??????00.111....."),
    ("............sssss", "............00111"),
  ])
}

test "a stop isn't new if an earlier span of it began during the last wait" {
  expect_blame(20, [
    ("......f.f.........", "......0.0........."),
    ("fffff.sss.........", "11111.000........."),
    (".ssssss.ssssssssss", ".111110.0011111111"),
  ])
}

test "a flicker loses its turn to a longer span of a wait that leads back to a fault" {
  expect_blame(9, [
    ("...fff....", "...000...."),
    ("ss.sss....", "??.000...."),
    ("....sssss.", "....00000."),
  ])
}

test "a flicker keeps its turn if it wasn't over, or a longer fault hasn't begun yet" {
  expect_blame(9, [("ss.fff..", "??.000.."), (".sssssss", ".??00000")])
  expect_blame(9, [("ss.fff..", "??.000.."), ("..ssssss", "..??0000")])
  expect_blame(9, [("ss.ff...", "??.00..."), ("...sssss", "...??000")])
  expect_blame(9, [("s.sss.f.", "?.???.0."), ("......ss", "......??")])
}

test "a flicker loses its turn to a longer fault that begins as late as that turn" {
  expect_blame(9, [("ff.s.fff..", "00.?.000.."), ("....ssssss", "....000000")])
}

test "a turn that has begun isn't lost" {
  expect_blame(9, [("ss.fff..", "??.000.."), (".s..ssss", ".?..000?")])
}

test "a stop whose spans lost their turns can still get what's left, unless it's shut out" {
  first: (Str, Str) = ("....ss........", "....??........")
  second: (Str, Str) = ("..ssss.fff....", "..????.111....")
  expect_blame(12, [first, second, ("........ssssss", "........111???")])
  expect_blame(12, [first, second, ("s.......ssssss", "?.......111111")])
}

fn expect_as_modeled(rows: [Text], delays: [(Size, Size)]) {
  line = List.filled_by(rows.size, at => history_of(rows[at], delays[at].0, delays[at].1))
  expect trace_line(line).map(spans => origin_by_second(spans, rows[0].size))
    == model.blame(rows, delays)
}

test "tracing agrees with a model that goes second by second" (seed: u64) {
  var rng = random.new(seed), rows = List<Text>(), delays = List<(Size, Size)>()
  for _ in 0..=rng.below(6) {
    rows.push(model.random_row(edit rng, 80))
    delays.push((rng.below(15), rng.below(15)))
  }

  expect_as_modeled(rows, delays)
}

// Each machine's stops are longer than its neighbor's, so that a wait has many causes and outlasts
// their turns.
test "tracing agrees with the model when brief stops lead to long waits, in either direction" (
  seed: u64,
) {
  var rng = random.new(seed)
  var rows = List.filled_by(4, at => {
    model.random_row(edit rng, 120, if at == 0 { "....fs" } else { "...fssss" }, 2 + 3 * at)
  })

  delays: List<(Size, Size)> = rows.map(_ => (rng.below(40), rng.below(40)))
  expect_as_modeled(rows, delays)
  expect_as_modeled(rows.reversed().map(row => row.replace("s", "b")), delays)
}

// An unexplained span that's over when the wait begins may lose its turn. So either the wait begins
// at once, or every span leads back to a fault.
test "what stopped the first machine never changes the cost of the second's faults" (seed: u64) {
  (causes, wait_start) = each((".fs", 0), (".f", 60))
  var rng = random.new(seed)
  brief_stops = "f" + model.random_row(edit rng, 59, causes, 4)
  second = "f" + model.random_row(edit rng, 59, ".fss")
  third = ".".repeat(wait_start) + "s".repeat(160 - wait_start)

  [one_jam, many_stops] = ["f".repeat(60), brief_stops].map(first => {
    line = [first, second, third].map(row => history_of(row, 200, 200))
    origin_by_second(trace_line(line)[2], 160).map(blamed => {
      blamed is some(origin) and origin.machine == 1 and line[1].stops[origin.stop].state == :fault
    })
  }) else panic("there are two")

  expect many_stops == one_jam
}

test "once a longer jam has begun, the unexplained stops before it change no blame" (seed: u64) {
  var rng = random.new(seed)
  flickering = model.random_row(edit rng, 20, "...fss", 4) + "f".repeat(21)
  waiting = ".".repeat(20) + model.random_row(edit rng, 80, ".fsss")
  delay = rng.below(80)

  [with_flickers, without] = [flickering, flickering.replace("s", ".")].map(first => {
    line = [first, waiting].map(row => history_of(row, delay, delay))
    origin_by_second(trace_line(line)[1], 100).map(blamed => {
      blamed.map(origin => (origin.machine, line[origin.machine].stops[origin.stop].start))
    })
  }) else panic("there are two")

  expect with_flickers == without
}
