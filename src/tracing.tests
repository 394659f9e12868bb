import random
import ./conveyor { Origin }
import ./stops { State }

// Builds a history from a letter for each second: f, s or b for a stop, and a dot for running.
fn history_of(seconds: Str, upstream_delay: Size, downstream_delay: Size) -> History {
  var stops = List<Stop>()
  for now, letter in seconds.bytes {
    state = State.all.first_where(state => state.name[0] == letter) else continue
    if now > 0 and seconds[now - 1] == letter {
      stops[stops.size - 1].end += 1
    } else {
      stops.push(Stop { state, start: now, end: now + 1 })
    }
  }

  History { stops, upstream_delay, downstream_delay }
}

// Returns the origin of each second, and checks that no second has two.
fn origin_by_second(spans: [Span], length: Size) -> List<Origin?> {
  var origins = List<Origin?>.filled(length, none)
  for span in spans {
    for now in span.start..span.end {
      expect origins[now] is none
      origins[now] = span.origin
    }
  }

  origins
}

// Draws a stopped second as the number of the machine at fault, or as ? if it's unexplained.
fn draw(line: [History], second: Origin?) -> Text {
  origin = second else return "."
  if line[origin.machine].stops[origin.stop].state == :fault { "{origin.machine}" } else { "?" }
}

// Each row has what a machine did, and beside it the blame for each second.
fn expect_blame(delay: Size, rows: [(Str, Str)]) {
  line = rows.map(row => history_of(row.0, delay, delay))
  for machine, spans in trace_line(line) {
    origins = origin_by_second(spans, rows[machine].0.size)
    expect origins.map(second => draw(line, second)).join("") == rows[machine].1
  }
}

test "one jam stops the line in both directions" {
  expect_blame(2, [
    (".....bbbbb..", ".....22222.."),
    ("...bbbbbb...", "...222222..."),
    (".ffffff.....", ".222222....."),
    ("...ssssss...", "...222222..."),
    (".....ssssss.", ".....222222."),
  ])
}

test "a machine's own fault interrupts a shortage, and takes over from it" {
  expect_blame(1, [
    ("ffffffffff..", "0000000000.."),
    (".sssfffsss..", ".000111000.."),
    ("..sssssssss.", "..000111000."),
  ])
}

test "a shortage and a backup can meet in one machine" {
  expect_blame(1, [
    ("....ffffff", "....000000"),
    (".bbbb.ssss", ".2222.0000"),
    ("fffff.....", "22222....."),
  ])
}

test "blame doesn't skip a machine that kept running" {
  expect_blame(9, [("ffffff", "000000"), ("......", "......"), (".sssss", ".?????")])
}

test "blame doesn't flow the wrong way" {
  expect_blame(9, [(".sssss", ".?????"), ("ffffff", "111111"), (".bbbbb", ".?????")])
}

test "two machines that wait for each other are unexplained" {
  expect_blame(9, [("bbbb", "????"), ("ssss", "????")])
}

test "what follows from an unexplained wait is unexplained" {
  expect_blame(1, [("ssss..", "????.."), (".ssss.", ".????.")])
}

// The model below applies the rules one second at a time.

// A stretch of seconds in which a machine had the same state and the same origin.
data Run { start: Int, end: Int, origin: Origin, is_blamed: Bool = false }

// Returns what a machine passes on to a neighbor that waits in the way that `wait` says.
fn model_runs(row: Str, origins: [Origin?], wait: u8) -> List<Run> {
  var runs = List<Run>()
  for now, letter in row.bytes {
    if letter != 'f' and letter != wait { continue }
    origin = origins[now] else panic("a stopped second has an origin")
    if now > 0 and origins[now - 1] == origin {
      runs[runs.size - 1].end += 1
    } else {
      runs.push(Run { start: now, end: now + 1, origin })
    }
  }

  runs
}

fn model_waits(row: Str, wait: u8, take runs: List<Run>, delay: Int, edit origins: List<Origin?>) {
  var cause: Int? = none, owed = 0
  for now, letter in row.bytes {
    if letter != wait {
      owed = 0
      continue
    }

    felt =
      List.filled_by(runs.size, at => at).filter(at => runs[at].start <= now < runs[at].end + delay)
    if owed <= 0 or not felt.any(at => cause == at) {
      cause = felt.last()
      owed = 0
      if felt.first_where(at => not runs[at].is_blamed) is some(at) {
        cause = at
        owed = runs[at].end - runs[at].start
        runs[at].is_blamed = true
      }
    }

    owed -= 1
    if cause is some(at) { origins[now] = runs[at].origin }
  }
}

fn model(rows: [Text], delays: [(Size, Size)]) -> List<List<Origin?>> {
  // Every stop starts out as its own origin.
  var origins = List<List<Origin?>>()
  for machine, row in rows {
    var own = List<Origin?>(), stops = 0
    for now, letter in row.bytes {
      if letter != '.' and (now == 0 or row[now - 1] != letter) { stops += 1 }
      own.push(if letter == '.' { none } else { Origin { machine, stop: stops - 1 } })
    }

    origins.push(own)
  }

  for machine in 1..rows.size {
    runs = model_runs(rows[machine - 1], origins[machine - 1], 's')
    model_waits(rows[machine], 's', runs, delays[machine].0, edit origins[machine])
  }

  for machine in reverse 1..rows.size {
    runs = model_runs(rows[machine], origins[machine], 'b')
    model_waits(rows[machine - 1], 'b', runs, delays[machine - 1].1, edit origins[machine - 1])
  }

  origins
}

test "tracing agrees with a model that goes second by second" (seed: u64) {
  var rng = random.new(seed), rows = List<Text>(), delays = List<(Size, Size)>()
  for _ in 0..=rng.below(6) {
    var row = ""
    while row.size < 80 {
      letter = rng.below(4)
      row.add(".fsb"[letter..letter + 1].repeat(1 + rng.below(9)))
    }

    rows.push(row[..80])
    delays.push((rng.below(15), rng.below(15)))
  }

  line = List.filled_by(rows.size, at => history_of(rows[at], delays[at].0, delays[at].1))
  expect trace_line(line).map(spans => origin_by_second(spans, 80)) == model(rows, delays)
}
