import random

// Machine 0 has these faults, and machine 1 runs empty at these times. Returns the spans of
// machine 1.
fn spans_of(faults: [(Second, Second)], waits: [(Second, Second)], delay: Size) -> List<Span> {
  upstream = faults.map(((start, end)) => Stop { state: :fault, start, end })
  downstream = waits.map(((start, end)) => Stop { state: :starved, start, end })
  link(1, downstream, :starved, link(0, upstream, :starved, [], 0), delay)
}

// Describes those spans, each with the number of the fault that it's blamed on.
fn blame(faults: [(Second, Second)], waits: [(Second, Second)], delay: Size) -> List<Text> {
  spans_of(faults, waits, delay).map(span => {
    cause = if span.origin.machine == 0 { "fault {span.origin.stop}" } else { "unexplained" }
    "{span.start}-{span.end} {cause}"
  })
}

test "a wait is linked to a fault that's still going on" {
  expect blame([(100, 200)], [(120, 200)], 30) == ["120-200 fault 0"]
  expect blame([(100, 200)], [(100, 200)], 0) == ["100-200 fault 0"]
}

test "a short fault can be felt after it's over" {
  expect blame([(100, 105)], [(125, 130)], 30) == ["125-130 fault 0"]
}

test "a fault isn't felt for longer than the delay" {
  expect blame([(100, 200)], [(120, 260)], 30) == ["120-230 fault 0", "230-260 unexplained"]
  expect blame([(100, 200)], [(229, 231)], 30) == ["229-230 fault 0", "230-231 unexplained"]
  expect blame([(100, 200)], [(230, 240)], 30) == ["230-240 unexplained"]
}

test "a fault isn't blamed for the seconds before it" {
  expect blame([(100, 200)], [(90, 200)], 30) == ["90-100 unexplained", "100-200 fault 0"]
  expect blame([(100, 200)], [(90, 100)], 30) == ["90-100 unexplained"]
}

test "once a wait has had no cause, it's only linked while the neighbor is stopped" {
  expect blame([(100, 101), (110, 115)], [(90, 200)], 600) == [
    "90-100 unexplained",
    "100-101 fault 0",
    "101-110 unexplained",
    "110-115 fault 1",
    "115-200 unexplained",
  ]

  expect blame([(0, 10), (50, 51)], [(5, 90)], 30)
    == ["5-40 fault 0", "40-50 unexplained", "50-51 fault 1", "51-90 unexplained"]
}

test "after a wait with no cause, the next has the delay, and blamed seconds count toward a turn" {
  expect blame([(100, 101)], [(90, 110), (111, 200)], 30) == [
    "90-100 unexplained",
    "100-101 fault 0",
    "101-110 unexplained",
    "111-131 fault 0",
    "131-200 unexplained",
  ]

  expect blame([(100, 120), (125, 127)], [(90, 110), (115, 140)], 30) == [
    "90-100 unexplained",
    "100-110 fault 0",
    "115-125 fault 0",
    "125-127 fault 1",
    "127-140 fault 0",
  ]
}

test "a stumble at the restart doesn't take the end of a long jam" {
  expect blame([(100, 160), (165, 167)], [(130, 190)], 40) == ["130-190 fault 0"]
  expect blame([(100, 160), (165, 167)], [(130, 192)], 40) == ["130-190 fault 0", "190-192 fault 1"]
}

test "a stumble doesn't take the rest of a jam if the waiting machine runs a straggler" {
  expect blame([(0, 300), (305, 307)], [(300, 310), (311, 603)], 600)
    == ["300-310 fault 0", "311-313 fault 1", "313-603 fault 0"]
  expect blame([(100, 160), (165, 167)], [(130, 135), (137, 194)], 40)
    == ["130-135 fault 0", "137-192 fault 0", "192-194 fault 1"]
}

test "a stumble doesn't take the time that items need to arrive after a jam" {
  expect blame([(0, 60), (65, 67)], [(10, 180)], 600)
    == ["10-70 fault 0", "70-72 fault 1", "72-180 fault 0"]
}

test "a jam that the machine has got over doesn't take the end of the next one's wait" {
  expect blame([(0, 300), (400, 430)], [(10, 330), (410, 500)], 600)
    == ["10-330 fault 0", "410-500 fault 1"]
}

test "a stumble that the conveyor absorbed only takes its own length from a later jam" {
  expect blame([(0, 3), (100, 900)], [(400, 900)], 600) == ["400-403 fault 0", "403-900 fault 1"]
}

test "gaps that follow each other down a conveyor keep their own faults" {
  expect blame([(100, 105), (110, 115)], [(130, 135), (140, 145)], 60)
    == ["130-135 fault 0", "140-145 fault 1"]
}

test "a new wait goes to a new fault, once the last has been blamed" {
  expect blame([(100, 200), (220, 300)], [(130, 200), (250, 300)], 60)
    == ["130-200 fault 0", "250-300 fault 1"]
}

test "a machine that runs a straggler goes back to waiting for the same fault" {
  expect blame([(100, 200)], [(110, 120), (122, 210)], 30) == ["110-120 fault 0", "122-210 fault 0"]
}

test "a blocked neighbor doesn't explain running empty" {
  upstream = link(0, [Stop { state: :blocked, start: 0, end: 9 }], :starved, [], 0)
  expect link(1, [Stop { state: :starved, start: 2, end: 9 }], :starved, upstream, 5) == [
    Span {
      state: :starved,
      start: 2,
      end: 9,
      origin: Origin { machine: 1, stop: 0, is_fault: false },
      stop_start: 2,
    },
  ]
}

// Returns times in order, some of them brief and some long, with short breaks between them.
fn random_times(edit rng: random.Rng) -> List<(Second, Second)> {
  var end = rng.below(30)
  List.filled_by(rng.below(8), _ => {
    start = end + 1 + rng.below(5)
    end = start + 1 + rng.below(if rng.below(2) == 0 { 3 } else { 40 })
    (start, end)
  })
}

test "no stop is blamed for longer than it lasted while another has time to spare" (seed: u64) {
  var rng = random.new(seed)
  faults = random_times(edit rng)
  waits = random_times(edit rng)
  delay = rng.below(100)

  var spare = faults.map(((start, end)) => end - start)
  for span in spans_of(faults, waits, delay) {
    if span.origin.machine != 0 { continue }
    for now in span.start..span.end {
      spare[span.origin.stop] -= 1
      if spare[span.origin.stop] >= 0 { continue }
      for at, (start, end) in faults {
        if start <= now < end + delay { expect spare[at] <= 0 }
      }
    }
  }
}

test "shorter stops only take their own length from an unbroken wait for a jam" (seed: u64) {
  var rng = random.new(seed)
  jam: List<(Second, Second)> = [(-50, 0)]
  stumbles = random_times(edit rng)
  start = rng.below(100) - 50
  waits: List<(Second, Second)> = [(start, start + 1 + rng.below(300))]
  delay = rng.below(300)

  [alone, with_stumbles] = [jam, jam + stumbles].map(faults => {
    spans_of(faults, waits, delay)
      .filter(span => span.origin == Origin { machine: 0, stop: 0, is_fault: true })
      .sum(span => span.seconds())
  }) else panic("there are two")

  expect 0 <= alone - with_stumbles <= stumbles.sum(times => times.1 - times.0)
}

test "running never hands a jam's wait to a shorter stop that had already begun" (seed: u64) {
  var rng = random.new(seed)
  jam: List<(Second, Second)> = [(-50, 0)]
  stumbles = random_times(edit rng)
  last_start = stumbles.last()?.0 else 0

  // The first wait is still going on when the last stumble begins. The machine then runs often.
  var end = last_start + 1 + rng.below(60)
  var waits: List<(Second, Second)> = [(last_start - rng.below(20), end)]
  for _ in 0..60 {
    start = end + 1 + rng.below(2)
    end = start + 1 + rng.below(4)
    waits.push((start, end))
  }

  spans = spans_of(jam + stumbles, waits, end)
  for at, times in stumbles {
    blamed = spans.filter(span => span.origin.machine == 0 and span.origin.stop == at + 1)
    expect blamed.sum(span => span.seconds()) <= times.1 - times.0
  }
}
