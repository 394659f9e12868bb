// Checks the whole method against a line on which items really move. The simulation knows nothing
// of delays or blame, so it can show that the rules are wrong, and not just that they're miscoded.

import random
import ./changes
import ./episodes { Episode, find }
import ./layout
import ./options { Options }
import ./report

const shift_seconds = 1200

// A belt is a row of slots. The machine at its end takes `period` seconds over an item. `speed`
// times in each period, each item moves on by a slot if that's free. A fast belt closes its gaps,
// so it can absorb a short stop.
type Belt { slots: List<Bool>, speed: Int, period: Int = 1 }

fn Belt.advance(edit self) {
  for _ in 0..@speed {
    for slot in reverse 1..@slots.size {
      if @slots[slot - 1] and not @slots[slot] { @slots.swap(slot - 1, slot) }
    }
  }
}

fn full_belts(edit rng: random.Rng) -> List<Belt> {
  List.filled_by(1 + rng.below(4), _ => {
    Belt { slots: List.filled(1 + rng.below(20), true), speed: 1 + rng.below(3) }
  })
}

// Each machine is as slow as the one before, or slower, so the last only waits if there was a jam.
// The belts only just keep up, so a gap takes the longest that it can to cross them.
fn slowing_belts(edit rng: random.Rng) -> List<Belt> {
  var periods = List.filled_by(1 + rng.below(3), _ => 1 + rng.below(6))
  periods.sort()
  periods.map(period => Belt { slots: List.filled(1 + rng.below(8), true), speed: 1, period })
}

// The first machine handles an item a second.
fn period_of(belts: [Belt], machine: Int) -> Int {
  if machine == 0 { 1 } else { belts[machine - 1].period }
}

// The log says that the machine is running during a jam that isn't logged.
data Jam { machine: Int, start: Int, end: Int, is_logged: Bool = true }

// `worked` is the seconds in which the last machine had an item in hand.
data Shift { log: Text, output: Int, worked: Int }

fn run_shift(take belts: List<Belt>, jams: [Jam]) -> Shift {
  last = belts.size
  var states = List.filled(last + 1, ""), busy_for = List.filled(last + 1, 0)
  var log = "time,machine,state\n", output = 0, worked = 0
  for now in 0..shift_seconds {
    for machine in reverse 0..=last {
      if machine < last and now % belts[machine].period == 0 { belts[machine].advance() }
      jam = jams.first_where(it => it.machine == machine and it.start <= now < it.end)
      state = if jam is some(found) {
        if found.is_logged { "fault" } else { "running" }
      } else if busy_for[machine] > 0 {
        "running"
      } else if machine < last and belts[machine].slots[0] {
        "blocked"
      } else if machine > 0 and belts[machine - 1].slots.last() == false {
        "starved"
      } else {
        "running"
      }

      if state != states[machine] { log.add("{Moment.from_seconds(now)},m{machine},{state}\n") }
      states[machine] = state
      if state != "running" or jam is not none { continue }
      if machine == last { worked += 1 }
      if busy_for[machine] > 0 {
        busy_for[machine] -= 1
        continue
      }

      busy_for[machine] = period_of(belts, machine) - 1
      if machine > 0 {
        belts[machine - 1].slots[belts[machine - 1].slots.size - 1] = false
      }

      if machine < last { belts[machine].slots[0] = true } else { output += 1 }
    }
  }

  Shift { log, output, worked }
}

// A mirrored line has the same machines and belts, from the last to the first.
fn line_of(belts: [Belt], is_mirrored: Bool = false) -> layout.Layout {
  var rows = List.filled_by(belts.size + 1, machine => {
    belt_after = belts.get(if is_mirrored { machine - 1 } else { machine })
    "m{machine},{60 / period_of(belts, machine)},{belt_after?.slots.size else 0}\n"
  })

  if is_mirrored { rows.reverse() }
  layout.parse("machine,rate,capacity\n{rows.join("")}")
}

fn analyze(belts: [Belt], shift: Shift) -> List<Episode> {
  line = line_of(belts)
  find(line, changes.parse(shift.log, line))
}

// Reads the same shift as one of a line that runs the other way, with empty places on its belts in
// place of items. There each shortage is a backup.
fn analyze_mirrored(belts: [Belt], shift: Shift) -> List<Episode> {
  line = line_of(belts, is_mirrored: true)
  log = shift.log.replace("starved", "*").replace("blocked", "starved").replace("*", "blocked")
  find(line, changes.parse(log, line))
}

// Each logged jam has to be charged just the work that the last machine would have done without it.
fn expect_true_costs(belts: [Belt], jams: [Jam]) {
  worked = List.filled_by(jams.size + 1, count => run_shift(belts, jams[..count]).worked)
  var costs = List<Int>()
  for at, jam in jams {
    if jam.is_logged { costs.push(worked[at] - worked[at + 1]) }
  }

  shift = run_shift(belts, jams)
  expect analyze(belts, shift).filter(it => it.is_fault()).map(it => it.seconds_at(belts.size))
    == costs

  mirrored = analyze_mirrored(belts, shift).filter(it => it.is_fault())
  expect costs == mirrored.map(episode => {
    episode.effects.filter(effect => effect.machine == 0).sum(effect => effect.span.seconds())
  })
}

test "jams that don't overlap each get exactly the output that they cost" (seed: u64) {
  var rng = random.new(seed)
  belts = full_belts(edit rng)
  jams = List.filled_by(5, at => {
    start = at * 200 + rng.below(20)
    Jam { machine: rng.below(belts.size + 1), start, end: start + 1 + rng.below(80) }
  })

  found = analyze(belts, run_shift(belts, jams))
  expect found.size == jams.size
  for at, jam in jams {
    cost = run_shift(belts, jams[..at]).output - run_shift(belts, jams[..at + 1]).output
    expect found[at].is_fault() and found[at].origin.machine == jam.machine
    expect found[at].seconds_at(belts.size) == cost
  }
}

test "however jams overlap, all the missing output is put down to them" (seed: u64) {
  var rng = random.new(seed)
  belts = full_belts(edit rng)
  jams = List.filled_by(rng.below(30), _ => {
    start = rng.below(900)
    Jam { machine: rng.below(belts.size + 1), start, end: start + 1 + rng.below(60) }
  })

  shift = run_shift(belts, jams)
  found = analyze(belts, shift)
  expect found.all(episode => episode.is_fault())
  expect found.sum(episode => episode.seconds_at(belts.size)) == shift_seconds - shift.output
}

test "gaps that share a belt keep their own costs, even if the waiting machine jams" (seed: u64) {
  var rng = random.new(seed), end = 0
  belts = [Belt { slots: List.filled(20 + rng.below(70), true), speed: 1 }]
  jams = List.filled_by(4, _ => {
    start = end + 1 + rng.below(30)
    end = start + 1 + rng.below(if rng.below(2) == 0 { 4 } else { 80 })
    Jam { machine: 0, start, end }
  })

  interruptions = List.filled_by(rng.below(4), _ => {
    start = rng.below(end + 90)
    Jam { machine: 1, start, end: start + 1 + rng.below(20) }
  })

  shifts = List.filled_by(jams.size + 1, count => run_shift(belts, interruptions + jams[..count]))
  found = analyze(belts, shifts[jams.size]).filter(episode => episode.origin.machine == 0)
  expect found.map(episode => episode.seconds_at(1))
    == List.filled_by(jams.size, at => shifts[at].output - shifts[at + 1].output)
}

fn separate_jams(belts: [Belt], edit rng: random.Rng) -> List<Jam> {
  List.filled_by(3, at => {
    start = at * 400 + rng.below(20)
    Jam { machine: rng.below(belts.size + 1), start, end: start + 1 + rng.below(150) }
  })
}

test "on machines of different speeds, each jam gets exactly the time that it cost" (seed: u64) {
  var rng = random.new(seed)
  belts = slowing_belts(edit rng)
  expect_true_costs(belts, separate_jams(belts, edit rng))
}

test "a jam isn't charged for an unlogged stop that comes just after it" (seed: u64) {
  var rng = random.new(seed)
  belts = slowing_belts(edit rng)
  machine = belts.size - 1
  end = 1 + rng.below(60)
  again = end + 2 * belts[machine].period
  expect_true_costs(belts, [
    Jam { machine, start: 0, end },
    Jam { machine, start: again, end: again + 60, is_logged: false },
  ])
}

fn printed_total(belts: [Belt], shift: Shift, options: Options) -> F64 {
  line = line_of(belts)
  text = report.write(line, changes.parse(shift.log, line), options)
  rows = text.lines().map(row => row.words().list())
  total = rows.first_where(words => words.first() == "total") else panic("there's a total")
  total[1].to_float() else panic("it's a number")
}

test "the report's total is within an item of the output that's missing" (seed: u64) {
  var rng = random.new(seed)
  belts = slowing_belts(edit rng)
  shift = run_shift(belts, separate_jams(belts, edit rng))
  printed = printed_total(belts, shift, Options {})
  missing = run_shift(belts, []).output - shift.output
  expect F64(missing) <= printed < F64(missing + 1)
}

test "the total at a slow machine between faster ones is within an item of what's missing" (
  seed: u64,
) {
  var rng = random.new(seed)
  belts = [4 + rng.below(3), 1 + rng.below(2)].map(period => {
    Belt { slots: List.filled(2 + rng.below(7), true), speed: 2, period }
  })

  shift = run_shift(belts, separate_jams(belts, edit rng))
  missing = run_shift(belts, []).output - shift.output
  printed = printed_total(belts, shift, Options { count_at: 1 })
  expect F64(missing - 1) < printed < F64(missing + 1)
}
