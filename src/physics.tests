// Checks the whole method against a line on which items really move. The simulation knows nothing
// of delays or blame, so it can show that the rules are wrong, and not just that they're miscoded.

import random
import ./changes
import ./episodes { Episode, find }
import ./layout

const shift_seconds = 1200

// A belt is a row of slots. `speed` times a second, each item moves on by a slot if that's free. A
// fast belt closes its gaps, so it can absorb a short stop.
type Belt { slots: List<Bool>, speed: Int }

fn Belt.advance(edit self) {
  for _ in 0..@speed {
    for slot in reverse 1..@slots.size {
      if @slots[slot - 1] and not @slots[slot] { @slots.swap(slot - 1, slot) }
    }
  }
}

fn full_belts(edit rng: random.Rng) -> List<Belt> {
  List.filled_by(1 + rng.below(4), _ => {
    Belt { slots: List.filled(1 + rng.below(20), true), speed: 1 + rng.below(3) }
  })
}

data Jam { machine: Int, start: Int, end: Int }
data Shift { log: Text, output: Int }

// Every machine handles an item a second.
fn run_shift(take belts: List<Belt>, jams: [Jam]) -> Shift {
  last = belts.size
  var states = List.filled(last + 1, ""), log = "time,machine,state\n", output = 0
  for now in 0..shift_seconds {
    for machine in reverse 0..=last {
      if machine < last { belts[machine].advance() }
      state = if jams.any(jam => jam.machine == machine and jam.start <= now < jam.end) {
        "fault"
      } else if machine < last and belts[machine].slots[0] {
        "blocked"
      } else if machine > 0 and belts[machine - 1].slots.last() == false {
        "starved"
      } else {
        "running"
      }

      if state != states[machine] { log.add("{Moment.from_seconds(now)},m{machine},{state}\n") }
      states[machine] = state
      if state != "running" { continue }
      if machine > 0 {
        belts[machine - 1].slots[belts[machine - 1].slots.size - 1] = false
      }

      if machine < last { belts[machine].slots[0] = true } else { output += 1 }
    }
  }

  Shift { log, output }
}

fn analyze(belts: [Belt], shift: Shift) -> List<Episode> {
  var text = "machine,rate,capacity\n"
  for machine, belt in belts { text.add("m{machine},60,{belt.slots.size}\n") }
  line = layout.parse("{text}m{belts.size},60\n")
  find(line, changes.parse(shift.log, line))
}

test "jams that don't overlap each get exactly the output that they cost" (seed: u64) {
  var rng = random.new(seed)
  belts = full_belts(edit rng)
  jams = List.filled_by(5, at => {
    start = at * 200 + rng.below(20)
    Jam { machine: rng.below(belts.size + 1), start, end: start + 1 + rng.below(80) }
  })

  found = analyze(belts, run_shift(belts, jams))
  expect found.size == jams.size
  for at, jam in jams {
    cost = run_shift(belts, jams[..at]).output - run_shift(belts, jams[..at + 1]).output
    expect found[at].is_fault() and found[at].origin.machine == jam.machine
    expect found[at].seconds_lost == cost
  }
}

test "however jams overlap, all the missing output is put down to them" (seed: u64) {
  var rng = random.new(seed)
  belts = full_belts(edit rng)
  jams = List.filled_by(rng.below(30), _ => {
    start = rng.below(900)
    Jam { machine: rng.below(belts.size + 1), start, end: start + 1 + rng.below(60) }
  })

  shift = run_shift(belts, jams)
  found = analyze(belts, shift)
  expect found.all(episode => episode.is_fault())
  expect found.sum(episode => episode.seconds_lost) == shift_seconds - shift.output
}
