// A slow model that applies the rules one second at a time. What a machine did is a row with a
// letter for each second: f, s or b for a stop, and a dot for running.

import random
import ./spans { Origin }

// One fault or one wait.
data Whole { start: Int, end: Int }

// A stretch of seconds in which a machine had the same state and the same origin.
data Run {
  start: Int,
  end: Int,
  origin: Origin,
  stop: Whole,
  seconds_blamed: Int = 0,
  has_lost_turn: Bool = false,
}

fn Run.seconds(self) -> Int { @end - @start }

fn stop_around(row: Str, now: Int) -> Whole {
  var start = now, end = now
  while start > 0 and row[start - 1] == row[now] { start -= 1 }
  while end < row.size and row[end] == row[now] { end += 1 }
  Whole { start, end }
}

// Returns what a machine passes on to a neighbor that waits in the way that `wait` says.
fn runs_of(row: Str, origins: [Origin?], wait: u8) -> List<Run> {
  var runs = List<Run>()
  for now, letter in row.bytes {
    if letter != 'f' and letter != wait { continue }
    origin = origins[now] else panic("a stopped second has an origin")
    if now > 0 and origins[now - 1] == origin {
      runs[runs.size - 1].end += 1
    } else {
      runs.push(Run { start: now, end: now + 1, origin, stop: stop_around(row, now) })
    }
  }

  runs
}

// Chooses the longest stop that has one of these runs, and then the run whose cause has the most
// seconds in that stop. Both ties go to the latest.
fn takes_the_rest(runs: [Run], felt: [Int]) -> Int? {
  longest = try felt.map(at => runs[at].stop).max_by(stop => (stop.end - stop.start, stop.start))
  felt.filter(at => runs[at].stop == longest).max_by(at => {
    same_cause = runs.filter(run => run.stop == longest and run.origin == runs[at].origin)
    (same_cause.sum(run => run.seconds()), at)
  })
}

fn loses_turn(runs: [Run], at: Int, wait: Whole, now: Int) -> Bool {
  not runs[at].origin.is_fault and runs[at].end <= wait.start and runs[at + 1..].any(later => {
    later.origin.is_fault and later.seconds() > runs[at].seconds() and later.start <= now
  })
}

fn blame_waits(row: Str, wait: u8, take runs: List<Run>, delay: Int, edit origins: List<Origin?>) {
  var has_run = false, began_afresh = 0, has_had_no_cause = false
  var last_waited: Int? = none
  for now, letter in row.bytes {
    if letter == '.' { has_run = true }
    if letter != wait {
      has_had_no_cause = false
      continue
    }

    felt = List
      .filled_by(runs.size, at => at)
      .filter(at => runs[at].start <= now < runs[at].end + delay)
      .filter(at => not has_had_no_cause or now < runs[at].end)
    if felt.is_empty() { has_had_no_cause = true }

    begun = felt.last_where(at => {
      not runs[at].has_lost_turn and 0 < runs[at].seconds_blamed < runs[at].seconds()
    })

    var fresh: Int? = none
    if has_run or begun is none {
      for at in felt {
        if runs[at].seconds_blamed > 0 or runs[at].has_lost_turn { continue }
        if not loses_turn(runs, at, stop_around(row, now), now) {
          fresh = at
          break
        }

        runs[at].has_lost_turn = true
      }
    }

    in_turn = fresh else begun
    if has_run and begun is none and fresh is some(at) and last_waited is some(second) {
      if runs[at].stop.start > second { began_afresh = runs[at].stop.start }
    }

    has_run = false
    last_waited = now

    not_over = felt.filter(at => runs[at].start >= began_afresh)
    if (in_turn else takes_the_rest(runs, not_over)) is some(at) {
      runs[at].seconds_blamed += 1
      origins[now] = runs[at].origin
    }
  }
}

// Returns the origin of each second. Each machine has an upstream and a downstream delay.
pub fn blame(rows: [Text], delays: [(Size, Size)]) -> List<List<Origin?>> {
  // Every stop starts out as its own origin.
  var origins = List<List<Origin?>>()
  for machine, row in rows {
    var own = List<Origin?>(), stops = 0
    for now, letter in row.bytes {
      if letter != '.' and (now == 0 or row[now - 1] != letter) { stops += 1 }
      own.push(
        if letter == '.' {
          none
        } else {
          Origin { machine, stop: stops - 1, is_fault: letter == 'f' }
        }
      )
    }

    origins.push(own)
  }

  for machine in 1..rows.size {
    runs = runs_of(rows[machine - 1], origins[machine - 1], 's')
    blame_waits(rows[machine], 's', runs, delays[machine].0, edit origins[machine])
  }

  for machine in reverse 1..rows.size {
    runs = runs_of(rows[machine], origins[machine], 'b')
    blame_waits(rows[machine - 1], 'b', runs, delays[machine - 1].1, edit origins[machine - 1])
  }

  origins
}

// Draws `letters` one at a time, and repeats each up to `longest` times.
pub fn random_row(
  edit rng: random.Rng,
  length: Size,
  letters: Str = ".fsb",
  longest: Size = 9,
) -> Text {
  var row = ""
  while row.size < length {
    letter = rng.below(letters.size)
    row.add(letters[letter..letter + 1].repeat(1 + rng.below(longest)))
  }

  row[..length]
}
