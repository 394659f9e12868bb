// Compares whole reports, from the two files to the text, with what the model says they should be.

import random
import ./drawing { pick }
import ./model
import ./spans { Origin }

const shift_seconds = 80

// The rate is in tenths of an item per minute. The rest is about the conveyor after the machine.
data Station { row: Text, rate: Int, capacity: Int, measured_delay: Size? }

fn random_line(edit rng: random.Rng) -> List<Station> {
  List.filled_by(1 + rng.below(5), _ => Station {
    row: model.random_row(edit rng, shift_seconds),
    rate: if rng.below(3) == 0 { 600 } else { 200 + rng.below(2000) },  // so that some are equal
    capacity: rng.below(12),
    measured_delay: if rng.below(4) == 0 { rng.below(15) } else { none },
  })
}

table state_name(letter: u8) -> Str {
  'f'  => "fault"
  's'  => "starved"
  'b'  => "blocked"
  else => "running"
}

fn time_at(now: Int) -> Text { "08:{(now / 60).zero_pad(2)}:{(now % 60).zero_pad(2)}" }

fn line_file(line: [Station]) -> Text {
  var text = "machine,rate,capacity,delay\n"
  for machine, station in line {
    measured = station.measured_delay.map(seconds => "{seconds}") else ""
    text.add("m{machine},{station.rate / 10}.{station.rate % 10},{station.capacity},{measured}\n")
  }

  text
}

// The rows are shuffled, and some only repeat a state. The last ones restart every machine.
fn changes_file(line: [Station], edit rng: random.Rng) -> Text {
  var rows = List<Text>()
  for machine, station in line {
    letters = "{station.row}."
    for now, letter in letters.bytes {
      if now == 0 or now == shift_seconds or letter != letters[now - 1] or rng.below(9) == 0 {
        rows.push("2027-01-06 {time_at(now)},m{machine},{state_name(letter)}\n")
      }
    }
  }

  rng.shuffle(edit rows)
  "time,machine,state\n{rows.join("")}"
}

// Counts the seconds until the waiting machine has handled all that the conveyor holds.
fn model_delay(before: Station, waiting: Station) -> Size {
  if before.measured_delay is some(seconds) { return seconds }
  var seconds = 0
  while seconds * waiting.rate < before.capacity * 600 { seconds += 1 }
  seconds
}

// A stretch of seconds in which a machine had the same state and the same origin.
data Stretch { machine: Int, letter: u8, start: Int, end: Int, origin: Origin }

fn model_stretches(line: [Station]) -> List<Stretch> {
  delays: List<(Size, Size)> = List.filled_by(line.size, at => {
    (model_delay(line[max(at - 1, 0)], line[at]), model_delay(line[at], line[at]))
  })

  var stretches = List<Stretch>()
  for machine, origins in model.blame(line.map(station => station.row), delays) {
    for now, blamed in origins {
      origin = blamed else continue
      if now > 0 and origins[now - 1] == origin {
        stretches[stretches.size - 1].end += 1
      } else {
        letter = line[machine].row[now]
        stretches.push(Stretch { machine, letter, start: now, end: now + 1, origin })
      }
    }
  }

  stretches.sorted_by(it => (it.start, (it.machine - it.origin.machine).abs(), it.machine))
}

fn model_length(seconds: Int) -> Text {
  if seconds < 60 { "{seconds}s" } else { "1m{(seconds - 60).zero_pad(2)}s" }
}

fn model_items(station: Station, seconds: Int) -> Text {
  tenths = (seconds * station.rate + 30) / 60
  "{tenths / 10}.{tenths % 10}"
}

fn model_loss(station: Station, seconds: Int) -> Text {
  "{model_items(station, seconds)} {model_length(seconds)}"
}

fn seconds_where(stretches: [Stretch], machine: Int, counts: fn(Stretch) -> Bool) -> Int {
  stretches.filter(it => it.machine == machine and counts(it)).sum(it => it.end - it.start)
}

fn model_effect(stretch: Stretch) -> Text {
  Stretch { machine, letter, start, end, origin } = stretch
  why = match letter {
    's' if machine == origin.machine => ", no cause found upstream"
    'b' if machine == origin.machine => ", no cause found downstream"
    's' => " by m{machine - 1}"
    'b' => " by m{machine + 1}"
    else => ""
  }

  times = "{time_at(start)} to {time_at(end)} {model_length(end - start)}"
  "{times} m{machine} {state_name(letter)}{why}"
}

// `first` is the episode's first stretch.
fn model_is_routine(line: [Station], stretches: [Stretch], first: Stretch, counted: Int) -> Bool {
  at = first.machine
  side = if first.letter == 's' { line[..at] } else { line[at + 1..] }
  if first.letter == 'f' or side.all(station => station.rate >= line[at].rate) { return false }

  delay = model_delay(line[if first.letter == 's' { at - 1 } else { at }], line[at])
  seconds_where(stretches, at, it => it.origin == first.origin) <= delay
    and not stretches.any(it => it.origin == first.origin and it.machine == counted)
}

fn model_is_flicker(stretches: [Stretch], first: Stretch, counted: Int, limit: Size) -> Bool {
  episode = stretches.filter(it => it.origin == first.origin)
  first.letter != 'f'
    and seconds_where(episode, first.machine, _ => true) <= limit
    and episode.all(it => it.machine != counted)
}

fn model_routine_table(line: [Station], routine: [Stretch]) -> List<Text> {
  if routine.is_empty() { return [] }
  var lines: List<Text> = [
    "Routine waits, which are part of the unexplained time",
    "machine starved blocked",
  ]
  for machine in 0..line.size {
    if not routine.any(it => it.machine == machine) { continue }
    starved = seconds_where(routine, machine, it => it.letter == 's')
    blocked = seconds_where(routine, machine, it => it.letter == 'b')
    lines.push("m{machine} {model_length(starved)} {model_length(blocked)}")
  }

  lines
}

// The report's lines, without the blank ones or the spaces that line up the columns.
fn model_report(line: [Station], options: Options) -> List<Text> {
  Options { count_at, flicker } = options
  counted = count_at else (line.size - 1)
  stretches = model_stretches(line)
  var lines: List<Text> = [
    "Line: {List.filled_by(line.size, at => "m{at}").join(" > ")}",
    "Log: 2027-01-06 08:00:00 to 2027-01-06 {time_at(shift_seconds)}",
  ]

  by_rate = List.filled_by(line.size, at => at).sorted_by(at => (line[at].rate, -at))
  if line.any(station => station.rate < line[counted].rate) {
    advice = "Use --at to count losses at the slowest machine."
    lines.push("Note: m{by_rate[0]} is slower than m{counted}. {advice}")
  }

  if stretches.is_empty() { return lines + ["The log has no stopped seconds to trace."] }

  // Each printed episode's first stretch, and what the episode cost.
  var firsts = List<(Stretch, Int)>(), routine = List<Stretch>()
  for at, first in stretches {
    if stretches[..at].any(earlier => earlier.origin == first.origin) { continue }
    if (count_at is not none and model_is_routine(line, stretches, first, counted))
        or (flicker is some(limit) and model_is_flicker(stretches, first, counted, limit)) {
      routine.append(stretches.filter(it => it.origin == first.origin))
      continue
    }

    lost = seconds_where(stretches, counted, it => it.origin == first.origin)
    firsts.push((first, lost))
    title = match first.letter {
      's' => "unexplained, m{first.machine} ran empty"
      'b' => "unexplained, m{first.machine} backed up"
      else => "m{first.machine} fault"
    }

    lines.push("Episode {firsts.size}: {title}, {model_items(line[counted], lost)} items lost")
    lines.append(stretches.filter(it => it.origin == first.origin).map(it => model_effect(it)))
  }

  lines.push("Original faults, by output lost at m{counted}")
  lines.push("rank items lost time lost lasted episode started machine reason")
  var faults = List<Origin>()
  for cost in reverse 0..=shift_seconds {
    for at, (first, lost) in firsts {
      if first.letter != 'f' or lost != cost { continue }
      faults.push(first.origin)
      fault = "{model_length(first.end - first.start)} {at + 1} {time_at(first.start)}"
      lines.push("{faults.size} {model_loss(line[counted], lost)} {fault} m{first.machine}")
    }
  }

  unexplained_loss = seconds_where(stretches, counted, it => not faults.has(it.origin))
  lines.push("unexplained {model_loss(line[counted], unexplained_loss)}")
  lines.push("total {model_loss(line[counted], shift_seconds - line[counted].row.count("."))}")
  lines.push("Stopped time, by machine")
  lines.push("machine own faults other faults unexplained total")
  for machine, station in line {
    columns = [
      station.row.count("f"),
      seconds_where(stretches, machine, it => it.letter != 'f' and faults.has(it.origin)),
      seconds_where(stretches, machine, it => not faults.has(it.origin)),
      shift_seconds - station.row.count("."),
    ]

    lines.push("m{machine} {columns.map(seconds => model_length(seconds)).join(" ")}")
  }

  lines + model_routine_table(line, routine)
}

// A line that was drawn, what the program read from its two files, and the options to try.
data Shift { line: List<Station>, layout: Layout, log: ChangeLog, options: Options }

fn random_shift(edit rng: random.Rng, has_at: Bool, has_flicker: Bool) -> Shift {
  line = random_line(edit rng)
  parsed = layout.parse(line_file(line))
  log = changes.parse(changes_file(line, edit rng), parsed)
  options = Options {
    count_at: if has_at { rng.below(line.size) } else { none },
    flicker: if has_flicker { rng.below(12) } else { none },
  }

  Shift { line, layout: parsed, log, options }
}

test "the report on two files is the model's, whatever the rates and conveyors" (seed: u64) {
  var rng = random.new(seed)
  shift = random_shift(edit rng, has_at: each(false, true), has_flicker: each(false, true))
  text = write(shift.layout, shift.log, shift.options)
  printed = text.lines().filter(row => not row.is_blank()).map(row => row.words().list().join(" "))
  expect printed == model_report(shift.line, shift.options)
}

test "a limit of 0 for flickers changes nothing in the report" (seed: u64) {
  var rng = random.new(seed)
  shift = random_shift(edit rng, has_at: each(false, true), has_flicker: false)
  expect write(shift.layout, shift.log, Options { ..shift.options, flicker: 0 })
    == write(shift.layout, shift.log, shift.options)
}

// `time` is in halves of a second, and `hours_ahead` is the offset that it's written with.
data Entry { time: Int, hours_ahead: Int, machine: Int, letter: u8, reason: Text = "" }

// Returns a log of three machines in time order. Many of its rows have the same time.
fn random_entries(edit rng: random.Rng) -> List<Entry> {
  var time = 0
  List.filled_by(2 + rng.below(30), _ => {
    time += rng.below(2) * rng.below(4)
    Entry {
      time,
      hours_ahead: rng.below(2),
      machine: rng.below(3),
      letter: ".fffsb"[rng.below(6)],
      reason: pick(edit rng, ["", "", "jam", "door"]),
    }
  })
}

fn report_on(entries: [Entry]) -> Text {
  line = layout.parse("machine,rate,capacity\nm0,60,3\nm1,60,5\nm2,60\n")
  rows = entries.map(entry => {
    Entry { time, hours_ahead, machine, letter, reason } = entry
    clock = "0{8 + hours_ahead}:00:{(time / 2).zero_pad(2)}.{time % 2 * 5}+0{hours_ahead}:00"
    "2027-01-06 {clock},m{machine},{state_name(letter)},{reason}\n"
  })

  write(line, changes.parse("time,machine,state,reason\n{rows.join("")}", line))
}

test "a log in time order gives the same report upside down" (seed: u64) {
  var rng = random.new(seed)
  entries = random_entries(edit rng)
  if entries[0].time < entries[entries.size - 1].time {
    expect report_on(entries.reversed()) == report_on(entries)
  }
}

// Moves the reason from each fault's first row to a new row, at any later point in that fault.
fn with_late_reasons(take entries: List<Entry>, edit rng: random.Rng) -> List<Entry> {
  for at in reverse 0..entries.size {
    first = entries[at]
    before = entries[..at].last_where(it => it.machine == first.machine)
    if first.letter != 'f' or before?.letter == 'f' { continue }

    rest = entries[at + 1..]
    room = rest.find_where(
      it => it.machine == first.machine and (it.letter != 'f' or not it.reason.is_empty())
    ) else rest.size
    place = at + 1 + rng.below(room + 1)
    earliest = entries[place - 1].time
    latest = entries.get(place)?.time else earliest
    entries.insert(place, Entry { ..first, time: earliest + rng.below(latest - earliest + 1) })
    entries[at].reason = ""
  }

  entries
}

test "the report is the same whenever in a fault its reason is entered" (seed: u64) {
  var rng = random.new(seed)
  entries = random_entries(edit rng)
  expect report_on(with_late_reasons(entries, edit rng)) == report_on(entries)
}
