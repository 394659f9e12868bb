// Reads the log of state changes, and turns it into each machine's stops.

import ./clock { Time }
import ./layout { Layout }
import ./sheet { Mistake, Row }
import ./stops { Second, State, Stop, stops_in_order }

// A machine entered this state, which is none if it's running. Only a fault has a reason.
type Change { time: Time, state: State?, reason: Text }

pub data MachineLog { stops: List<Stop>, has_rows: Bool, is_still_stopped: Bool }

// `machines` is in the order of the line.
pub data ChangeLog { start: Time, end: Time, machines: List<MachineLog> }

// The log has stops for each of the line's machines, in order of time.
pub spec fn ChangeLog.is_of(self, layout: Layout) -> Bool {
  @machines.size == layout.machines.size
    and every machine in @machines { stops_in_order(machine.stops) }
}

fn read_change(row: Row) -> Change {
  written = row.cell("time")
  time = Time.read(written) else fail row.mistake("\"{written}\" isn't {clock.expected_form}")

  word = row.cell("state").lower_ascii()
  state = State.from_name(word)
  if state is none and word != "running" {
    fail row.mistake("the state \"{word}\" isn't running, fault, starved or blocked")
  }

  Change { time, state, reason: if state == :fault { row.cell("reason") } else { "" } }
}

spec fn changes_in_order(changes: [Change]) -> Bool {
  every later in 0..changes.size {
    every earlier in 0..later {
      changes[earlier].time.second() <= changes[later].time.second()
    }
  }
}

// Returns each machine's changes in order of time. Those at the same time keep the file's order.
fn read_changes(text: Str, layout: Layout) -> List<List<Change>> {
  claim if succeeds {
    result.size == layout.machines.size and every changes in result { changes_in_order(changes) }
  }

  var positions = Map<Text, Size>()
  for position, machine in layout.machines { positions[machine.name] = position }

  var by_machine = List.filled(layout.machines.size, List<Change>()), previous: Time? = none
  sheet.each_row(text, ["time", "machine", "state"], row => {
    change = read_change(row)
    if previous is some(time) and not time.is_comparable_with(change.time) {
      fail row.mistake("either every time has a UTC offset, or none does")
    }

    name = row.cell("machine")
    position = positions.get(name) else fail row.mistake("the line has no machine \"{name}\"")
    previous = change.time
    by_machine[position].push(change)
  })

  by_machine.map(changes => changes.sorted_by(change => change.time.moment))
}

// Adds a stop, or lengthens the last one if this only repeats its state.
fn add_stop(edit stops: List<Stop>, stop: Stop) {
  if edit stops.last() is some(last) {
    if last.end == stop.start and last.state == stop.state and last.reason == stop.reason {
      last.end = stop.end
      return
    }
  }

  stops.push(stop)
}

// Each change holds until the next one, and the last until the log ends.
fn stops_of(changes: [Change], log_end: Second) -> List<Stop> {
  proved require changes_in_order(changes)
  claim stops_in_order(result)

  var stops = List<Stop>(), reason = ""
  for at, change in changes {
    invariant if at < changes.size {
      every stop in stops { stop.end <= changes[at].time.second() }
    }

    // A fault that's repeated without its reason is still the same fault.
    if change.state != :fault or not change.reason.is_empty() { reason = change.reason }

    start = change.time.second()
    end = if at + 1 < changes.size { changes[at + 1].time.second() } else { log_end }
    if change.state is some(state) and start < end {
      add_stop(edit stops, Stop { state, start, end, reason })
    }
  }

  stops
}

fn check_end(end: Time, last_change: Time) {
  if not end.is_comparable_with(last_change) {
    fail Mistake { message: "--end has to have a UTC offset if, and only if, the log's times do" }
  }

  if end.second() < last_change.second() {
    fail Mistake { message: "--end is before the last state change" }
  }
}

// Reads a CSV file with a row for each change, in any order. The log lasts until `given_end`, or
// else until its last change.
pub fn parse(text: Str, layout: Layout, given_end: Time? = none) -> ChangeLog {
  claim if succeeds { result.is_of(layout) }

  by_machine = read_changes(text, layout)
  firsts = by_machine.filter_map(changes => changes.first()?.time)
  lasts = by_machine.filter_map(changes => changes.last()?.time)
  (some(start), some(last)) = (firsts.min_by(at => at.moment), lasts.max_by(at => at.moment))
    else fail Mistake { message: "the log has no state changes" }

  end = given_end else last
  check_end(end, last)
  machines = by_machine.map(changes => MachineLog {
    stops: stops_of(changes, end.second()),
    has_rows: not changes.is_empty(),
    is_still_stopped: changes.last() is some(change) and change.state is not none,
  })

  ChangeLog { start, end, machines }
}
