// Reads the log of state changes, and turns it into each machine's stops.

part lemmas/changes

import ./clock { Time }
import ./layout { Layout }
import ./sheet { Column, Mistake, Row }
import ./stops { Second, State, Stop, stops_in_order }

// A machine entered this state, which is none if it's running. Only a fault has a reason.
type Change { time: Time, state: State?, reason: Text }

pub data MachineLog { stops: List<Stop>, has_rows: Bool, is_still_stopped: Bool }

// `machines` is in the order of the line.
pub data ChangeLog { start: Time, end: Time, machines: List<MachineLog> }

// The log has stops for each of the line's machines, in order of time.
pub spec fn ChangeLog.is_of(self, layout: Layout) -> Bool {
  @machines.size == layout.machines.size
    and every machine in @machines { stops_in_order(machine.stops) }
}

const columns: List<Column> = [
  Column { name: "time" },
  Column { name: "machine" },
  Column { name: "state" },
  Column { name: "reason", need: :optional },
]

fn read_change(row: Row) -> Change {
  written = row.cell("time")
  time = Time.read(written) else fail row.mistake("\"{written}\" isn't {clock.expected_form}")

  word = row.cell("state").lower_ascii()
  state = State.from_name(word)
  if state is none and word != "running" {
    fail row.mistake("the state \"{word}\" isn't running, fault, starved or blocked")
  }

  Change { time, state, reason: if state == :fault { row.cell("reason") } else { "" } }
}

// Returns each machine's changes in the file's order, or from the bottom up if it's newest first.
fn read_changes(text: Str, layout: Layout) -> List<List<Change>> {
  claim if succeeds { result.size == layout.machines.size }

  var positions = Map<Text, Size>()
  for position, machine in layout.machines { positions[machine.name] = position }

  var by_machine = List.filled(layout.machines.size, List<Change>()), previous: Time? = none
  var has_risen = false, has_fallen = false
  sheet.each_row(text, columns, row => {
    change = read_change(row)
    if previous is some(time) {
      if not time.is_comparable_with(change.time) {
        fail row.mistake("either every time has a UTC offset, or none does")
      }

      if change.time.moment > time.moment { has_risen = true }
      if change.time.moment < time.moment { has_fallen = true }
    }

    name = row.cell("machine")
    position = positions.get(name) else fail row.mistake("the line has no machine \"{name}\"")
    previous = change.time
    by_machine[position].push(change)
  })

  is_newest_first = has_fallen and not has_risen
  if is_newest_first {
    for edit changes in by_machine { changes.reverse() }
  }

  by_machine
}

// Of two changes with the same time, the one that's later in the list comes after the other.
spec fn comes_before(changes: [Change], one: Int, other: Int) -> Bool {
  0 <= one < changes.size
    and 0 <= other < changes.size
    and (changes[one].time.moment < changes[other].time.moment
      or (changes[one].time.moment == changes[other].time.moment and one < other))
}

// No other change comes after this one until this second is over.
spec fn is_latest(changes: [Change], at: Int, second: Int) -> Bool {
  0 <= at < changes.size
    and changes[at].time.second() <= second
    and every other, change in changes {
      if other != at and change.time.second() <= second { comes_before(changes, other, at) }
    }
}

// One stop covers each second in which the log has the machine stopped, and has the state that was
// logged. None covers any other second.
spec fn are_as_logged(stops: [Stop], changes: [Change], log_end: Int) -> Bool {
  every state: State, second: Second {
    stops.count(stop => stop.covers(state, second)) == Int(
      second < log_end
        and any at, change in changes { change.state == state and is_latest(changes, at, second) }
    )
  }
}

// `order` has the position of each change, from the first to the last.
spec fn is_order_of(order: [Int], changes: [Change]) -> Bool {
  (every at in order { 0 <= at < changes.size })
    and (every at in 0..changes.size { order.has(at) })
    and every later in 0..order.size {
      every earlier in 0..later { comes_before(changes, order[earlier], order[later]) }
    }
}

fn order_of(changes: [Change]) -> List<Int> {
  claim is_order_of(result, changes)

  List.filled_by(changes.size, at => at).sorted_by(at => changes[at].time.moment)
}

// Adds a stop, or lengthens the last one if this only repeats its state.
fn add_stop(edit stops: List<Stop>, stop: Stop) {
  claim every state: State, second: Second {
    stops.count(each => each.covers(state, second))
      == (old stops).count(each => each.covers(state, second)) + Int(stop.covers(state, second))
  }

  if edit stops.last() is some(last) {
    if last.end == stop.start and last.state == stop.state and last.reason == stop.reason {
      last.end = stop.end
      return
    }
  }

  stops.push(stop)
}

// The first reason that these changes give before the machine leaves its fault, if there is one.
fn first_reason(changes: [Change], order: [Int]) -> Str {
  for at in order {
    if changes[at].state != :fault { break }
    if not changes[at].reason.is_empty() { return changes[at].reason }
  }

  ""
}

// Each change holds until the next one, and the last until the log ends.
fn stops_of(changes: [Change], log_end: Second) -> List<Stop> {
  proved require every change in changes { change.time.second() <= log_end }
  claim stops_in_order(result)
  claim are_as_logged(result, changes, log_end)

  order = order_of(changes)
  var stops = List<Stop>(), reason = ""
  for place, at in order {
    invariant stops_in_order(stops)
    invariant every stop in stops { stop.end <= second_at(changes, order, place, log_end) }

    // The stops are complete up to this change.
    invariant are_as_logged(stops, changes, second_at(changes, order, place, log_end))

    // A fault's reason may be entered late, and needn't be repeated.
    change = changes[at]
    if change.state != :fault or not change.reason.is_empty() {
      reason = change.reason
    } else if place == 0 or changes[order[place - 1]].state != :fault {
      reason = first_reason(changes, order[place..])
    }

    start = change.time.second()
    end = if place + 1 < order.size { changes[order[place + 1]].time.second() } else { log_end }
    spec before = stops
    if change.state is some(state) and start < end {
      add_stop(edit stops, Stop { state, start, end, reason })
    }

    proof change_holds_until_next(changes, order, place, log_end, before, stops)
  }

  stops
}

// Of several with the same time, this is the last in the list.
fn last_of(changes: [Change]) -> read Change? {
  claim (result is none) == changes.is_empty()
  claim if result is some(last) {
    changes.has(last) and every change in changes { change.time.moment <= last.time.moment }
  }

  var last = 0
  for at, change in changes {
    if change.time.moment >= changes[last].time.moment { last = at }
  }

  changes.get(last)
}

fn check_end(end: Time, last_change: Time) {
  if not end.is_comparable_with(last_change) {
    fail Mistake { message: "--end has to have a UTC offset if, and only if, the log's times do" }
  }

  if end.second() < last_change.second() {
    fail Mistake { message: "--end is before the last state change" }
  }
}

// The log lasts until `given_end` or its last change, and has the stops that the changes describe.
spec fn ChangeLog.is_made_from(self, by_machine: [List<Change>], given_end: Time?) -> Bool {
  @machines.size == by_machine.size
    and (every machine, changes in by_machine {
      are_as_logged(@machines[machine].stops, changes, @end.second())
        and every change in changes { @start.second() <= change.time.second() <= @end.second() }
    })
    and if given_end is some(end) {
      @end == end
    } else {
      any changes in by_machine {
        any change in changes { change.time == @end }
      }
    }
}

// Reads a CSV file with a row for each change, in any order. The log lasts until `given_end`, or
// else until its last change.
pub fn parse(text: Str, layout: Layout, given_end: Time? = none) -> ChangeLog {
  claim if succeeds { result.is_of(layout) }
  claim if succeeds and read_changes(text, layout) returns by_machine {
    result.is_made_from(by_machine, given_end)
  }

  by_machine = read_changes(text, layout)
  firsts = by_machine.filter_map(changes => changes.min_by(change => change.time.moment)?.time)
  lasts = by_machine.filter_map(changes => last_of(changes)?.time)
  (some(start), some(last)) = (firsts.min_by(at => at.moment), lasts.max_by(at => at.moment))
    else fail Mistake { message: "the log has no state changes" }

  end = given_end else last
  check_end(end, last)
  machines = by_machine.map(changes => MachineLog {
    stops: stops_of(changes, end.second()),
    has_rows: not changes.is_empty(),
    is_still_stopped: last_of(changes) is some(change) and change.state is not none,
  })

  ChangeLog { start, end, machines }
}
