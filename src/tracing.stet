// Follows shortages down the line and backups up it, until every stopped second has an origin.

part lemmas/tracing

import ./conveyor { has_the_faults, is_linked, link }
import ./spans { Span, passes_on, span_seconds_in, spans_in_order }
import ./stops { Second, State, Stop, stopped_seconds_in, stops_in_order }

// A machine's stops, in order, and how many seconds it can go on feeling a stop of each neighbor.
pub data History { stops: List<Stop>, upstream_delay: Size, downstream_delay: Size }

pub spec fn is_in_order(line: [History]) -> Bool {
  every history in line { stops_in_order(history.stops) }
}

// The span's origin is a stop that was logged, had already started, and lies in the right
// direction. If that stop isn't a fault, it's a wait of the same kind, and the span is unexplained.
pub spec fn has_possible_origin(line: [History], machine: Int, span: Span) -> Bool {
  origin = span.origin
  if origin.machine >= line.size or origin.stop >= line[origin.machine].stops.size { return false }
  cause = line[origin.machine].stops[origin.stop]
  if cause.start > span.start or origin.is_fault != (cause.state == :fault) { return false }
  if origin.machine == machine {
    return cause.state == span.state and cause.start == span.stop_start and span.end <= cause.end
  }

  match span.state {
    :fault => false
    :starved => origin.machine < machine and cause.state != :blocked
    :blocked => origin.machine > machine and cause.state != :starved
  }
}

// The spans hold each second that the stops have in this state, once, and no other.
pub spec fn accounts_for(spans: [Span], stops: [Stop], state: State) -> Bool {
  span_seconds_in(spans, state) == stopped_seconds_in(stops, state) and every second: Second {
    spans.count(span => span.covers(state, second))
      == stops.count(stop => stop.covers(state, second))
  }
}

// Each second of the machine's waits of this kind has the origin of a stop of the neighbor's that
// could be felt then. It's only its own origin if there was no such stop.
pub spec fn are_linked(
  line: [History],
  machine: Int,
  wait: State,
  spans: [Span],
  neighbor: [Span],
) -> Bool {
  if not (0 <= machine < line.size) { return false }
  history = line[machine]
  delay = if wait == :starved { history.upstream_delay } else { history.downstream_delay }
  every span in spans {
    if span.state == wait { is_linked(span, machine, history.stops, neighbor, delay) }
  }
}

// What one pass along the line promises of a machine's faults and its waits of one kind.
spec fn is_followed(line: [History], machine: Int, spans: [Span], wait: State) -> Bool {
  0 <= machine < line.size
    and spans_in_order(spans)
    and has_the_faults(spans, machine, line[machine].stops)
    and accounts_for(spans, line[machine].stops, :fault)
    and accounts_for(spans, line[machine].stops, wait)
    and every span in spans {
      (span.state == :fault or span.state == wait) and has_possible_origin(line, machine, span)
    }
}

// Returns each machine's faults and starved spans.
fn follow_shortages(line: [History]) -> List<List<Span>> {
  proved require is_in_order(line)
  claim result.size == line.size
  claim every machine, spans in result { is_followed(line, machine, spans, :starved) }
  claim every at in 1..line.size { are_linked(line, at, :starved, result[at], result[at - 1]) }

  var traced = List.filled(line.size, List<Span>())
  for machine, history in line {
    // The machines upstream are finished, so this one's neighbor is.
    invariant every done in 0..machine { is_followed(line, done, traced[done], :starved) }
    invariant every done in 1..machine {
      are_linked(line, done, :starved, traced[done], traced[done - 1])
    }

    upstream: [Span] = if machine > 0 { traced[machine - 1] } else { [] }
    spans = link(machine, history.stops, :starved, upstream, history.upstream_delay)
    proof origins_pass_on(line, machine, spans, :starved, upstream, history.upstream_delay)
    traced[machine] = spans
  }

  traced
}

// Returns each machine's faults and blocked spans.
fn follow_backups(line: [History]) -> List<List<Span>> {
  proved require is_in_order(line)
  claim result.size == line.size
  claim every machine, spans in result { is_followed(line, machine, spans, :blocked) }
  claim every at in 0..line.size - 1 { are_linked(line, at, :blocked, result[at], result[at + 1]) }

  var traced = List.filled(line.size, List<Span>())
  for machine, history in reverse line {
    invariant every done in machine..line.size { is_followed(line, done, traced[done], :blocked) }
    invariant every done in machine..line.size - 1 {
      are_linked(line, done, :blocked, traced[done], traced[done + 1])
    }

    downstream: [Span] = if machine + 1 < line.size { traced[machine + 1] } else { [] }
    spans = link(machine, history.stops, :blocked, downstream, history.downstream_delay)
    proof origins_pass_on(line, machine, spans, :blocked, downstream, history.downstream_delay)
    traced[machine] = spans
  }

  traced
}

// What a machine can pass on to a neighbor that waits in this way.
pub spec fn felt_by(spans: [Span], wait: State) -> [Span] {
  spans.filter(span => span.state == :fault or span.state == wait)
}

// Both lists have the faults, which must only be counted once.
fn combine(shortages: [Span], backups: [Span]) -> List<Span> {
  shortages + backups.filter(span => span.state == :blocked)
}

// Each machine's spans hold its stopped seconds once, have possible origins, and are linked to its
// neighbors on both sides.
pub spec fn is_traced(line: [History], traced: [List<Span>]) -> Bool {
  traced.size == line.size
    and (every machine, spans in traced {
      (every state: State { accounts_for(spans, line[machine].stops, state) })
        and (every span in spans { has_possible_origin(line, machine, span) })
        and has_the_faults(spans, machine, line[machine].stops)
    })
    and (every at in 1..line.size {
      are_linked(line, at, :starved, traced[at], felt_by(traced[at - 1], :starved))
    })
    and every at in 0..line.size - 1 {
      are_linked(line, at, :blocked, traced[at], felt_by(traced[at + 1], :blocked))
    }
}

// Returns the spans of each machine. They aren't in order of time.
pub fn trace_line(line: [History]) -> List<List<Span>> {
  proved require is_in_order(line)
  claim is_traced(line, result)

  shortages = follow_shortages(line)
  backups = follow_backups(line)
  traced = List.filled_by(line.size, machine => combine(shortages[machine], backups[machine]))
  proof both_passes_trace_the_line(line, shortages, backups, traced)
  traced
}
