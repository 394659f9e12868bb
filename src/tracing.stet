// Follows shortages down the line and backups up it, until every stopped second has an origin.

part lemmas/tracing

import ./conveyor { Span, has_the_faults, link, span_seconds, spans_in_order }
import ./stops { Second, State, Stop, stop_seconds, stops_in_order }

// A machine's stops, in order, and how many seconds it can go on feeling a stop of each neighbor.
pub data History { stops: List<Stop>, upstream_delay: Size, downstream_delay: Size }

pub spec fn is_in_order(line: [History]) -> Bool {
  every history in line { stops_in_order(history.stops) }
}

// The span's origin is a stop that was logged, had already started, and lies in the right
// direction. If that stop isn't a fault, it's a wait of the same kind, and the span is unexplained.
pub spec fn has_possible_origin(line: [History], machine: Int, span: Span) -> Bool {
  origin = span.origin
  if origin.machine >= line.size or origin.stop >= line[origin.machine].stops.size { return false }
  cause = line[origin.machine].stops[origin.stop]
  if cause.start > span.start { return false }
  if origin.machine == machine { return cause.state == span.state }
  match span.state {
    :fault => false
    :starved => origin.machine < machine and cause.state != :blocked
    :blocked => origin.machine > machine and cause.state != :starved
  }
}

// The spans hold each second that the stops have in this state, once, and no other.
pub spec fn accounts_for(spans: [Span], stops: [Stop], state: State) -> Bool {
  span_seconds(spans, state) == stop_seconds(stops, state) and every second: Second {
    spans.count(span => span.covers(state, second))
      == stops.count(stop => stop.covers(state, second))
  }
}

// What one pass along the line promises of a machine's faults and its waits of one kind.
spec fn is_followed(line: [History], machine: Int, spans: [Span], wait: State) -> Bool {
  0 <= machine < line.size
    and spans_in_order(spans)
    and has_the_faults(spans, machine, line[machine].stops)
    and accounts_for(spans, line[machine].stops, :fault)
    and accounts_for(spans, line[machine].stops, wait)
    and every span in spans {
      (span.state == :fault or span.state == wait) and has_possible_origin(line, machine, span)
    }
}

// Returns each machine's faults and starved spans.
fn follow_shortages(line: [History]) -> List<List<Span>> {
  proved require is_in_order(line)
  claim result.size == line.size
  claim every machine, spans in result { is_followed(line, machine, spans, :starved) }
  claim every machine in 1..line.size {
    every span in result[machine] {
      span.is_linked(
        machine,
        line[machine].stops,
        result[machine - 1],
        line[machine].upstream_delay,
      )
    }
  }

  var traced = List.filled(line.size, List<Span>())
  for machine, history in line {
    invariant every done in 1..machine {
      every span in traced[done] {
        span.is_linked(done, line[done].stops, traced[done - 1], line[done].upstream_delay)
      }
    }

    upstream: [Span] = if machine > 0 { traced[machine - 1] } else { [] }
    spans = link(machine, history.stops, :starved, upstream, history.upstream_delay)
    proof origins_pass_on(line, machine, spans, :starved, upstream, history.upstream_delay)
    traced[machine] = spans
  }

  traced
}

// Returns each machine's faults and blocked spans.
fn follow_backups(line: [History]) -> List<List<Span>> {
  proved require is_in_order(line)
  claim result.size == line.size
  claim every machine, spans in result { is_followed(line, machine, spans, :blocked) }
  claim every machine in 0..line.size - 1 {
    every span in result[machine] {
      span.is_linked(
        machine,
        line[machine].stops,
        result[machine + 1],
        line[machine].downstream_delay,
      )
    }
  }

  var traced = List.filled(line.size, List<Span>())
  for machine, history in reverse line {
    invariant every done in machine..line.size { is_followed(line, done, traced[done], :blocked) }
    invariant every done in machine..line.size - 1 {
      every span in traced[done] {
        span.is_linked(done, line[done].stops, traced[done + 1], line[done].downstream_delay)
      }
    }

    downstream: [Span] = if machine + 1 < line.size { traced[machine + 1] } else { [] }
    spans = link(machine, history.stops, :blocked, downstream, history.downstream_delay)
    proof origins_pass_on(line, machine, spans, :blocked, downstream, history.downstream_delay)
    traced[machine] = spans
  }

  traced
}

// What a machine can pass on to a neighbor that waits in this way.
pub spec fn felt_by(spans: [Span], wait: State) -> [Span] {
  spans.filter(span => span.state == :fault or span.state == wait)
}

// Both lists have the faults, which must only be counted once.
fn combine(shortages: [Span], backups: [Span]) -> List<Span> {
  shortages + backups.filter(span => span.state == :blocked)
}

// Returns the spans of each machine. They aren't in order of time.
pub fn trace_line(line: [History]) -> List<List<Span>> {
  proved require is_in_order(line)
  claim result.size == line.size
  claim every machine, spans in result {
    every state: State { accounts_for(spans, line[machine].stops, state) }
  }

  claim every machine, spans in result {
    every span in spans { has_possible_origin(line, machine, span) }
  }

  claim every machine, spans in result { has_the_faults(spans, machine, line[machine].stops) }

  // A wait is blamed on what stopped the neighbor, just when that neighbor has a stop to be felt.
  claim every machine in 1..line.size {
    every span in result[machine] {
      if span.state == :starved {
        span.is_linked(
          machine,
          line[machine].stops,
          felt_by(result[machine - 1], :starved),
          line[machine].upstream_delay,
        )
      }
    }
  }

  claim every machine in 0..line.size - 1 {
    every span in result[machine] {
      if span.state == :blocked {
        span.is_linked(
          machine,
          line[machine].stops,
          felt_by(result[machine + 1], :blocked),
          line[machine].downstream_delay,
        )
      }
    }
  }

  shortages = follow_shortages(line)
  backups = follow_backups(line)
  traced = List.filled_by(line.size, machine => combine(shortages[machine], backups[machine]))
  prove every machine, spans in traced {
    (every state: State { accounts_for(spans, line[machine].stops, state) })
      and has_the_faults(spans, machine, line[machine].stops)
      and have_same_spans(shortages[machine], felt_by(spans, :starved))
      and have_same_spans(backups[machine], felt_by(spans, :blocked))
      and (every span in spans { has_possible_origin(line, machine, span) })
      and every span in spans {
        if span.state == :blocked {
          backups[machine].has(span)
        } else {
          shortages[machine].has(span)
        }
      }
  } by {
    combining_loses_nothing(line, machine, shortages[machine], backups[machine], spans)
  }

  prove every machine in 1..line.size {
    every span in shortages[machine] {
      span.is_linked(
        machine,
        line[machine].stops,
        felt_by(traced[machine - 1], :starved),
        line[machine].upstream_delay,
      )
    }
  } by {
    links_carry_over(
      shortages[machine],
      machine,
      line[machine].stops,
      shortages[machine - 1],
      felt_by(traced[machine - 1], :starved),
      line[machine].upstream_delay,
    )
  }

  prove every machine in 0..line.size - 1 {
    every span in backups[machine] {
      span.is_linked(
        machine,
        line[machine].stops,
        felt_by(traced[machine + 1], :blocked),
        line[machine].downstream_delay,
      )
    }
  } by {
    links_carry_over(
      backups[machine],
      machine,
      line[machine].stops,
      backups[machine + 1],
      felt_by(traced[machine + 1], :blocked),
      line[machine].downstream_delay,
    )
  }

  traced
}
