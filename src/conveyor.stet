// Links a machine's waits to the stops of its neighbor, across the conveyor between them.
// This has the rules for which seconds are linked, and turns.stet chooses among several stops.

import ./spans { Origin, Span, is_quiet, passes_on, span_seconds, span_seconds_in, spans_in_order }
import ./stops { Second, State, Stop, stopped_seconds_in, stops_in_order }
import ./turns { Turns }

// This second is in a wait that has already had a second with no cause.
pub spec fn has_had_no_cause(wait: Stop, neighbor: [Span], delay: Int, second: Int) -> Bool {
  second < wait.end and any earlier in wait.start..second { is_quiet(neighbor, delay, earlier) }
}

// The span is blamed on the neighbor wherever it can be, and only otherwise on `own`.
spec fn is_blamed_fairly(
  span: Span,
  wait: Stop,
  own: Origin,
  neighbor: [Span],
  delay: Int,
) -> Bool {
  every second in span.start..span.end {
    allowed = if has_had_no_cause(wait, neighbor, delay, second) { 0 } else { delay }
    passes_on(neighbor, allowed, second, span.origin)
      or (span.origin == own and is_quiet(neighbor, allowed, second))
  }
}

// The delay that applies to this second of a machine's waits.
pub spec fn allowed_delay(stops: [Stop], neighbor: [Span], delay: Int, second: Int) -> Int {
  if any wait in stops { has_had_no_cause(wait, neighbor, delay, second) } { 0 } else { delay }
}

// A fault is its own origin. A wait is blamed on the neighbor if it can be, or else on itself.
pub spec fn is_linked(
  span: Span,
  machine: Int,
  stops: [Stop],
  neighbor: [Span],
  delay: Int,
) -> Bool {
  if span.state == :fault { return span.is_own(machine, stops) }
  every second in span.start..span.end {
    allowed = allowed_delay(stops, neighbor, delay, second)
    passes_on(neighbor, allowed, second, span.origin)
      or (span.is_own(machine, stops) and is_quiet(neighbor, allowed, second))
  }
}

// The spans' faults are just the machine's faults, each of them whole.
pub spec fn has_the_faults(spans: [Span], machine: Int, stops: [Stop]) -> Bool {
  every span: Span {
    if span.state == :fault { spans.has(span) == span.is_whole_stop(machine, stops) }
  }
}

// Adds a span, or lengthens the last one if this only continues it.
fn add_span(edit spans: List<Span>, span: Span) {
  if spans.last() is some(last)
      and last.end == span.start
      and last.state == span.state
      and last.origin == span.origin {
    spans[spans.size - 1] = Span { ..span, start: last.start }
  } else {
    spans.push(span)
  }
}

// Splits a wait among its causes. The seconds that have none get `own`, the wait itself.
//
// After such a second, something that isn't in the log may still be holding the machine up. So the
// rest of the wait is allowed no delay, and is only linked while the neighbor is itself stopped.
fn split_wait(wait: Stop, own: Origin, delay: Size, edit turns: Turns) -> List<Span> {
  proved require turns.have_started(wait.start)
  spec neighbor = (old turns).neighbor
  claim turns.have_started(wait.end)
  claim span_seconds(result) == wait.end - wait.start
  claim spans_in_order(result)
  claim every span in result {
    span.state == wait.state
      and wait.start == span.stop_start <= span.start
      and span.end <= wait.end
      and is_blamed_fairly(span, wait, own, neighbor, delay)
  }

  claim every state: State, second: Second {
    result.count(span => span.covers(state, second)) == Int(wait.covers(state, second))
  }

  var spans = List<Span>(), now = wait.start, allowed = delay
  while now < wait.end {
    invariant if now < wait.end {
      allowed == if has_had_no_cause(wait, neighbor, delay, now) { 0 } else { delay }
    }

    invariant span_seconds(spans) == now - wait.start

    // Each span so far is in the wait, and is blamed fairly.
    invariant every span in spans {
      span.state == wait.state
        and wait.start == span.stop_start <= span.start
        and span.end <= now
        and is_blamed_fairly(span, wait, own, neighbor, delay)
    }

    invariant every state: State, second: Second {
      spans.count(span => span.covers(state, second))
        == Int(wait.covers(state, second) and second < now)
    }

    cause = turns.find_cause(wait, allowed, now)
    if cause.origin is none { allowed = 0 }
    add_span(edit spans, Span {
      state: wait.state,
      start: now,
      end: cause.until,
      origin: cause.origin else own,
      stop_start: wait.start,
    })

    now = cause.until
  }

  spans
}

// Returns the spans of a machine's faults and of its waits of one kind, in order. `neighbor` is the
// same for the machine that those waits are for, and is empty at that end of the line.
//
// The other kind of wait is left out, so that the result can be passed on along the line. A machine
// that's blocked isn't why the next one is empty, and one that's empty doesn't block the one
// before.
pub fn link(
  machine: Size,
  stops: [Stop],
  wait: State,
  neighbor: [Span],
  delay: Size,
) -> List<Span> {
  proved require stops_in_order(stops), spans_in_order(neighbor)
  claim spans_in_order(result)
  claim has_the_faults(result, machine, stops)
  claim every state: State {
    if state == :fault or state == wait {
      span_seconds_in(result, state) == stopped_seconds_in(stops, state)
    }
  }

  claim every span in result {
    (span.state == :fault or span.state == wait)
      and is_linked(span, machine, stops, neighbor, delay)
  }

  claim every state: State, second: Second {
    if state == :fault or state == wait {
      result.count(span => span.covers(state, second))
        == stops.count(stop => stop.covers(state, second))
    }
  }

  var spans = List<Span>(), turns = Turns.new(neighbor)
  for index, stop in stops {
    invariant every state: State {
      if state == :fault or state == wait {
        span_seconds_in(spans, state) == stopped_seconds_in(stops[..index], state)
      }
    }

    // The faults so far are there, each of them whole.
    invariant every span: Span {
      if span.state == :fault {
        spans.has(span) == (span.is_whole_stop(machine, stops) and span.origin.stop < index)
      }
    }

    invariant every later in index..stops.size { turns.have_started(stops[later].start) }
    invariant every later in index..stops.size {
      every span in spans { span.end <= stops[later].start }
    }

    // Each span so far is linked, and later stops don't change that.
    invariant every span in spans {
      (span.state == :fault or span.state == wait)
        and is_linked(span, machine, stops, neighbor, delay)
    }

    invariant every state: State, second: Second {
      if state == :fault or state == wait {
        spans.count(span => span.covers(state, second))
          == stops[..index].count(done => done.covers(state, second))
      }
    }

    if index > 0 and stops[index - 1].end < stop.start { turns.note_running() }

    own = Origin { machine, stop: index, is_fault: stop.state == :fault }
    if stop.state == :fault {
      spans.push(Span {
        state: :fault,
        start: stop.start,
        end: stop.end,
        origin: own,
        stop_start: stop.start,
      })
    } else if stop.state == wait {
      spans.append(split_wait(stop, own, delay, edit turns))
    }
  }

  spans
}
