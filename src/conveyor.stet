// Links a machine's waits to the stops of its neighbor, across the conveyor between them.

import ./absorbed { are_times_outdone, loses_turn, times_outdone, was_absorbed }
import ./leftover { Candidates }
import ./spans { Origin, Span, is_quiet, passes_on, span_seconds, spans_in_order }
import ./stops { Second, State, Stop, stop_seconds, stops_in_order }

// This second is in a wait that has already had a second with no cause.
pub spec fn has_had_no_cause(wait: Stop, neighbor: [Span], delay: Int, second: Int) -> Bool {
  second < wait.end and any earlier in wait.start..second { is_quiet(neighbor, delay, earlier) }
}

// The span is blamed on the neighbor wherever it can be, and only otherwise on `own`.
spec fn is_blamed_fairly(
  span: Span,
  wait: Stop,
  own: Origin,
  neighbor: [Span],
  delay: Int,
) -> Bool {
  every second in span.start..span.end {
    allowed = if has_had_no_cause(wait, neighbor, delay, second) { 0 } else { delay }
    passes_on(neighbor, allowed, second, span.origin)
      or (span.origin == own and is_quiet(neighbor, allowed, second))
  }
}

// The delay that applies to this second of a machine's waits.
pub spec fn allowed_delay(stops: [Stop], neighbor: [Span], delay: Int, second: Int) -> Int {
  if any wait in stops { has_had_no_cause(wait, neighbor, delay, second) } { 0 } else { delay }
}

// A fault is its own origin. A wait is blamed on the neighbor if it can be, or else on itself.
pub spec fn is_linked(
  span: Span,
  machine: Int,
  stops: [Stop],
  neighbor: [Span],
  delay: Int,
) -> Bool {
  if span.state == :fault { return span.is_own(machine, stops) }
  every second in span.start..span.end {
    allowed = allowed_delay(stops, neighbor, delay, second)
    passes_on(neighbor, allowed, second, span.origin)
      or (span.is_own(machine, stops) and is_quiet(neighbor, allowed, second))
  }
}

// The spans' faults are just the machine's faults, each of them whole.
pub spec fn has_the_faults(spans: [Span], machine: Int, stops: [Stop]) -> Bool {
  every span: Span {
    if span.state == :fault { spans.has(span) == span.is_whole_stop(machine, stops) }
  }
}

// The neighbor's span at this position has been blamed for `owed` seconds less than it lasted.
type Turn { at: Size, owed: Int }

// Stops cross a conveyor in order, so the neighbor's spans take turns at being blamed, each for as
// long as it lasted, and the longest stop gets what's left.
type Turns {
  candidates: Candidates,         // the used spans that may get what's left
  outdone: List<Second?>,         // when each of the neighbor's spans is outdone
  used: Size = 0,                 // this many spans have begun their turn, lost it or got too old
  unfinished: List<Turn> = [],    // the last is the current turn, after those that it interrupted
  has_run: Bool = false,          // whether the waiting machine has run since its last wait ended
  last_wait_end: Second? = none,  // when that was
}

spec fn Turns.have_started(self, neighbor: [Span], second: Int) -> Bool {
  @used <= neighbor.size
    and @candidates.are_before(@used)
    and (every at in 0..@used { neighbor[at].start <= second })
    and every turn in @unfinished { turn.at < @used }
}

fn Turn.is_over(self, neighbor: [Span], delay: Size, now: Second) -> Bool {
  @owed <= 0 or neighbor[@at].felt_until(delay) <= now
}

// Moves on from the next span, which may yet get what's left of a wait.
fn Turns.use_next(edit self) {
  claim @used == old @used + 1

  @candidates.add(@used)
  @used += 1
}

fn Turns.begin_turn(edit self, next: Span) {
  // If the machine got over every earlier stop before this one began, they get no more.
  is_new = @last_wait_end is some(end) and end <= next.stop_start
  if is_new and @has_run and @unfinished.is_empty() { @candidates.shut_out_stops_before(next) }

  @unfinished.push(Turn { at: @used, owed: next.seconds() })
  @use_next()
}

// Finds the neighbor's span that's responsible for the second `now` of a wait, and the time at
// which to ask again.
fn Turns.find_cause(
  edit self,
  neighbor: [Span],
  delay: Size,
  now: Second,
  wait: Stop,
) -> (Origin?, Int) {
  proved require spans_in_order(neighbor),
    @have_started(neighbor, now),
    wait.start <= now < wait.end
  proved require are_times_outdone(@outdone, neighbor)
  claim @have_started(neighbor, now)
  claim now < result.1 <= wait.end
  claim every second in now..result.1 {
    if result.0 is some(origin) {
      passes_on(neighbor, delay, second, origin)
    } else {
      is_quiet(neighbor, delay, second)
    }
  }

  // Rule 12. A span that can be felt is passed over just when it has to lose its turn.
  claim every at in old @used..@used {
    @unfinished.any(turn => turn.at == at)
      == (neighbor[at].is_felt(delay, now) and not loses_turn(neighbor, at, wait, now))
  }

  claim if @unfinished.last() is some(turn) { result.0 == neighbor[turn.at].origin }

  while @used < neighbor.size and neighbor[@used].felt_until(delay) <= now { @use_next() }
  while @unfinished.last() is some(turn) and turn.is_over(neighbor, delay, now) {
    _ = @unfinished.pop()
  }

  // A machine that has run may have got over the current stop, so the next one goes first.
  if @unfinished.is_empty() or @has_run {
    while neighbor.get(@used) is some(next) and was_absorbed(next, @outdone[@used], wait, now) {
      @use_next()
    }

    if neighbor.get(@used) is some(next) and next.start <= now { @begin_turn(next) }
  }

  @has_run = false
  if edit @unfinished.last() is some(turn) {
    cause = neighbor[turn.at]
    end = min(min(now + turn.owed, cause.felt_until(delay)), wait.end)
    turn.owed -= end - now
    return (cause.origin, end)
  }

  // Every turn is over.
  next_start = if @used < neighbor.size { min(neighbor[@used].start, wait.end) } else { wait.end }
  if @used == 0 or neighbor[@used - 1].felt_until(delay) <= now { return (none, next_start) }
  longest = neighbor[@candidates.find_longest_felt(neighbor, delay, now)]
  (longest.origin, min(longest.felt_until(delay), next_start))
}

// Adds a span, or lengthens the last one if this only continues it.
fn add_span(edit spans: List<Span>, span: Span) {
  if spans.last() is some(last)
      and last.end == span.start
      and last.state == span.state
      and last.origin == span.origin {
    spans[spans.size - 1] = Span { ..span, start: last.start }
  } else {
    spans.push(span)
  }
}

// Splits a wait among its causes. The seconds that have none get `own`, the wait itself.
//
// After such a second, something that isn't in the log may still be holding the machine up. So the
// rest of the wait is allowed no delay, and is only linked while the neighbor is itself stopped.
fn split_wait(
  wait: Stop,
  own: Origin,
  neighbor: [Span],
  delay: Size,
  edit turns: Turns,
) -> List<Span> {
  proved require spans_in_order(neighbor), turns.have_started(neighbor, wait.start)
  proved require are_times_outdone(turns.outdone, neighbor)
  claim turns.have_started(neighbor, wait.end)
  claim result.sum(span => span.end - span.start) == wait.end - wait.start
  claim spans_in_order(result)
  claim every span in result {
    span.state == wait.state
      and wait.start == span.stop_start <= span.start
      and span.end <= wait.end
      and is_blamed_fairly(span, wait, own, neighbor, delay)
  }

  claim every state: State, second: Second {
    result.count(span => span.covers(state, second)) == Int(wait.covers(state, second))
  }

  var spans = List<Span>(), now = wait.start, allowed = delay
  while now < wait.end {
    invariant if now < wait.end {
      allowed == if has_had_no_cause(wait, neighbor, delay, now) { 0 } else { delay }
    }

    invariant spans.sum(span => span.end - span.start) == now - wait.start

    // Each span so far is a part of the wait, and is blamed fairly.
    invariant every span in spans {
      span.state == wait.state
        and wait.start == span.stop_start <= span.start
        and span.end <= now
        and is_blamed_fairly(span, wait, own, neighbor, delay)
    }

    invariant every state: State, second: Second {
      spans.count(span => span.covers(state, second))
        == Int(wait.covers(state, second) and second < now)
    }

    (cause, end) = turns.find_cause(neighbor, allowed, now, wait)
    if cause is none { allowed = 0 }
    origin = cause else own
    add_span(edit spans, Span {
      state: wait.state,
      start: now,
      end,
      origin,
      stop_start: wait.start,
    })

    now = end
  }

  turns.last_wait_end = wait.end
  spans
}

// Returns the spans of a machine's faults and of its waits of one kind, in order. `neighbor` is the
// same for the machine that those waits are for, and is empty at that end of the line.
//
// The other kind of wait is left out, so that the result can be passed on along the line. A machine
// that's blocked isn't why the next one is empty, and one that's empty doesn't block the one
// before.
pub fn link(
  machine: Size,
  stops: [Stop],
  wait: State,
  neighbor: [Span],
  delay: Size,
) -> List<Span> {
  proved require stops_in_order(stops), spans_in_order(neighbor)
  claim spans_in_order(result)
  claim has_the_faults(result, machine, stops)
  claim every state: State {
    if state == :fault or state == wait {
      span_seconds(result, state) == stop_seconds(stops, state)
    }
  }

  claim every span in result {
    (span.state == :fault or span.state == wait)
      and is_linked(span, machine, stops, neighbor, delay)
  }

  claim every state: State, second: Second {
    if state == :fault or state == wait {
      result.count(span => span.covers(state, second))
        == stops.count(stop => stop.covers(state, second))
    }
  }

  var spans = List<Span>()
  var turns = Turns { candidates: Candidates.new(neighbor), outdone: times_outdone(neighbor) }
  for index, stop in stops {
    invariant every state: State {
      if state == :fault or state == wait {
        span_seconds(spans, state) == stop_seconds(stops[..index], state)
      }
    }

    // The faults so far are there, each of them whole.
    invariant every span: Span {
      if span.state == :fault {
        spans.has(span) == (span.is_whole_stop(machine, stops) and span.origin.stop < index)
      }
    }

    invariant every later in index..stops.size { turns.have_started(neighbor, stops[later].start) }
    invariant every later in index..stops.size {
      every span in spans { span.end <= stops[later].start }
    }

    // Each span so far is linked, and later stops don't change that.
    invariant every span in spans {
      (span.state == :fault or span.state == wait)
        and is_linked(span, machine, stops, neighbor, delay)
    }

    invariant every state: State, second: Second {
      if state == :fault or state == wait {
        spans.count(span => span.covers(state, second))
          == stops[..index].count(done => done.covers(state, second))
      }
    }

    if index > 0 and stops[index - 1].end < stop.start { turns.has_run = true }

    own = Origin { machine, stop: index, is_fault: stop.state == :fault }
    if stop.state == :fault {
      spans.push(Span {
        state: :fault,
        start: stop.start,
        end: stop.end,
        origin: own,
        stop_start: stop.start,
      })
    } else if stop.state == wait {
      spans.append(split_wait(stop, own, neighbor, delay, edit turns))
    }
  }

  spans
}
