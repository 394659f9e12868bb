// Links a machine's waits to the stops of its neighbor, across the conveyor between them.

import ./stops { Second, State, Stop }

// The stop that a chain of waits leads back to, by its machine's position in the line and its own
// among that machine's stops. It's an original fault, or else a wait that nothing explains.
pub data Origin { machine: Size, stop: Size }

// A stop, or a part of one, whose seconds all have the same origin.
pub data Span { state: State, start: Second, end: Second, origin: Origin } where start < end

pub fn Span.seconds(self) -> Size { @end - @start }

// A stop can still be felt across a conveyor for `delay` seconds after it has ended.
fn Span.felt_until(self, delay: Size) -> Int { @end + delay }

// Finds the neighbor's span that's responsible for the second `now`, and the time at which to ask
// again. The first `used` spans have been blamed already, or are too old to blame.
//
// Stops cross a conveyor in order, so the oldest unused one comes first, and is blamed for as long
// as it lasted. Blaming the newest would charge the end of a long jam to a stumble at the restart.
fn find_cause(neighbor: [Span], delay: Size, now: Second, edit used: Size) -> (Origin?, Int) {
  while used < neighbor.size and neighbor[used].felt_until(delay) <= now { used += 1 }

  var owed = 0
  if used < neighbor.size and neighbor[used].start <= now {
    owed = neighbor[used].seconds()
    used += 1
  }

  next_start = if used < neighbor.size { neighbor[used].start } else { Int.max_value() }
  if used == 0 or neighbor[used - 1].felt_until(delay) <= now { return (none, next_start) }

  cause = neighbor[used - 1]
  (cause.origin, min(cause.felt_until(delay), max(now + owed, next_start)))
}

// Adds a span, or lengthens the last one if this only continues it.
fn add_span(edit spans: List<Span>, span: Span) {
  if spans.last() is some(last)
      and last.end == span.start
      and last.state == span.state
      and last.origin == span.origin {
    spans[spans.size - 1] = Span { ..span, start: last.start }
  } else {
    spans.push(span)
  }
}

// Splits a wait among its causes. The seconds that have none get `own`, the wait itself.
fn split_wait(
  wait: Stop,
  own: Origin,
  neighbor: [Span],
  delay: Size,
  edit used: Size,
) -> List<Span> {
  var spans = List<Span>(), now = wait.start
  while now < wait.end {
    (cause, until) = find_cause(neighbor, delay, now, edit used)
    end = min(until, wait.end)
    add_span(edit spans, Span { state: wait.state, start: now, end, origin: cause else own })
    now = end
  }

  spans
}

// Returns the spans of a machine's faults and of its waits of one kind, in order. `neighbor` is the
// same for the machine that those waits are for, and is empty at that end of the line.
//
// The other kind of wait is left out, so that the result can be passed on along the line. A machine
// that's blocked isn't why the next one is empty, and one that's empty doesn't block the one
// before.
pub fn link(
  machine: Size,
  stops: [Stop],
  wait: State,
  neighbor: [Span],
  delay: Size,
) -> List<Span> {
  var spans = List<Span>(), used: Size = 0
  for index, stop in stops {
    own = Origin { machine, stop: index }
    if stop.state == :fault {
      spans.push(Span { state: :fault, start: stop.start, end: stop.end, origin: own })
    } else if stop.state == wait {
      spans.append(split_wait(stop, own, neighbor, delay, edit used))
    }
  }

  spans
}
