// What the machines did, once each stopped second has been blamed on something.

import ./stops { Second, State, Stop }

// The stop that a chain of waits leads back to, by its machine's position in the line and its own
// among that machine's stops. It's an original fault, or else a wait that nothing explains.
pub data Origin { machine: Size, stop: Size, is_fault: Bool }

// An unbroken stretch of one stop, whose seconds all have the same origin. A fault is one span, and
// a wait has one for each cause in turn. The spans of one stop have the same `stop_start`.
pub data Span { state: State, start: Second, end: Second, origin: Origin, stop_start: Second }
  where start < end

pub fn Span.seconds(self) -> Size { @end - @start }

// A stop can still be felt across a conveyor for `delay` seconds after it has ended.
pub fn Span.felt_until(self, delay: Size) -> Int { @end + delay }

pub spec fn Span.covers(self, state: State, second: Int) -> Bool {
  @state == state and @start <= second < @end
}

pub spec fn Span.is_felt(self, delay: Int, second: Int) -> Bool { @start <= second < @end + delay }

// The span's origin is the stop that it's in.
pub spec fn Span.is_own(self, machine: Int, stops: [Stop]) -> Bool {
  @origin.machine == machine
    and @origin.stop < stops.size
    and @origin.is_fault == (@state == :fault)
    and stops[@origin.stop].state == @state
    and stops[@origin.stop].start == @stop_start
    and @stop_start <= @start
    and @end <= stops[@origin.stop].end
}

pub spec fn Span.is_whole_stop(self, machine: Int, stops: [Stop]) -> Bool {
  @is_own(machine, stops)
    and @start == stops[@origin.stop].start
    and @end == stops[@origin.stop].end
}

pub spec fn span_seconds(spans: [Span]) -> Int { spans.sum(span => span.end - span.start) }

pub spec fn span_seconds_in(spans: [Span], state: State) -> Int {
  spans.sum(span => if span.state == state { span.end - span.start } else { 0 })
}

pub spec fn spans_in_order(spans: [Span]) -> Bool {
  every later in 0..spans.size {
    every earlier in 0..later { spans[earlier].end <= spans[later].start }
  }
}

// At this second, the neighbor was stopped by `origin`, or had been within the delay.
pub spec fn passes_on(neighbor: [Span], delay: Int, second: Int, origin: Origin) -> Bool {
  any span in neighbor { span.is_felt(delay, second) and span.origin == origin }
}

// At this second, the neighbor has no stop that could be felt.
pub spec fn is_quiet(neighbor: [Span], delay: Int, second: Int) -> Bool {
  every span in neighbor { not span.is_felt(delay, second) }
}
