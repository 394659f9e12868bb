// The rule for what's left of a wait once every turn is over. It goes to the longest stop that can
// be felt, and within that stop to the cause with the most seconds. Blaming the newest stop would
// charge the end of a long jam to a stumble at the restart.

import ./spans { Origin, Span }
import ./stops { Second }

// How long a span counts as. The fields are compared in this order.
type Length {
  whole_stop: Int,     // the seconds of the stop that the span is in
  stop_start: Second,  // so that of two stops that are as long, the later wins
  same_origin: Int,    // how many of the stop's seconds have the span's origin
}

Length is Ordered

fn measure(spans: [Span]) -> List<Length> {
  var lengths = List<Length>()
  for stop in spans.chunks_by(span => span.stop_start) {
    var by_origin = Map<Origin, Int>()
    for span in stop { by_origin.get_or_insert(span.origin, 0) += span.seconds() }

    whole_stop = stop.sum(span => span.seconds())
    for span in stop {
      same_origin = by_origin.get(span.origin) else panic("every span was counted")
      lengths.push(Length { whole_stop, stop_start: span.stop_start, same_origin })
    }
  }

  lengths
}

// The neighbor's spans that may yet get what's left of a wait.
//
// With a long delay, most of a log can be felt at once, so a plain search for the longest at each
// wait would take quadratic time. But an earlier span is always the first to fade, so it can never
// win once a later one is at least as long. Dropping those leaves the longest first.
pub type Candidates {
  lengths: List<Length>,                 // one for each of the neighbor's spans
  longest_first: Deque<Size> = Deque(),  // positions among those spans, from earliest to latest
}

pub fn Candidates.new(neighbor: [Span]) -> Candidates { Candidates { lengths: measure(neighbor) } }

pub spec fn Candidates.are_before(self, end: Int) -> Bool {
  every at in @longest_first { at < end }
}

// Adds the neighbor's next span. It wins a tie with any earlier one.
pub fn Candidates.add(edit self, next: Size) {
  claim every at in @longest_first { at == next or (old @longest_first).has(at) }

  while @longest_first.last() is some(at) and @lengths[at] <= @lengths[next] {
    @longest_first.pop_back()
  }

  @longest_first.push_back(next)
}

// The stops before the one that this span is in get no more.
pub fn Candidates.shut_out_stops_before(edit self, span: Span) {
  @longest_first.retain(at => @lengths[at].stop_start == span.stop_start)
}

// Returns the position of the span that gets what's left. The last one that was added has to be
// one that can still be felt.
pub fn Candidates.find_longest_felt(edit self, neighbor: [Span], delay: Size, now: Second) -> Size {
  claim (old @longest_first).has(result) and now < neighbor[result].end + delay
  claim every at in @longest_first { (old @longest_first).has(at) }

  loop {
    at = @longest_first.first() else panic("the last span that was added is never dropped")
    if now < neighbor[at].felt_until(delay) { return at }
    @longest_first.pop_front()
  }
}
