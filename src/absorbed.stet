// The rule for losing a turn, which keeps the flickers that a conveyor absorbed from taking a later
// jam's loss.

import ./spans { Span, spans_in_order }
import ./stops { Second, Stop }

// By this second, a later and longer span that leads back to a fault has begun.
spec fn is_outdone(spans: [Span], at: Int, second: Int) -> Bool {
  0 <= at < spans.size and any later in at + 1..spans.size {
    spans[later].origin.is_fault
      and spans[later].seconds() > spans[at].seconds()
      and spans[later].start <= second
  }
}

pub spec fn are_times_outdone(times: [Second?], spans: [Span]) -> Bool {
  times.size == spans.size and every at in 0..spans.size {
    every second: Second {
      is_outdone(spans, at, second) == (times[at] is some(time) and time <= second)
    }
  }
}

// An outdone span with no cause is taken to have been absorbed, if it was over before the wait.
pub spec fn loses_turn(spans: [Span], at: Int, wait: Stop, second: Int) -> Bool {
  is_outdone(spans, at, second) and not spans[at].origin.is_fault and spans[at].end <= wait.start
}

// Whether the span loses its turn, if that would begin `now`. `outdone` is from `times_outdone`.
pub fn was_absorbed(span: Span, outdone: Second?, wait: Stop, now: Second) -> Bool {
  not span.origin.is_fault and span.end <= wait.start and outdone is some(time) and time <= now
}

// Returns when each span is first outdone, if it ever is.
//
// A plain search ahead from each span would take quadratic time on a log that's full of flickers.
// So this goes backward once, and keeps just the faults that could be the first to outdo an earlier
// span. Those are in order of length, so a binary search finds the one.
pub fn times_outdone(spans: [Span]) -> List<Second?> {
  proved require spans_in_order(spans)
  claim are_times_outdone(result, spans)

  var times = List<Second?>.filled(spans.size, none)
  var faults = List<Span>()  // each is earlier and shorter than the one before it
  for at, span in reverse spans {
    invariant every fault in faults {
      fault.origin.is_fault and any done in at..spans.size { spans[done] == fault }
    }

    invariant every place, fault in faults {
      every before in 0..place {
        fault.start <= faults[before].start and fault.seconds() < faults[before].seconds()
      }
    }

    // A fault is only dropped for one that's earlier and at least as long.
    invariant every done in at..spans.size {
      if spans[done].origin.is_fault {
        any fault in faults {
          fault.start <= spans[done].start and fault.seconds() >= spans[done].seconds()
        }
      }
    }

    longer = faults.partition_point(later => later.seconds() > span.seconds())
    if longer > 0 { times[at] = faults[longer - 1].start }
    if span.origin.is_fault {
      faults.truncate(longer)
      faults.push(span)
    }
  }

  times
}
