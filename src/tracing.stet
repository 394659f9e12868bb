// Follows shortages down the line and backups up it, until every stopped second has an origin.

import ./conveyor { Span, link }
import ./stops { Stop }

// A machine's stops, in order, and how many seconds it can go on feeling a stop of each neighbor.
pub data History { stops: List<Stop>, upstream_delay: Size, downstream_delay: Size }

// Returns each machine's faults and starved spans.
fn follow_shortages(line: [History]) -> List<List<Span>> {
  var traced = List.filled(line.size, List<Span>())
  for machine, history in line {
    upstream: [Span] = if machine > 0 { traced[machine - 1] } else { [] }
    traced[machine] = link(machine, history.stops, :starved, upstream, history.upstream_delay)
  }

  traced
}

// Returns each machine's faults and blocked spans.
fn follow_backups(line: [History]) -> List<List<Span>> {
  var traced = List.filled(line.size, List<Span>())
  for machine, history in reverse line {
    downstream: [Span] = if machine + 1 < line.size { traced[machine + 1] } else { [] }
    traced[machine] = link(machine, history.stops, :blocked, downstream, history.downstream_delay)
  }

  traced
}

// Returns the spans of each machine. They aren't in order of time.
pub fn trace_line(line: [History]) -> List<List<Span>> {
  shortages = follow_shortages(line)
  backups = follow_backups(line)

  // Both lists have the faults, which must only be counted once.
  List.filled_by(line.size, machine => {
    shortages[machine] + backups[machine].filter(span => span.state == :blocked)
  })
}
