// Gathers the spans that share an origin into episodes, and ranks the faults among them.

import ./changes { ChangeLog }
import ./conveyor { Origin, Span }
import ./layout { Layout }
import ./stops { Stop, stops_in_order }
import ./tracing { History, is_in_order }

pub data Effect { machine: Size, span: Span }

// One original fault or unexplained wait, and every stop that leads back to it, itself included.
pub data Episode {
  origin: Origin,
  cause: Stop,
  effects: List<Effect>,
  seconds_lost: Int,  // how long these kept the last machine still
}

pub fn Episode.is_fault(self) -> Bool { @cause.state == :fault }

fn Effect.seconds_lost(self, last_machine: Int) -> Int {
  if @machine == last_machine { @span.seconds() } else { 0 }
}

// Lists every span by its start. Among those that start together, causes come before effects.
fn effects_in_order(traced: [List<Span>]) -> List<Effect> {
  var effects = List<Effect>()
  for machine, spans in traced { effects.append(spans.map(span => Effect { machine, span })) }
  effects.sort_by(
    effect => (effect.span.start, (effect.machine - effect.span.origin.machine).abs())
  )
  effects
}

// Returns the episodes in the order that they began.
fn gather(line: [History]) -> List<Episode> {
  proved require is_in_order(line)

  groups = effects_in_order(tracing.trace_line(line)).group_by(effect => effect.span.origin)
  groups.entry_list().map(group => Episode {
    origin: group.key,
    cause: line[group.key.machine].stops[group.key.stop],
    effects: group.value,
    seconds_lost: group.value.sum(effect => effect.seconds_lost(line.size - 1)),
  })
}

pub fn find(layout: Layout, log: ChangeLog) -> List<Episode> {
  proved require every machine in log.machines { stops_in_order(machine.stops) }

  gather(List.filled_by(layout.machines.size, at => History {
    stops: log.machines[at].stops,
    upstream_delay: layout.machines[at].upstream_delay,
    downstream_delay: layout.machines[at].downstream_delay,
  }))
}

// Returns the positions of the episodes that are faults, costliest first, and earliest in a tie.
pub fn rank(episodes: [Episode]) -> List<Int> {
  var faults = List.filled_by(episodes.size, at => at).filter(at => episodes[at].is_fault())
  faults.sort_by(at => -episodes[at].seconds_lost)
  faults
}
