// Gathers the spans that share an origin into episodes, and ranks the faults among them.

part rules, lemmas/episodes

import ./changes { ChangeLog }
import ./conveyor
import ./layout { Layout }
import ./spans { Origin, Span, is_quiet, passes_on, span_seconds, span_seconds_in }
import ./stops { Second, State, Stop, stopped_seconds, stopped_seconds_in, stops_in_order }
import ./tracing { History, has_possible_origin, is_in_order }

pub data Effect { machine: Size, span: Span }

// One original fault or unexplained wait, and every stop that leads back to it, itself included.
pub data Episode { origin: Origin, cause: Stop, effects: List<Effect> }

pub fn Episode.is_fault(self) -> Bool { @cause.state == :fault }

// How long the episode kept this machine still.
pub fn Episode.seconds_at(self, machine: Int) -> Int {
  claim result == seconds_at(@effects, machine)

  @effects.sum(effect => if effect.machine == machine { effect.span.seconds() } else { 0 })
}

spec fn Effect.covers(self, machine: Int, state: State, second: Int) -> Bool {
  @machine == machine and @span.covers(state, second)
}

spec fn times_listed(effects: [Effect], machine: Int, state: State, second: Int) -> Int {
  effects.count(effect => effect.covers(machine, state, second))
}

spec fn times_blamed(episodes: [Episode], machine: Int, state: State, second: Int) -> Int {
  episodes.sum(episode => times_listed(episode.effects, machine, state, second))
}

pub spec fn seconds_at(effects: [Effect], machine: Int) -> Int {
  effects.sum(effect => if effect.machine == machine {
    effect.span.end - effect.span.start
  } else {
    0
  })
}

pub spec fn seconds_in(effects: [Effect], machine: Int, state: State) -> Int {
  effects.sum(effect => effect.seconds_in(machine, state))
}

spec fn Effect.seconds_in(self, machine: Int, state: State) -> Int {
  if @machine == machine and @span.state == state { @span.end - @span.start } else { 0 }
}

// There's one effect for each span of each machine.
spec fn list_every_span(effects: [Effect], traced: [List<Span>]) -> Bool {
  (every effect in effects {
    effect.machine < traced.size and traced[effect.machine].has(effect.span)
  })
    and every machine, spans in traced {
      (every span in spans { effects.has(Effect { machine, span }) })
        and seconds_at(effects, machine) == span_seconds(spans)
        and seconds_in(effects, machine, :fault) == span_seconds_in(spans, :fault)
        and every state: State, second: Second {
          times_listed(effects, machine, state, second)
            == spans.count(span => span.covers(state, second))
        }
    }
}

// Lists every span by its start. Among those that start together, causes come before effects.
fn effects_in_order(traced: [List<Span>]) -> List<Effect> {
  claim list_every_span(result, traced) and start_in_order(result)

  var effects = List<Effect>()
  for machine, spans in traced {
    invariant every effect in effects {
      effect.machine < machine and traced[effect.machine].has(effect.span)
    }

    invariant every done in 0..machine {
      every span in traced[done] { effects.has(Effect { machine: done, span }) }
    }

    invariant every done in 0..traced.size {
      seconds_at(effects, done) == if done < machine { span_seconds(traced[done]) } else { 0 }
    }

    invariant every done in 0..traced.size {
      seconds_in(effects, done, :fault)
        == if done < machine { span_seconds_in(traced[done], :fault) } else { 0 }
    }

    invariant every done in 0..traced.size {
      every state: State, second: Second {
        times_listed(effects, done, state, second)
          == if done < machine { traced[done].count(span => span.covers(state, second)) } else { 0 }
      }
    }

    effects.append(spans.map(span => Effect { machine, span }))
  }

  effects.sort_by(
    effect => (effect.span.start, (effect.machine - effect.span.origin.machine).abs())
  )
  effects
}

// There's one episode for each origin, with just the effects that have it. So nothing is lost or
// counted twice.
spec fn are_grouped(episodes: [Episode], line: [History], effects: [Effect]) -> Bool {
  (every episode in episodes {
    episode.effects.size > 0
      and start_in_order(episode.effects)
      and episode.is_made_from(line, effects)
  })
    and (every later, episode in episodes {
      every earlier in 0..later { episodes[earlier].origin != episode.origin }
    })
    and (every effect in effects {
      any episode in episodes { episode.origin == effect.span.origin }
    })
    and hold_the_same_seconds(episodes, effects)
}

spec fn hold_the_same_seconds(episodes: [Episode], effects: [Effect]) -> Bool {
  every machine: Size {
    episodes.sum(episode => seconds_at(episode.effects, machine)) == seconds_at(effects, machine)
      and episodes.sum(episode => seconds_in(episode.effects, machine, :fault))
        == seconds_in(effects, machine, :fault)
      and every state: State, second: Second {
        times_blamed(episodes, machine, state, second)
          == times_listed(effects, machine, state, second)
      }
  }
}

spec fn Episode.is_made_from(self, line: [History], effects: [Effect]) -> Bool {
  @origin.machine < line.size
    and @origin.stop < line[@origin.machine].stops.size
    and @cause == line[@origin.machine].stops[@origin.stop]
    and (every effect in @effects { effects.has(effect) and effect.span.origin == @origin })
    and every effect in effects {
      if effect.span.origin == @origin { @effects.has(effect) }
    }
}

fn group_by_origin(line: [History], effects: [Effect]) -> List<Episode> {
  proved require start_in_order(effects)
  claim are_grouped(result, line, effects) and begin_in_order(result)

  groups = effects.group_by(effect => effect.span.origin)
  var found = List<Episode>()
  for origin, group in groups {
    found.push(Episode { origin, cause: line[origin.machine].stops[origin.stop], effects: group })
  }

  proof grouping_loses_nothing(line, effects, groups, found)

  // The groups come in this order already, but `group_by` doesn't claim that, and `rank` needs it.
  found.sort_by(episode => episode.effects[0].span.start)
  found
}

fn gather(line: [History]) -> List<Episode> {
  proved require is_in_order(line)
  claim follow_the_rules(result, line)

  traced = tracing.trace_line(line)
  effects = effects_in_order(traced)
  found = group_by_origin(line, effects)
  proof episodes_follow_the_rules(line, traced, effects, found)
  found
}

pub fn find(layout: Layout, log: ChangeLog) -> List<Episode> {
  proved require log.is_of(layout)
  claim follow_the_rules(result, line_as_given(layout, log))

  line = List.filled_by(layout.machines.size, at => History {
    stops: log.machines[at].stops,
    upstream_delay: layout.machines[at].upstream_delay,
    downstream_delay: layout.machines[at].downstream_delay,
  })

  // Nothing is changed on its way from the files to the tracing.
  prove line == line_as_given(layout, log)
  gather(line)
}

// The seconds that a machine stood still in the faults' episodes.
pub spec fn explained_at(episodes: [Episode], machine: Int) -> Int {
  episodes.sum(episode => if episode.cause.state == :fault {
    seconds_at(episode.effects, machine)
  } else {
    0
  })
}

// Returns the positions of the episodes that are faults, costliest first, and earliest in a tie.
// What one costs is the time that it kept `machine` still.
pub fn rank(episodes: [Episode], machine: Int) -> List<Int> {
  proved require are_in_order(episodes)
  claim every at in result { 0 <= at < episodes.size }
  claim every at, episode in episodes { result.has(at) == (episode.cause.state == :fault) }
  claim result.sum(at => seconds_at(episodes[at].effects, machine))
    == explained_at(episodes, machine)
  claim every place, later in result {
    every earlier in result[..place] {
      seconds_at(episodes[earlier].effects, machine) > seconds_at(episodes[later].effects, machine)
        or (seconds_at(episodes[earlier].effects, machine)
            == seconds_at(episodes[later].effects, machine)
          and episodes[earlier].cause.start <= episodes[later].cause.start
          and earlier < later)
    }
  }

  costs = episodes.map(episode => episode.seconds_at(machine))
  var faults = List.filled_by(episodes.size, at => at).filter(at => episodes[at].is_fault())
  faults.sort_by(at => -costs[at])
  faults
}
