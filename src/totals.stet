// Adds up the episodes, for the report's tables.

import ./changes { ChangeLog }
import ./episodes {
  Effect, Episode, explained_at, follow_the_rules, hold_the_logged_time, line_as_given, seconds_at,
  seconds_in,
}
import ./layout { Layout }
import ./stops { State, Stop, stopped_seconds, stopped_seconds_in }

// A machine's stopped seconds, by what they're blamed on.
pub data Downtime { own_faults: Size = 0, other_faults: Size = 0, unexplained: Size = 0 }

pub fn Downtime.total(self) -> Size { @own_faults + @other_faults + @unexplained }

// The seconds that a machine stood still in the episodes that aren't a fault's.
pub spec fn unexplained_at(episodes: [Episode], machine: Int) -> Int {
  episodes.sum(episode => if episode.cause.state == :fault {
    0
  } else {
    seconds_at(episode.effects, machine)
  })
}

// Its own faults and its total are as the log has them.
pub spec fn Downtime.is_right(self, machine: Int, stops: [Stop], episodes: [Episode]) -> Bool {
  @own_faults == stopped_seconds_in(stops, :fault)
    and @unexplained == unexplained_at(episodes, machine)
    and @own_faults + @other_faults + @unexplained == stopped_seconds(stops)
}

pub fn downtimes(episodes: [Episode], layout: Layout, log: ChangeLog) -> List<Downtime> {
  proved require log.is_of(layout), follow_the_rules(episodes, line_as_given(layout, log))
  claim result.size == log.machines.size
  claim every machine, downtime in result {
    downtime.is_right(machine, log.machines[machine].stops, episodes)
  }

  var by_machine = List.filled(layout.machines.size, Downtime {})
  for at, episode in episodes {
    invariant every machine, downtime in by_machine {
      downtime.own_faults == episodes[..at].sum(done => seconds_in(done.effects, machine, :fault))
        and downtime.unexplained == unexplained_at(episodes[..at], machine)
        and downtime.own_faults + downtime.other_faults + downtime.unexplained
          == episodes[..at].sum(done => seconds_at(done.effects, machine))
    }

    add_episode(edit by_machine, episode)
  }

  by_machine
}

fn add_episode(edit by_machine: List<Downtime>, episode: Episode) {
  proved require every effect in episode.effects {
    (effect.span.state == :fault)
      == (episode.cause.state == :fault and effect.machine == episode.origin.machine)
  }

  claim by_machine.size == (old by_machine).size
  claim every machine, downtime in by_machine {
    downtime.has_gained((old by_machine)[machine], machine, episode, episode.effects)
  }

  for at, effect in episode.effects {
    invariant every machine, downtime in by_machine {
      downtime.has_gained((old by_machine)[machine], machine, episode, episode.effects[..at])
    }

    edit downtime = by_machine[effect.machine]
    if not episode.is_fault() {
      downtime.unexplained += effect.span.seconds()
    } else if effect.machine == episode.origin.machine {
      downtime.own_faults += effect.span.seconds()
    } else {
      downtime.other_faults += effect.span.seconds()
    }
  }
}

spec fn Downtime.has_gained(
  self,
  before: Downtime,
  machine: Int,
  episode: Episode,
  effects: [Effect],
) -> Bool {
  seconds = seconds_at(effects, machine)
  @own_faults == before.own_faults + seconds_in(effects, machine, :fault)
    and @unexplained
      == before.unexplained + (if episode.cause.state == :fault { 0 } else { seconds })
    and @own_faults + @other_faults + @unexplained
      == before.own_faults + before.other_faults + before.unexplained + seconds
}

// A machine's stopped seconds: all of them, and those that no fault explains.
pub data Losses { total: Int, unexplained: Int }

pub fn losses(episodes: [Episode], layout: Layout, log: ChangeLog, machine: Size) -> Losses {
  proved require log.is_of(layout), follow_the_rules(episodes, line_as_given(layout, log))
  proved require machine < log.machines.size
  claim result.total == stopped_seconds(log.machines[machine].stops)
  claim result.unexplained == unexplained_at(episodes, machine)
  claim result.total == result.unexplained + explained_at(episodes, machine)

  proof hold_the_logged_time(episodes, layout, log, machine)
  Losses {
    total: episodes.sum(episode => episode.seconds_at(machine)),
    unexplained: episodes.sum(episode => if episode.is_fault() {
      0
    } else {
      episode.seconds_at(machine)
    }),
  }
}

// A machine's seconds in routine episodes.
pub data Waits { starved: Size = 0, blocked: Size = 0 }

// The seconds that a machine spent in this state in the routine episodes.
pub spec fn routine_seconds(
  episodes: [Episode],
  is_set_aside: [Bool],
  machine: Int,
  state: State,
) -> Int {
  range_list(0, min(episodes.size, is_set_aside.size))
    .sum(at => if is_set_aside[at] { seconds_in(episodes[at].effects, machine, state) } else { 0 })
}

pub fn routine_waits(episodes: [Episode], is_set_aside: [Bool], machines: Size) -> List<Waits> {
  proved require is_set_aside.size == episodes.size
  claim result.size == machines
  claim every machine, waits in result {
    waits.starved == routine_seconds(episodes, is_set_aside, machine, :starved)
      and waits.blocked == routine_seconds(episodes, is_set_aside, machine, :blocked)
  }

  var by_machine = List.filled(machines, Waits {})
  for at, episode in episodes {
    invariant every machine, waits in by_machine {
      waits.starved == routine_seconds(episodes[..at], is_set_aside, machine, :starved)
        and waits.blocked == routine_seconds(episodes[..at], is_set_aside, machine, :blocked)
    }

    if is_set_aside[at] { add_waits(edit by_machine, episode.effects) }
  }

  by_machine
}

fn add_waits(edit by_machine: List<Waits>, effects: [Effect]) {
  claim by_machine.size == (old by_machine).size
  claim every machine, waits in by_machine {
    waits.has_gained((old by_machine)[machine], machine, effects)
  }

  for at, effect in effects {
    invariant every machine, waits in by_machine {
      waits.has_gained((old by_machine)[machine], machine, effects[..at])
    }

    edit waits = by_machine[effect.machine]
    if effect.span.state == :starved { waits.starved += effect.span.seconds() }
    if effect.span.state == :blocked { waits.blocked += effect.span.seconds() }
  }
}

spec fn Waits.has_gained(self, before: Waits, machine: Int, effects: [Effect]) -> Bool {
  @starved == before.starved + seconds_in(effects, machine, :starved)
    and @blocked == before.blocked + seconds_in(effects, machine, :blocked)
}
