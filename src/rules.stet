// The rules in NOTES.md, stated of the episodes that a report is written from.

part of episodes

// Each machine's stops as the log has them, with its delays as the line's file has them.
pub spec fn line_as_given(layout: Layout, log: ChangeLog) -> [History] {
  range_list(0, min(layout.machines.size, log.machines.size)).map(at => History {
    stops: log.machines[at].stops,
    upstream_delay: layout.machines[at].upstream_delay,
    downstream_delay: layout.machines[at].downstream_delay,
  })
}

pub spec fn follow_the_rules(episodes: [Episode], line: [History]) -> Bool {
  count_each_second_once(episodes, line)
    and hold_the_stopped_time(episodes, line)
    and have_possible_causes(episodes, line)
    and are_linked_through_neighbors(episodes, line)
    and are_over_in_time(episodes, line)
    and spare_late_faults(episodes)
    and are_in_order(episodes)
    and have_each_fault_once(episodes, line)
}

// Rule 1. Each stopped second is in one episode, and no other second is in any.
spec fn count_each_second_once(episodes: [Episode], line: [History]) -> Bool {
  every machine, history in line {
    every state: State, second: Second {
      times_blamed(episodes, machine, state, second)
        == history.stops.count(stop => stop.covers(state, second))
    }
  }
}

// Rules 1 and 6, as sums. A machine's effects last as long as its stops, and so do its faults.
spec fn hold_the_stopped_time(episodes: [Episode], line: [History]) -> Bool {
  every machine, history in line {
    episodes.sum(episode => seconds_at(episode.effects, machine)) == stopped_seconds(history.stops)
      and episodes.sum(episode => seconds_in(episode.effects, machine, :fault))
        == stopped_seconds_in(history.stops, :fault)
  }
}

// Rules 2 and 3. An episode's cause started no later than its effects, and lies in the right
// direction from each.
spec fn have_possible_causes(episodes: [Episode], line: [History]) -> Bool {
  every episode in episodes {
    episode.origin.machine < line.size
      and episode.origin.stop < line[episode.origin.machine].stops.size
      and episode.cause == line[episode.origin.machine].stops[episode.origin.stop]
      and every effect in episode.effects {
        effect.machine < line.size
          and effect.span.origin == episode.origin
          and has_possible_origin(line, effect.machine, effect.span)
      }
  }
}

// Rules 4 and 5.
spec fn are_linked_through_neighbors(episodes: [Episode], line: [History]) -> Bool {
  every episode in episodes {
    every effect in episode.effects { effect.is_linked(episode.effects, line) }
  }
}

// An effect on the origin's own machine is a span of the stop that's its origin.
spec fn Effect.is_linked(self, others: [Effect], line: [History]) -> Bool {
  if @machine >= line.size { return false }
  if @machine == @span.origin.machine {
    @span.is_own(@machine, line[@machine].stops)
      and (@span.state == :fault or every second in @span.start..@span.end {
        @has_no_cause(line, @allowed_delay(line, second), second)
      })
  } else {
    every second in @span.start..@span.end {
      @follows_one_of(others, @allowed_delay(line, second), second)
    }
  }
}

// The machine that a wait is for. It may be beyond the end of the line.
spec fn Effect.neighbor(self) -> Int {
  if @span.state == :starved { @machine - 1 } else { @machine + 1 }
}

// The delay of the conveyor between this machine and that one.
spec fn Effect.delay(self, line: [History]) -> Size {
  if @machine >= line.size { return 0 }
  history = line[@machine]
  if @span.state == :starved { history.upstream_delay } else { history.downstream_delay }
}

// Rule 5's exception. Once a wait has had a second with no cause, the rest of it has no delay.
spec fn Effect.allowed_delay(self, line: [History], second: Int) -> Size {
  if @machine >= line.size { return 0 }
  has_had_no_cause = any wait in line[@machine].stops {
    second < wait.end
      and any earlier in wait.start..second { @has_no_cause(line, @delay(line), earlier) }
  }

  if has_had_no_cause { 0 } else { @delay(line) }
}

// Whether this wait could, at this second, be feeling such a stop of its neighbor's.
spec fn Effect.could_feel(
  self,
  delay: Int,
  second: Int,
  state: State,
  start: Int,
  end: Int,
) -> Bool {
  (state == :fault or state == @span.state) and start <= second < end + delay
}

// Rule 4. The same origin had stopped the next machine along, at most `delay` earlier.
spec fn Effect.follows_one_of(self, others: [Effect], delay: Int, second: Int) -> Bool {
  any other in others {
    other.machine == @neighbor()
      and other.span.origin == @span.origin
      and @could_feel(delay, second, other.span.state, other.span.start, other.span.end)
  }
}

// Rule 5. The log has no stop of the neighbor's that could explain this second.
spec fn Effect.has_no_cause(self, line: [History], delay: Int, second: Int) -> Bool {
  if 0 <= @neighbor() < line.size {
    every stop in line[@neighbor()].stops {
      not @could_feel(delay, second, stop.state, stop.start, stop.end)
    }
  }
}

// The harm that rule 4 prevents. Once a fault has been mended, and the conveyors between it and a
// machine have had their time, nothing there is held against it.
spec fn are_over_in_time(episodes: [Episode], line: [History]) -> Bool {
  every episode in episodes {
    every effect in episode.effects {
      effect.span.end
        <= episode.cause.end + delays_between(line, episode.origin.machine, effect.machine)
    }
  }
}

spec fn delays_between(line: [History], from: Int, to: Int) -> Int {
  if not (0 <= from < line.size and 0 <= to < line.size) { return 0 }
  if from < to {
    line[from + 1..to + 1].sum(history => history.upstream_delay)
  } else {
    line[to..from].sum(history => history.downstream_delay)
  }
}

// Rule 7. If a machine is already waiting with no cause found when its neighbor's fault begins, the
// fault gets no second of that wait from after its own end. Rule 3 leaves it none from before.
spec fn spare_late_faults(episodes: [Episode]) -> Bool {
  every unexplained in episodes {
    every waiting in unexplained.effects {
      every late in episodes {
        if not unexplained.is_fault()
            and waiting.machine == unexplained.origin.machine
            and late.is_fault()
            and late.origin.machine == waiting.neighbor()
            and waiting.span.start <= late.cause.start {
          late.only_takes_its_own_seconds(waiting.machine, unexplained.cause)
        }
      }
    }
  }
}

spec fn Episode.only_takes_its_own_seconds(self, machine: Int, wait: Stop) -> Bool {
  every effect in @effects {
    every second in wait.start..wait.end {
      if effect.covers(machine, wait.state, second) { second < @cause.end }
    }
  }
}

// The episodes are in the order that they began, and so are the effects of each. A fault's episode
// begins when the fault does.
pub spec fn are_in_order(episodes: [Episode]) -> Bool {
  (every episode in episodes {
    episode.effects.size > 0
      and start_in_order(episode.effects)
      and if episode.cause.state == :fault { episode.start() == episode.cause.start }
  }) and begin_in_order(episodes)
}

spec fn begin_in_order(episodes: [Episode]) -> Bool {
  every later, episode in episodes {
    every earlier in 0..later { episodes[earlier].start() <= episode.start() }
  }
}

spec fn Episode.start(self) -> Int {
  if @effects.size > 0 { @effects[0].span.start } else { 0 }
}

spec fn start_in_order(effects: [Effect]) -> Bool {
  every later, effect in effects {
    every earlier in 0..later { effects[earlier].span.start <= effect.span.start }
  }
}

// Rule 6. Each fault has one episode.
spec fn have_each_fault_once(episodes: [Episode], line: [History]) -> Bool {
  (every later, episode in episodes {
    every earlier in 0..later { episodes[earlier].origin != episode.origin }
  })
    and every machine, history in line {
      every index, stop in history.stops {
        if stop.state == :fault {
          any episode in episodes {
            episode.origin.machine == machine and episode.origin.stop == index
          }
        }
      }
    }
}
