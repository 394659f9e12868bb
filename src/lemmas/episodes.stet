// Lemmas for the claims in episodes.stet.

part of episodes

proof fn grouping_loses_nothing(
  line: [History],
  effects: [Effect],
  groups: Map<Origin, List<Effect>>,
  found: [Episode],
) {
  require start_in_order(effects)
  require every effect in effects { groups.has(effect.span.origin) }
  require every origin, group in groups {
    group.size > 0 and identical(group, effects.filter(effect => effect.span.origin == origin))
  }

  require found.size == groups.size and every at, episode in found {
    episode.origin == groups.entry_list()[at].key
      and episode.effects == groups.entry_list()[at].value
      and episode.origin.machine < line.size
      and episode.origin.stop < line[episode.origin.machine].stops.size
      and episode.cause == line[episode.origin.machine].stops[episode.origin.stop]
  }

  claim are_grouped(found, line, effects)

  entries = groups.entry_list()
  prove every entry in entries { entry.value.size > 0 and start_in_order(entry.value) }
  prove every machine: Int {
    entries.sum(entry => seconds_at(entry.value, machine)) == seconds_at(effects, machine)
      and entries.sum(entry => seconds_in(entry.value, machine, :fault))
        == seconds_in(effects, machine, :fault)
  } by {
    sum_by_groups(
      effects,
      effect => effect.span.origin,
      groups,
      effect => effect.seconds_in(machine, :fault),
    )
    sum_by_groups(
      effects,
      effect => effect.span.origin,
      groups,
      effect => if effect.machine == machine { effect.span.end - effect.span.start } else { 0 },
    )
  }

  prove every machine: Size, state: State, second: Second {
    entries.sum(entry => times_listed(entry.value, machine, state, second))
      == times_listed(effects, machine, state, second)
  } by {
    sum_by_groups(
      effects,
      effect => effect.span.origin,
      groups,
      effect => Int(effect.covers(machine, state, second)),
    )
  }
}

proof fn states_add_up(spans: [Span], stops: [Stop]) {
  require every state: State {
    span_seconds_in(spans, state) == stopped_seconds_in(stops, state)
  }

  claim span_seconds(spans) == stopped_seconds(stops)

  prove span_seconds(spans)
    == span_seconds_in(spans, :fault)
      + span_seconds_in(spans, :starved)
      + span_seconds_in(spans, :blocked)
}

proof fn span_covers(spans: [Span], stops: [Stop], stop: Stop, second: Second) {
  require tracing.accounts_for(spans, stops, stop.state), stops.has(stop)
  require stop.start <= second < stop.end
  claim any span in spans { span.covers(stop.state, second) }
}

// If none of a machine's spans can be felt, then none of its stops can.
proof fn stop_is_felt_as_span(
  spans: [Span],
  stops: [Stop],
  stop: Stop,
  wait: State,
  delay: Int,
  second: Int,
) {
  require tracing.accounts_for(spans, stops, stop.state), stops.has(stop), delay >= 0
  require stop.state == :fault or stop.state == wait
  require is_quiet(tracing.felt_by(spans, wait), delay, second)
  claim not (stop.start <= second < stop.end + delay)

  if stop.start <= second { span_covers(spans, stops, stop, min(second, stop.end - 1)) }
}

proof fn stop_covers(spans: [Span], stops: [Stop], span: Span, second: Second) {
  require tracing.accounts_for(spans, stops, span.state), spans.has(span)
  require span.start <= second < span.end
  claim any stop in stops { stop.covers(span.state, second) }
}

// The neighbor's spans can be felt in just the seconds that its stops can.
proof fn quiet_means_no_cause(
  line: [History],
  spans: [Span],
  effect: Effect,
  delay: Size,
  second: Int,
) {
  require 0 <= effect.neighbor() < line.size
  require every state: State {
    tracing.accounts_for(spans, line[effect.neighbor()].stops, state)
  }

  claim is_quiet(tracing.felt_by(spans, effect.span.state), delay, second)
    == effect.has_no_cause(line, delay, second)

  stops = line[effect.neighbor()].stops
  wait = effect.span.state
  if is_quiet(tracing.felt_by(spans, wait), delay, second) {
    prove every stop in stops {
      if stop.state == :fault or stop.state == wait {
        not (stop.start <= second < stop.end + delay)
      }
    } by {
      stop_is_felt_as_span(spans, stops, stop, wait, delay, second)
    }
  } else if tracing.felt_by(spans, wait).first_where(it => it.is_felt(delay, second))
      is some(span) {
    stop_covers(spans, stops, span, min(second, span.end - 1))
  }
}

proof fn effect_is_linked(
  line: [History],
  traced: [List<Span>],
  effects: [Effect],
  effect: Effect,
) {
  require traced.size == line.size, effect.machine < line.size
  require traced[effect.machine].has(effect.span)
  require every machine, spans in traced {
    (every state: State { tracing.accounts_for(spans, line[machine].stops, state) })
      and every span in spans {
        has_possible_origin(line, machine, span) and effects.has(Effect { machine, span })
      }
  }

  require every at in 1..line.size {
    tracing.are_linked(line, at, :starved, traced[at], tracing.felt_by(traced[at - 1], :starved))
  }

  require every at in 0..line.size - 1 {
    tracing.are_linked(line, at, :blocked, traced[at], tracing.felt_by(traced[at + 1], :blocked))
  }

  claim effect.is_linked(effects, line)

  Effect { machine, span } = effect
  neighbor = effect.neighbor()
  if span.state != :fault and 0 <= neighbor < line.size {
    stops = line[machine].stops
    delay = effect.delay(line)
    felt = tracing.felt_by(traced[neighbor], span.state)
    prove conveyor.is_linked(span, machine, stops, felt, delay)

    prove every second in span.start..span.end {
      conveyor.allowed_delay(stops, felt, delay, second) == effect.allowed_delay(line, second)
    }

    if span.origin.machine == machine {
      prove every second in span.start..span.end {
        effect.has_no_cause(line, effect.allowed_delay(line, second), second)
      } by {
        quiet_means_no_cause(
          line,
          traced[neighbor],
          effect,
          effect.allowed_delay(line, second),
          second,
        )
      }
    } else {
      prove every second in span.start..span.end {
        effect.follows_one_of(effects, effect.allowed_delay(line, second), second)
      } by {
        prove passes_on(felt, effect.allowed_delay(line, second), second, span.origin)
      }
    }
  }
}

// An effect only follows one with the same origin, and that's in the same episode.
proof fn links_stay_in_episodes(line: [History], effects: [Effect], episodes: [Episode]) {
  require every effect in effects { effect.is_linked(effects, line) }
  require every episode in episodes { episode.is_made_from(line, effects) }
  claim are_linked_through_neighbors(episodes, line)
}

// An effect's last second follows an effect that's one machine nearer to the origin.
proof fn effect_is_over_in_time(line: [History], episode: Episode, effect: Effect) {
  require have_possible_causes([episode], line), episode.effects.has(effect)
  require every each in episode.effects { each.is_linked(episode.effects, line) }
  claim effect.span.end
    <= episode.cause.end + delays_between(line, episode.origin.machine, effect.machine)
  decreases (effect.machine - episode.origin.machine).abs()

  if effect.machine != episode.origin.machine {
    last = effect.span.end - 1
    if episode.effects.first_where(
      other => other.machine == effect.neighbor()
        and effect.could_feel(
          effect.delay(line),
          last,
          other.span.state,
          other.span.start,
          other.span.end,
        )
    ) is some(nearer) {
      effect_is_over_in_time(line, episode, nearer)
    }
  }
}

proof fn episodes_are_over_in_time(line: [History], episodes: [Episode]) {
  require have_possible_causes(episodes, line), are_linked_through_neighbors(episodes, line)
  claim are_over_in_time(episodes, line)

  prove every episode in episodes {
    every effect in episode.effects {
      effect.span.end
        <= episode.cause.end + delays_between(line, episode.origin.machine, effect.machine)
    }
  } by {
    effect_is_over_in_time(line, episode, effect)
  }
}

// By the time that the fault begins, the wait has no delay left. So each second of it that the
// fault gets follows a second of the fault itself.
proof fn late_fault_is_spared(
  line: [History],
  unexplained: Episode,
  waiting: Effect,
  late: Episode,
) {
  require is_in_order(line)
  require have_possible_causes([unexplained], line), have_possible_causes([late], line)
  require unexplained.effects.has(waiting), waiting.is_linked(unexplained.effects, line)
  require every effect in late.effects { effect.is_linked(late.effects, line) }
  require not unexplained.is_fault(), waiting.machine == unexplained.origin.machine
  require late.origin.machine == waiting.neighbor(), waiting.span.start <= late.cause.start
  claim late.only_takes_its_own_seconds(waiting.machine, unexplained.cause)

  wait = unexplained.cause
  first = waiting.span.start
  prove any earlier in wait.start..first + 1 {
    waiting.has_no_cause(line, waiting.delay(line), earlier)
  }

  // That second takes the delay from all of the wait that comes after it.
  prove every effect in late.effects {
    every second in first + 1..wait.end {
      if effect.covers(waiting.machine, wait.state, second) {
        effect.allowed_delay(line, second) == 0
      }
    }
  }
}

proof fn late_faults_are_spared(line: [History], episodes: [Episode]) {
  require is_in_order(line)
  require have_possible_causes(episodes, line), are_linked_through_neighbors(episodes, line)
  claim spare_late_faults(episodes)

  prove every unexplained in episodes {
    every waiting in unexplained.effects {
      every late in episodes {
        if not unexplained.is_fault()
            and waiting.machine == unexplained.origin.machine
            and late.origin.machine == waiting.neighbor()
            and waiting.span.start <= late.cause.start {
          late.only_takes_its_own_seconds(waiting.machine, unexplained.cause)
        }
      }
    }
  } by {
    late_fault_is_spared(line, unexplained, waiting, late)
  }
}

proof fn episode_begins_with_its_fault(line: [History], effects: [Effect], episode: Episode) {
  require episode.is_made_from(line, effects), start_in_order(episode.effects)
  require every effect in effects { has_possible_origin(line, effect.machine, effect.span) }
  require any effect in effects {
    effect.span.origin == episode.origin and effect.span.start == episode.cause.start
  }

  claim episode.start() == episode.cause.start
}

proof fn episodes_follow_the_rules(
  line: [History],
  traced: [List<Span>],
  effects: [Effect],
  found: [Episode],
) {
  require is_in_order(line), tracing.is_traced(line, traced), list_every_span(effects, traced)
  require are_grouped(found, line, effects), begin_in_order(found)
  claim follow_the_rules(found, line)

  prove every effect in effects { effect.is_linked(effects, line) } by {
    effect_is_linked(line, traced, effects, effect)
  }

  links_stay_in_episodes(line, effects, found)
  episodes_are_over_in_time(line, found)
  late_faults_are_spared(line, found)
  prove every machine, history in line {
    every index, stop in history.stops {
      if stop.state == :fault {
        any effect in effects {
          effect.span.origin == Origin { machine, stop: index, is_fault: true }
            and effect.span.start == stop.start
        }
      }
    }
  } by {
    prove traced[machine].has(Span {
      state: :fault,
      start: stop.start,
      end: stop.end,
      origin: Origin { machine, stop: index, is_fault: true },
      stop_start: stop.start,
    })
  }

  prove every episode in found {
    if episode.cause.state == :fault { episode.start() == episode.cause.start }
  } by {
    episode_begins_with_its_fault(line, effects, episode)
  }

  prove every machine, spans in traced {
    span_seconds(spans) == stopped_seconds(line[machine].stops)
  } by {
    states_add_up(spans, line[machine].stops)
  }
}

// Rule 1's sum, of one machine as the log has it.
pub proof fn hold_the_logged_time(
  episodes: [Episode],
  layout: Layout,
  log: ChangeLog,
  machine: Int,
) {
  require log.is_of(layout), follow_the_rules(episodes, line_as_given(layout, log))
  require 0 <= machine < log.machines.size
  claim episodes.sum(episode => seconds_at(episode.effects, machine))
    == stopped_seconds(log.machines[machine].stops)
}
