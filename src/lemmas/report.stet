// Lemmas for the claims in report.stet.

part of report

spec fn printed_seconds(episodes: [Episode], is_routine: [Bool], machine: Int) -> Int {
  range_list(0, min(episodes.size, is_routine.size))
    .filter(at => not is_routine[at])
    .sum(at => seconds_at(episodes[at].effects, machine))
}

proof fn waits_add_up(effects: [Effect], machine: Int) {
  require every effect in effects { effect.span.state != :fault }
  claim seconds_at(effects, machine)
    == episodes.seconds_in(effects, machine, :starved)
      + episodes.seconds_in(effects, machine, :blocked)
}

// The routine table has no column for faults, and needs none.
proof fn nothing_is_left_out(found: [Episode], is_routine: [Bool], machine: Int) {
  require is_routine.size == found.size
  require every at, episode in found {
    if is_routine[at] {
      every effect in episode.effects { effect.span.state != :fault }
    }
  }

  claim printed_seconds(found, is_routine, machine)
      + routine_seconds(found, is_routine, machine, :starved)
      + routine_seconds(found, is_routine, machine, :blocked)
    == found.sum(episode => seconds_at(episode.effects, machine))

  prove every at, episode in found {
    if is_routine[at] {
      seconds_at(episode.effects, machine)
        == episodes.seconds_in(episode.effects, machine, :starved)
          + episodes.seconds_in(episode.effects, machine, :blocked)
    }
  } by {
    waits_add_up(episode.effects, machine)
  }
}

proof fn no_loss_is_left_out(found: [Episode], is_routine: [Bool], counted: Int) {
  require is_routine.size == found.size
  require every at, episode in found {
    if is_routine[at] { seconds_at(episode.effects, counted) == 0 }
  }

  claim printed_seconds(found, is_routine, counted)
    == found.sum(episode => seconds_at(episode.effects, counted))
}
