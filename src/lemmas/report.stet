// Lemmas for the claims in report.stet.

part of report

spec fn printed_seconds(episodes: [Episode], is_set_aside: [Bool], machine: Int) -> Int {
  range_list(0, min(episodes.size, is_set_aside.size))
    .filter(at => not is_set_aside[at])
    .sum(at => seconds_at(episodes[at].effects, machine))
}

proof fn waits_add_up(effects: [Effect], machine: Int) {
  require every effect in effects { effect.span.state != :fault }
  claim seconds_at(effects, machine)
    == episodes.seconds_in(effects, machine, :starved)
      + episodes.seconds_in(effects, machine, :blocked)
}

// The routine table has no column for faults, and needs none.
proof fn nothing_is_left_out(found: [Episode], is_set_aside: [Bool], machine: Int) {
  require is_set_aside.size == found.size
  require every at, episode in found {
    if is_set_aside[at] {
      every effect in episode.effects { effect.span.state != :fault }
    }
  }

  claim printed_seconds(found, is_set_aside, machine)
      + routine_seconds(found, is_set_aside, machine, :starved)
      + routine_seconds(found, is_set_aside, machine, :blocked)
    == found.sum(episode => seconds_at(episode.effects, machine))

  prove every at, episode in found {
    if is_set_aside[at] {
      seconds_at(episode.effects, machine)
        == episodes.seconds_in(episode.effects, machine, :starved)
          + episodes.seconds_in(episode.effects, machine, :blocked)
    }
  } by {
    waits_add_up(episode.effects, machine)
  }
}

proof fn no_loss_is_left_out(found: [Episode], is_set_aside: [Bool], counted: Int) {
  require is_set_aside.size == found.size
  require every at, episode in found {
    if is_set_aside[at] { seconds_at(episode.effects, counted) == 0 }
  }

  claim printed_seconds(found, is_set_aside, counted)
    == found.sum(episode => seconds_at(episode.effects, counted))
}
