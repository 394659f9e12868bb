// Picks out the routine waits: those of a machine that's only keeping pace with a slower one, and
// a sensor's flickers.

import ./episodes { Episode, seconds_at }
import ./layout { Layout, Machine, Rate }
import ./options { Options }

// Rule 10, whatever the grounds. It isn't a fault, and the machine where losses are counted didn't
// stop.
pub spec fn is_harmless(episode: Episode, counted: Int) -> Bool {
  episode.cause.state != :fault and seconds_at(episode.effects, counted) == 0
}

// The episode's first machine waited for a side of the line that has a slower machine, for no
// longer than the delay on that side.
spec fn keeps_pace(episode: Episode, machines: [Machine]) -> Bool {
  at = episode.origin.machine
  if at >= machines.size { return false }
  first = machines[at]
  waited = seconds_at(episode.effects, at)
  match episode.cause.state {
    :fault => false
    :starved => waited <= first.upstream_delay
      and any other in 0..at { machines[other].rate < first.rate }
    :blocked => waited <= first.downstream_delay
      and any other in at + 1..machines.size { machines[other].rate < first.rate }
  }
}

spec fn is_flicker(episode: Episode, flicker: Size?) -> Bool {
  flicker is some(longest) and seconds_at(episode.effects, episode.origin.machine) <= longest
}

// Keeping pace is only a ground with --at.
pub spec fn is_routine(episode: Episode, machines: [Machine], options: Options) -> Bool {
  is_harmless(episode, options.count_at else (machines.size - 1))
    and ((options.count_at is not none and keeps_pace(episode, machines))
      or is_flicker(episode, options.flicker))
}

// Returns whether each rate comes after a lower one.
fn follow_lower(rates: [Rate]) -> List<Bool> {
  claim result.size == rates.size
  claim every at, rate in rates {
    result[at] == any other in 0..at { rates[other] < rate }
  }

  var follows = List<Bool>(), lowest = 0
  for at, rate in rates {
    follows.push(rates[lowest] < rate)
    if rate < rates[lowest] { lowest = at }
  }

  follows
}

// Returns whether each episode is routine.
pub fn mark(episodes: [Episode], layout: Layout, options: Options) -> List<Bool> {
  claim result.size == episodes.size
  claim every at, episode in episodes {
    result[at] == is_routine(episode, layout.machines, options)
  }

  counted = options.counted(layout)
  rates = layout.machines.map(machine => machine.rate)
  has_slower_upstream = follow_lower(rates)
  has_slower_downstream = follow_lower(rates.reversed()).reversed()
  episodes.map(episode => {
    if episode.is_fault() or episode.seconds_at(counted) != 0 { return false }
    first = episode.origin.machine
    waited = episode.seconds_at(first)
    if options.flicker is some(longest) and waited <= longest { return true }
    options.count_at is not none and match episode.cause.state {
      :fault => false
      :starved => has_slower_upstream[first] and waited <= layout.machines[first].upstream_delay
      :blocked => has_slower_downstream[first] and waited <= layout.machines[first].downstream_delay
    }
  })
}
