// Picks out the routine waits: those of a machine that's only keeping pace with a slower one.

import ./episodes { Episode, seconds_at }
import ./layout { Layout, Machine, Rate }

// The episode's first machine waited for a side of the line that has a slower machine, for no
// longer than the delay on that side, and the machine where losses are counted didn't stop.
pub spec fn is_routine(episode: Episode, machines: [Machine], counted: Int) -> Bool {
  at = episode.origin.machine
  if at >= machines.size { return false }
  first = machines[at]
  waited = seconds_at(episode.effects, at)
  seconds_at(episode.effects, counted) == 0 and match episode.cause.state {
    :fault => false
    :starved => waited <= first.upstream_delay
      and any other in 0..at { machines[other].rate < first.rate }
    :blocked => waited <= first.downstream_delay
      and any other in at + 1..machines.size { machines[other].rate < first.rate }
  }
}

// Returns whether each rate comes after a lower one.
fn follow_lower(rates: [Rate]) -> List<Bool> {
  claim result.size == rates.size
  claim every at, rate in rates {
    result[at] == any other in 0..at { rates[other] < rate }
  }

  var follows = List<Bool>(), lowest = 0
  for at, rate in rates {
    follows.push(rates[lowest] < rate)
    if rate < rates[lowest] { lowest = at }
  }

  follows
}

// Returns whether each episode is routine.
pub fn mark(episodes: [Episode], layout: Layout, counted: Size) -> List<Bool> {
  claim result.size == episodes.size
  claim every at, episode in episodes {
    result[at] == is_routine(episode, layout.machines, counted)
  }

  rates = layout.machines.map(machine => machine.rate)
  has_slower_upstream = follow_lower(rates)
  has_slower_downstream = follow_lower(rates.reversed()).reversed()
  episodes.map(episode => {
    first = episode.origin.machine
    waited = episode.seconds_at(first)
    episode.seconds_at(counted) == 0 and match episode.cause.state {
      :fault => false
      :starved => has_slower_upstream[first] and waited <= layout.machines[first].upstream_delay
      :blocked => has_slower_downstream[first] and waited <= layout.machines[first].downstream_delay
    }
  })
}
