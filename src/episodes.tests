import ./stops { Second, State }

fn episodes_of(machines: [List<(State, Second, Second)>]) -> List<Episode> {
  line = machines.map(stops => History {
    stops: stops.map(((state, start, end)) => Stop { state, start, end }),
    upstream_delay: 5,
    downstream_delay: 5,
  })

  gather(line)
}

test "an episode lists its cause first, even if a machine before it stopped in the same second" {
  [episode] = episodes_of([[(:blocked, 10, 20)], [(:fault, 10, 20)], [(:starved, 14, 21)]])
    else panic("there's one episode")
  expect episode.origin == Origin { machine: 1, stop: 0, is_fault: true }
  expect episode.effects.map(effect => effect.machine) == [1, 0, 2]
  expect episode.seconds_at(2) == 7
}

test "faults are ranked by what one machine lost, and not by how long they lasted" {
  episodes = episodes_of([
    [(:fault, 0, 100), (:fault, 200, 230), (:fault, 600, 700)],
    [(:starved, 90, 100), (:starved, 200, 230), (:blocked, 300, 400), (:fault, 500, 510)],
  ])

  expect episodes.map(episode => (episode.cause.start, episode.seconds_at(1)))
    == [(0, 10), (200, 30), (300, 100), (500, 10), (600, 0)]

  // The wait at 300 is unexplained, so it isn't ranked.
  expect rank(episodes, 1) == [1, 0, 3, 4]
  expect rank(episodes, 0) == [0, 4, 1, 3]
}

test "a line that never stops has no episodes" {
  expect episodes_of([[], []]).is_empty()
  expect rank([], 0).is_empty()
}
