// What the machines did, before anything is blamed on anything.

// Seconds since the start of 1970. The range holds every date up to the year 9999.
pub type Second = Int where -(1 << 40) <= it <= 1 << 40

// Why a machine is standing still. A starved machine has run empty, and a blocked one has nowhere
// to unload. Those two are waits, which another machine may be responsible for.
pub type State = fault | starved | blocked

// A machine stood still from `start` up to, but not including, `end`.
pub data Stop { state: State, start: Second, end: Second, reason: Text = "" } where start < end

pub spec fn Stop.covers(self, state: State, second: Int) -> Bool {
  @state == state and @start <= second < @end
}

// The stops are in order of time, and don't overlap.
pub spec fn stops_in_order(stops: [Stop]) -> Bool {
  every later in 0..stops.size {
    every earlier in 0..later { stops[earlier].end <= stops[later].start }
  }
}

// How long the machine stood still, in any state.
pub spec fn stopped_seconds(stops: [Stop]) -> Int { stops.sum(stop => stop.end - stop.start) }

pub spec fn stopped_seconds_in(stops: [Stop], state: State) -> Int {
  stops.sum(stop => if stop.state == state { stop.end - stop.start } else { 0 })
}
