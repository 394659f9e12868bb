// Decides which of a neighbor's spans is blamed for each second of a machine's waits.
//
// Stops cross a conveyor in order, so the spans take turns at being blamed, each for as long as it
// lasted. absorbed.stet says which spans lose their turn, and leftover.stet says which one gets
// what's left once every turn is over.

import ./absorbed { are_times_outdone, loses_turn, times_outdone, was_absorbed }
import ./leftover { Candidates }
import ./spans { Origin, Span, is_quiet, passes_on, spans_in_order }
import ./stops { Second, Stop }

// A wait is blamed on `origin`, or has no cause if that's none. Ask again at `until`.
pub data Cause { origin: Origin?, until: Int }

// The neighbor's span at this position has been blamed for `owed` seconds less than it lasted.
type Turn { at: Size, owed: Int }

pub type Turns {
  pub readonly neighbor: [Span],
  outdone: List<Second?>,         // when each of those spans is outdone
  used: Size = 0,                 // this many have begun their turn, lost it or faded
  candidates: Candidates,         // the used spans that may get what's left
  unfinished: List<Turn> = [],    // the last is the current turn, after those that it interrupted
  last_wait_end: Second? = none,  // the end of the last wait that was asked about
  has_run: Bool = false,          // whether the waiting machine has run since then
}
  claim spans_in_order(@neighbor) and are_times_outdone(@outdone, @neighbor)

pub fn Turns.new(neighbor: [Span]) -> Turns {
  proved require spans_in_order(neighbor)

  Turns { neighbor, outdone: times_outdone(neighbor), candidates: Candidates.new(neighbor) }
}

// Every span that's been used had started by this second.
pub spec fn Turns.have_started(self, second: Int) -> Bool {
  @used <= @neighbor.size
    and @candidates.are_before(@used)
    and (every at in 0..@used { @neighbor[at].start <= second })
    and every turn in @unfinished { turn.at < @used }
}

// Call this when the waiting machine has run between two of its stops.
pub fn Turns.note_running(edit self) { @has_run = true }

// Finds what's responsible for the second `now` of a wait. Ask about the seconds in order.
pub fn Turns.find_cause(edit self, wait: Stop, delay: Size, now: Second) -> Cause {
  proved require @have_started(now), wait.start <= now < wait.end
  claim @have_started(now)
  claim now < result.until <= wait.end
  claim every second in now..result.until {
    if result.origin is some(origin) {
      passes_on(@neighbor, delay, second, origin)
    } else {
      is_quiet(@neighbor, delay, second)
    }
  }

  // Rule 12. A span that can be felt is passed over just when it has to lose its turn.
  claim every at in old @used..@used {
    @unfinished.any(turn => turn.at == at)
      == (@neighbor[at].is_felt(delay, now) and not loses_turn(@neighbor, at, wait, now))
  }

  claim if @unfinished.last() is some(turn) { result.origin == @neighbor[turn.at].origin }

  @pass_over_faded_spans(delay, now)
  @end_finished_turns(delay, now)
  if @is_next_turn_due() {
    @pass_over_absorbed_spans(wait, now)
    if @neighbor.get(@used) is some(next) and next.start <= now {
      if @has_got_over_stops_before(next) { @candidates.shut_out_stops_before(next) }
      @begin_turn(next)
    }
  }

  @last_wait_end = wait.end
  @has_run = false
  @blame_current_turn(wait, delay, now) else @blame_leftover(wait, delay, now)
}

// Moves on from the next span, which may yet get what's left of a wait.
fn Turns.use_next(edit self) {
  claim @used == old @used + 1

  @candidates.add(@used)
  @used += 1
}

// A span that can no longer be felt gets no turn.
fn Turns.pass_over_faded_spans(edit self, delay: Size, now: Second) {
  while @neighbor.get(@used) is some(next) and next.felt_until(delay) <= now { @use_next() }
}

// A turn is over once its span has been blamed for as long as it lasted, or can no longer be felt.
fn Turns.end_finished_turns(edit self, delay: Size, now: Second) {
  while @unfinished.last() is some(turn)
      and (turn.owed <= 0 or @neighbor[turn.at].felt_until(delay) <= now) {
    _ = @unfinished.pop()
  }
}

// A machine that has run may have got over the current span, so then the next one goes first.
fn Turns.is_next_turn_due(self) -> Bool { @unfinished.is_empty() or @has_run }

fn Turns.pass_over_absorbed_spans(edit self, wait: Stop, now: Second) {
  while @neighbor.get(@used) is some(next) and was_absorbed(next, @outdone[@used], wait, now) {
    @use_next()
  }
}

// The rule for shutting earlier stops out of what's left. The machine has run, every turn is over,
// and this span's stop began no earlier than the end of the previous wait, so there has to be one.
fn Turns.has_got_over_stops_before(self, next: Span) -> Bool {
  @has_run and @unfinished.is_empty() and @last_wait_end is some(end) and end <= next.stop_start
}

fn Turns.begin_turn(edit self, next: Span) {
  @unfinished.push(Turn { at: @used, owed: next.seconds() })
  @use_next()
}

// Returns none if every turn is over.
fn Turns.blame_current_turn(edit self, wait: Stop, delay: Size, now: Second) -> Cause? {
  edit turn = @unfinished.last() else return none
  span = @neighbor[turn.at]
  until = min(min(now + turn.owed, span.felt_until(delay)), wait.end)
  turn.owed -= until - now
  Cause { origin: span.origin, until }
}

// Until the next span begins, the longest stop that can be felt is blamed, if there is one.
fn Turns.blame_leftover(edit self, wait: Stop, delay: Size, now: Second) -> Cause {
  until = if @used < @neighbor.size { min(@neighbor[@used].start, wait.end) } else { wait.end }
  if @used == 0 or @neighbor[@used - 1].felt_until(delay) <= now {
    return Cause { origin: none, until }
  }

  longest = @neighbor[@candidates.find_longest_felt(@neighbor, delay, now)]
  Cause { origin: longest.origin, until: min(longest.felt_until(delay), until) }
}
