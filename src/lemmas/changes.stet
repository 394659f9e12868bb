// Lemmas for the claims in changes.stet.

part of changes

// The second of the change at this place in the order, or the log's end if there are no more.
spec fn second_at(changes: [Change], order: [Int], place: Int, log_end: Int) -> Int {
  if 0 <= place < order.size and 0 <= order[place] < changes.size {
    changes[order[place]].time.second()
  } else {
    log_end
  }
}

proof fn change_holds_until_next(
  changes: [Change],
  order: [Int],
  place: Int,
  log_end: Int,
  before: [Stop],
  after: [Stop],
) {
  require is_order_of(order, changes), 0 <= place < order.size
  require every change in changes { change.time.second() <= log_end }
  require are_as_logged(before, changes, second_at(changes, order, place, log_end))
  require every state: State, second: Second {
    after.count(stop => stop.covers(state, second))
      == before.count(stop => stop.covers(state, second)) + Int(
        changes[order[place]].state == state
          and second_at(changes, order, place, log_end)
            <= second
            < second_at(changes, order, place + 1, log_end)
      )
  }

  claim are_as_logged(after, changes, second_at(changes, order, place + 1, log_end))

  start = second_at(changes, order, place, log_end)
  end = second_at(changes, order, place + 1, log_end)
  prove start <= end
}
