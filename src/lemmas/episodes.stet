// Lemmas for the claims in episodes.stet.

part of episodes

proof fn states_add_up(spans: [Span], stops: [Stop]) {
  require every state: State {
    conveyor.span_seconds(spans, state) == stop_seconds(stops, state)
  }

  claim spans.sum(span => span.end - span.start) == stops.sum(stop => stop.end - stop.start)

  prove spans.sum(span => span.end - span.start)
    == conveyor.span_seconds(spans, :fault)
      + conveyor.span_seconds(spans, :starved)
      + conveyor.span_seconds(spans, :blocked)
}
