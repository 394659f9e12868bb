// Lemmas for the claims in tracing.stet.

part of tracing

spec fn have_same_spans(a: [Span], b: [Span]) -> Bool {
  (every span in a { b.has(span) }) and every span in b { a.has(span) }
}

// An origin that's possible for the neighbor is possible for the machine that's linked to it.
proof fn origins_pass_on(
  line: [History],
  machine: Int,
  spans: [Span],
  wait: State,
  neighbor: [Span],
  delay: Int,
) {
  require 0 <= machine < line.size, wait != :fault, delay >= 0
  require neighbor.is_empty()
    or is_followed(line, if wait == :starved { machine - 1 } else { machine + 1 }, neighbor, wait)
  require every span in spans {
    (span.state == :fault or span.state == wait)
      and is_linked(span, machine, line[machine].stops, neighbor, delay)
  }

  claim every span in spans { has_possible_origin(line, machine, span) }

  prove every span in spans { has_possible_origin(line, machine, span) } by {
    prove span.is_own(machine, line[machine].stops)
      or passes_on(neighbor, delay, span.start, span.origin)
  }
}

// Being linked depends only on which spans the neighbor has, and not on their order.
proof fn links_carry_over(
  line: [History],
  machine: Int,
  wait: State,
  spans: [Span],
  a: [Span],
  b: [Span],
) {
  require have_same_spans(a, b), are_linked(line, machine, wait, spans, a)
  claim are_linked(line, machine, wait, spans, b)
}

proof fn combining_loses_nothing(
  line: [History],
  machine: Int,
  shortages: [Span],
  backups: [Span],
  both: [Span],
) {
  require is_followed(line, machine, shortages, :starved),
    is_followed(line, machine, backups, :blocked)
  require both == shortages + backups.filter(span => span.state == :blocked)
  claim every state: State { accounts_for(both, line[machine].stops, state) }
  claim has_the_faults(both, machine, line[machine].stops)
  claim have_same_spans(shortages, felt_by(both, :starved))
  claim have_same_spans(backups, felt_by(both, :blocked))
  claim every span in both { has_possible_origin(line, machine, span) }
  claim every span in both {
    if span.state == :blocked { backups.has(span) } else { shortages.has(span) }
  }

  blocked = backups.filter(span => span.state == :blocked)
  prove every second: Second {
    shortages.count(span => span.covers(:blocked, second)) == 0
      and blocked.count(span => span.covers(:fault, second)) == 0
      and blocked.count(span => span.covers(:starved, second)) == 0
      and blocked.count(span => span.covers(:blocked, second))
        == backups.count(span => span.covers(:blocked, second))
  }

  prove span_seconds_in(shortages, :blocked) == 0
  prove span_seconds_in(blocked, :fault) == 0 and span_seconds_in(blocked, :starved) == 0
  prove span_seconds_in(blocked, :blocked) == span_seconds_in(backups, :blocked)
  prove accounts_for(both, line[machine].stops, :fault)
  prove accounts_for(both, line[machine].stops, :starved)
  prove accounts_for(both, line[machine].stops, :blocked)
}

proof fn both_passes_trace_the_line(
  line: [History],
  shortages: [List<Span>],
  backups: [List<Span>],
  traced: [List<Span>],
) {
  require shortages.size == line.size, backups.size == line.size, traced.size == line.size
  require every machine, spans in traced {
    is_followed(line, machine, shortages[machine], :starved)
      and is_followed(line, machine, backups[machine], :blocked)
      and spans == shortages[machine] + backups[machine].filter(span => span.state == :blocked)
  }

  require every at in 1..line.size {
    are_linked(line, at, :starved, shortages[at], shortages[at - 1])
  }

  require every at in 0..line.size - 1 {
    are_linked(line, at, :blocked, backups[at], backups[at + 1])
  }

  claim is_traced(line, traced)

  prove every machine, spans in traced {
    (every state: State { accounts_for(spans, line[machine].stops, state) })
      and has_the_faults(spans, machine, line[machine].stops)
      and have_same_spans(shortages[machine], felt_by(spans, :starved))
      and have_same_spans(backups[machine], felt_by(spans, :blocked))
      and (every span in spans { has_possible_origin(line, machine, span) })
      and every span in spans {
        if span.state == :blocked {
          backups[machine].has(span)
        } else {
          shortages[machine].has(span)
        }
      }
  } by {
    combining_loses_nothing(line, machine, shortages[machine], backups[machine], spans)
  }

  prove every at in 1..line.size {
    are_linked(line, at, :starved, shortages[at], felt_by(traced[at - 1], :starved))
  } by {
    links_carry_over(
      line,
      at,
      :starved,
      shortages[at],
      shortages[at - 1],
      felt_by(traced[at - 1], :starved),
    )
  }

  prove every at in 0..line.size - 1 {
    are_linked(line, at, :blocked, backups[at], felt_by(traced[at + 1], :blocked))
  } by {
    links_carry_over(
      line,
      at,
      :blocked,
      backups[at],
      backups[at + 1],
      felt_by(traced[at + 1], :blocked),
    )
  }
}
