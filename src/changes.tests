// Reads rows about the machines a and b. Each begins with its second in the first minute of 1970.
fn read_log(rows: [Str], end: Str = "") -> ChangeLog {
  line = layout.parse("machine,rate,capacity\na,60,10\nb,60\n")
  text = rows.map(row => "1970-01-01 00:00:{row}\n").join("")
  parse("time,machine,state,reason\n{text}", line, Time.read("1970-01-01 00:00:{end}"))
}

fn stops_of_a(rows: [Str], end: Str = "") -> List<Text> {
  stops = read_log(rows, end).machines[0].stops
  stops.map(stop => copy "{stop.start}-{stop.end} {stop.state.name} {stop.reason}".trim())
}

fn mistake_in(rows: [Str], end: Str = "") -> Text {
  _ = read_log(rows, end) catch e { return "{e.line else 0}: {e.message}" }
  "no mistake"
}

test "a state lasts until the machine's next change, in whatever order the rows come" {
  expect stops_of_a(["30,a,running", "10,a,FAULT,jam", "15,b,starved", "20,a,blocked"])
    == ["10-20 fault jam", "20-30 blocked"]
}

test "a repeated state is one stop, unless it's a fault with a new reason" {
  expect stops_of_a(["10,a,starved,x", "20,a,starved,y", "30,a,running"]) == ["10-30 starved"]
  expect stops_of_a(["10,a,fault,jam", "10,a,fault", "20,a,fault,jam", "25,a,fault,door"], "30")
    == ["10-25 fault jam", "25-30 fault door"]
  expect stops_of_a(["10,a,fault,jam", "20,a,running", "25,a,fault"], "30")
    == ["10-20 fault jam", "25-30 fault"]
}

test "a fault that began with no reason takes the first that's entered, however briefly" {
  expect stops_of_a(["10,a,fault", "20,a,fault,jam", "20,a,running"]) == ["10-20 fault jam"]
  expect stops_of_a(["10,a,fault", "15,b,fault,door", "20,a,fault,jam"]) == ["10-20 fault jam"]
  expect stops_of_a(["10,a,fault", "20,a,fault,jam", "20,a,fault,door"], "30")
    == ["10-20 fault jam", "20-30 fault door"]
}

test "a fault takes no reason from a row of another state, or from beyond one" {
  between = each("running", "starved,x", "blocked,x")
  expect stops_of_a(["10,a,fault", "20,a,{between}", "20,a,fault,jam"], "30")
    == ["10-20 fault", "20-30 fault jam"]
}

test "a second belongs to the last change in it" {
  expect stops_of_a(["10,a,fault", "10,a,starved"], "20") == ["10-20 starved"]
  expect stops_of_a(["10.9,a,fault", "10.1,a,starved"], "20") == ["10-20 fault"]
  expect stops_of_a(["05,a,fault", "10.1,a,running", "10.9,a,fault"], "20") == ["5-20 fault"]
}

test "of two rows with the same time, the lower happened first if the log is newest first" {
  expect stops_of_a(["40,a,running", "10,a,running", "10,a,fault"]) == []
  expect stops_of_a(["40,a,running", "10,a,fault", "10,a,running"]) == ["10-40 fault"]
  expect read_log(["40,a,running", "40,a,fault", "10,a,running"]).machines[0]
    == MachineLog { stops: [], has_rows: true, is_still_stopped: false }
}

test "whether a log is newest first goes by the whole file, with its fractions and offsets" {
  // Only b's row, a fraction or an offset makes these newest first.
  expect stops_of_a(["10,a,starved", "10,a,fault", "05,b,running"], "20") == ["10-20 starved"]
  expect stops_of_a(["10.2,a,starved", "10.2,a,fault", "10.1,a,blocked"], "20") == ["10-20 starved"]
  expect stops_of_a(["10Z,a,starved", "10Z,a,fault", "15+00:01,b,running"], "20Z")
    == ["10-20 starved"]

  // And these aren't.
  expect stops_of_a(["10,a,starved", "10,a,fault"], "20") == ["10-20 fault"]
  expect stops_of_a(["10,a,starved", "10,a,fault", "15,b,running", "05,a,running"], "20")
    == ["10-20 fault"]
  expect stops_of_a(["10,a,starved", "10,a,fault", "05.1,b,running", "05.2,b,running"], "20")
    == ["10-20 fault"]
}

test "a mistake in a log that's newest first has the file's own line number" {
  expect mistake_in(["40,a,running", "30,c,fault", "20,a,fault", "10,a,idle"])
    == "3: the line has no machine \"c\""
}

test "a stop that never ends lasts as long as the log" {
  expect stops_of_a(["10,a,fault", "40,b,running"]) == ["10-40 fault"]
  expect stops_of_a(["10,a,fault", "40,b,running"], "50") == ["10-50 fault"]

  log = read_log(["10,a,fault"])
  expect log.machines == [
    MachineLog { stops: [], has_rows: true, is_still_stopped: true },
    MachineLog { stops: [], has_rows: false, is_still_stopped: false },
  ]
}

test "times with offsets are ordered by when they happened" {
  expect stops_of_a(["10-00:01,a,running", "20Z,a,fault"]) == ["20-70 fault"]
}

test "a mistake in the log or in --end is refused" {
  expect mistake_in([]) == "0: the log has no state changes"
  expect mistake_in(["10,c,fault"]) == "2: the line has no machine \"c\""
  expect mistake_in(["10,a,idle"])
    == "2: the state \"idle\" isn't running, fault, starved or blocked"
  expect mistake_in(["xx,a,fault"])
    == "2: \"1970-01-01 00:00:xx\" isn't a time such as 2027-01-06 08:30:00"
  expect mistake_in(["10,a,fault", "20Z,b,fault"])
    == "3: either every time has a UTC offset, or none does"
  expect mistake_in(["10,a,fault"], "09") == "0: --end is before the last state change"
  expect mistake_in(["10,a,fault"], "20Z")
    == "0: --end has to have a UTC offset if, and only if, the log's times do"
}

type Tick = Int where 0 <= it < 12

test "the stops cover each second that the log has the machine stopped, once" (
  rows: List<(Tick, State?)>,
) {
  lines = rows.map(((tick, state)) => "{tick.zero_pad(2)},a,{state?.name else "running"}")
  log = read_log(["00,b,running"] + lines.map(line => line[..]), "12")
  for now in 0..12 {
    var latest = -1, logged: State? = none
    for (tick, state) in rows {
      if latest <= tick <= now {
        latest = tick
        logged = state
      }
    }

    covering = log.machines[0].stops.filter(stop => stop.start <= now < stop.end)
    expect covering.size <= 1
    expect covering.first()?.state == logged
  }
}

type HalfSecond = Int where 0 <= it < 12
type Reason = unstated | jam | door

fn Reason.written(self) -> Text {
  if self == :unstated { "" } else { @name }
}

fn seconds_at(half: HalfSecond) -> Text { "0{half / 2}.{half % 2 * 5}" }

test "the stops and their reasons agree with a model, whatever the order of the rows" (
  top: HalfSecond,
  rows: List<(HalfSecond, State?, Reason)>,
) {
  lines = rows.map(((half, state, reason)) => {
    "{seconds_at(half)},a,{state?.name else "running"},{reason.written()}"
  })

  // The file's top row is about b.
  times = [top] + rows.map(row => row.0)
  is_newest_first = times.reversed().is_sorted() and top > times[times.size - 1]
  as_read = if is_newest_first { rows.reversed() } else { rows }

  // Each fault's reason, and each second's state with the number of faults that had begun by then.
  var reasons = List<Reason>(), seconds = List<(State?, Int)>(), logged: State? = none
  for half in 0..12 {
    for (_, state, reason) in as_read.filter(row => row.0 == half) {
      if state == :fault {
        if logged != :fault {
          reasons.push(reason)
        } else if reasons.last() == :unstated {
          reasons[reasons.size - 1] = reason
        } else if reason != :unstated {
          reasons.push(reason)
        }
      }

      logged = state
    }

    if half % 2 == 1 { seconds.push((logged, reasons.size)) }
  }

  var expected = List<Stop>()
  for now, (stopped, faults) in seconds {
    state = stopped else continue
    cause = if state == :fault { reasons[faults - 1].written() } else { "" }
    if expected.last() is some(last)
        and (last.end, last.state) == (now, state)
        and last.reason == cause {
      expected[expected.size - 1].end += 1
    } else {
      expected.push(Stop { state, start: now, end: now + 1, reason: cause })
    }
  }

  log = read_log(["{seconds_at(top)},b,running"] + lines.map(line => line[..]), "06")
  expect log.machines[0]
    == MachineLog { stops: expected, has_rows: rows.size > 0, is_still_stopped: logged is not none }
}

test "the log runs from its first change to its last, wherever they are in the file" {
  log = read_log(["20,a,fault", "40,a,running", "30,b,running", "10,b,fault", "25,a,starved"])
  expect (log.start.second(), log.end.second()) == (10, 40)
}
