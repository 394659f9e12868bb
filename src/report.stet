// Writes the report: the episodes, the ranking, and where each machine's stopped time went.

part lemmas/report

import printf
import unicode
import ./changes { ChangeLog }
import ./clock { Style, duration, shows_duration }
import ./episodes { Effect, Episode, follow_the_rules, line_as_given, seconds_at }
import ./layout { Layout, Machine, Rate }
import ./options { Options }
import ./routine
import ./stops { stopped_seconds, stopped_seconds_in }
import ./totals { routine_seconds, unexplained_at }

type Report {
  layout: read Layout,
  log: read ChangeLog,
  episodes: List<Episode>,
  is_set_aside: List<Bool>,  // for each episode, whether it's routine
  counted: Size,             // the position of the machine where losses are counted
  style: Style,
}
  claim @counted < @layout.machines.size
  claim @log.is_of(@layout) and follow_the_rules(@episodes, line_as_given(@layout, @log))
  claim @is_set_aside.size == @episodes.size and every at, episode in @episodes {
    if @is_set_aside[at] { routine.is_harmless(episode, @counted) }
  }

fn Report.new(layout: Layout, log: ChangeLog, options: Options) -> Report {
  proved require log.is_of(layout), options.fit(layout)
  claim result.counted == (options.count_at else (layout.machines.size - 1))
  claim every at, episode in result.episodes {
    result.is_set_aside[at] == routine.is_routine(episode, layout.machines, options)
  }

  found = episodes.find(layout, log)
  is_set_aside = routine.mark(found, layout, options)
  style = Style.new(log.start.second(), log.end.second(), log.start.offset)
  Report { layout, log, episodes: found, is_set_aside, counted: options.counted(layout), style }
}

// A name from a file can't be allowed to break a line or control the terminal.
fn add_line(edit out: Text, line: Str) { out.add("{printf.replace_control_chars(line)}\n") }

fn add_table(edit out: Text, rows: [List<Text>], alignments: [unicode.Align]) {
  for line in unicode.format_table(rows, alignments).lines() { out.add("  {line}\n") }
}

fn Report.counted_machine(self) -> read Machine { @layout.machines[@counted] }

// The text has the nearest tenth to the items that are made in this time. A rate's units are
// thousandths of an item in 60 seconds, so 6000 of them make a tenth in a second.
spec fn shows_items(text: [u8], seconds: Int, rate: Rate) -> Bool {
  any tenths: i128 {
    -3000 < tenths * 6000 - seconds * rate.units <= 3000
      and text == signed_decimal(tenths / 10) + "." + signed_decimal(tenths % 10)
  }
}

// What the counted machine would have made in this time, to a tenth of an item.
fn Report.items(self, seconds: Size) -> Text {
  claim shows_items(result, seconds, @counted_machine().rate)

  tenths = (i128(seconds) * @counted_machine().rate.units + 3000) / 6000
  "{tenths / 10}.{tenths % 10}"
}

fn Report.add_heading(self, edit out: Text) {
  start = @style.with_date(@log.start.second())
  end = @style.with_date(@log.end.second())
  zone = @style.zone().map(zone => " {zone}") else ""
  add_line(edit out, "Line: {@layout.machines.map(machine => machine.name).join(" > ")}")
  add_line(edit out, "Log:  {start} to {end}{zone}")
  for at, machine in @log.machines {
    name = @layout.machines[at].name
    if not machine.has_rows {
      add_line(edit out, "Note: {name} isn't in the log, so it counts as running throughout.")
    } else if machine.is_still_stopped {
      add_line(edit out, "Note: {name} is still stopped when the log ends.")
    }
  }

  slowest = @layout.machines[@layout.slowest()]
  if slowest.rate < @counted_machine().rate {
    advice = "Use --at to count losses at the slowest machine."
    add_line(edit out, "Note: {slowest.name} is slower than {@counted_machine().name}. {advice}")
  }
}

fn Report.title(self, episode: Episode) -> Text {
  name = @layout.machines[episode.origin.machine].name
  match episode.cause.state {
    :fault if episode.cause.reason.is_empty() => "{name} fault"
    :fault => "{name} fault ({episode.cause.reason})"
    :starved => "unexplained, {name} ran empty"
    :blocked => "unexplained, {name} backed up"
  }
}

// An episode's last column. For a wait, it names the neighbor that's responsible.
fn Report.describe_state(self, effect: Effect) -> Text {
  is_origin = effect.machine == effect.span.origin.machine
  match effect.span.state {
    :fault => "fault"
    :starved if is_origin => "starved, no cause found upstream"
    :blocked if is_origin => "blocked, no cause found downstream"
    :starved => "starved by {@layout.machines[effect.machine - 1].name}"
    :blocked => "blocked by {@layout.machines[effect.machine + 1].name}"
  }
}

// Returns the positions of the episodes that are printed. They're numbered from 1 in this order.
fn Report.printed(self) -> List<Int> {
  claim every at in result { 0 <= at < @episodes.size }
  claim every at, is_set_aside in @is_set_aside { result.has(at) == not is_set_aside }
  claim every place, later in result {
    every earlier in result[..place] { earlier < later }
  }

  // Rule 10. No fault is hidden, and no lost output.
  claim every at, episode in @episodes {
    if episode.cause.state == :fault { result.has(at) }
  }

  claim result.sum(at => seconds_at(@episodes[at].effects, @counted))
    == stopped_seconds(@log.machines[@counted].stops)

  // Rule 1. Whatever else isn't printed is in the routine table.
  claim every machine, history in @log.machines {
    result.sum(at => seconds_at(@episodes[at].effects, machine))
        + routine_seconds(@episodes, @is_set_aside, machine, :starved)
        + routine_seconds(@episodes, @is_set_aside, machine, :blocked)
      == stopped_seconds(history.stops)
  }

  printed = List.filled_by(@episodes.size, at => at).filter(at => not @is_set_aside[at])
  prove every machine, history in @log.machines {
    printed.sum(at => seconds_at(@episodes[at].effects, machine))
        + routine_seconds(@episodes, @is_set_aside, machine, :starved)
        + routine_seconds(@episodes, @is_set_aside, machine, :blocked)
      == stopped_seconds(history.stops)
  } by {
    nothing_is_left_out(@episodes, @is_set_aside, machine)
  }

  proof episodes.hold_the_logged_time(@episodes, @layout, @log, @counted)
  proof no_loss_is_left_out(@episodes, @is_set_aside, @counted)
  printed
}

fn Report.add_episodes(self, edit out: Text) {
  for place, at in @printed() {
    episode = @episodes[at]
    out.add("\n")
    lost = @items(episode.seconds_at(@counted))
    add_line(edit out, "Episode {place + 1}: {@title(episode)}, {lost} items lost")
    rows: List<List<Text>> = episode.effects.map(effect => [
      "{@style.show(effect.span.start)} to {@style.show(effect.span.end)}",
      duration(effect.span.seconds()).pad_start(8),
      @layout.machines[effect.machine].name,
      @describe_state(effect),
    ])

    add_table(edit out, rows, [:left, :right])
  }
}

// The row has this loss under "items lost" and "time lost".
spec fn shows_loss(row: [Text], seconds: Int, rate: Rate) -> Bool {
  row.size >= 3 and shows_items(row[1], seconds, rate) and shows_duration(row[2], seconds)
}

// Returns a header, a row for each fault, and then the unexplained loss and the total.
fn Report.ranking_rows(self) -> List<List<Text>> {
  spec rate = @layout.machines[@counted].rate
  spec stopped = stopped_seconds(@log.machines[@counted].stops)
  claim if episodes.rank(@episodes, @counted) returns ranked {
    result.size == ranked.size + 3
      and ranked.sum(at => seconds_at(@episodes[at].effects, @counted))
          + unexplained_at(@episodes, @counted)
        == stopped
      and every place, at in ranked {
        shows_loss(result[place + 1], seconds_at(@episodes[at].effects, @counted), rate)
      }
  }

  claim result.size >= 3
    and shows_loss(result[result.size - 2], unexplained_at(@episodes, @counted), rate)
    and shows_loss(result[result.size - 1], stopped, rate)

  var rows: List<List<Text>> = [
    ["rank", "items lost", "time lost", "lasted", "episode", "started", "machine", "reason"],
  ]

  printed = @printed()
  ranking = episodes.rank(@episodes, @counted)
  for place, at in ranking {
    invariant rows.size == place + 1
    invariant every done in 0..place {
      shows_loss(rows[done + 1], seconds_at(@episodes[ranking[done]].effects, @counted), rate)
    }

    episode = @episodes[at]
    lost = episode.seconds_at(@counted)
    rows.push([
      "{place + 1}",
      @items(lost),
      duration(lost),
      duration(episode.cause.end - episode.cause.start),
      "{printed.partition_point(earlier => earlier < at) + 1}",
      @style.show(episode.cause.start),
      @layout.machines[episode.origin.machine].name,
      episode.cause.reason,
    ])
  }

  totals.Losses { total, unexplained } = totals.losses(@episodes, @layout, @log, @counted)
  rows.push(["unexplained", @items(unexplained), duration(unexplained)])
  rows.push(["total", @items(total), duration(total)])
  rows
}

// The row has the machine's faults and its total as the log has them, and columns that add up.
spec fn Report.shows_downtime(self, row: [Text], machine: Int) -> Bool {
  if not (0 <= machine < @log.machines.size and row.size == 5) { return false }
  stopped = stopped_seconds(@log.machines[machine].stops)
  own = stopped_seconds_in(@log.machines[machine].stops, :fault)
  unexplained = unexplained_at(@episodes, machine)
  row[0] == @layout.machines[machine].name
    and shows_duration(row[1], own)
    and shows_duration(row[2], stopped - own - unexplained)
    and shows_duration(row[3], unexplained)
    and shows_duration(row[4], stopped)
}

fn Report.downtime_rows(self) -> List<List<Text>> {
  claim result.size == @log.machines.size + 1
  claim every machine in 0..@log.machines.size { @shows_downtime(result[machine + 1], machine) }

  var rows: List<List<Text>> = [["machine", "own faults", "other faults", "unexplained", "total"]]
  for at, downtime in totals.downtimes(@episodes, @layout, @log) {
    rows.push([
      @layout.machines[at].name,
      duration(downtime.own_faults),
      duration(downtime.other_faults),
      duration(downtime.unexplained),
      duration(downtime.total()),
    ])
  }

  rows
}

// Rule 11.
pub proof fn options_change_no_blame(layout: Layout, log: ChangeLog, one: Options, other: Options) {
  require log.is_of(layout), one.fit(layout), other.fit(layout)
  claim if Report.new(layout, log, one) returns with_one
      and Report.new(layout, log, other) returns with_other {
    with_one.downtime_rows() == with_other.downtime_rows()
  }
}

// The machines before `end` that have a second in a routine episode, in line order.
spec fn Report.routine_machines(self, end: Int) -> [Int] {
  range_list(0, end).filter(
    machine => routine_seconds(@episodes, @is_set_aside, machine, :starved)
        + routine_seconds(@episodes, @is_set_aside, machine, :blocked)
      > 0
  )
}

spec fn Report.shows_routine_waits(self, row: [Text], machine: Int) -> Bool {
  0 <= machine < @layout.machines.size
    and row.size == 3
    and row[0] == @layout.machines[machine].name
    and shows_duration(row[1], routine_seconds(@episodes, @is_set_aside, machine, :starved))
    and shows_duration(row[2], routine_seconds(@episodes, @is_set_aside, machine, :blocked))
}

// Returns a header, and a row for each machine with a second in a routine episode.
fn Report.routine_rows(self) -> List<List<Text>> {
  spec waiting = @routine_machines(@layout.machines.size)
  claim result.size == waiting.size + 1
  claim every place, machine in waiting { @shows_routine_waits(result[place + 1], machine) }

  var rows: List<List<Text>> = [["machine", "starved", "blocked"]]
  for at, waits in totals.routine_waits(@episodes, @is_set_aside, @layout.machines.size) {
    invariant rows.size == @routine_machines(at).size + 1

    if waits.starved + waits.blocked > 0 {
      rows.push([@layout.machines[at].name, duration(waits.starved), duration(waits.blocked)])
    }
  }

  rows
}

fn Report.add_tables(self, edit out: Text) {
  out.add("\n")
  add_line(edit out, "Original faults, by output lost at {@counted_machine().name}")
  add_table(edit out, @ranking_rows(), [:left, :right, :right, :right, :right])
  out.add("\nStopped time, by machine\n")
  add_table(edit out, @downtime_rows(), [:left, :right, :right, :right, :right])
  if @is_set_aside.has(true) {
    out.add("\nRoutine waits, which are part of the unexplained time\n")
    add_table(edit out, @routine_rows(), [:left, :right, :right])
  }
}

pub fn write(layout: Layout, log: ChangeLog, options: Options = Options {}) -> Text {
  proved require log.is_of(layout), options.fit(layout)

  report = Report.new(layout, log, options)
  var out = ""
  report.add_heading(edit out)
  if report.episodes.is_empty() { return "{out}\nThe log has no stopped seconds to trace.\n" }
  report.add_episodes(edit out)
  report.add_tables(edit out)
  out
}
