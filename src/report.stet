// Writes the report: the episodes, the ranking, and where each machine's stopped time went.

import printf
import unicode
import ./changes { ChangeLog }
import ./clock { Style, duration }
import ./episodes { Effect, Episode, follow_the_rules, line_as_given }
import ./layout { Layout, Machine }
import ./totals

type Report { layout: read Layout, log: read ChangeLog, episodes: [Episode], style: Style }
  claim @log.is_of(@layout) and follow_the_rules(@episodes, line_as_given(@layout, @log))

// A name from a file can't be allowed to break a line or control the terminal.
fn add_line(edit out: Text, line: Str) { out.add("{printf.replace_control_chars(line)}\n") }

fn add_table(edit out: Text, rows: [List<Text>], alignments: [unicode.Align]) {
  for line in unicode.format_table(rows, alignments).lines() { out.add("  {line}\n") }
}

fn Report.last_machine(self) -> read Machine { @layout.machines[@layout.machines.size - 1] }

// What the last machine would have made in this time, to a tenth of an item.
fn Report.items(self, seconds: Int) -> Text {
  tenths = (i128(seconds) * @last_machine().rate.units + 3000) / 6000
  "{tenths / 10}.{tenths % 10}"
}

fn Report.add_heading(self, edit out: Text) {
  start = @style.with_date(@log.start.second())
  end = @style.with_date(@log.end.second())
  zone = @style.zone().map(zone => " {zone}") else ""
  add_line(edit out, "Line: {@layout.machines.map(machine => machine.name).join(" > ")}")
  add_line(edit out, "Log:  {start} to {end}{zone}")
  for at, machine in @log.machines {
    name = @layout.machines[at].name
    if not machine.has_rows {
      add_line(edit out, "Note: {name} isn't in the log, so it counts as running throughout.")
    } else if machine.is_still_stopped {
      add_line(edit out, "Note: {name} is still stopped when the log ends.")
    }
  }
}

fn Report.title(self, episode: Episode) -> Text {
  name = @layout.machines[episode.origin.machine].name
  match episode.cause.state {
    :fault if episode.cause.reason.is_empty() => "{name} fault"
    :fault => "{name} fault ({episode.cause.reason})"
    :starved => "unexplained, {name} ran empty"
    :blocked => "unexplained, {name} backed up"
  }
}

// Names the neighbor that's responsible for a wait.
fn Report.link(self, effect: Effect) -> Text {
  is_origin = effect.machine == effect.span.origin.machine
  match effect.span.state {
    :fault => "fault"
    :starved if is_origin => "starved, no cause found upstream"
    :blocked if is_origin => "blocked, no cause found downstream"
    :starved => "starved by {@layout.machines[effect.machine - 1].name}"
    :blocked => "blocked by {@layout.machines[effect.machine + 1].name}"
  }
}

fn Report.add_episodes(self, edit out: Text) {
  for at, episode in @episodes {
    out.add("\n")
    lost = @items(episode.seconds_lost)
    add_line(edit out, "Episode {at + 1}: {@title(episode)}, {lost} items lost")
    rows: List<List<Text>> = episode.effects.map(effect => [
      "{@style.show(effect.span.start)} to {@style.show(effect.span.end)}",
      duration(effect.span.seconds()).pad_start(8),
      @layout.machines[effect.machine].name,
      @link(effect),
    ])

    add_table(edit out, rows, [:left, :right])
  }
}

fn Report.add_ranking(self, edit out: Text) {
  out.add("\n")
  add_line(edit out, "Original faults, by output lost at {@last_machine().name}")
  var rows: List<List<Text>> = [
    ["rank", "items lost", "time lost", "lasted", "episode", "started", "machine", "reason"],
  ]

  for place, at in episodes.rank(@episodes) {
    episode = @episodes[at]
    rows.push([
      "{place + 1}",
      @items(episode.seconds_lost),
      duration(episode.seconds_lost),
      duration(episode.cause.end - episode.cause.start),
      "{at + 1}",
      @style.show(episode.cause.start),
      @layout.machines[episode.origin.machine].name,
      episode.cause.reason,
    ])
  }

  total = @episodes.sum(episode => episode.seconds_lost)
  unexplained = @episodes.sum(episode => if episode.is_fault() { 0 } else { episode.seconds_lost })
  rows.push(["unexplained", @items(unexplained), duration(unexplained)])
  rows.push(["total", @items(total), duration(total)])
  add_table(edit out, rows, [:left, :right, :right, :right, :right])
}

fn Report.add_downtimes(self, edit out: Text) {
  out.add("\nStopped time, by machine\n")
  var rows: List<List<Text>> = [["machine", "own faults", "other faults", "unexplained", "total"]]
  for at, downtime in totals.downtimes(@episodes, @layout, @log) {
    rows.push([
      @layout.machines[at].name,
      duration(downtime.own_faults),
      duration(downtime.other_faults),
      duration(downtime.unexplained),
      duration(downtime.total()),
    ])
  }

  add_table(edit out, rows, [:left, :right, :right, :right, :right])
}

pub fn write(layout: Layout, log: ChangeLog) -> Text {
  proved require log.is_of(layout)

  found = episodes.find(layout, log)
  style = Style.new(log.start.second(), log.end.second(), log.start.offset)
  report = Report { layout, log, episodes: found, style }

  var out = ""
  report.add_heading(edit out)
  if found.is_empty() { return "{out}\nNo machine stopped.\n" }
  report.add_episodes(edit out)
  report.add_ranking(edit out)
  report.add_downtimes(edit out)
  out
}
