// firststop LINE CHANGES [--end TIME] [--at MACHINE] [--flicker SECONDS]

import cli
import io
import system
import ./changes
import ./clock { Time }
import ./layout { Layout }
import ./options { Options }
import ./report
import ./sheet { Mistake }

// Traces stoppages along a production line to the machine that started them.
data CommandLine {
  line: cli.File,           // CSV of machine,rate,capacity, from the first machine to the last
  changes: cli.FileOrDash,  // CSV of time,machine,state,reason, or - for standard input
  end: Text?,               // when the log ends, if that's after its last change
  count_at: Text?,          // count losses at this machine, and set routine waits aside
  flicker: Text?,           // set aside unexplained waits up to this long, if they lost no output
}

CommandLine is cli.Cli {
  line as "LINE",
  changes as "CHANGES",
  end as "--end TIME",
  count_at as "--at MACHINE",
  flicker as "--flicker SECONDS"
}

type Failure { exit_code: u8, message: LogLine }

// Reads a file, or standard input if there's no path, and names it in any failure.
fn read_input<T: Owned>(path: Path?, parse: fn(Str) -> T fails Mistake) -> T {
  name: LogLine = if path is some(file) { "{file}" } else { "standard input" }
  bytes = io.reader_or_stdin(path).read_all() catch e {
    fail Failure { exit_code: 2, message: "{name}: {e.reason}" }
  }

  text = bytes.utf8() else fail Failure { exit_code: 1, message: "{name}: the file isn't UTF-8" }
  parse(text) catch mistake {
    place: LogLine = if mistake.line is some(line) { "{name}: line {line}" } else { name }
    fail Failure { exit_code: 1, message: "{place}: {system.unquoted_line(mistake.message)}" }
  }
}

fn read_end(option: Text?) -> Time? {
  written = try option
  Time.read(written) else fail Failure {
    exit_code: 2,
    message: "--end isn't {system.unquoted_line(clock.expected_form)}",
  }
}

// No log is as long as the largest Size, so any larger number sets the same episodes aside.
fn read_flicker(option: Text?) -> Size? {
  written = try option
  written.bytes.parse_size_clamped() else fail Failure {
    exit_code: 2,
    message: "--flicker isn't a whole number of seconds, 0 or more",
  }
}

// Returns the position of the machine that --at names.
fn read_count_at(option: Text?, line: Layout) -> Size? {
  claim if succeeds {
    if result is some(position) {
      position < line.machines.size and option == line.machines[position].name
    } else {
      option is none
    }
  }

  name = try option
  line.machines.find_where(machine => machine.name == name) else fail Failure {
    exit_code: 2,
    message: system.unquoted_line("--at: the line has no machine \"{name}\""),
  }
}

fn run(command: CommandLine) {
  end = read_end(command.end)
  flicker = read_flicker(command.flicker)
  line = read_input(command.line.path(), text => layout.parse(text))
  options = Options { count_at: read_count_at(command.count_at, line), flicker }
  log = read_input(command.changes.path(), text => changes.parse(text, line, end))
  io.with_stdout(add => add(report.write(line, log, options))) catch e {
    fail Failure { exit_code: 3, message: "the report is incomplete: {e}" }
  }
}

fn main() -> u8 {
  command = cli.read<CommandLine>("firststop") catch e { return cli.report(e) }
  run(command) catch failure {
    return io.report(failure.exit_code, "firststop: {failure.message}")
  }

  0
}
