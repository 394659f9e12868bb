// These tests run the real main on a simulated machine.

import server/scenarios { CommandResult, run_command, write_file }

const example_line: [u8] = embed "../examples/line.csv"
const example_changes: [u8] = embed "../examples/changes.csv"
const example_report: [u8] = embed "../examples/report.txt"
const uneven_line: [u8] = embed "../examples/uneven_line.csv"
const uneven_changes: [u8] = embed "../examples/uneven_changes.csv"

const level_line = """
  machine,rate,capacity,delay
  filler,60,20,
  capper,60,20,
  labeler,60,20,
  packer,60,0,
  """

const header = "time,machine,state,reason\n"

// Runs the command once, on a machine that has just these files.
pub fn run_with(files: [(Str, [u8])], arguments: Str, input: [u8] = []) -> CommandResult {
  var result = CommandResult {}
  scenarios.run(main, autostart: false, files: files, () => {
    result = run_command(arguments, input)
  })

  result
}

fn with_tool(scene: fn()) {
  files: [(Str, [u8])] = [
    ("line.csv", example_line),
    ("changes.csv", example_changes),
    ("pair.csv", "machine,rate,capacity\nfiller,60,10\npacker,7.5\n"),
    ("long.csv", "machine,rate,capacity,delay\nfiller,60,600,\npacker,60,0,\n"),
    ("three.csv", "machine,rate,capacity,delay\nfiller,60,120,\ncapper,60,30,\npacker,60,0,\n"),
    ("uneven.csv", uneven_line),
    ("level.csv", level_line),
    ("ab.csv", "machine,rate,capacity,delay\na,60,600,\nb,60,600,\n"),
    ("abc.csv", "machine,rate,capacity,delay\na,60,600,\nb,60,600,\nc,60,600,\n"),
  ]

  scenarios.run(main, autostart: false, files: files, scene)
}

fn refusal(exit_code: u8, message: Str) -> CommandResult {
  CommandResult { exit_code, stderr: "firststop: {message}\n" }
}

test "the example" with scenarios {
  with_tool(() => {
    expect run_command("line.csv changes.csv")
      == CommandResult { stdout: example_report.utf8_lossy() }
  })
}

test "a mistake names its file and its line, and nothing is reported" with scenarios {
  with_tool(() => {
    expect run_command("pair.csv changes.csv")
      == refusal(1, "\"changes.csv\": line 3: the line has no machine \"capper\"")
    expect run_command("changes.csv line.csv")
      == refusal(1, "\"changes.csv\": the header has no \"rate\" column")
    expect run_command("line.csv -") == refusal(1, "standard input: the file is empty")
    expect run_command("line.csv changes.csv --end 2027-01-06T08:00:00")
      == refusal(1, "\"changes.csv\": --end is before the last state change")

    write_file("latin.csv", [u8(0xe9)])
    expect run_command("latin.csv changes.csv") == refusal(1, "\"latin.csv\": the file isn't UTF-8")
  })
}

test "measured delays under another heading are refused, and not ignored" with scenarios {
  with_tool(() => {
    write_file("units.csv", "machine,rate,capacity,Delay (s)\na,60,5,600\nb,60,0,\n")
    log = """
      time,machine,state,reason
      2027-01-06 08:00:00,a,fault,jam
      2027-01-06 08:01:00,a,running,
      2027-01-06 08:01:40,b,starved,
      2027-01-06 08:02:40,b,running,
      """

    expect run_command("units.csv -", input: log)
      == refusal(1, `"units.csv": the column "Delay (s)" must be named "delay"`)
  })
}

test "--at has to match a machine's name exactly" with scenarios {
  with_tool(() => {
    name = each("Filler", "fill", "füller", "0", `12"`)
    expect run_command("uneven.csv - --at '{name}'", input: uneven_changes.utf8_lossy())
      == refusal(2, "--at: the line has no machine \"{name}\"")
  })
}

test "--flicker has to be a whole number, 0 or more" with scenarios {
  with_tool(() => {
    seconds = each("1.5", "2.0", "-1", "+1", "", " 2", "2s", "1e3", "0x2", "1_0", "two", "２")
    expect run_command("line.csv changes.csv --flicker '{seconds}'")
      == refusal(2, "--flicker isn't a whole number of seconds, 0 or more")
  })
}

test "--flicker is named if its value is missing, and before a mistake in a file" with scenarios {
  with_tool(() => {
    result = run_command("changes.csv line.csv {each("--flicker", "--flicker -x", "--flicker x")}")
    expect result.exit_code == 2 and result.stdout.is_empty()
    expect result.stderr.contains("--flicker")
  })
}

test "a wrong command line exits with 2" with scenarios {
  with_tool(() => {
    expect run_command("line.csv none") == refusal(2, "\"none\": no such file or folder")
    expect run_command("line.csv changes.csv --end noon")
      == refusal(2, "--end isn't a time such as 2027-01-06 08:30:00")
    expect run_command("line.csv").exit_code == 2
  })
}
