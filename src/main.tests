// These tests run the real main on a simulated machine.

import server/scenarios { CommandResult, run_command, write_file }

const example_line: [u8] = embed "../examples/line.csv"
const example_changes: [u8] = embed "../examples/changes.csv"
const example_report: [u8] = embed "../examples/report.txt"

const header = "time,machine,state,reason\n"

fn with_tool(scene: fn()) {
  files: [(Str, [u8])] = [
    ("line.csv", example_line),
    ("changes.csv", example_changes),
    ("pair.csv", "machine,rate,capacity\nfiller,60,10\npacker,7.5\n"),
  ]

  scenarios.run(main, autostart: false, files: files, scene)
}

fn refusal(exit_code: u8, message: Str) -> CommandResult {
  CommandResult { exit_code, stderr: "firststop: {message}\n" }
}

test "the example" with scenarios {
  with_tool(() => {
    expect run_command("line.csv changes.csv")
      == CommandResult { stdout: example_report.utf8_lossy() }
  })
}

test "a night shift with offsets, whose fault is still open at the end" with scenarios {
  with_tool(() => {
    log = """
      {header}2027-01-06T23:59:00+01:00,filler,fault,
      2027-01-06T22:59:29Z,packer,starved,
      """

    expect run_command("pair.csv - --end 2027-01-07T00:01:00+01:00", input: log).stdout == """
      Line: filler > packer
      Log:  2027-01-06 23:59:00 to 2027-01-07 00:01:00 UTC+01:00
      Note: filler is still stopped when the log ends.
      Note: packer is still stopped when the log ends.

      Episode 1: filler fault, 11.4 items lost
        2027-01-06 23:59:00 to 2027-01-07 00:01:00     2m00s  filler  fault
        2027-01-06 23:59:29 to 2027-01-07 00:01:00     1m31s  packer  starved by filler

      Original faults, by output lost at packer
        rank         items lost  time lost  lasted  episode  started              machine  reason
        1                  11.4      1m31s   2m00s        1  2027-01-06 23:59:00  filler
        unexplained         0.0         0s
        total              11.4      1m31s

      Stopped time, by machine
        machine  own faults  other faults  unexplained  total
        filler        2m00s            0s           0s  2m00s
        packer           0s         1m31s           0s  1m31s

      """
  })
}

test "a backup from beyond the line's end is unexplained" with scenarios {
  with_tool(() => {
    log = "{header}2027-01-06 08:00:00,packer,blocked\n2027-01-06 08:00:09,filler,blocked\n"
    report = run_command("pair.csv - --end 2027-01-06T08:01:20", input: log).stdout
    expect report.contains("Episode 1: unexplained, packer backed up, 10.0 items lost\n")
    expect report.contains("1m20s  packer  blocked, no cause found downstream\n")
    expect report.contains("1m11s  filler  blocked by packer\n")
  })
}

test "a log with no stops" with scenarios {
  with_tool(() => {
    expect run_command("pair.csv -", input: "{header}2027-01-06 08:00:00,filler,running").stdout
      == """
        Line: filler > packer
        Log:  2027-01-06 08:00:00 to 2027-01-06 08:00:00
        Note: packer isn't in the log, so it counts as running throughout.

        The log has no stopped seconds to trace.

        """
  })
}

test "a stop that's too late or too brief to have a second isn't denied" with scenarios {
  with_tool(() => {
    restart = each("", "2027-01-06 08:00:00.9,filler,running\n")
    log = "{header}2027-01-06 08:00:00,filler,fault,jam\n{restart}"
    report = run_command("pair.csv -", input: log).stdout
    expect report.lines().last() == "The log has no stopped seconds to trace."
  })
}

test "a reason can't break a line or control the terminal" with scenarios {
  with_tool(() => {
    log = "{header}2027-01-06 08:00:00,filler,fault,\"a\nb\u{1b}c\"\n"
    report = run_command("pair.csv - --end 2027-01-06T08:01:00", input: log).stdout
    expect report.count("a\u{fffd}b\u{fffd}c") == 2
  })
}

test "a mistake names its file and its line, and nothing is reported" with scenarios {
  with_tool(() => {
    expect run_command("pair.csv changes.csv")
      == refusal(1, "\"changes.csv\": line 3: the line has no machine \"capper\"")
    expect run_command("changes.csv line.csv")
      == refusal(1, "\"changes.csv\": the header has no \"rate\" column")
    expect run_command("line.csv -") == refusal(1, "standard input: the file is empty")
    expect run_command("line.csv changes.csv --end 2027-01-06T08:00:00")
      == refusal(1, "\"changes.csv\": --end is before the last state change")

    write_file("latin.csv", [u8(0xe9)])
    expect run_command("latin.csv changes.csv") == refusal(1, "\"latin.csv\": the file isn't UTF-8")
  })
}

test "a wrong command line exits with 2" with scenarios {
  with_tool(() => {
    expect run_command("line.csv none") == refusal(2, "\"none\": no such file or folder")
    expect run_command("line.csv changes.csv --end noon")
      == refusal(2, "--end isn't a time such as 2027-01-06 08:30:00")
    expect run_command("line.csv").exit_code == 2
  })
}
