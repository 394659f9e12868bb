// These tests run the real main on a simulated machine.

import server/scenarios { CommandResult, run_command, write_file }

const example_line: [u8] = embed "../examples/line.csv"
const example_changes: [u8] = embed "../examples/changes.csv"
const example_report: [u8] = embed "../examples/report.txt"
const uneven_line: [u8] = embed "../examples/uneven_line.csv"
const uneven_changes: [u8] = embed "../examples/uneven_changes.csv"

const level_line = """
  machine,rate,capacity,delay
  filler,60,20,
  capper,60,20,
  labeler,60,20,
  packer,60,0,
  """

const header = "time,machine,state,reason\n"

// Runs the command once, on a machine that has just these files.
pub fn run_with(files: [(Str, [u8])], arguments: Str, input: [u8] = []) -> CommandResult {
  var result = CommandResult {}
  scenarios.run(main, autostart: false, files: files, () => {
    result = run_command(arguments, input)
  })

  result
}

fn with_tool(scene: fn()) {
  files: [(Str, [u8])] = [
    ("line.csv", example_line),
    ("changes.csv", example_changes),
    ("pair.csv", "machine,rate,capacity\nfiller,60,10\npacker,7.5\n"),
    ("long.csv", "machine,rate,capacity,delay\nfiller,60,600,\npacker,60,0,\n"),
    ("three.csv", "machine,rate,capacity,delay\nfiller,60,120,\ncapper,60,30,\npacker,60,0,\n"),
    ("uneven.csv", uneven_line),
    ("level.csv", level_line),
    ("ab.csv", "machine,rate,capacity,delay\na,60,600,\nb,60,600,\n"),
    ("abc.csv", "machine,rate,capacity,delay\na,60,600,\nb,60,600,\nc,60,600,\n"),
  ]

  scenarios.run(main, autostart: false, files: files, scene)
}

fn refusal(exit_code: u8, message: Str) -> CommandResult {
  CommandResult { exit_code, stderr: "firststop: {message}\n" }
}

test "the example" with scenarios {
  with_tool(() => {
    expect run_command("line.csv changes.csv")
      == CommandResult { stdout: example_report.utf8_lossy() }
  })
}

test "--flicker sets aside the waits up to its length, and 0 sets none aside" with scenarios {
  with_tool(() => {
    log = """
      time,machine,state,reason
      2027-01-06 08:00:00,filler,running,
      2027-01-06 08:00:00,capper,running,
      2027-01-06 08:00:00,labeler,running,
      2027-01-06 08:00:00,packer,running,
      2027-01-06 08:01:00,filler,starved,
      2027-01-06 08:01:02,filler,running,
      2027-01-06 08:02:00,capper,blocked,
      2027-01-06 08:02:03,capper,running,
      2027-01-06 08:03:00,capper,starved,
      2027-01-06 08:03:04,capper,running,
      2027-01-06 08:04:00,labeler,fault,door
      2027-01-06 08:04:01,labeler,running,
      2027-01-06 08:10:00,labeler,fault,jam
      2027-01-06 08:10:20,packer,starved,
      2027-01-06 08:11:00,labeler,running,
      2027-01-06 08:11:10,packer,running,
      """

    report = """
      Line: filler > capper > labeler > packer
      Log:  2027-01-06 08:00:00 to 2027-01-06 08:11:10

      Episode 1: unexplained, capper ran empty, 0.0 items lost
        08:03:00 to 08:03:04        4s  capper  starved, no cause found upstream

      Episode 2: labeler fault (door), 0.0 items lost
        08:04:00 to 08:04:01        1s  labeler  fault

      Episode 3: labeler fault (jam), 50.0 items lost
        08:10:00 to 08:11:00     1m00s  labeler  fault
        08:10:20 to 08:11:10       50s  packer   starved by labeler

      Original faults, by output lost at packer
        rank         items lost  time lost  lasted  episode  started   machine  reason
        1                  50.0        50s   1m00s        3  08:10:00  labeler  jam
        2                   0.0         0s      1s        2  08:04:00  labeler  door
        unexplained         0.0         0s
        total              50.0        50s

      Stopped time, by machine
        machine  own faults  other faults  unexplained  total
        filler           0s            0s           2s     2s
        capper           0s            0s           7s     7s
        labeler       1m01s            0s           0s  1m01s
        packer           0s           50s           0s    50s

      Routine waits, which are part of the unexplained time
        machine  starved  blocked
        filler        2s       0s
        capper        0s       3s

      """

    whole_report = """
      Line: filler > capper > labeler > packer
      Log:  2027-01-06 08:00:00 to 2027-01-06 08:11:10

      Episode 1: unexplained, filler ran empty, 0.0 items lost
        08:01:00 to 08:01:02        2s  filler  starved, no cause found upstream

      Episode 2: unexplained, capper backed up, 0.0 items lost
        08:02:00 to 08:02:03        3s  capper  blocked, no cause found downstream

      Episode 3: unexplained, capper ran empty, 0.0 items lost
        08:03:00 to 08:03:04        4s  capper  starved, no cause found upstream

      Episode 4: labeler fault (door), 0.0 items lost
        08:04:00 to 08:04:01        1s  labeler  fault

      Episode 5: labeler fault (jam), 50.0 items lost
        08:10:00 to 08:11:00     1m00s  labeler  fault
        08:10:20 to 08:11:10       50s  packer   starved by labeler

      Original faults, by output lost at packer
        rank         items lost  time lost  lasted  episode  started   machine  reason
        1                  50.0        50s   1m00s        5  08:10:00  labeler  jam
        2                   0.0         0s      1s        4  08:04:00  labeler  door
        unexplained         0.0         0s
        total              50.0        50s

      Stopped time, by machine
        machine  own faults  other faults  unexplained  total
        filler           0s            0s           2s     2s
        capper           0s            0s           7s     7s
        labeler       1m01s            0s           0s  1m01s
        packer           0s           50s           0s    50s

      """

    expect run_command("level.csv - --flicker 3", input: log) == CommandResult { stdout: report }
    expect run_command("level.csv - --flicker 0", input: log)
      == CommandResult { stdout: whole_report }
    expect run_command("level.csv -", input: log) == CommandResult { stdout: whole_report }
  })
}

test "a flicker takes the waits that it caused with it, however long they are" with scenarios {
  with_tool(() => {
    log = """
      time,machine,state,reason
      2027-01-06 08:00:00,filler,running,
      2027-01-06 08:00:00,capper,running,
      2027-01-06 08:00:00,labeler,running,
      2027-01-06 08:00:00,packer,running,
      2027-01-06 08:01:00,labeler,blocked,
      2027-01-06 08:01:01,capper,blocked,
      2027-01-06 08:01:02,labeler,running,
      2027-01-06 08:01:05,filler,blocked,
      2027-01-06 08:01:11,capper,running,
      2027-01-06 08:01:12,filler,running,
      2027-01-06 08:05:00,packer,fault,film
      2027-01-06 08:05:30,packer,running,
      """

    report = """
      Line: filler > capper > labeler > packer
      Log:  2027-01-06 08:00:00 to 2027-01-06 08:05:30

      Episode 1: packer fault (film), 30.0 items lost
        08:05:00 to 08:05:30       30s  packer  fault

      Original faults, by output lost at packer
        rank         items lost  time lost  lasted  episode  started   machine  reason
        1                  30.0        30s     30s        1  08:05:00  packer   film
        unexplained         0.0         0s
        total              30.0        30s

      Stopped time, by machine
        machine  own faults  other faults  unexplained  total
        filler           0s            0s           7s     7s
        capper           0s            0s          10s    10s
        labeler          0s            0s           2s     2s
        packer          30s            0s           0s    30s

      Routine waits, which are part of the unexplained time
        machine  starved  blocked
        filler        0s       7s
        capper        0s      10s
        labeler       0s       2s

      """

    expect run_command("level.csv - --flicker 2", input: log) == CommandResult { stdout: report }
  })
}

test "a wait that's routine on both grounds counts once, and pace needs --at" with scenarios {
  with_tool(() => {
    line = """
      machine,rate,capacity,delay
      depal,120,40,
      filler,60,90,
      labeler,90,60,
      packer,120,0,
      """

    log = """
      time,machine,state,reason
      2027-01-06 08:00:00,filler,running,
      2027-01-06 08:00:00,packer,running,
      2027-01-06 08:00:00,labeler,starved,
      2027-01-06 08:00:30,labeler,running,
      2027-01-06 08:02:00,labeler,starved,
      2027-01-06 08:02:02,labeler,running,
      2027-01-06 08:04:00,labeler,blocked,
      2027-01-06 08:04:02,labeler,running,
      2027-01-06 08:06:00,depal,starved,
      2027-01-06 08:06:01,depal,running,
      2027-01-06 08:08:00,depal,starved,
      2027-01-06 08:08:09,depal,running,
      2027-01-06 08:10:00,filler,fault,jam
      2027-01-06 08:10:40,filler,running,
      """

    with_at = """
      Line: depal > filler > labeler > packer
      Log:  2027-01-06 08:00:00 to 2027-01-06 08:10:40

      Episode 1: unexplained, depal ran empty, 0.0 items lost
        08:08:00 to 08:08:09        9s  depal  starved, no cause found upstream

      Episode 2: filler fault (jam), 40.0 items lost
        08:10:00 to 08:10:40       40s  filler  fault

      Original faults, by output lost at filler
        rank         items lost  time lost  lasted  episode  started   machine  reason
        1                  40.0        40s     40s        2  08:10:00  filler   jam
        unexplained         0.0         0s
        total              40.0        40s

      Stopped time, by machine
        machine  own faults  other faults  unexplained  total
        depal            0s            0s          10s    10s
        filler          40s            0s           0s    40s
        labeler          0s            0s          34s    34s
        packer           0s            0s           0s     0s

      Routine waits, which are part of the unexplained time
        machine  starved  blocked
        depal         1s       0s
        labeler      32s       2s

      """

    without_at = """
      Line: depal > filler > labeler > packer
      Log:  2027-01-06 08:00:00 to 2027-01-06 08:10:40
      Note: filler is slower than packer. Use --at to count losses at the slowest machine.

      Episode 1: unexplained, labeler ran empty, 0.0 items lost
        08:00:00 to 08:00:30       30s  labeler  starved, no cause found upstream

      Episode 2: unexplained, depal ran empty, 0.0 items lost
        08:08:00 to 08:08:09        9s  depal  starved, no cause found upstream

      Episode 3: filler fault (jam), 0.0 items lost
        08:10:00 to 08:10:40       40s  filler  fault

      Original faults, by output lost at packer
        rank         items lost  time lost  lasted  episode  started   machine  reason
        1                   0.0         0s     40s        3  08:10:00  filler   jam
        unexplained         0.0         0s
        total               0.0         0s

      Stopped time, by machine
        machine  own faults  other faults  unexplained  total
        depal            0s            0s          10s    10s
        filler          40s            0s           0s    40s
        labeler          0s            0s          34s    34s
        packer           0s            0s           0s     0s

      Routine waits, which are part of the unexplained time
        machine  starved  blocked
        depal         1s       0s
        labeler       2s       2s

      """

    write_file("given.csv", line)
    expect run_command("given.csv - --at filler --flicker 2", input: log)
      == CommandResult { stdout: with_at }
    expect run_command("given.csv - --flicker 2", input: log)
      == CommandResult { stdout: without_at }
  })
}

test "a flicker's parts are added together, without its other seconds" with scenarios {
  with_tool(() => {
    log = """
      time,machine,state,reason
      2027-01-06 08:00:00,filler,running,
      2027-01-06 08:00:00,capper,running,
      2027-01-06 08:00:00,labeler,running,
      2027-01-06 08:00:00,packer,running,
      2027-01-06 08:01:00,capper,starved,
      2027-01-06 08:01:02,filler,fault,jam
      2027-01-06 08:01:12,filler,running,
      2027-01-06 08:01:14,capper,running,
      2027-01-06 08:05:00,capper,starved,
      2027-01-06 08:05:01,filler,fault,door
      2027-01-06 08:05:11,filler,running,
      2027-01-06 08:05:13,capper,running,
      """

    report = """
      Line: filler > capper > labeler > packer
      Log:  2027-01-06 08:00:00 to 2027-01-06 08:05:13

      Episode 1: unexplained, capper ran empty, 0.0 items lost
        08:01:00 to 08:01:02        2s  capper  starved, no cause found upstream
        08:01:12 to 08:01:14        2s  capper  starved, no cause found upstream

      Episode 2: filler fault (jam), 0.0 items lost
        08:01:02 to 08:01:12       10s  filler  fault
        08:01:02 to 08:01:12       10s  capper  starved by filler

      Episode 3: filler fault (door), 0.0 items lost
        08:05:01 to 08:05:11       10s  filler  fault
        08:05:01 to 08:05:11       10s  capper  starved by filler

      Original faults, by output lost at packer
        rank         items lost  time lost  lasted  episode  started   machine  reason
        1                   0.0         0s     10s        2  08:01:02  filler   jam
        2                   0.0         0s     10s        3  08:05:01  filler   door
        unexplained         0.0         0s
        total               0.0         0s

      Stopped time, by machine
        machine  own faults  other faults  unexplained  total
        filler          20s            0s           0s    20s
        capper           0s           20s           7s    27s
        labeler          0s            0s           0s     0s
        packer           0s            0s           0s     0s

      Routine waits, which are part of the unexplained time
        machine  starved  blocked
        capper        3s       0s

      """

    expect run_command("level.csv - --flicker 3", input: log) == CommandResult { stdout: report }
  })
}

test "a flicker may be at the line's end, or cut off by the log's" with scenarios {
  with_tool(() => {
    log = """
      time,machine,state,reason
      2027-01-06 08:00:00,filler,running,
      2027-01-06 08:00:00,capper,running,
      2027-01-06 08:00:00,labeler,running,
      2027-01-06 08:00:00,packer,running,
      2027-01-06 08:01:00,packer,blocked,
      2027-01-06 08:01:02,packer,running,
      2027-01-06 08:02:00,labeler,starved,
      """

    report = """
      Line: filler > capper > labeler > packer
      Log:  2027-01-06 08:00:00 to 2027-01-06 08:02:05
      Note: labeler is still stopped when the log ends.

      Original faults, by output lost at filler
        rank         items lost  time lost  lasted  episode  started  machine  reason
        unexplained         0.0         0s
        total               0.0         0s

      Stopped time, by machine
        machine  own faults  other faults  unexplained  total
        filler           0s            0s           0s     0s
        capper           0s            0s           0s     0s
        labeler          0s            0s           5s     5s
        packer           0s            0s           2s     2s

      Routine waits, which are part of the unexplained time
        machine  starved  blocked
        labeler       5s       0s
        packer        0s       2s

      """

    expect run_command(
      "level.csv - --at filler --end '2027-01-06 08:02:05' --flicker 5",
      input: log,
    ) == CommandResult { stdout: report }
  })
}

test "a flicker that lost output is still printed" with scenarios {
  with_tool(() => {
    log = """
      time,machine,state,reason
      2027-01-06 08:00:00,filler,starved,
      2027-01-06 08:00:01,filler,running,
      2027-01-06 08:01:00,packer,starved,
      2027-01-06 08:01:02,packer,running,
      2027-01-06 08:02:00,labeler,starved,
      2027-01-06 08:02:01,packer,starved,
      2027-01-06 08:02:02,labeler,running,
      2027-01-06 08:02:16,packer,running,
      2027-01-06 08:02:16,capper,running,
      """

    report = """
      Line: filler > capper > labeler > packer
      Log:  2027-01-06 08:00:00 to 2027-01-06 08:02:16

      Episode 1: unexplained, packer ran empty, 2.0 items lost
        08:01:00 to 08:01:02        2s  packer  starved, no cause found upstream

      Episode 2: unexplained, labeler ran empty, 15.0 items lost
        08:02:00 to 08:02:02        2s  labeler  starved, no cause found upstream
        08:02:01 to 08:02:16       15s  packer   starved by labeler

      Original faults, by output lost at packer
        rank         items lost  time lost  lasted  episode  started  machine  reason
        unexplained        17.0        17s
        total              17.0        17s

      Stopped time, by machine
        machine  own faults  other faults  unexplained  total
        filler           0s            0s           1s     1s
        capper           0s            0s           0s     0s
        labeler          0s            0s           2s     2s
        packer           0s            0s          17s    17s

      Routine waits, which are part of the unexplained time
        machine  starved  blocked
        filler        1s       0s

      """

    at = each("", " --at packer")
    expect run_command("level.csv - --flicker 2{at}", input: log)
      == CommandResult { stdout: report }
  })
}

test "--flicker has no upper limit" with scenarios {
  with_tool(() => {
    seconds = each("20", "020", "9223372036854775807", "1{"0".repeat(40)}")
    log = "{header}2027-01-06 08:00:00,capper,starved\n2027-01-06 08:00:20,capper,running\n"
    report = run_command("level.csv - --flicker {seconds}", input: log).stdout
    expect not report.contains("Episode")
    expect report.lines().last() == "  capper       20s       0s"
  })
}

test "a mistake names its file and its line, and nothing is reported" with scenarios {
  with_tool(() => {
    expect run_command("pair.csv changes.csv")
      == refusal(1, "\"changes.csv\": line 3: the line has no machine \"capper\"")
    expect run_command("changes.csv line.csv")
      == refusal(1, "\"changes.csv\": the header has no \"rate\" column")
    expect run_command("line.csv -") == refusal(1, "standard input: the file is empty")
    expect run_command("line.csv changes.csv --end 2027-01-06T08:00:00")
      == refusal(1, "\"changes.csv\": --end is before the last state change")

    write_file("latin.csv", [u8(0xe9)])
    expect run_command("latin.csv changes.csv") == refusal(1, "\"latin.csv\": the file isn't UTF-8")
  })
}

test "measured delays under another heading are refused, and not ignored" with scenarios {
  with_tool(() => {
    write_file("units.csv", "machine,rate,capacity,Delay (s)\na,60,5,600\nb,60,0,\n")
    log = """
      time,machine,state,reason
      2027-01-06 08:00:00,a,fault,jam
      2027-01-06 08:01:00,a,running,
      2027-01-06 08:01:40,b,starved,
      2027-01-06 08:02:40,b,running,
      """

    expect run_command("units.csv -", input: log)
      == refusal(1, `"units.csv": the column "Delay (s)" must be named "delay"`)
  })
}

test "--at has to match a machine's name exactly" with scenarios {
  with_tool(() => {
    name = each("Filler", "fill", "füller", "0", `12"`)
    expect run_command("uneven.csv - --at '{name}'", input: uneven_changes.utf8_lossy())
      == refusal(2, "--at: the line has no machine \"{name}\"")
  })
}

test "--flicker has to be a whole number, 0 or more" with scenarios {
  with_tool(() => {
    seconds = each("1.5", "2.0", "-1", "+1", "", " 2", "2s", "1e3", "0x2", "1_0", "two", "２")
    expect run_command("line.csv changes.csv --flicker '{seconds}'")
      == refusal(2, "--flicker isn't a whole number of seconds, 0 or more")
  })
}

test "--flicker is named if its value is missing, and before a mistake in a file" with scenarios {
  with_tool(() => {
    result = run_command("changes.csv line.csv {each("--flicker", "--flicker -x", "--flicker x")}")
    expect result.exit_code == 2 and result.stdout.is_empty()
    expect result.stderr.contains("--flicker")
  })
}

test "a wrong command line exits with 2" with scenarios {
  with_tool(() => {
    expect run_command("line.csv none") == refusal(2, "\"none\": no such file or folder")
    expect run_command("line.csv changes.csv --end noon")
      == refusal(2, "--end isn't a time such as 2027-01-06 08:30:00")
    expect run_command("line.csv").exit_code == 2
  })
}
