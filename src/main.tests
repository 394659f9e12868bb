// Lets the tests in command/ run the real main.

import server/scenarios { CommandResult, run_command }

// Runs the command once, on a simulated machine that has just these files.
pub fn run_with(files: [(Str, [u8])], arguments: Str, input: [u8] = []) -> CommandResult {
  var result = CommandResult {}
  scenarios.run(main, autostart: false, files: files, () => {
    result = run_command(arguments, input)
  })

  result
}
