// Runs the real main on a simulated machine, for the tests in command/, which has a file for each
// subject.
import server/scenarios { CommandResult, run_command }

// No rule rewrites it and no term is sent, so only the token has anything to do.
pub const constant = "symbols a\nformula 7"

const cube: [u8] = embed "../examples/cube.txt"
const spin: [u8] = embed "../examples/spin.txt"
const stages: [u8] = embed "../examples/stages.txt"
const not_utf8: [u8] = [0xff]

pub fn with_tool(scene: fn()) {
  files: [(Str, [u8])] = [
    ("cube.txt", cube),
    ("spin.txt", spin),
    ("stages.txt", stages),
    ("latin.txt", not_utf8),
  ]
  scenarios.run(main, autostart: false, files: files, scene)
}

// Checks the exit code, and all that's printed.
pub fn expect_run(options: Str, input: Str, expected: CommandResult) {
  with_tool(() => { expect run_command(options, input: input) == expected })
}

pub fn finished(stdout: Str) -> CommandResult { CommandResult { stdout } }

pub fn out_of_ticks(ticks: Str, stdout: Str) -> CommandResult {
  stderr = "algebra: completion wasn't announced in {ticks}\n"
  CommandResult { exit_code: 1, stdout, stderr }
}

pub fn overflowed(stdout: Str) -> CommandResult {
  stderr = "algebra: rewriting made a power above 9223372036854775807\n"
  CommandResult { exit_code: 1, stdout, stderr }
}

pub fn refused(message: Str) -> CommandResult {
  CommandResult { exit_code: 2, stderr: "algebra: {message}\n" }
}
