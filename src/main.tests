// Runs the real main on a simulated machine. This file has the helpers, and the tests of the
// program as a whole. commands/ has a file of tests for each command, and for each kind of refusal.
import server/scenarios { CommandResult, run_command, start_command, write_file }

pub const bacteria: [u8] = embed "../examples/bacteria.txt"

pub const weather = """
  genes a b
  environment calm
  +3 a
  +3 b
  -3 a and b
  environment storm
  +5 a
  +2 b
  -9 a and b
  """

pub const bytes_per_read = buffer_size

pub fn with_tool(scene: fn()) {
  scenarios.run(main, autostart: false, () => {
    write_file("bacteria.txt", bacteria)
    scene()
  })
}

pub fn expect_output(command: Str, expected: Str) {
  expect run_command(command) == CommandResult { stdout: "{expected}\n" }
}

pub fn refusal(exit_code: u8, message: Str) -> CommandResult {
  CommandResult { exit_code, stderr: "landscape: {message}\n" }
}

test "a mistake is explained, with its exit code" with scenarios {
  with_tool(() => {
    write_file("m", "genes a\n\n+1 b")
    expect run_command("scores m") == refusal(1, "m:3: there's no gene named \"b\"")
    expect run_command("scores x") == refusal(2, "x: no such file or folder")
    expect run_command("scores bacteria.txt -e hot")
      == refusal(2, "there's no environment named \"hot\"; the model has clean, antibiotic")
    expect run_command("").exit_code == 2
    expect run_command("--help").stdout.contains("usage")
  })
}

test "a reader that goes away ends the tool with 141" with scenarios {
  with_tool(() => {
    process = start_command("{each("scores", "scores -e clean,antibiotic", "odds")} bacteria.txt")
    process.close_output()
    expect process.wait_for_exit(1m) == 141
  })
}

test "the widest gap between scores is printed exactly" with scenarios {
  with_tool(() => {
    write_file(
      "m",
      """
        genes a
        environment x
        -4611686018427387904 not a
        +4611686018427387903 a
        environment y
        -9223372036854775807 a
        """,
    )
    expect run_command("climb m").stdout.contains("+9223372036854775807   4611686018427387903")
    expect run_command("compare m x y").stdout.contains("-a helps (+9223372036854775807)")
  })
}
