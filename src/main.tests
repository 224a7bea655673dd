// These tests run the real main on a simulated machine.
import server/scenarios { CommandResult, run_command, start_command, write_file }

const bacteria: [u8] = embed "../examples/bacteria.txt"

pub const weather = """
  genes a b
  environment calm
  +3 a
  +3 b
  -3 a and b
  environment storm
  +5 a
  +2 b
  -9 a and b
  """

pub const bytes_per_read = buffer_size

pub type FewGenes = Int where 1 <= it <= 7

pub fn with_tool(scene: fn()) {
  scenarios.run(main, autostart: false, () => {
    write_file("bacteria.txt", bacteria)
    scene()
  })
}

pub fn expect_output(command: Str, expected: Str) {
  expect run_command(command) == CommandResult { stdout: "{expected}\n" }
}

test "an ancestor that doesn't fit the model is refused" with scenarios {
  with_tool(() => {
    expect run_command("climb bacteria.txt --from pump,wall")
      == refusal(2, "--from: there's no gene named \"wall\"")
    expect run_command("climb bacteria.txt --from {each("0101", "010101", "01012", ",")}")
      == refusal(2, "--from: a pattern needs a 0 or a 1 for each gene, so 5 in all")
  })
}

pub fn refusal(exit_code: u8, message: Str) -> CommandResult {
  CommandResult { exit_code, stderr: "landscape: {message}\n" }
}

test "a mistake is explained, with its exit code" with scenarios {
  with_tool(() => {
    write_file("m", "genes a\n\n+1 b")
    expect run_command("scores m") == refusal(1, "m:3: there's no gene named \"b\"")
    expect run_command("scores x") == refusal(2, "x: no such file or folder")
    expect run_command("scores bacteria.txt -e hot")
      == refusal(2, "there's no environment named \"hot\"; the model has clean, antibiotic")
    expect run_command("").exit_code == 2
    expect run_command("--help").stdout.contains("usage")
  })
}

test "a reader that goes away ends the tool with 141" with scenarios {
  with_tool(() => {
    process = start_command("{each("scores", "scores -e clean,antibiotic", "odds")} bacteria.txt")
    process.close_output()
    expect process.wait_for_exit(1m) == 141
  })
}

test "the widest gap between scores is printed exactly" with scenarios {
  with_tool(() => {
    write_file(
      "m",
      """
        genes a
        environment x
        -4611686018427387904 not a
        +4611686018427387903 a
        environment y
        -9223372036854775807 a
        """,
    )
    expect run_command("climb m").stdout.contains("+9223372036854775807   4611686018427387903")
    expect run_command("compare m x y").stdout.contains("-a helps (+9223372036854775807)")
  })
}

test "a gene that's named twice in an ancestor is still on" with scenarios {
  with_tool(() => {
    expect run_command("climb bacteria.txt --from pump,pump")
      == run_command("climb bacteria.txt --from 10000")
  })
}

// Runs a command with each pair of these ways to give one option, and with each way alone.
fn expect_only_once(command: Str, option: Str, ways: [Str]) {
  for first in ways {
    expect run_command("{command} {first}").exit_code == 0
    for second in ways {
      result = run_command("{command} {first} {second}")
      expect (result.exit_code, result.stdout) == (2, "")
      expect result.stderr.contains("{option} was given twice")
    }
  }
}

test "every command refuses an option that's given twice" with scenarios {
  with_tool(() => {
    (peaks, climb, scores) = ("peaks bacteria.txt", "climb bacteria.txt", "scores bacteria.txt")
    odds = "odds bacteria.txt"
    for command in [climb, odds] {
      expect_only_once(command, "--from", ["--from enzyme,activator", "--from fast", "--from=none"])
    }

    expect_only_once(odds, "--from-all", ["--from-all"])
    expect_only_once(odds, "--rule", ["--rule gain", "--rule=equal"])
    expect_only_once(peaks, "--members", ["--members"])
    for command in [peaks, climb, odds, scores] {
      expect_only_once(command, "--environment", [
        "-e antibiotic",
        "-eclean",
        "--environment clean",
      ])
    }

    for command in [peaks, climb, odds, "compare bacteria.txt clean antibiotic"] {
      expect_only_once(command, "--top", ["--top 10", "--top=1"])
    }
  })
}

test "doing as a notice says shows all the rows, whether or not --top was given" with scenarios {
  with_tool(() => {
    // In x each pair has one gene on, and in y both or neither, so each has 16 peaks.
    var x = "", y = ""
    for (a, b) in [("a", "b"), ("c", "d"), ("e", "f"), ("g", "h")] {
      x.add("+1 {a}\n+1 {b}\n-2 {a} and {b}\n")
      y.add("-1 {a}\n-1 {b}\n+2 {a} and {b}\n")
    }

    write_file("m", "genes a b c d e f g h\nenvironment x\n{x}environment y\n{y}")
    command = each("peaks m", "climb m", "odds m", "compare m x y", "compare m x x")
    given = each("", "--top 2")
    (_, notice) = run_command("{command} {given}").stdout.cut_text("To see them all, ")
    advice = (notice else panic("some rows are left out")).cut('.').0
    options = advice.replace("add ", "{given} ").replace("use ", "")
    expect run_command("{command} {options}") == run_command("{command} --top 999")
  })
}

test "a file that's named like an option doesn't count as one" with scenarios {
  with_tool(() => {
    write_file("--members", bacteria)
    expect run_command("peaks --members -- --members")
      == run_command("peaks bacteria.txt --members")
  })
}

test "different options go together, with a gene that's named twice in one" with scenarios {
  with_tool(() => {
    write_file("m", "genes a b\n-1 a\n-1 b\nenvironment wet\n+5 a and b\nenvironment dry\n+2 a\n")
    expect_output(
      "climb m --from a,a -e wet --top 1",
      """
        In wet, 4 combinations of 2 genes have 2 peaks.

        The steepest path, which always takes the change that helps most:

        step  change    gain  fitness  pattern  genes on
           0  ancestor             -1  10       a
           1  +b          +4        3  11       a b

        It ends on peak 1 (lone peak), and nothing is higher.

        Uphill paths from this ancestor reach 2 of 2 peaks, including the top.

        peak  fitness  kind       a shortest uphill path
           1        3  lone peak  start -1, +b 3
        ... and 1 more. To see them all, use --top 2.
        """,
    )
  })
}

test "odds refuses options that make no sense" with scenarios {
  with_tool(() => {
    for (options, message) in [
      ("--from none --from-all", "--from and --from-all can't be used together"),
      ("--rule fastest", "gain, equal"),
      ("--from wall", `--from: there's no gene named "wall"`),
      ("--top 0", "has to be at least 1"),
    ] {
      result = run_command("odds bacteria.txt {options}")
      expect (result.exit_code, result.stdout) == (2, "")
      expect result.stderr.contains(message)
    }
  })
}

test "the help has odds, and a second --help just prints it" with scenarios {
  with_tool(() => {
    expect run_command("--help").stdout.contains("odds MODEL")
    help = run_command("odds --help").stdout
    expect help.contains("--from-all")
    expect run_command("odds --help --help") == CommandResult { stdout: help }
  })
}

test "a bad name anywhere in a list is refused before anything is printed" with scenarios {
  with_tool(() => {
    command = each("odds", "scores")
    for series in ["clean,antibiotic,acid", "acid,clean", "acid"] {
      expect run_command("{command} bacteria.txt -e {series}")
        == refusal(2, `there's no environment named "acid"; the model has clean, antibiotic`)
    }

    for series in ["", ",", "clean,", ",clean", "clean,,antibiotic"] {
      expect run_command("{command} bacteria.txt --environment={series}")
        == refusal(2, "--environment has an empty name: join the names with single commas")
    }
  })
}

test "a list that would give two columns one name is refused" with scenarios {
  with_tool(() => {
    write_file("m", "genes a b\nenvironment x\nenvironment b\n+2 a\nenvironment fitness\n+1 b")
    advice = "list each environment once, and rename any that has a gene's name"
    for (list, name) in [("x,x", "x"), ("x,fitness,x", "x"), ("x,b", "b"), ("b,x", "b")] {
      expect run_command("scores m -e {list}")
        == refusal(2, "two columns would be named \"{name}\": {advice}")
    }

    // None of these has two columns of one name.
    expect_output("scores m -e b", "a,b,fitness\n0,0,0\n1,0,2\n0,1,0\n1,1,2")
    expect_output("scores m -e fitness,x", "a,b,fitness,x\n0,0,0,0\n1,0,0,0\n0,1,1,0\n1,1,1,0")

    expect run_command("scores m -e x,x,y")
      == refusal(2, `there's no environment named "y"; the model has x, b, fitness`)
  })
}

test "peaks and climb take just one environment" with scenarios {
  with_tool(() => {
    write_file("m", weather)
    expect run_command("{each("peaks", "climb")} m -e calm,storm")
      == refusal(2, `there's no environment named "calm,storm"; the model has calm, storm`)
  })
}
