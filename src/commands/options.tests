// The help, and which options go together.
import server/scenarios { CommandResult, run_command, write_file }
import ../main { bacteria, expect_output, with_tool }

test "the help has odds, and a second --help just prints it" with scenarios {
  with_tool(() => {
    expect run_command("--help").stdout.contains("odds MODEL")
    help = run_command("odds --help").stdout
    expect help.contains("--from-all")
    expect run_command("odds --help --help") == CommandResult { stdout: help }
  })
}

test "different options go together, with a gene that's named twice in one" with scenarios {
  with_tool(() => {
    write_file("m", "genes a b\n-1 a\n-1 b\nenvironment wet\n+5 a and b\nenvironment dry\n+2 a\n")
    expect_output(
      "climb m --from a,a -e wet --top 1",
      """
        In wet, 4 combinations of 2 genes have 2 peaks.

        The steepest path, which always takes the change that helps most:

        step  change    gain  fitness  pattern  genes on
           0  ancestor             -1  10       a
           1  +b          +4        3  11       a b

        It ends on peak 1 (lone peak), and nothing is higher.

        Uphill paths from this ancestor reach 2 of 2 peaks, including the top.

        peak  fitness  kind       a shortest uphill path
           1        3  lone peak  start -1, +b 3
        ... and 1 more. To see them all, use --top 2.
        """,
    )
  })
}

test "odds refuses options that make no sense" with scenarios {
  with_tool(() => {
    for (options, message) in [
      ("--from none --from-all", "--from and --from-all can't be used together"),
      ("--rule fastest", "gain, equal"),
      ("--from wall", `--from: there's no gene named "wall"`),
      ("--top 0", "has to be at least 1"),
    ] {
      result = run_command("odds bacteria.txt {options}")
      expect (result.exit_code, result.stdout) == (2, "")
      expect result.stderr.contains(message)
    }
  })
}

// Runs a command with each pair of these ways to give one option, and with each way alone.
fn expect_only_once(command: Str, option: Str, ways: [Str]) {
  for first in ways {
    expect run_command("{command} {first}").exit_code == 0
    for second in ways {
      result = run_command("{command} {first} {second}")
      expect (result.exit_code, result.stdout) == (2, "")
      expect result.stderr.contains("{option} was given twice")
    }
  }
}

test "every command refuses an option that's given twice" with scenarios {
  with_tool(() => {
    (peaks, climb, scores) = ("peaks bacteria.txt", "climb bacteria.txt", "scores bacteria.txt")
    odds = "odds bacteria.txt"
    for command in [climb, odds] {
      expect_only_once(command, "--from", ["--from enzyme,activator", "--from fast", "--from=none"])
    }

    expect_only_once(odds, "--from-all", ["--from-all"])
    expect_only_once(odds, "--rule", ["--rule gain", "--rule=equal"])
    expect_only_once(peaks, "--members", ["--members"])
    for command in [peaks, climb, odds, scores] {
      expect_only_once(command, "--environment", [
        "-e antibiotic",
        "-eclean",
        "--environment clean",
      ])
    }

    for command in [peaks, climb, odds, "compare bacteria.txt clean antibiotic"] {
      expect_only_once(command, "--top", ["--top 10", "--top=1"])
    }
  })
}

// Returns the first column of the help, as in "peaks MODEL" or "-e, --environment NAME".
fn help_entries(command: Str) -> List<Text> {
  run_command("{command} --help").stdout
    .lines()
    .filter(line => line.starts_with("  ") and not line.contains("--help"))
    .map(line => "{line.trim().cut_text("  ").0}")
}

// This goes by the help, so it also tries any flag that's added later.
test "every flag is refused the second time, under any of its names" with scenarios {
  with_tool(() => {
    var tried = List<Text>()
    for command in help_entries("") {
      for option in help_entries(command) {
        names = option.words().map(word => word.trim_suffix(","))
        is_flag = names.all(name => name.starts_with("-"))
        if not is_flag { continue }
        for first in names {
          for second in names {
            expect run_command("{command} {first} {second}").stderr.contains("was given twice")
          }
        }

        tried.push(option)
      }
    }

    expect tried.has("--members") and tried.has("--from-all")
  })
}

test "a file that's named like an option doesn't count as one" with scenarios {
  with_tool(() => {
    write_file("--members", bacteria)
    expect run_command("peaks --members -- --members")
      == run_command("peaks bacteria.txt --members")
  })
}

test "doing as a notice says shows all the rows, whether or not --top was given" with scenarios {
  with_tool(() => {
    // In x each pair has one gene on, and in y both or neither, so each has 16 peaks.
    var x = "", y = ""
    for (a, b) in [("a", "b"), ("c", "d"), ("e", "f"), ("g", "h")] {
      x.add("+1 {a}\n+1 {b}\n-2 {a} and {b}\n")
      y.add("-1 {a}\n-1 {b}\n+2 {a} and {b}\n")
    }

    write_file("m", "genes a b c d e f g h\nenvironment x\n{x}environment y\n{y}")
    command = each("peaks m", "climb m", "odds m", "compare m x y", "compare m x x")
    given = each("", "--top 2")
    (_, notice) = run_command("{command} {given}").stdout.cut_text("To see them all, use ")
    options = (notice else panic("some rows are left out")).cut('.').0
    expect run_command("{command} {options}") == run_command("{command} --top 999")
  })
}
