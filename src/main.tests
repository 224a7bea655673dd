// These tests run the real main on a simulated machine.
import random
import unicode
import server/scenarios { CommandResult, run_command, start_command, write_file }

const bacteria: [u8] = embed "../examples/bacteria.txt"

pub const weather = """
  genes a b
  environment calm
  +3 a
  +3 b
  -3 a and b
  environment storm
  +5 a
  +2 b
  -9 a and b
  """

pub type FewGenes = Int where 1 <= it <= 7

pub fn with_tool(scene: fn()) {
  scenarios.run(main, autostart: false, () => {
    write_file("bacteria.txt", bacteria)
    scene()
  })
}

pub fn expect_output(command: Str, expected: Str) {
  expect run_command(command) == CommandResult { stdout: "{expected}\n" }
}

test "an ancestor that doesn't fit the model is refused" with scenarios {
  with_tool(() => {
    expect run_command("climb bacteria.txt --from pump,wall")
      == refusal(2, "--from: there's no gene named \"wall\"")
    expect run_command("climb bacteria.txt --from {each("0101", "010101", "01012", ",")}")
      == refusal(2, "--from: a pattern needs a 0 or a 1 for each gene, so 5 in all")
  })
}

pub fn refusal(exit_code: u8, message: Str) -> CommandResult {
  CommandResult { exit_code, stderr: "landscape: {message}\n" }
}

test "a mistake is explained, with its exit code" with scenarios {
  with_tool(() => {
    write_file("m", "genes a\n\n+1 b")
    expect run_command("scores m") == refusal(1, "m:3: there's no gene named \"b\"")
    expect run_command("scores x") == refusal(2, "x: no such file or folder")
    expect run_command("scores bacteria.txt -e hot")
      == refusal(2, "there's no environment named \"hot\"; the model has clean, antibiotic")
    expect run_command("").exit_code == 2
    expect run_command("--help").stdout.contains("usage")
  })
}

test "a reader that goes away ends the tool with 141" with scenarios {
  with_tool(() => {
    process = start_command("{each("scores", "scores -e clean,antibiotic", "odds")} bacteria.txt")
    process.close_output()
    expect process.wait_for_exit(1m) == 141
  })
}

test "the widest gap between scores is printed exactly" with scenarios {
  with_tool(() => {
    write_file(
      "m",
      """
        genes a
        environment x
        -4611686018427387904 not a
        +4611686018427387903 a
        environment y
        -9223372036854775807 a
        """,
    )
    expect run_command("climb m").stdout.contains("+9223372036854775807   4611686018427387903")
    expect run_command("compare m x y").stdout.contains("-a helps (+9223372036854775807)")
  })
}

test "a gene that's named twice in an ancestor is still on" with scenarios {
  with_tool(() => {
    expect run_command("climb bacteria.txt --from pump,pump")
      == run_command("climb bacteria.txt --from 10000")
  })
}

test "a mistake is found far into a file, in an environment that isn't asked for" with scenarios {
  with_tool(() => {
    write_file(
      "m",
      "genes a b\nenvironment x\nenvironment y\n{"+1 a and not b\n".repeat(2500)}+1 a or b",
    )
    expect run_command("peaks m -e x")
      == refusal(1, `m:2504: expected a condition such as "always", "pump" or "pump and not wall"`)
  })
}

test "effects aren't lost after a line that ends with a lone CR" with scenarios {
  with_tool(() => {
    write_file("m", "genes a b  # two genes\r100 always\r+5 a\r-3 b\r")
    expect run_command("peaks m") == refusal(
      1,
      "m:1: there's an unusual line break inside this line: "
        + "type it again, or save the file with Unix or Windows line endings",
    )
  })
}

// Runs a command with each pair of these ways to give one option, and with each way alone.
fn expect_only_once(command: Str, option: Str, ways: [Str]) {
  for first in ways {
    expect run_command("{command} {first}").exit_code == 0
    for second in ways {
      result = run_command("{command} {first} {second}")
      expect (result.exit_code, result.stdout) == (2, "")
      expect result.stderr.contains("{option} was given twice")
    }
  }
}

test "every command refuses an option that's given twice" with scenarios {
  with_tool(() => {
    (peaks, climb, scores) = ("peaks bacteria.txt", "climb bacteria.txt", "scores bacteria.txt")
    odds = "odds bacteria.txt"
    for command in [climb, odds] {
      expect_only_once(command, "--from", ["--from enzyme,activator", "--from fast", "--from=none"])
    }

    expect_only_once(odds, "--from-all", ["--from-all"])
    expect_only_once(odds, "--rule", ["--rule gain", "--rule=equal"])
    expect_only_once(peaks, "--members", ["--members"])
    for command in [peaks, climb, odds, scores] {
      expect_only_once(command, "--environment", [
        "-e antibiotic",
        "-eclean",
        "--environment clean",
      ])
    }

    for command in [peaks, climb, odds, "compare bacteria.txt clean antibiotic"] {
      expect_only_once(command, "--top", ["--top 10", "--top=1"])
    }
  })
}

test "doing as a notice says shows all the rows, whether or not --top was given" with scenarios {
  with_tool(() => {
    // In x each pair has one gene on, and in y both or neither, so each has 16 peaks.
    var x = "", y = ""
    for (a, b) in [("a", "b"), ("c", "d"), ("e", "f"), ("g", "h")] {
      x.add("+1 {a}\n+1 {b}\n-2 {a} and {b}\n")
      y.add("-1 {a}\n-1 {b}\n+2 {a} and {b}\n")
    }

    write_file("m", "genes a b c d e f g h\nenvironment x\n{x}environment y\n{y}")
    command = each("peaks m", "climb m", "odds m", "compare m x y", "compare m x x")
    given = each("", "--top 2")
    (_, notice) = run_command("{command} {given}").stdout.cut_text("To see them all, ")
    advice = (notice else panic("some rows are left out")).cut('.').0
    options = advice.replace("add ", "{given} ").replace("use ", "")
    expect run_command("{command} {options}") == run_command("{command} --top 999")
  })
}

test "a file that's named like an option doesn't count as one" with scenarios {
  with_tool(() => {
    write_file("--members", bacteria)
    expect run_command("peaks --members -- --members")
      == run_command("peaks bacteria.txt --members")
  })
}

test "different options go together, with a gene that's named twice in one" with scenarios {
  with_tool(() => {
    write_file("m", "genes a b\n-1 a\n-1 b\nenvironment wet\n+5 a and b\nenvironment dry\n+2 a\n")
    expect_output(
      "climb m --from a,a -e wet --top 1",
      """
        In wet, 4 combinations of 2 genes have 2 peaks.

        The steepest path, which always takes the change that helps most:

        step  change    gain  fitness  pattern  genes on
           0  ancestor             -1  10       a
           1  +b          +4        3  11       a b

        It ends on peak 1 (lone peak), and nothing is higher.

        Uphill paths from this ancestor reach 2 of 2 peaks, including the top.

        peak  fitness  kind       a shortest uphill path
           1        3  lone peak  start -1, +b 3
        ... and 1 more. To see them all, use --top 2.
        """,
    )
  })
}

test "every command refuses a gene named fitness, at its line" with scenarios {
  with_tool(() => {
    message = `"fitness" can't be a gene: that name is kept for the score`
    for command in ["scores m", "peaks m", "climb m", "odds m", "compare m default default"] {
      write_file("m", "genes fitness b\n+3 fitness\n")
      expect run_command(command) == refusal(1, "m:1: {message}")
      write_file("m", "# two lines of genes\ngenes a b\ngenes c fitness\n+3 a\n")
      expect run_command(command) == refusal(1, "m:3: {message}")
    }
  })
}

const utf8_advice = "this line has a byte that isn't UTF-8: save the file as UTF-8"

fn expect_mistake(model: [u8], line_number: Int, message: Str) {
  write_file("m", model)
  expect run_command("peaks m") == refusal(1, "m:{line_number}: {message}")
}

test "a byte that isn't UTF-8 is a mistake on its line, even in a comment" with scenarios {
  with_tool(() => {
    expect_mistake(concat(["genes a b\n+3 a # caf", [0xe9], "\n"]), 2, utf8_advice)
    expect_mistake(concat(["genes a b\n+3 c\n# caf", [0xe9], "\n"]), 2, `there's no gene named "c"`)
    expect_mistake(concat(["genes a b\r\n\r\n+3 c # caf", [0xc3]]), 3, utf8_advice)
    expect_mistake(concat(["# no genes yet\n# caf", [0xe9]]), 2, utf8_advice)

    var utf16: List<u8> = [0xff, 0xfe]
    for byte in "genes a b\n".bytes { utf16.extend([byte, 0]) }
    expect_mistake(utf16, 1, utf8_advice)
  })
}

// A valid model with every kind of line, and characters of every size.
const good_lines: List<Text> = [
  "# café €5 🐇",
  "genes a β-gal",
  "genes c # more",
  "",
  "100 always",
  "+1 a and not β-gal",
  "-2 not a and β-gal # the same genes",
  "environment x",
  "  +3 c\t",
  "environment y # not asked for",
  "+4 a",
]

// Wherever one of these is put in a text, the result isn't UTF-8.
const bad_bytes: List<List<u8>> = [
  [0xff],
  [0xe9],                    // é in Windows-1252
  [0x80],                    // the end of a character
  [0xf0, 0x9f, 0x90],        // the start of one
  [0xc0, 0x8a],              // a newline, in too many bytes
  [0xed, 0xa0, 0x80],        // a surrogate
  [0xf4, 0x90, 0x80, 0x80],  // past the last character
]

test "the first mistake is pointed out with its line, whatever bytes the file has" (seed: u64)
    with scenarios {
  var rng = random.new(seed), lines = copy good_lines

  // Some files are read in two pieces, which meet somewhere among the lines.
  if rng.below(4) == 0 { lines.insert(0, "#".repeat(buffer_size - rng.below(150))) }
  if rng.below(4) == 0 { lines[0].insert(0, "\u{feff}") }
  ending = ["\n", "\r\n"][rng.below(2)]

  // Half of them also have an ordinary mistake, somewhere after the genes.
  has_typo = rng.below(2) == 0
  typo_at = lines.size - rng.below(9)
  if has_typo { lines.insert(typo_at, "+1 z") }

  first_bad = rng.below(lines.size)
  var damaged = lines.map(line => copy line.bytes)
  for at in first_bad..lines.size {
    if at > first_bad and rng.below(8) != 0 { continue }
    place = rng.below(damaged[at].size + 1)
    damaged[at].replace_range(place, place, copy bad_bytes[rng.below(bad_bytes.size)])
  }

  text = concat([damaged.join(ending), if rng.below(2) == 0 { ending } else { "" }])
  with_tool(() => {
    if has_typo and typo_at < first_bad {
      expect_mistake(text, typo_at + 1, `there's no gene named "z"`)
    } else {
      expect_mistake(text, first_bad + 1, utf8_advice)
    }
  })
}

test "a quoted word shows its zero-width or no-break space" with scenarios {
  with_tool(() => {
    expect_mistake("genes a b\n+3 a\u{200b}\n", 2, `there's no gene named "a<U+200B>"`)
    write_file("m", "genes a b\nenvironment wet\n+1 a\nenvironment été\n+1 b\n")
    expect run_command("scores m -e wet,\u{a0}été")
      == refusal(2, `there's no environment named "<U+00A0>été"; the model has wet, été`)
  })
}

// Each character of a Unicode category but the plain space, and how a message has to show it.
fn spelled_out(category: Str) -> List<(Char, Text)> {
  var all = List<(Char, Text)>()
  for range in (unicode.category_ranges(category) else panic("it's a category")).chunks(2) {
    for code in range[0]..=range[1] {
      c = Char.of(u32(code)) else panic("it isn't a surrogate")
      if c != ' ' { all.push((c, "<U+{code.to_radix(16, 4).upper_ascii()}>")) }
    }
  }

  all
}

test "every format character is shown, in a word of the model" with scenarios {
  with_tool(() => {
    line = each("genes @", "environment @", "@ a", "+1 @", "+1 b and not @")
    for (c, shown) in spelled_out("Cf") {
      write_file("m", "genes a b\n{line.replace("@", "{c}a{c}")}")
      result = run_command("peaks m")
      expect result.exit_code == 1 and result.stderr.starts_with("landscape: m:2: ")
      expect result.stderr.contains("\"{shown}a{shown}\"")
    }
  })
}

test "every format character and odd space is shown, in a name on the command line" with scenarios {
  with_tool(() => {
    write_file("m", "genes a\nenvironment x")
    command = each(
      "peaks m -e @",
      "climb m -e @",
      "odds m -e x,@",
      "scores m -e @,x",
      "compare m @ x",
      "compare m x @",
      "climb m --from @",
      "odds m --from a,@",
    )
    for (c, shown) in spelled_out("Cf") + spelled_out("Zs") {
      result = run_command(command.replace("@", "{c}a{c}"))
      expect result.exit_code == 2 and result.stderr.contains("\"{shown}a{shown}\"")
    }
  })
}

test "wherever a format character is pasted in a model, no message hides it" with scenarios {
  text = good_lines.join("\n")
  with_tool(() => {
    for (at, _) in unicode.char_indices(text) {
      write_file("m", "{text[..at]}\u{200b}{text[at..]}")
      expect not run_command("peaks m").stderr.contains("\u{200b}")
    }
  })
}

test "only a word that looks like a fraction gets the advice on fractions" with scenarios {
  with_tool(() => {
    start = `expected "genes", "environment" or a whole number such as +5, but found`
    expect_mistake("genes a\nenviroment x", 2, "{start} \"enviroment\"")
    expect_mistake("genes a\n+ 3 a", 2, "{start} \"+\"")
    expect_mistake("genes a\n\u{2212}3 a", 2, "{start} \"\u{2212}3\"")
    expect_mistake(
      "genes a\n0.5 a",
      2,
      "{start} \"0.5\" (for fractions, multiply every effect by 10 or 100)",
    )
  })
}

test "odds refuses options that make no sense" with scenarios {
  with_tool(() => {
    for (options, message) in [
      ("--from none --from-all", "--from and --from-all can't be used together"),
      ("--rule fastest", "gain, equal"),
      ("--from wall", `--from: there's no gene named "wall"`),
      ("--top 0", "has to be at least 1"),
    ] {
      result = run_command("odds bacteria.txt {options}")
      expect (result.exit_code, result.stdout) == (2, "")
      expect result.stderr.contains(message)
    }
  })
}

test "the help has odds, and a second --help just prints it" with scenarios {
  with_tool(() => {
    expect run_command("--help").stdout.contains("odds MODEL")
    help = run_command("odds --help").stdout
    expect help.contains("--from-all")
    expect run_command("odds --help --help") == CommandResult { stdout: help }
  })
}

test "a bad name anywhere in a list is refused before anything is printed" with scenarios {
  with_tool(() => {
    command = each("odds", "scores")
    for series in ["clean,antibiotic,acid", "acid,clean", "acid"] {
      expect run_command("{command} bacteria.txt -e {series}")
        == refusal(2, `there's no environment named "acid"; the model has clean, antibiotic`)
    }

    for series in ["", ",", "clean,", ",clean", "clean,,antibiotic"] {
      expect run_command("{command} bacteria.txt --environment={series}")
        == refusal(2, "--environment has an empty name: join the names with single commas")
    }
  })
}

test "a list that would give two columns one name is refused" with scenarios {
  with_tool(() => {
    write_file("m", "genes a b\nenvironment x\nenvironment b\n+2 a\nenvironment fitness\n+1 b")
    advice = "list each environment once, and rename any that has a gene's name"
    for (list, name) in [("x,x", "x"), ("x,fitness,x", "x"), ("x,b", "b"), ("b,x", "b")] {
      expect run_command("scores m -e {list}")
        == refusal(2, "two columns would be named \"{name}\": {advice}")
    }

    // None of these has two columns of one name.
    expect_output("scores m -e b", "a,b,fitness\n0,0,0\n1,0,2\n0,1,0\n1,1,2")
    expect_output("scores m -e fitness,x", "a,b,fitness,x\n0,0,0,0\n1,0,0,0\n0,1,1,0\n1,1,1,0")

    expect run_command("scores m -e x,x,y")
      == refusal(2, `there's no environment named "y"; the model has x, b, fitness`)
  })
}

test "a mistake in the model is reported before anything about the list" with scenarios {
  with_tool(() => {
    write_file("m", "{weather}\nenvironment flood\n+1 c")
    expect run_command("scores m -e {each("calm,storm", "calm,calm", "calm,,hail")}")
      == refusal(1, `m:11: there's no gene named "c"`)
  })
}

test "peaks and climb take just one environment" with scenarios {
  with_tool(() => {
    write_file("m", weather)
    expect run_command("{each("peaks", "climb")} m -e calm,storm")
      == refusal(2, `there's no environment named "calm,storm"; the model has calm, storm`)
  })
}
