// How a mistake in the model is reported.
import random
import server/scenarios { run_command, write_file }
import ../main { bytes_per_read, refusal, weather, with_tool }

pub fn expect_mistake(model: [u8], line_number: Int, message: Str) {
  write_file("m", model)
  expect run_command("peaks m") == refusal(1, "m:{line_number}: {message}")
}

test "a mistake is found far into a file, in an environment that isn't asked for" with scenarios {
  with_tool(() => {
    write_file(
      "m",
      "genes a b\nenvironment x\nenvironment y\n{"+1 a and not b\n".repeat(2500)}+1 a or b",
    )
    expect run_command("peaks m -e x")
      == refusal(1, `m:2504: expected a condition such as "always", "pump" or "pump and not wall"`)
  })
}

test "effects aren't lost after a line that ends with a lone CR" with scenarios {
  with_tool(() => {
    write_file("m", "genes a b  # two genes\r100 always\r+5 a\r-3 b\r")
    expect run_command("peaks m") == refusal(
      1,
      "m:1: there's an unusual line break inside this line: "
        + "type it again, or save the file with Unix or Windows line endings",
    )
  })
}

test "every command refuses a gene named fitness, at its line" with scenarios {
  with_tool(() => {
    message = `"fitness" can't be a gene: that name is kept for the score`
    for command in ["scores m", "peaks m", "climb m", "odds m", "compare m default default"] {
      write_file("m", "genes fitness b\n+3 fitness\n")
      expect run_command(command) == refusal(1, "m:1: {message}")
      write_file("m", "# two lines of genes\ngenes a b\ngenes c fitness\n+3 a\n")
      expect run_command(command) == refusal(1, "m:3: {message}")
    }
  })
}

test "only a word that looks like a fraction gets the advice on fractions" with scenarios {
  with_tool(() => {
    start = `expected "genes", "environment" or a whole number such as +5, but found`
    expect_mistake("genes a\nenviroment x", 2, "{start} \"enviroment\"")
    expect_mistake("genes a\n+ 3 a", 2, "{start} \"+\"")
    expect_mistake("genes a\n\u{2212}3 a", 2, "{start} \"\u{2212}3\"")
    expect_mistake(
      "genes a\n0.5 a",
      2,
      "{start} \"0.5\" (for fractions, multiply every effect by 10 or 100)",
    )
  })
}

test "a mistake in the model is reported before anything about the list" with scenarios {
  with_tool(() => {
    write_file("m", "{weather}\nenvironment flood\n+1 c")
    expect run_command("scores m -e {each("calm,storm", "calm,calm", "calm,,hail")}")
      == refusal(1, `m:11: there's no gene named "c"`)
  })
}

const utf8_advice = "this line has a byte that isn't UTF-8: save the file as UTF-8"

test "a byte that isn't UTF-8 is a mistake on its line, even in a comment" with scenarios {
  with_tool(() => {
    expect_mistake(concat(["genes a b\n+3 a # caf", [0xe9], "\n"]), 2, utf8_advice)
    expect_mistake(concat(["genes a b\n+3 c\n# caf", [0xe9], "\n"]), 2, `there's no gene named "c"`)
    expect_mistake(concat(["genes a b\r\n\r\n+3 c # caf", [0xc3]]), 3, utf8_advice)
    expect_mistake(concat(["# no genes yet\n# caf", [0xe9]]), 2, utf8_advice)

    var utf16: List<u8> = [0xff, 0xfe]
    for byte in "genes a b\n".bytes { utf16.extend([byte, 0]) }
    expect_mistake(utf16, 1, utf8_advice)
  })
}

// A valid model with every kind of line, and characters of every size.
pub const good_lines: List<Text> = [
  "# café €5 🐇",
  "genes a β-gal",
  "genes c # more",
  "",
  "100 always",
  "+1 a and not β-gal",
  "-2 not a and β-gal # the same genes",
  "environment x",
  "  +3 c\t",
  "environment y # not asked for",
  "+4 a",
]

// Wherever one of these is put in a text, the result isn't UTF-8.
const bad_bytes: List<List<u8>> = [
  [0xff],
  [0xe9],                    // é in Windows-1252
  [0x80],                    // the end of a character
  [0xf0, 0x9f, 0x90],        // the start of one
  [0xc0, 0x8a],              // a newline, in too many bytes
  [0xed, 0xa0, 0x80],        // a surrogate
  [0xf4, 0x90, 0x80, 0x80],  // past the last character
]

test "the first mistake is pointed out with its line, whatever bytes the file has" (seed: u64)
    with scenarios {
  var rng = random.new(seed), lines = copy good_lines

  // Some files are read in two pieces, which meet somewhere among the lines.
  if rng.below(4) == 0 { lines.insert(0, "#".repeat(bytes_per_read - rng.below(150))) }
  if rng.below(4) == 0 { lines[0].insert(0, "\u{feff}") }
  ending = ["\n", "\r\n"][rng.below(2)]

  // Half of them also have an ordinary mistake, somewhere after the genes.
  has_typo = rng.below(2) == 0
  typo_at = lines.size - rng.below(9)
  if has_typo { lines.insert(typo_at, "+1 z") }

  first_bad = rng.below(lines.size)
  var damaged = lines.map(line => copy line.bytes)
  for at in first_bad..lines.size {
    if at > first_bad and rng.below(8) != 0 { continue }
    place = rng.below(damaged[at].size + 1)
    damaged[at].replace_range(place, place, copy bad_bytes[rng.below(bad_bytes.size)])
  }

  text = concat([damaged.join(ending), if rng.below(2) == 0 { ending } else { "" }])
  with_tool(() => {
    if has_typo and typo_at < first_bad {
      expect_mistake(text, typo_at + 1, `there's no gene named "z"`)
    } else {
      expect_mistake(text, first_bad + 1, utf8_advice)
    }
  })
}
