import random
import ./plain

const sample = """
  # A comment, and then a blank line.

  genes pump wall
  genes β-gal   # More genes may follow.
  100 always
  -3 pump

  environment clean
  environment antibiotic
    +8 pump and not wall and β-gal
  """

fn effects_in(text: Str, name: Str) -> List<Effect>? {
  Model.parse(text).environment(name)?.effects
}

fn mistake_in(text: Str) -> (Int, Problem)? {
  _ = Model.parse(text) catch mistake { return (mistake.line_number, mistake.problem) }
  none
}

test "each environment has the shared effects and its own" {
  shared = [Effect { amount: 100, mask: 0, wanted: 0 }, Effect { amount: -3, mask: 1, wanted: 1 }]
  own = Effect { amount: 8, mask: 0b111, wanted: 0b101 }
  expect Model.parse(sample).genes == ["pump", "wall", "β-gal"]
  expect Model.parse(sample).environment_names == ["clean", "antibiotic"]
  expect effects_in(sample, "clean") == shared
  expect Model.parse(sample, :first).environments.map(e => e.effects) == [shared]
  expect effects_in(sample, "antibiotic") == shared[..] + [own]
  expect effects_in(sample, "desert") is none
}

test "a model needs no environment" {
  expect Model.parse("genes a").environment_names == ["default"]
}

test "a file from a Windows editor or a web page is read" {
  text = "\u{feff}genes\u{a0}a\r\n+1\ta\r\n"
  expect effects_in(text, "default") == [Effect { amount: 1, mask: 1, wanted: 1 }]
}

test "a line break with no text on one side of it is just a blank" {
  text = "genes a\r\r\n\u{c}\n\r+1 a # c\r\r\n"
  expect effects_in(text, "default") == [Effect { amount: 1, mask: 1, wanted: 1 }]
  expect read_quickly(text, 100) == read_plainly(text)
}

test mistake_in {
  ""                                      => (1, :no_genes)
  "genes"                                 => (1, :no_genes)
  "\n+1 a"                                => (2, :no_genes)
  "genes a\n+1 a\ngenes b"                => (3, :late_genes)
  "genes a\nenvironment x\ngenes b"       => (3, :late_genes)
  "genes a b c d e f g h i j k l m n o p q r s t" => none
  "genes a b c d e f g h i j k l m n o p q r s t u" => (1, :too_many_genes)
  "genes a a"                             => (1, :repeated_name("a"))
  "genes a, b"                            => (1, :bad_name("a,"))
  "genes \"fitness\""                     => (1, :bad_name("\"fitness\""))
  "genes fitness"                         => (1, :gene_named_as_score)
  "genes 1a"                              => (1, :bad_name("1a"))
  "genes not"                             => (1, :bad_name("not"))
  "genes e\u{301}"                        => none
  "genes a\nenvironment"                  => (2, :unnamed_environment)
  "genes a\nenvironment dry season"       => (2, :unnamed_environment)
  "genes a\nenvironment dry:"             => (2, :bad_name("dry:"))
  "genes a\nenvironment x\nenvironment x" => (3, :repeated_name("x"))
  "genes a\n0.5 a"                        => (2, :bad_amount("0.5"))
  "genes a\n- 5 a"                        => (2, :bad_amount("-"))
  "genes a\n+1 A"                         => (2, :unknown_gene("A"))
  "genes caf\u{e9} b\n+3 cafe\u{301}\n"   => (2, :unknown_gene("cafe\u{301}"))
  "genes a\n+1"                           => (2, :bad_condition)
  "genes a\n+1 not"                       => (2, :bad_condition)
  "genes a\n+1 a and"                     => (2, :bad_condition)
  "genes a\n+1 and a"                     => (2, :bad_condition)
  "genes a\n+1 a and always"              => (2, :bad_condition)
  "genes a b\n+1 a or b"                  => (2, :bad_condition)
  "genes a\n+1 a and not a"               => (2, :repeated_name("a"))
  "genes a\n+9223372036854775808 a"       => (2, :too_large)
  "genes a\n-9223372036854775808 a"       => (2, :too_large)
  "genes a\n-9223372036854775807 a\n+1 a" => (3, :too_large)
}

test "a word gets the advice on fractions exactly when it has a digit and a fraction's mark" {
  (digits, marks) = (["0", "9"], [".", ",", "/", "%"])

  // The last of these is shown with digits, but isn't one.
  pieces = digits[..] + marks + ["-", ":", "e", "½", "٣", "\u{200b}"]
  for first in pieces {
    for second in pieces {
      word = "{first}x{second}"
      (_, problem) = mistake_in("genes a\n{word} a") else panic("it isn't a whole number")
      is_fraction =
        (digits.has(first) and marks.has(second)) or (marks.has(first) and digits.has(second))
      expect problem.message().ends_with(if is_fraction { "by 10 or 100)" } else { quoted(word) })
    }
  }
}

test "the limit on amounts covers each environment with the shared effects" {
  text = "genes a\n9223372036854775806 a\nenvironment x\n+1 a\nenvironment y\n-1 a"
  expect mistake_in(text) is none
  expect mistake_in(text + "\n+1 a") == (7, :too_large)
}

test "effects that are written out read back the same" (seed: u64, gene_count: genes.GeneCount) {
  effects = plain.random_effects(seed, gene_count, 12, 1000)
  expect effects_in(plain.model_text(gene_count, effects), "default") == effects
}

fn read_quickly(text: [u8], buffer_size: Size, wanted: Wanted = :all) -> Model? {
  Model.parse_quickly(wanted, buffer_size, (at, edit into) => {
    piece = text[at..].first_items(into.size)
    into[..piece.size].copy_from(piece)
    piece.size
  })
}

fn read_plainly(bytes: [u8]) -> Model? {
  model = Model.parse(bytes) catch _ { return none }
  expect bytes.utf8() is not none  // The readers share their check, so agreeing isn't enough.
  model
}

const examples = embed "../examples/"

test "the examples are read the same quickly, however they're cut" {
  for (_, text) in examples {
    expect read_quickly(text, each(128, 129, 500, text.size, text.size + 1)) == read_plainly(text)
    expect read_plainly(text) is not none
  }
}

test "a line that's longer than the buffer is left to the plain reader" {
  expect read_quickly("genes pump wall\n", 15) is none
  expect read_quickly("genes pump wall\n", 16) == read_plainly("genes pump wall")
}

test "an environment that isn't wanted is checked but not kept" {
  text = "genes a\n+1 a\nenvironment x\n+2 a\nenvironment y\n+3 a\n"
  model = read_quickly(text, 100, :named(["y"])) else panic("the model is valid")
  expect model.environment_names == ["x", "y"]
  expect model.environments == Model.parse(text).environments[1..].list()
  expect read_quickly(text, 100, :first)?.environments == Model.parse(text).environments[..1].list()
  expect read_quickly(text + each("+1 b", "9223372036854775804 a"), 100, :first) is none
}

// Some of these start or end alike, and the last two are as long as a name can be to be read
// quickly, and a byte longer.
const tricky_names: List<Text> = [
  "a", "an", "andy", "no", "notch", "g1x", "g2x", "β-gal", "abcdefghijklmnopqrstuvwxyz0",
  "abcdefghijklmnopqrstuvwxyz01",
]

const oddities: List<Text> = [
  " ",
  "  ",
  "\t",
  "\r",
  "\n",
  "#",
  " # é",
  "\u{a0}",
  "\u{feff}",
  "\u{1}",
  "not ",
  " and ",
  " and a",
  "always",
  "x",
  "0",
  "-",
  "+",
  ".",
  "99999999",
  "9223372036854775807",
  "\nenvironment x\n",
  "\ngenes b\n",
]

// Writes short tables of effects, with an oddity or a missing byte in a few places.
fn tricky_model(seed: u64) -> List<u8> {
  var rng = random.new(seed), names = copy tricky_names
  var text = "{if rng.below(9) == 0 { byte_order_mark } else { "" }}genes {names.join(" ")}\n"
  for _ in 0..3 {
    rng.shuffle(edit names)
    size = 1 + rng.below(4)
    for _ in 0..3 {
      terms = names[..size].map(name => if rng.below(2) == 0 { "not {name}" } else { "{name}" })
      text.add(
        "{["", "+", "-"][rng.below(3)]}{rng.below(10.pow(rng.below(11)))} {terms.join(" and ")}\n"
      )
    }
  }

  var bytes = text.into_bytes()
  for _ in 0..rng.below(3) {
    // Half of the changes are at the end of a word, where the readers could most easily differ.
    var at = rng.below(bytes.size)
    if rng.below(2) == 0 { at += bytes[at..].find_where(byte => byte <= ' ') else 0 }
    match rng.below(8) {
      0 => bytes.remove(at)
      1 => bytes.insert(at, 0xff)
      else => bytes.replace_range(at, at, copy oddities[rng.below(oddities.size)].bytes)
    }
  }

  bytes
}

test "the quick reader takes and refuses the same models as the plain one" (seed: u64, extra: u8) {
  for turn in 0..20 {
    text = tricky_model(seed +% u64(turn))
    expect read_quickly(text, 300 + Int(extra)) == read_plainly(text)
  }
}

test "a comment has to be UTF-8 too" {
  expect read_quickly(concat(["genes a\n+1 a # ", [0xff]]), 100) is none
}

// The quick reader compares a name's bytes whole, where the plain one first splits the line.
test "no name has a character at which the plain reader would split it" {
  for code in 0..=0x10_ffff {
    if Char.of(u32(code)) is some(c) and (c.is_space() or c == '#') { expect not is_name_char(c) }
  }
}

// The line before decides whether the quick reader expects the same genes, or looks them up.
fn expect_read_alike(before: Str, line: [u8]) {
  text = concat(["genes a an notch\n{before}\n", line, "\n-2 an\n"])
  expect read_quickly(text, 100) == read_plainly(text)
}

test "the readers agree on every line that's one byte from a usual one" {
  set_time_limit(120s)
  line = each("-19 not a and notch #c", "12345678 an").bytes
  before = each("1 a and notch", "1 an")
  for at in 0..=line.size {
    rest = line[min(at + 1, line.size)..]
    expect_read_alike(before, concat([line[..at], rest]))
    for byte in 0..256 {
      expect_read_alike(before, concat([line[..at], [u8(byte)], rest]))
      expect_read_alike(before, concat([line[..at], [u8(byte)], line[at..]]))
    }
  }
}

test "the readers agree on every condition of up to five words" {
  set_time_limit(120s)
  before = each("1 a", "1 a and an")
  var lines: List<Text> = ["3"]
  for _ in 0..5 {
    lines = lines.flat_map(line => ["a", "an", "and", "not", "always"].map(word => "{line} {word}"))
    for line in lines { expect_read_alike(before, line) }
  }
}

// Everything that Unicode says ends a line, and that an editor may show as the end of one.
const line_endings: List<Text> = [
  "\n",
  "\r\n",
  "\r",
  "\u{b}",
  "\u{c}",
  "\u{85}",
  "\u{2028}",
  "\u{2029}",
]

// A valid model with every kind of line, some of them with comments.
fn lines_of_every_kind(seed: u64) -> List<Text> {
  var rng = random.new(seed)
  text = "genes g0 g1\ngenes g2\n# shared\n"
    + plain.effect_lines(3, plain.random_effects(seed, 3, 3, 9))
    + "environment x\n# its own\n"
    + plain.effect_lines(3, plain.random_effects(seed +% 1, 3, 3, 9))
    + "environment y\n"
  text.lines().map(line => "{line}{["", " ", "#", "  # é"][rng.below(4)]}")
}

test "however a line ends, the model is read as it looks, or that line is pointed out" (seed: u64) {
  lines = lines_of_every_kind(seed)
  as_it_looks = Model.parse(lines.join("\n"))
  for ending in line_endings {
    for count in 1..=lines.size {
      text = lines[..count].join("\n") + ending + lines[count..].join("\n")
      if mistake_in(text) is some((line_number, _)) {
        expect line_number == count and not ending.ends_with("\n")
        expect read_quickly(text, 100) is none
      } else {
        expect Model.parse(text) == as_it_looks
        expect read_quickly(text, 100) == as_it_looks
      }
    }
  }
}
