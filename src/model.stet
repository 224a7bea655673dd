// Reads the file in which a student describes genes, their effects and the environments.
//
//     genes pump wall
//     100 always
//     -3 pump
//
//     environment antibiotic
//     +8 pump and not wall
import unicode
import ./genes { Effect, Gene, Genotype, add_magnitude, max_genes }
import ./line_breaks { has_inner_break }
import ./quick_effects { EffectReader }
import ./quoting { quoted }

pub type GeneNames = List<Text> where 1 <= it.size <= max_genes

// What the CSV calls the score's column, which stands beside those of the genes.
pub const score_name = "fitness"

// No gene has the name of another, or of the score.
pub spec fn have_own_names(names: [Text]) -> Bool {
  every at, name in names {
    name != score_name and every earlier in 0..at { names[earlier] != name }
  }
}

pub data Environment { name: Text, effects: List<Effect> }

pub type Model {
  pub readonly genes: GeneNames,
  pub readonly environment_names: List<Text>,
  environments: List<Environment>,  // just the wanted ones, each with the shared effects too
}
  // There's always a first environment, for a command that doesn't name one.
  claim @environment_names.size >= 1

  claim have_own_names(@genes)

// The environments whose effects are worth keeping. The others are only checked.
pub type Wanted = all | first | named(List<Text>)

pub data Mistake { line_number: Int, problem: Problem }

pub type Problem =
  | not_utf8
  | unusual_line_break
  | no_genes
  | late_genes
  | too_many_genes
  | unnamed_environment
  | bad_name(Text)
  | gene_named_as_score
  | repeated_name(Text)
  | unknown_gene(Text)
  | bad_amount(Text)
  | bad_condition
  | too_large
  | bad_pattern(gene_count: Int)

pub fn Problem.message(self) -> Text {
  match self {
    :not_utf8 => "this line has a byte that isn't UTF-8: save the file as UTF-8"
    :unusual_line_break => "there's an unusual line break inside this line: "
      + "type it again, or save the file with Unix or Windows line endings"
    :no_genes => "expected the names of the genes, as in \"genes pump wall\""
    :late_genes => "all of the genes have to be named before any effect or environment"
    :too_many_genes => "a model can have at most {max_genes} genes"
    :unnamed_environment => "expected one name, as in \"environment dry_season\""
    :bad_name(name) => "{quoted(name)} can't be a name: start with a letter, use only letters, "
      + "digits, _ and -, and avoid the words {reserved_words.join(", ")}"
    :gene_named_as_score => "\"{score_name}\" can't be a gene: that name is kept for the score"
    :repeated_name(name) => "{quoted(name)} is named twice"
    :unknown_gene(name) => "there's no gene named {quoted(name)}"
    :bad_amount(word) => "expected \"genes\", \"environment\" or a whole number such as +5, "
      + "but found {quoted(word)}{fraction_advice(word)}"
    :bad_condition => "expected a condition such as \"always\", \"pump\" or \"pump and not wall\""
    :too_large => "an environment's effects, without their signs, "
      + "can add up to at most {Int.max_value().with_commas()}"
    :bad_pattern(gene_count) => "a pattern needs a 0 or a 1 for each gene, so {gene_count} in all"
  }
}

fn fraction_advice(word: Str) -> Text {
  is_fraction = word.bytes.any(byte => byte.is_digit())
    and word.bytes.any(byte => byte is '.' | ',' | '/' | '%')
  if is_fraction { " (for fractions, multiply every effect by 10 or 100)" } else { "" }
}

const reserved_words: List<Text> = ["always", "and", "none", "not"]

pub fn Model.parse(text: [u8], wanted: Wanted = :all) -> Model {
  var draft = Draft { wanted }
  unmarked = text.strip_prefix(byte_order_mark) else text
  for index, line in unmarked.split('\n') {
    draft.add_line(line) catch problem { fail Mistake { line_number: index + 1, problem } }
  }

  draft.finish() else fail Mistake { line_number: 1, problem: :no_genes }
}

// Reads the same model as `parse`, but many times faster, and without holding the whole file.
// `read_at` fills a buffer from an offset, as far as the file goes, and returns how far that was.
//
// It returns none if the file has a mistake, or a line that's longer than `buffer_size`. Use
// `parse` then.
pub fn Model.parse_quickly<E>(
  wanted: Wanted,
  buffer_size: Size,
  read_at: fn(Size, edit [u8]) -> Size fails E,
) -> Model? {
  var draft = Draft { wanted }, buffer = List.filled(buffer_size + 1 + quick_effects.margin, u8(0))
  var offset: Size = 0, kept: Size = 0  // where the buffer starts, and how much it already holds
  loop {
    var size = kept + read_at(offset + kept, edit buffer[kept..buffer_size])
    is_last = size < buffer_size
    if is_last {
      buffer[size] = '\n'
      size += 1
    }

    start = if offset == 0 and buffer[..size].starts_with(byte_order_mark) {
      byte_order_mark.size
    } else {
      0
    }

    end = (try buffer[..size].find_last('\n')) + 1
    draft.add_lines(buffer, start, end) catch _ { return none }
    if is_last { return draft.finish() }
    (offset, kept) = (offset + end, size - end)
    buffer.copy_items(end, 0, kept)
  }
}

const byte_order_mark = "\u{feff}"

// Returns none if there's no such environment, or it wasn't wanted.
pub fn Model.environment(self, name: Str) -> read Environment? {
  @environments.first_where(e => e.name == name)
}

// Reads a pattern such as 0110, the genes that are on as in "pump,wall", or the word "none".
pub fn Model.parse_genotype(self, text: Str) -> Genotype {
  if text == "none" { return 0 }
  spaced = text.replace(",", " ")
  var genotype = 0
  if spaced.is_blank() or text[0].is_digit() {
    if text.size != @genes.size or not text.bytes.all(digit => digit is '0' | '1') {
      fail Problem.bad_pattern(@genes.size)
    }

    for gene, digit in text.bytes { genotype |= Int(digit == '1') << gene }
  } else {
    for name in spaced.words() { genotype |= 1 << find_gene(@genes, name) }
  }

  genotype
}

// What has been read so far.
type Draft {
  wanted: Wanted,
  genes: SomeGeneNames = [],
  reader: EffectReader = EffectReader.new([]),
  environment_names: Set<Text> = Set(),
  environments: List<Environment> = [],  // the wanted ones that have ended
  current: Part = Part {},
  shared: Part = Part {},  // This is set once the first environment starts.
}
  // Both readers give a gene the same number.
  claim @reader.names.is_prefix_of(@genes)

  claim have_own_names(@genes)

type SomeGeneNames = List<Text> where it.size <= max_genes

// The effects of one environment with the shared ones, or if it has no name, just the shared ones.
type Part {
  name: Text? = none,
  is_wanted: Bool = true,
  effects: List<Effect> = [],
  magnitude: Int = 0,
}

inline fn Part.add(edit self, effect: Effect) {
  @magnitude = add_magnitude(@magnitude, effect.amount) else fail Problem.too_large
  if @is_wanted { @effects.push(effect) }
}

fn Draft.end_part(edit self) {
  part = replace(edit @current, Part {})
  if part.name is some(name) {
    if part.is_wanted {
      @environments.push(Environment { name, effects: take part.effects })
    }
  } else {
    @shared = part
  }
}

fn Draft.finish(take self) -> Model? {
  if @genes.is_empty() { return none }
  if @environment_names.is_empty() {
    @current.name = "default"
    _ = @environment_names.add("default")
  }

  @end_part()
  Model { genes: @genes, environment_names: @environment_names.keys(), environments: @environments }
}

// The lines from `start` up to `end` each end with a newline.
fn Draft.add_lines(edit self, text: [u8], start: Size, end: Size) {
  var at = start
  loop {
    at = @reader.read(text, at, end, effect => @current.add(effect))
    if at == end { return }
    (line, _) = text[at..end].cut('\n')
    @add_line(line)
    at += line.size + 1
  }
}

// The CR of a CR LF is still on the line, and is read as a blank.
fn Draft.add_line(edit self, bytes: [u8]) {
  line = bytes.utf8() else fail Problem.not_utf8
  if has_inner_break(line) { fail Problem.unusual_line_break }
  (before_comment, _) = line.cut('#')
  words = unicode.words(before_comment)
  first = words.first() else return
  if first == "genes" { return @add_genes(words[1..]) }
  if @genes.is_empty() { fail Problem.no_genes }
  if first == "environment" { return @add_environment(words[1..]) }
  @current.add(parse_effect(first, words[1..], @genes))
}

fn Draft.add_genes(edit self, names: [Str]) {
  if not @current.effects.is_empty() or @current.name is not none { fail Problem.late_genes }
  if names.is_empty() { fail Problem.no_genes }
  for name in names {
    check_name(name)
    if name == score_name { fail Problem.gene_named_as_score }
    if @genes.any(gene => gene == name) { fail Problem.repeated_name(name) }
    if @genes.size == max_genes { fail Problem.too_many_genes }
    @genes.push(name)
  }

  @reader = EffectReader.new(@genes)
}

fn Draft.add_environment(edit self, words: [Str]) {
  [name] = words else fail Problem.unnamed_environment
  check_name(name)
  if not @environment_names.add(name) { fail Problem.repeated_name(name) }
  is_wanted = match @wanted {
    :all => true
    :first => @environment_names.size == 1
    :named(names) => names.any(wanted => wanted == name)
  }

  @end_part()
  @current = Part { name, is_wanted, magnitude: @shared.magnitude }
  if is_wanted { @current.effects.extend(@shared.effects) }
}

// A name can't be mistaken for a number, a bit pattern, a list or a word of a condition.
fn check_name(name: Str) {
  chars = name.char_list()
  is_valid = chars.first() is some(first) and unicode.is_letter(first) and chars.all(is_name_char)
  if not is_valid or reserved_words.any(word => word == name) { fail Problem.bad_name(name) }
}

fn is_name_char(c: Char) -> Bool {
  is_accent = unicode.category(c) is :nonspacing_mark | :spacing_mark
  unicode.is_letter(c) or is_accent or c is '0'..='9' | '_' | '-'
}

fn parse_effect(number: Str, condition: [Str], names: [Text]) -> Effect {
  amount = parse_amount(number)
  if condition is ["always"] { return Effect { amount, mask: 0, wanted: 0 } }
  if condition.is_empty() { fail Problem.bad_condition }

  var mask = 0, wanted = 0
  for term in condition.split_where(word => word == "and") {
    (name, is_on) = match term {
      ["not", name] => (name, false)
      [name] => (name, true)
      else => fail Problem.bad_condition
    }

    if reserved_words.any(word => word == name) { fail Problem.bad_condition }
    bit = 1 << find_gene(names, name)
    if mask & bit != 0 { fail Problem.repeated_name(name) }
    mask |= bit
    if is_on { wanted |= bit }
  }

  Effect { amount, mask, wanted }
}

fn parse_amount(word: Str) -> Int {
  if word.to_int() is some(amount) { return amount }
  digits = word.strip_prefix("+") else word.strip_prefix("-") else word
  is_whole = not digits.is_empty() and digits.bytes.all(byte => byte.is_digit())
  fail if is_whole { Problem.too_large } else { Problem.bad_amount(word) }
}

fn find_gene(names: [Text], name: Str) -> Gene {
  names.find_where(gene => gene == name) else fail Problem.unknown_gene(name)
}
