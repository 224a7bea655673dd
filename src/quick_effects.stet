// Reads the effects that make up nearly all of a large model, without splitting them into words.
//
// It takes only a line that's laid out in the usual way, as in "+8 pump and not wall". It gives no
// verdict on any other, and leaves those to model.stet.
import masks
import ./genes { Effect, Gene, Genotype, max_genes }

// How many bytes have to follow the lines, since they're read a vector at a time.
pub const margin = 64

// A gene's name and the " and " after it are compared as one vector.
const term_room = 32
const joint = " and "

pub type EffectReader {
  terms: [Term; max_genes] = [Term {}; max_genes],

  // These narrow down which gene a word could name. A name that's too long is left out.
  first_bytes: [u8; 32] = [0; 32],
  last_bytes: [u8; 32] = [0; 32],
  sizes: [u8; 32] = [0; 32],

  // The genes of the latest condition, in order. In a table, the next has the same ones.
  latest: [Term; max_genes] = [Term {}; max_genes],
  latest_count: TermCount = 0,
  latest_mask: Genotype = 0,
}

type TermCount = Int where 0 <= it <= max_genes
type NameSize = Int where 0 <= it <= term_room - joint.size

// A gene's name, followed by the joint. The masks have a bit for each byte of those.
data Term {
  text: [u8; term_room] = [0; term_room],
  name_mask: u32 = 0,
  text_mask: u32 = 0,
  name_size: NameSize = 0,
  gene: Gene = 0,
}

pub fn EffectReader.new(names: [Text]) -> EffectReader {
  require names.size <= max_genes, names.all(name => not name.is_empty())

  var reader = EffectReader {}
  for gene, name in names {
    name_size = NameSize.of(name.size) else continue
    text_size = name_size + joint.size
    var term = Term {
      name_mask: low_bits(name_size),
      text_mask: low_bits(text_size),
      name_size,
      gene,
    }

    term.text[..name_size].copy_from(name)
    term.text[name_size..text_size].copy_from(joint)
    reader.terms[gene] = term
    reader.first_bytes[gene] = name[0]
    reader.last_bytes[gene] = name[name_size - 1]
    reader.sizes[gene] = u8(name_size)
  }

  reader
}

fn low_bits(count: Int) -> u32 { u32((1 << count) - 1) }

// Calls `add` with the effect on each line from `start` on, and returns where it met a line that it
// doesn't take, or else `end`. There has to be a newline just before `end`.
pub simd fn EffectReader.read<E>(
  edit self,
  text: [u8],
  start: Size,
  end: Size,
  add: fn(Effect) fails E,
) -> Size {
  require end + margin <= text.size

  var line = start
  while line < end {
    (amount, at) = amount_at(text, line) else break
    (off, next_line) = @same_genes_at(text, at) else @any_genes_at(text, at) else break
    add(Effect { amount, mask: @latest_mask, wanted: @latest_mask & ~off })
    line = next_line
  }

  line
}

const not_word: u32 = "not ".bytes.load_le32(0)

// Reads a condition on the same genes as the latest. Returns those that it wants off, and where the
// next line starts.
inline fn EffectReader.same_genes_at(self, text: [u8], start: Size) -> (Int, Size)? {
  if @latest_count == 0 { return none }
  var at = start, off = 0
  for term in @latest[..@latest_count - 1] {
    at = (try term.read_name(text, at, term.text_mask, edit off)) + joint.size
  }

  last = @latest[@latest_count - 1]
  at = try last.read_name(text, at, last.name_mask, edit off)
  (off, try next_line_at(text, at))
}

// Returns where the name ends, if the term's bytes under `mask` are at `at`, or follow a "not"
// there. In that case it adds the gene to `off`. A table's "not"s are regular enough to predict, so
// this is faster with branches than without.
inline fn Term.read_name(self, text: [u8], at: Size, mask: u32, edit off: Int) -> Size? {
  window = text[at..at + 4 + term_room]
  if @matches(window[..term_room], mask) { return at + @name_size }
  if window.load_le32(0) != not_word or not @matches(window[4..], mask) { return none }
  off |= 1 << @gene
  at + 4 + @name_size
}

inline fn Term.matches(self, word: [u8], mask: u32) -> Bool {
  require word.size == term_room

  mask & ~masks.bitmask_x32(k => word[k] == @text[k]) == 0
}

// Reads a condition on any genes, which becomes the latest. Returns the same as `same_genes_at`.
inline fn EffectReader.any_genes_at(edit self, text: [u8], start: Size) -> (Int, Size)? {
  (@latest_count, @latest_mask) = (0, 0)
  var at = start, off = 0
  loop {
    is_off = Int(text.load_le32(at) == not_word)
    word = text[at + 4 * is_off..][..term_room]
    size = masks.bitmask_x32(k => word[k] <= ' ').trailing_zeros()
    if size == 0 { return none }
    term = @terms[try @find_gene(word, size)]
    if @latest_mask & (1 << term.gene) != 0 { return none }
    @latest[@latest_count] = term
    @latest_count += 1
    @latest_mask |= 1 << term.gene

    off |= is_off << term.gene
    at += 4 * is_off + size
    if not term.matches(word, term.text_mask) { return (off, try next_line_at(text, at)) }
    at += joint.size
  }
}

// Returns the gene that the first `size` bytes of `word` name.
inline fn EffectReader.find_gene(self, word: [u8], size: Size) -> Gene? {
  require word.size == term_room, 1 <= size <= term_room

  (first, last) = (word[0], word[size - 1])
  var candidates: u64 = masks.bitmask_x32(k => @first_bytes[k] == first)
    & masks.bitmask_x32(k => @last_bytes[k] == last)
    & masks.bitmask_x32(k => @sizes[k] == u8(size))
  while candidates != 0 {
    term = @terms[masks.first_set_bit(candidates)]
    if term.matches(word, term.name_mask) { return term.gene }
    candidates = masks.clear_first_set_bit(candidates)
  }

  none
}

const blanks = ascii_set(" \t\r")

// Returns where the next line starts, if the rest of this one has only blanks and a comment.
inline fn next_line_at(text: [u8], start: Size) -> Size? {
  if text[start] == '\n' { return start + 1 }
  at = text.skip(start, blanks)
  if text[at] == '\n' { return at + 1 }
  if text[at] != '#' { return none }
  (comment, _) = text[at..].cut('\n')
  at + (try comment.utf8()).size + 1
}

// Reads a line's amount, and also returns where its condition starts.
inline fn amount_at(text: [u8], line: Size) -> (Int, Size)? {
  start = skip_spaces(text, line)
  (amount, size) = try leading_amount(text[start..start + 16])
  if text[start + size] != ' ' { return none }
  (amount, skip_spaces(text, start + size + 1))
}

inline fn skip_spaces(text: [u8], start: Size) -> Size {
  var at = start
  while text[at] == ' ' { at += 1 }
  at
}

// Reads a sign and up to eight digits, and also returns how many bytes they take.
inline fn leading_amount(text: [u8]) -> (Int, Size)? {
  require text.size == 16

  is_negative = text[0] == '-'
  sign_size = Int(is_negative | (text[0] == '+'))
  values = text.load_le64(sign_size) ^ 0x3030_3030_3030_3030

  // A byte is a digit if its value is below 10. Only the first that isn't matters, so neither does
  // a carry out of it.
  others = (values | (values +% 0x7676_7676_7676_7676)) & 0x8080_8080_8080_8080
  count = others.trailing_zeros() / 8
  if count == 0 { return none }

  // Neighboring digits are joined into pairs, then fours, and then all eight.
  digits = values <<% (64 - 8 * count)
  pairs = ((digits *% 10) +% (digits >> 8)) & 0x00ff_00ff_00ff_00ff
  fours = ((pairs *% 100) +% (pairs >> 16)) & 0x0000_ffff_0000_ffff
  number = Int(((fours *% 10_000) +% (fours >> 32)) & 0xffff_ffff)
  (number * (1 - 2 * Int(is_negative)), sign_size + count)
}
