// Reads the effects that make up nearly all of a large model, without splitting them into words.
//
// It takes only a line that's laid out in the usual way, as in "+8 pump and not wall". It gives no
// verdict on any other, and leaves those to model.stet.
import masks
import ./digits { leading_digits }
import ./genes { Effect, Gene, Genotype, max_genes }
import ./line_breaks { has_inner_break }
import ./usual_lines {
  are_blanks, are_spaces, awaits_term, is_amount, is_condition, is_line_end, is_term, one_more_term,
  spells,
}

// How many bytes have to follow the lines, since they're read a vector at a time.
pub const margin = 64

// A gene's name and the " and " after it are compared as one vector.
const term_room = 32
const joint = " and "

pub type EffectReader {
  terms: [Term; max_genes] = [Term {}; max_genes],

  // These narrow down which gene a word could name. A name that's too long is left out.
  first_bytes: [u8; 32] = [0; 32],
  last_bytes: [u8; 32] = [0; 32],
  sizes: [u8; 32] = [0; 32],

  // The genes of the latest condition, in order. In a table, the next has the same ones.
  latest: [Term; max_genes] = [Term {}; max_genes],
  latest_count: TermCount = 0,
  latest_mask: Genotype = 0,

  pub readonly names: ProofOnly<List<Text>>,

  // What `latest_mask` was before each of the latest genes, and after them all.
  masks_so_far: ProofOnly<List<Genotype>> = proof_only([0]),
}
  // Each term spells its gene's name, and the latest condition has no gene twice.
  claim every gene in 0..32 {
    @sizes[gene] == 0
      or (gene < max_genes
        and @terms[gene].is_of(@names)
        and @terms[gene].name_size == @sizes[gene])
  }

  claim every at in 0..@latest_count { @latest[at].is_of(@names) }
  claim @masks_so_far.size == @latest_count + 1
    and @masks_so_far[0] == 0
    and @masks_so_far[@latest_count] == @latest_mask
    and every at in 0..@latest_count {
      adds_gene(@masks_so_far[at], @latest[at].gene, @masks_so_far[at + 1])
    }

spec fn adds_gene(before: Genotype, gene: Gene, after: Genotype) -> Bool {
  before & (1 << gene) == 0 and after == before | (1 << gene)
}

type TermCount = Int where 0 <= it <= max_genes
type NameSize = Int where 0 <= it <= term_room - joint.size

// A gene's name, followed by the joint. The masks have a bit for each byte of those.
data Term {
  text: [u8; term_room] = [0; term_room],
  name_mask: u32 = 0,
  text_mask: u32 = 0,
  name_size: NameSize = 0,
  gene: Gene = 0,
}

spec fn Term.is_of(self, names: [Text]) -> Bool {
  opaque

  @gene < names.size
    and @name_size == names[@gene].size
    and @name_size > 0
    and every at in 0..@name_size { @text[at] == names[@gene][at] }
    and every at in 0..joint.size { @text[@name_size + at] == joint[at] }
    and every at in 0..term_room { has_bit(@name_mask, at) == (at < @name_size) }
    and every at in 0..term_room { has_bit(@text_mask, at) == (at < @name_size + joint.size) }
}

pub fn EffectReader.new(names: [Text]) -> EffectReader {
  require names.size <= max_genes, names.all(name => not name.is_empty())
  claim result.names == names

  var reader = EffectReader { names: proof_only(names) }
  for gene, name in names {
    name_size = NameSize.of(name.size) else continue
    text_size = name_size + joint.size
    var term = Term {
      name_mask: low_bits(name_size),
      text_mask: low_bits(text_size),
      name_size,
      gene,
    }

    term.text[..name_size].copy_from(name)
    term.text[name_size..text_size].copy_from(joint)
    reader.terms[gene] = term
    reader.first_bytes[gene] = name[0]
    reader.last_bytes[gene] = name[name_size - 1]
    reader.sizes[gene] = u8(name_size)
  }

  reader
}

fn low_bits(count: Int) -> u32 {
  claim every at in 0..32 { has_bit(result, at) == (at < count) }

  u32((1 << count) - 1)
}

// Calls `add` with the effect on each line from `start` on, and returns where it met a line that it
// doesn't take, or else `end`. There has to be a newline just before `end`.
pub simd fn EffectReader.read<E>(
  edit self,
  text: [u8],
  start: Size,
  end: Size,
  add: fn(Effect) fails E,
) -> Size {
  require end + margin <= text.size
  claim @names == old @names

  var line = start
  while line < end {
    (amount, at) = amount_at(text, line) else break
    (off, next_line) = @same_genes_at(text, at) else @any_genes_at(text, at) else break
    effect = Effect { amount, mask: @latest_mask, wanted: @latest_mask & ~off }
    prove effect.mask ^ effect.wanted == off
    @pass_on(effect, text, line, next_line, add)
    line = next_line
  }

  line
}

// An effect is only passed on if its line spells it.
inline fn EffectReader.pass_on<E>(
  self,
  effect: Effect,
  text: [u8],
  start: Size,
  end: Size,
  add: fn(Effect) fails E,
) {
  proved require spells(text, @names, start, end, effect)

  add(effect)
}

// The rest of a line is a condition on the latest genes, which wants those of `off` to be off.
spec fn EffectReader.has_read(self, text: [u8], start: Int, end: Int, off: Genotype) -> Bool {
  off & ~@latest_mask == 0 and any rest in start..end {
    is_condition(text, @names, start, rest, @latest_mask, off) and is_line_end(text, rest, end)
  }
}

const not_word: u32 = "not ".bytes.load_le32(0)

// Reads a condition on the same genes as the latest. Returns those that it wants off, and where the
// next line starts.
inline fn EffectReader.same_genes_at(self, text: [u8], start: Size) -> (Genotype, Size)? {
  claim if result is some((off, end)) { @has_read(text, start, end, off) }

  if @latest_count == 0 { return none }
  var at = start, off: Genotype = 0
  for index, term in @latest[..@latest_count - 1] {
    (end, is_off) = try term.read_name(text, at, term.text_mask, @names)
    proof one_more_term(text, @names, start, at, end, @masks_so_far[index], off, term.gene, is_off)
    off |= Int(is_off) << term.gene
    at = end + joint.size
  }

  last = @latest[@latest_count - 1]
  (end, is_off) = try last.read_name(text, at, last.name_mask, @names)
  proof one_more_term(
    text,
    @names,
    start,
    at,
    end,
    @masks_so_far[@latest_count - 1],
    off,
    last.gene,
    is_off,
  )
  (off | (Int(is_off) << last.gene), try next_line_at(text, end))
}

// Returns where the name ends, and whether it follows a "not", if the term's bytes under `mask` are
// at `at` or follow a "not" there. A table's "not"s are regular enough to predict, so this is
// faster with branches than without.
inline fn Term.read_name(
  self,
  text: [u8],
  at: Size,
  mask: u32,
  names: ProofOnly<List<Text>>,
) -> (Size, Bool)? {
  proved require @is_of(names), mask == @name_mask or mask == @text_mask
  claim if result is some((end, is_off)) {
    at < end
      and is_term(text, names, at, end, @gene, is_off)
      and if mask == @text_mask { appears_at(text, joint, end) }
  }

  window = text[at..at + 4 + term_room]
  if @matches(window, 0, mask) { return (at + @name_size, false) }

  if not has_not(window, 0) or not @matches(window, 4, mask) { return none }
  (at + 4 + @name_size, true)
}

inline fn has_not(text: [u8], at: Size) -> Bool {
  claim if result { appears_at(text, "not ", at) }

  text.load_le32(at) == not_word
}

inline fn Term.matches(self, text: [u8], at: Size, mask: u32) -> Bool {
  claim if result { @agrees(text, at, mask) }

  word = text[at..at + term_room]
  mask & ~masks.bitmask_x32(k => word[k] == @text[k]) == 0
}

spec fn Term.agrees(self, text: [u8], at: Int, mask: u32) -> Bool {
  0 <= at and at + term_room <= text.size and every k in 0..term_room {
    if has_bit(mask, k) { text[at + k] == @text[k] }
  }
}

proof fn matched_name(term: Term, names: [Text], text: [u8], at: Int, mask: u32) {
  require term.is_of(names),
    term.agrees(text, at, mask),
    mask == term.name_mask or mask == term.text_mask
  claim term.gene < names.size
    and term.name_size == names[term.gene].size
    and term.name_size > 0
    and appears_at(text, names[term.gene], at)
  claim if mask == term.text_mask { appears_at(text, joint, at + term.name_size) }
}

// Reads a condition on any genes, which becomes the latest. Returns the same as `same_genes_at`.
inline fn EffectReader.any_genes_at(edit self, text: [u8], start: Size) -> (Genotype, Size)? {
  claim @names == old @names
  claim if result is some((off, end)) { @has_read(text, start, end, off) }

  (@latest_count, @latest_mask, @masks_so_far) = (0, 0, proof_only([0]))
  var at = start, off: Genotype = 0
  loop {
    invariant @names == old @names and start <= at and off & ~@latest_mask == 0

    is_off = has_not(text, at)
    name_start = at + 4 * Int(is_off)
    word = text[name_start..name_start + term_room]
    size = masks.bitmask_x32(k => word[k] <= ' ').trailing_zeros()
    if size == 0 { return none }
    term = @terms[try @find_gene(word, size)]
    if @latest_mask & (1 << term.gene) != 0 { return none }
    end = name_start + size
    proof one_more_term(text, @names, start, at, end, @latest_mask, off, term.gene, is_off)
    @add_to_latest(term)

    off |= Int(is_off) << term.gene
    if not term.matches(word, 0, term.text_mask) { return (off, try next_line_at(text, end)) }
    proof matched_name(term, @names, text, name_start, term.text_mask)
    at = end + joint.size
  }
}

inline fn EffectReader.add_to_latest(edit self, term: Term) {
  proved require term.is_of(@names), @latest_mask & (1 << term.gene) == 0
  claim @names == old @names and @latest_mask == old @latest_mask | (1 << term.gene)

  @latest[@latest_count] = term
  @latest_count += 1
  @latest_mask |= 1 << term.gene
  @masks_so_far = proof_only(@masks_so_far + [@latest_mask])
}

// Returns the gene that the first `size` bytes of `word` name.
inline fn EffectReader.find_gene(self, word: [u8], size: Size) -> Gene? {
  require word.size == term_room, 1 <= size <= term_room
  claim if result is some(gene) {
    @sizes[gene] == size and @terms[gene].agrees(word, 0, @terms[gene].name_mask)
  }

  (first, last) = (word[0], word[size - 1])
  var candidates: u64 = masks.bitmask_x32(k => @first_bytes[k] == first)
    & masks.bitmask_x32(k => @last_bytes[k] == last)
    & masks.bitmask_x32(k => @sizes[k] == u8(size))
  while candidates != 0 {
    invariant every k in 0..64 {
      if has_bit(candidates, k) { k < 32 and @sizes[k] == size }
    }

    gene = masks.first_set_bit(candidates)
    if @terms[gene].matches(word, 0, @terms[gene].name_mask) { return gene }
    candidates = masks.clear_first_set_bit(candidates)
  }

  none
}

const blanks = ascii_set(" \t\r")

// Returns where the next line starts, if the rest of this one has only blanks and a comment,
// with no line break that the plain reader would refuse.
inline fn next_line_at(text: [u8], start: Size) -> Size? {
  claim if result is some(end) { is_line_end(text, start, end) }

  if text[start] == '\n' { return start + 1 }
  at = text.skip(start, blanks)
  if text[at] == '\n' { return at + 1 }
  if text[at] != '#' or text[start..at].has('\r') { return none }
  (bytes, some(_)) = text[at..].cut('\n') else return none
  comment = try bytes.utf8()
  if has_inner_break(comment) { none } else { at + comment.size + 1 }
}

// Reads a line's amount, and also returns where its condition starts.
inline fn amount_at(text: [u8], line: Size) -> (Int, Size)? {
  claim if result is some((amount, end)) { is_amount(text, line, end, amount) }

  start = skip_spaces(text, line)
  (amount, size) = try leading_amount(text[start..start + 16])
  if text[start + size] != ' ' { return none }
  end = skip_spaces(text, start + size + 1)
  prove are_spaces(text, start + size, end)
  (amount, end)
}

inline fn skip_spaces(text: [u8], start: Size) -> Size {
  claim start <= result <= text.size and are_spaces(text, start, result)

  var at = start
  while text[at] == ' ' { at += 1 }
  at
}

// Reads a sign and up to eight digits, and also returns how many bytes they take.
inline fn leading_amount(text: [u8]) -> (Int, Size)? {
  require text.size == 16
  claim if result is some((amount, size)) { 0 < size < 16 and parsed_int(text[..size]) == amount }

  is_negative = text[0] == '-'
  sign_size = Int(is_negative | (text[0] == '+'))
  (number, count) = try leading_digits(text[sign_size..sign_size + 8])
  (number * (1 - 2 * Int(is_negative)), sign_size + count)
}
