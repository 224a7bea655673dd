// Writes every genotype's score as CSV, with a column of 0 or 1 for each gene, and a column of
// scores for each environment.
import ./genes { Effect, GeneCount, Genotype, fitness }
import ./model { Environment, GeneNames, have_own_names, score_name }
import ./scoring { ChunkNumber, Scorer, chunk_size }
import ./widths { Score, Width }

// The output is passed on in pieces of exactly this size. A file takes them a fifth faster than
// pieces that end partway through a page.
const piece_size = 256 * 1024

// A batch is the lines that differ only in their first eight genes.
const batch_size = 256

// A line has at most 40 bytes for its genes, and 21 for each score with its comma or newline.
inline fn max_line_size(score_count: Size) -> Int { 40 + 21 * score_count }

pub fn write<E>(names: GeneNames, environments: [read Environment], add: fn([u8]) fails E) {
  require not environments.is_empty()
  proved require are_distinct(column_titles(names, environments))

  header = header_line(column_titles(names, environments))
  match common_width(environments) {
    :bits16 => write_lines<i16>(header, names.size, environments, add)
    :bits32 => write_lines<i32>(header, names.size, environments, add)
    :bits64 => write_lines<Int>(header, names.size, environments, add)
  }
}

fn column_titles(names: GeneNames, environments: [read Environment]) -> List<Text> {
  if environments.size == 1 { return names[..] + [score_name] }
  names[..] + environments.map(environment => environment.name)
}

spec fn are_distinct(titles: [Text]) -> Bool {
  every a in 0..titles.size {
    every b in 0..a { titles[a] != titles[b] }
  }
}

// Returns the first name that two columns would have. An environment may have been listed twice,
// or be named like a gene.
pub fn repeated_title(names: GeneNames, environments: [read Environment]) -> Text? {
  claim (result is none) == are_distinct(column_titles(names, environments))

  // One environment is never refused, whatever its name.
  claim if have_own_names(names) and environments.size == 1 { result is none }

  titles = column_titles(names, environments)
  var seen = Set<Text>()
  for at, title in titles {
    invariant are_distinct(titles[..at])
      and every text: Text { seen.has(text) == titles[..at].has(text) }

    if not seen.add(title) { return title }
  }

  none
}

// Returns a narrow type that holds the scores of all the environments.
fn common_width(environments: [read Environment]) -> Width {
  claim every environment in environments {
    every genotype: Genotype { result.holds(fitness(environment.effects, genotype)) }
  }

  var widest = Width.bits16
  for environment in environments {
    width = widths.choose(environment.effects)
    if Int(width) > Int(widest) { widest = width }
  }

  widest
}

// A name never needs quoting, since it has only letters, digits, _ and -.
fn header_line(titles: [Text]) -> Text {
  // No two columns have the same name.
  proved require are_distinct(titles)

  "{titles.join(",")}\n"
}

fn write_lines<S: Score + Number, E>(
  header: Str,
  gene_count: GeneCount,
  environments: [read Environment],
  add: fn([u8]) fails E,
) {
  proved require every environment in environments {
    every genotype: Genotype { S.width().holds(fitness(environment.effects, genotype)) }
  }

  // Every score that's formatted is exact.
  claim before format_batch<S>(_, _, start, count, scores, _) {
    start + count <= 1 << gene_count
      and scores.size == environments.size
      and every column, environment in environments {
        every genotype in start..start + count {
          scores[column][genotype % chunk_size].widened() == fitness(environment.effects, genotype)
        }
      }
  }

  // The batches follow each other from the first genotype to the last, with no gap or overlap.
  spec batch_count = (1 << gene_count).ceil_div(batch_size)
  claim before format_batch<S>(_, _, start, count, _, _) {
    start == format_batch.calls.size * batch_size and count * batch_count == 1 << gene_count
  }

  claim if succeeds { format_batch.calls.size == batch_count }

  line_count = 1 << gene_count
  batch_lines = min(batch_size, line_count)
  var scorers = environments.map(environment => Scorer<S>.new(environment.effects))
  var chunks = List.filled_by(scorers.size, _ => List.filled(chunk_size, S.wrapped(0)))
  batch_room = (batch_lines + 1) * max_line_size(chunks.size)
  var buffer = List.filled(max(header.size, piece_size) + batch_room, u8(0))
  var texts = List.filled(remembered_scores, ScoreText(0)), size = header.size
  buffer[..size].copy_from(header)
  for first in 0..line_count by batch_size {
    invariant format_batch.calls.size * batch_size == first
    invariant first % chunk_size == 0 or every column, environment in environments {
      is_chunk(chunks[column], environment.effects, first / chunk_size)
    }

    prove first % batch_size == 0
    if first % chunk_size == 0 {
      for column in 0..chunks.size {
        invariant every done in 0..column {
          is_chunk(chunks[done], environments[done].effects, first / chunk_size)
        }

        scorers[column].fill(edit chunks[column], first / chunk_size)
      }
    }

    size += format_batch(edit buffer[size..], gene_count, first, batch_lines, chunks, edit texts)
    if size >= piece_size {
      for piece in 0..size / piece_size { add(buffer.chunk(piece, piece_size)) }
      buffer.copy_items(size - size % piece_size, 0, size % piece_size)
      size %= piece_size
    }
  }

  add(buffer[..size])
}

spec fn is_chunk<S: Score>(chunk: [S], effects: [Effect], number: ChunkNumber) -> Bool {
  chunk.size == chunk_size and every at, score in chunk {
    score.widened() == fitness(effects, number * chunk_size + at)
  }
}

// For each state of eight genes, their columns, as in "0,1,1,0,0,0,0,0,".
const columns: List<[u8; 16]> = List.filled_by(batch_size, state => columns_of(state))

fn columns_of(state: Int) -> [u8; 16] {
  var text = [u8(','); 16]
  for gene in 0..8 {
    text[2 * gene] = if state & (1 << gene) == 0 { '0' } else { '1' }
  }

  text
}

// A score's text with its newline, and their size in the top 3 bits. It's 0 until it's first used.
type ScoreText = u64

// Scores repeat, so those that fit in 16 bits are only formatted once.
const remembered_scores = 1 << 16

// Writes `count` lines from genotype `first` on, and returns their size. `chunks` has each
// environment's scores for the chunk that they're in. Each line is given 24 columns, and its scores
// then overwrite those that the model doesn't have.
simd fn format_batch<S: Score + Number>(
  edit out: [u8],
  gene_count: GeneCount,
  first: Size,
  count: Size,
  chunks: [List<S>],
  edit texts: [ScoreText],
) -> Size {
  require count <= batch_size, out.size >= (count + 1) * max_line_size(chunks.size)
  require texts.size == remembered_scores

  var later = [u8(0); 32], at: Size = 0
  later[..16].copy_from(columns[first / batch_size % batch_size])
  later[16..].copy_from(columns[first / batch_size / batch_size])
  start = first % chunk_size

  // With one environment, the loop below would make the command a fifth slower.
  if chunks is [only] {
    for index, score in only[start..][..count] {
      // This shows that each line has room, so that the loop needs no guard.
      invariant at <= index * max_line_size(1)

      edit line = out[at..at + 64]
      write_genes(edit line, columns[index], later)
      at += 2 * gene_count + write_score(edit line[2 * gene_count..], score.widened(), edit texts)
    }

    return at
  }

  for index in 0..count {
    write_genes(edit out[at..at + 64], columns[index], later)
    at += 2 * gene_count
    for chunk in chunks {
      out[at - 1] = ','  // This replaces the newline of any score before.
      at += write_score(edit out[at..], chunk[start + index].widened(), edit texts)
    }
  }

  at
}

inline fn write_genes(edit line: [u8], earlier: [u8; 16], later: [u8; 32]) {
  require line.size >= 48

  for k in 0..16 { line[k] = earlier[k] }
  for k in 0..32 { line[16 + k] = later[k] }
}

inline fn write_score(edit out: [u8], score: Int, edit texts: [ScoreText]) -> ScoreSize {
  require out.size >= 24, texts.size == remembered_scores

  short = i16.of(score) else return format_score(edit out, score)
  var text = texts[u16.wrap(short)]
  if text == 0 {
    size = format_score(edit out, score)
    text = (out.load_le64(0) & ((1 << 56) - 1)) | (u64(size) << 61)
    texts[u16.wrap(short)] = text
  }

  out.store_le64(0, text)
  Int(text >> 61)
}

type ScoreSize = Int where 0 <= it <= 21

// For each number below 10,000, its four digits, with the first in the lowest byte.
const digits: List<u32> = List.filled_by(10_000, number => number.zero_pad(4).bytes.load_le32(0))

const eight_zeros: u64 = 0x3030_3030_3030_3030

// Writes a score and a newline, and returns their size.
inline fn format_score(edit out: [u8], score: Int) -> ScoreSize {
  require out.size >= 24

  if not -100_000_000 < score < 100_000_000 {
    text = "{score}\n"
    out[..text.size].copy_from(text)
    return text.size
  }

  number = u32(score.abs())
  text = u64(digits[number / 10_000]) | (u64(digits[number % 10_000]) << 32)
  skipped = ((text ^ eight_zeros) | (1 << 56)).trailing_zeros() / 8
  start = Int(score < 0)
  out[0] = '-'
  out.store_le64(start, text >> (8 * skipped))
  out[start + 8 - skipped] = '\n'
  start + 9 - skipped
}
