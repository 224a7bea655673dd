// Writes every genotype's score as CSV, with a column of 0 or 1 for each gene.
import ./genes { Effect, GeneCount, Genotype, fitness }
import ./model { GeneNames, have_own_names, score_name }
import ./scoring { Scorer, chunk_size }
import ./widths { Score }

// The output is passed on in pieces of exactly this size. A file takes them a fifth faster than
// pieces that end partway through a page.
const piece_size = 256 * 1024

// A batch is the lines that differ only in their first eight genes.
const batch_size = 256

// A line has at most 40 bytes for its genes, 20 for its score and a newline.
const max_line_size = 61

pub fn write<E>(names: GeneNames, effects: [Effect], add: fn([u8]) fails E) {
  proved require have_own_names(names)

  header = header_line(names[..] + [score_name])
  match widths.choose(effects) {
    :bits16 => write_lines(header, names.size, Scorer<i16>.new(effects), add)
    :bits32 => write_lines(header, names.size, Scorer<i32>.new(effects), add)
    :bits64 => write_lines(header, names.size, Scorer<Int>.new(effects), add)
  }
}

// A gene's name never needs quoting, since it has only letters, digits, _ and -.
fn header_line(titles: [Text]) -> Text {
  // No two columns have the same name.
  proved require every a in 0..titles.size {
    every b in 0..a { titles[a] != titles[b] }
  }

  "{titles.join(",")}\n"
}

fn write_lines<S: Score + Number, E>(
  header: Str,
  gene_count: GeneCount,
  take scorer: Scorer<S>,
  add: fn([u8]) fails E,
) {
  proved require every genotype: Genotype { S.width().holds(fitness(scorer.effects, genotype)) }

  // Every score that's formatted is exact.
  claim before format_batch<S>(_, _, start, batch, _) {
    every at, score in batch {
      start + at < 1 << gene_count and score.widened() == fitness((old scorer).effects, start + at)
    }
  }

  line_count = 1 << gene_count
  var chunk = List.filled(chunk_size, S.wrapped(0))
  var buffer = List.filled(max(header.size, piece_size) + (batch_size + 1) * max_line_size, u8(0))
  var texts = List.filled(remembered_scores, ScoreText(0)), size = header.size
  buffer[..size].copy_from(header)
  for first in 0..line_count by batch_size {
    invariant first % chunk_size == 0 or every at in 0..chunk_size {
      chunk[at].widened() == fitness(scorer.effects, first / chunk_size * chunk_size + at)
    }

    prove first % batch_size == 0
    prove first + min(batch_size, line_count) <= line_count
    if first % chunk_size == 0 { scorer.fill(edit chunk, first / chunk_size) }
    scores = chunk[first % chunk_size..][..min(batch_size, line_count)]
    size += format_batch(edit buffer[size..], gene_count, first, scores, edit texts)
    while size >= piece_size {
      add(buffer[..piece_size])
      size -= piece_size
      buffer.copy_items(piece_size, 0, size)
    }
  }

  add(buffer[..size])
}

// For each state of eight genes, their columns, as in "0,1,1,0,0,0,0,0,".
const columns: List<[u8; 16]> = List.filled_by(batch_size, state => columns_of(state))

fn columns_of(state: Int) -> [u8; 16] {
  var text = [u8(','); 16]
  for gene in 0..8 {
    text[2 * gene] = if state & (1 << gene) == 0 { '0' } else { '1' }
  }

  text
}

// A score's text with its newline, and their size in the top 3 bits. It's 0 until it's first used.
type ScoreText = u64

// Scores repeat, so those that fit in 16 bits are only formatted once.
const remembered_scores = 1 << 16

// Writes the lines from genotype `first` on, and returns their size. Each line is given 24 columns,
// and its score then overwrites those that the model doesn't have.
simd fn format_batch<S: Score + Number>(
  edit out: [u8],
  gene_count: GeneCount,
  first: Size,
  scores: [S],
  edit texts: [ScoreText],
) -> Size {
  require scores.size <= batch_size, out.size >= (batch_size + 1) * max_line_size
  require texts.size == remembered_scores

  var later = [u8(0); 32], at: Size = 0
  later[..16].copy_from(columns[first / batch_size % batch_size])
  later[16..].copy_from(columns[first / batch_size / batch_size])
  for index, score in scores {
    // This shows that each line has room, so that the loop needs no guard.
    invariant at <= index * max_line_size

    edit line = out[at..at + 64]
    for k in 0..16 { line[k] = columns[index][k] }
    for k in 0..32 { line[16 + k] = later[k] }
    at += 2 * gene_count + write_score(edit line[2 * gene_count..], score.widened(), edit texts)
  }

  at
}

inline fn write_score(edit out: [u8], score: Int, edit texts: [ScoreText]) -> ScoreSize {
  require out.size >= 24, texts.size == remembered_scores

  short = i16.of(score) else return format_score(edit out, score)
  var text = texts[u16.wrap(short)]
  if text == 0 {
    size = format_score(edit out, score)
    text = (out.load_le64(0) & ((1 << 56) - 1)) | (u64(size) << 61)
    texts[u16.wrap(short)] = text
  }

  out.store_le64(0, text)
  Int(text >> 61)
}

type ScoreSize = Int where 0 <= it <= 21

// For each number below 10,000, its four digits, with the first in the lowest byte.
const digits: List<u32> = List.filled_by(10_000, number => number.zero_pad(4).bytes.load_le32(0))

const eight_zeros: u64 = 0x3030_3030_3030_3030

// Writes a score and a newline, and returns their size.
inline fn format_score(edit out: [u8], score: Int) -> ScoreSize {
  require out.size >= 24

  if not -100_000_000 < score < 100_000_000 {
    text = "{score}\n"
    out[..text.size].copy_from(text)
    return text.size
  }

  number = u32(score.abs())
  text = u64(digits[number / 10_000]) | (u64(digits[number % 10_000]) << 32)
  skipped = ((text ^ eight_zeros) | (1 << 56)).trailing_zeros() / 8
  start = Int(score < 0)
  out[0] = '-'
  out.store_le64(start, text >> (8 * skipped))
  out[start + 8 - skipped] = '\n'
  start + 9 - skipped
}
