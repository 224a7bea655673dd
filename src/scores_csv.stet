// Writes every genotype's score as CSV, with a column of 0 or 1 for each gene, and a column of
// scores for each environment.
import ./csv_header { are_distinct, column_titles, header_line }
import ./csv_lines { batch_size, format_batch, max_line_size }
import ./genes { Effect, GeneCount, Genotype, fitness }
import ./model { Environment, GeneNames }
import ./score_text { ScoreText, remembered_scores }
import ./scoring { ChunkNumber, Scorer, chunk_size }
import ./widths { Score, Width }

// The output is passed on in pieces of exactly this size. A file takes them a fifth faster than
// pieces that end partway through a page.
const piece_size = 256 * 1024

pub fn write<E>(names: GeneNames, environments: [read Environment], add: fn([u8]) fails E) {
  require not environments.is_empty()
  proved require are_distinct(column_titles(names, environments))

  header = header_line(column_titles(names, environments))
  match common_width(environments) {
    :bits16 => write_lines<i16>(header, names.size, environments, add)
    :bits32 => write_lines<i32>(header, names.size, environments, add)
    :bits64 => write_lines<Int>(header, names.size, environments, add)
  }
}

// Returns a narrow type that holds the scores of all the environments.
fn common_width(environments: [read Environment]) -> Width {
  claim every environment in environments {
    every genotype: Genotype { result.holds(fitness(environment.effects, genotype)) }
  }

  var widest = Width.bits16
  for environment in environments {
    width = widths.choose(environment.effects)
    if Int(width) > Int(widest) { widest = width }
  }

  widest
}

fn write_lines<S: Score + Number, E>(
  header: Str,
  gene_count: GeneCount,
  environments: [read Environment],
  add: fn([u8]) fails E,
) {
  proved require every environment in environments {
    every genotype: Genotype { S.width().holds(fitness(environment.effects, genotype)) }
  }

  // Every score that's formatted is exact.
  claim before format_batch<S>(_, _, start, count, scores, _) {
    start + count <= 1 << gene_count
      and scores.size == environments.size
      and every column, environment in environments {
        every genotype in start..start + count {
          scores[column][genotype % chunk_size].widened() == fitness(environment.effects, genotype)
        }
      }
  }

  // The batches follow each other from the first genotype to the last, with no gap or overlap.
  spec batch_count = (1 << gene_count).ceil_div(batch_size)
  claim before format_batch<S>(_, _, start, count, _, _) {
    start == format_batch.calls.size * batch_size and count * batch_count == 1 << gene_count
  }

  claim if succeeds { format_batch.calls.size == batch_count }

  line_count = 1 << gene_count
  batch_lines = min(batch_size, line_count)
  var scorers = environments.map(environment => Scorer<S>.new(environment.effects))
  var chunks = List.filled_by(scorers.size, _ => List.filled(chunk_size, S.wrapped(0)))
  batch_room = batch_lines * max_line_size(chunks.size)
  var buffer = List.filled(max(header.size, piece_size) + batch_room, u8(0))
  var texts = List.filled(remembered_scores, ScoreText(0)), size = header.size
  buffer[..size].copy_from(header)
  for first in 0..line_count by batch_size {
    invariant format_batch.calls.size * batch_size == first
    invariant first % chunk_size == 0 or every column, environment in environments {
      is_chunk(chunks[column], environment.effects, first / chunk_size)
    }

    prove first % batch_size == 0
    if first % chunk_size == 0 {
      for column in 0..chunks.size {
        invariant every done in 0..column {
          is_chunk(chunks[done], environments[done].effects, first / chunk_size)
        }

        scorers[column].fill(edit chunks[column], first / chunk_size)
      }
    }

    size += format_batch(edit buffer[size..], gene_count, first, batch_lines, chunks, edit texts)

    // The whole pieces are passed on, and what's left moves to the front.
    if size >= piece_size {
      for piece in 0..size / piece_size { add(buffer.chunk(piece, piece_size)) }
      buffer.copy_items(size - size % piece_size, 0, size % piece_size)
      size %= piece_size
    }
  }

  buffer[size] = '\n'  // Every other line is ended by the start of the next.
  add(buffer[..size + 1])
}

spec fn is_chunk<S: Score>(chunk: [S], effects: [Effect], number: ChunkNumber) -> Bool {
  chunk.size == chunk_size and every at, score in chunk {
    score.widened() == fitness(effects, number * chunk_size + at)
  }
}
