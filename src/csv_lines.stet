// Formats the CSV's lines, a batch at a time.
import ./genes { GeneCount }
import ./score_text { ScoreText, remembered_scores, write_score }
import ./scoring { chunk_size }
import ./widths { Score }

// A batch is the lines that differ only in their first eight genes.
pub const batch_size = 256

// A line has at most 40 bytes for its genes, and 21 for each score with its comma or newline.
pub inline fn max_line_size(score_count: Size) -> Int { 40 + 21 * score_count }

// For each state of eight genes, their columns, as in "0,1,1,0,0,0,0,0,".
const columns: List<[u8; 16]> = List.filled_by(batch_size, state => columns_of(state))

fn columns_of(state: Int) -> [u8; 16] {
  var text = [u8(','); 16]
  for gene in 0..8 {
    text[2 * gene] = if state & (1 << gene) == 0 { '0' } else { '1' }
  }

  text
}

// Writes `count` lines from genotype `first` on, and returns their size. `chunks` has each
// environment's scores for the chunk that they're in. Each line is given 24 columns, and its scores
// then overwrite those that the model doesn't have.
pub simd fn format_batch<S: Score + Number>(
  edit out: [u8],
  gene_count: GeneCount,
  first: Size,
  count: Size,
  chunks: [List<S>],
  edit texts: [ScoreText],
) -> Size {
  require count <= batch_size, out.size >= (count + 1) * max_line_size(chunks.size)
  require texts.size == remembered_scores

  var later = [u8(0); 32], at: Size = 0
  later[..16].copy_from(columns[first / batch_size % batch_size])
  later[16..].copy_from(columns[first / batch_size / batch_size])
  start = first % chunk_size

  // With one environment, the loop below would make the command a fifth slower.
  if chunks is [only] {
    for index, score in only[start..][..count] {
      // This shows that each line has room, so that the loop needs no guard.
      invariant at <= index * max_line_size(1)

      edit line = out[at..at + 64]
      write_genes(edit line, columns[index], later)
      at += 2 * gene_count + write_score(edit line[2 * gene_count..], score.widened(), edit texts)
    }

    return at
  }

  for index in 0..count {
    write_genes(edit out[at..at + 64], columns[index], later)
    at += 2 * gene_count
    for chunk in chunks {
      out[at - 1] = ','  // This replaces the newline of any score before.
      at += write_score(edit out[at..], chunk[start + index].widened(), edit texts)
    }
  }

  at
}

inline fn write_genes(edit line: [u8], earlier: [u8; 16], later: [u8; 32]) {
  require line.size >= 48

  for k in 0..16 { line[k] = earlier[k] }
  for k in 0..32 { line[16 + k] = later[k] }
}
