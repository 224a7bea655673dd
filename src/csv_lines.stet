// Formats the CSV's lines, a batch at a time. Each cell is written with the separator that comes
// before it: a newline for a line's first gene, and a comma for the rest. So a score has the same
// text in every column.
//
// Copying a fixed number of bytes is quickest. So each line is given the digits of 24 genes, in
// three groups of eight, and its scores then overwrite those that the model doesn't have.
import ./genes { GeneCount, max_genes }
import ./score_text { ScoreText, max_score_size, remembered_scores, write_score }
import ./scoring { chunk_size }
import ./widths { Score }

const group_genes = 8
const gene_size = 2  // a separator and a digit
const group_size = group_genes * gene_size

// A batch is the lines that differ only in their first group of genes.
pub const batch_size = 1 << group_genes

// With even one score, this is also room enough for all three groups.
pub inline fn max_line_size(score_count: Size) -> Int {
  max_genes * gene_size + max_score_size * score_count
}

type GroupText = [u8; group_size]

// For each state of a group, its cells, as in "\n0,1,1,0,0,0,0,0" and ",0,1,1,0,0,0,0,0".
const first_groups: List<GroupText> = List.filled_by(batch_size, state => group_text(state, '\n'))
const later_groups: List<GroupText> = List.filled_by(batch_size, state => group_text(state, ','))

fn group_text(state: Int, first_separator: u8) -> GroupText {
  var text = [u8(','); group_size]
  text[0] = first_separator
  for gene in 0..group_genes {
    text[gene * gene_size + 1] = if state & (1 << gene) == 0 { '0' } else { '1' }
  }

  text
}

// Writes `count` lines from genotype `first` on, and returns their size. `chunks` has each
// environment's scores for the chunk that they're in.
pub simd fn format_batch<S: Score + Number>(
  edit out: [u8],
  gene_count: GeneCount,
  first: Size,
  count: Size,
  chunks: [List<S>],
  edit texts: [ScoreText],
) -> Size {
  require count <= batch_size, out.size >= count * max_line_size(chunks.size)
  require texts.size == remembered_scores

  // The second and third groups are the same throughout the batch.
  var later = [u8(0); 2 * group_size], at: Size = 0
  later[..group_size].copy_from(later_groups[first / batch_size % batch_size])
  later[group_size..].copy_from(later_groups[first / batch_size / batch_size])
  start = first % chunk_size
  genes_size = gene_count * gene_size

  // With one environment, the loop below would make the command a fifth slower.
  if chunks is [only] {
    for index, score in only[start..][..count] {
      // This shows that each line has room, so that the loop needs no guard.
      invariant at <= index * max_line_size(1)

      edit line = out[at..at + max_line_size(1)]
      write_genes(edit line, first_groups[index], later)
      at += genes_size + write_score(edit line[genes_size..], score.widened(), edit texts)
    }

    return at
  }

  for index in 0..count {
    write_genes(edit out[at..at + max_line_size(1)], first_groups[index], later)
    at += genes_size
    for chunk in chunks {
      at += write_score(edit out[at..], chunk[start + index].widened(), edit texts)
    }
  }

  at
}

inline fn write_genes(edit line: [u8], first: GroupText, later: [u8; 2 * group_size]) {
  require line.size >= 3 * group_size

  for k in 0..group_size { line[k] = first[k] }
  for k in 0..2 * group_size { line[group_size + k] = later[k] }
}
