// Scores every genotype with vector masks.
//
// The scores are filled in one chunk at a time, on all cores. A chunk starts as a single row, and
// doubles as the effects mention later genes, so an effect on early genes is added to a few rows
// and then copied with them.
import ./genes { Effect, GeneCount, scores_fit }

// A row is the 16 genotypes that differ only in their first four genes.
const row_size = 16

// How many genes vary within a chunk. With 15, a chunk takes 256 KB, and stays in a core's cache.
type ChunkGenes = Int where 4 <= it <= 15

// Returns the score of each genotype, at that genotype's index.
pub fn score_all(gene_count: GeneCount, effects: [Effect]) -> List<Int> {
  score_in_chunks(gene_count, effects, 15)
}

fn score_in_chunks(gene_count: GeneCount, effects: [Effect], chunk_genes: ChunkGenes) -> List<Int> {
  require scores_fit(effects)
  require effects.all(effect => effect.mask < 1 << gene_count)

  chunk_size = 1 << chunk_genes
  var ordered = copy effects
  ordered.sort_by_int(effect => (effect.mask & (chunk_size - 1)).bit_width())

  // A model of fewer than four genes is scored as a whole row, and then cut to size.
  var scores = List.filled(max(1 << gene_count, row_size), 0)
  scores.parallel_chunks(chunk_size, (first, edit chunk) => fill_chunk(edit chunk, first, ordered))
  scores.truncate(1 << gene_count)
  scores
}

// Scores the genotypes from `first` on. The effects have to be in order of the last gene that they
// mention, of those that vary within the chunk.
simd fn fill_chunk(edit chunk: [Int], first: Int, effects: [Effect]) {
  require chunk.size >= row_size, chunk.size.is_power_of_two()

  varying = chunk.size - 1
  var filled: Size = row_size
  for effect in effects {
    if (first ^ effect.wanted) & effect.mask & ~varying != 0 { continue }

    mask = effect.mask & varying
    filled = double_past(edit chunk, filled, mask)
    add_masked(edit chunk[..filled], mask, effect.wanted & varying, effect.amount)
  }

  _ = double_past(edit chunk, filled, varying)
}

// Repeats the first `filled` scores until there's one at `index`, and returns how many there are.
inline fn double_past(edit chunk: [Int], filled: Size, index: Int) -> Size {
  var size = filled
  while size <= index {
    chunk.copy_items(0, size, size)
    size *= 2
  }

  size
}

// Adds `amount` to each score whose index has the bits of `wanted` under `mask`.
inline fn add_masked(edit scores: [Int], mask: Int, wanted: Int, amount: Int) {
  lane_mask = mask & (row_size - 1)
  lane_wanted = wanted & (row_size - 1)
  var gains = [0; row_size]
  for lane in 0..row_size {
    gains[lane] = if lane & lane_mask == lane_wanted { amount } else { 0 }
  }

  // Only the rows that match are visited, by counting through the subsets of the other bits.
  free = (scores.size - row_size) & ~mask
  var subset = 0
  loop {
    at = (wanted - lane_wanted) | subset
    edit row = scores[at..at + row_size]

    // This never wraps, because of `scores_fit`. A checked sum would be several times slower.
    for lane in 0..row_size { row[lane] = row[lane] +% gains[lane] }
    if subset == free { break }
    subset = (subset - free) & free
  }
}
