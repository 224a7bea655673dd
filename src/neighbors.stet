// Compares genotypes with their neighbors, a block of 64 at a time, in scores of any width.
import masks
import ./blocks { Lanes, block_after, block_genes, block_size }
import ./genes { Gene, Genotype, flipped, max_genes }

// One block's scores, which stay in vector registers.
pub type BlockScores<S> = [S; block_size]

// These lanes are the genotypes of a block that pass `test`, with their neighbors by `gene`.
pub spec fn are_passing<S: Number>(
  scores: [S],
  block: Size,
  gene: Gene,
  lanes: Lanes,
  test: fn(S, S) -> Bool,
) -> Bool {
  every genotype: Genotype {
    neighbor = flipped(genotype, gene)
    if genotype / block_size == block {
      has_bit(lanes, genotype % block_size)
        == (genotype < scores.size
          and neighbor < scores.size
          and test(scores[genotype], scores[neighbor]))
    }
  }
}

pub spec fn is_block_of<S: Number>(scores: [S], block: Size) -> Bool {
  scores.size.is_power_of_two() and block * block_size < scores.size <= 1 << max_genes
}

pub inline fn load<S: Number>(scores: [S], block: Size) -> BlockScores<S> {
  from = scores.chunk(block, block_size)
  zero: S = 0
  var loaded = [zero; block_size]
  for k in 0..block_size { loaded[k] = from[k] }
  loaded
}

// Starts to fetch a block's scores. It's two cache lines of the narrowest ones.
pub inline fn prefetch<S: Number>(scores: [S], block: Size) {
  scores.prefetch(block * block_size)
  scores.prefetch(block * block_size + block_size / 2)
}

// For each of the first six genes, the genotypes of a block whose fitness rises when it changes.
pub inline fn rising_within<S: Number>(scores: [S], block: Size) -> [Lanes; block_genes] {
  claim if is_block_of(scores, block) {
    every gene in 0..block_genes {
      are_passing(scores, block, gene, result[gene], (a, b) => b > a)
    }
  }

  compare_within(scores, block, (here, there) => there > here)
}

// The lanes in which the block `to` is higher than the block `from`.
pub inline fn rising_to<S: Number>(scores: [S], from: Size, to: Size) -> Lanes {
  claim every lane in 0..64 {
    has_bit(result, lane) == (scores[to * block_size + lane] > scores[from * block_size + lane])
  }

  (here, there) = (load(scores, from), load(scores, to))
  masks.bitmask_x64(k => there[k] > here[k])
}

// The genotypes of a block whose fitness stays the same when `gene` changes.
pub simd fn level<S: Number>(scores: [S], block: Size, gene: Gene) -> Lanes {
  claim if is_block_of(scores, block) { are_passing(scores, block, gene, result, (a, b) => b == a) }

  if gene < block_genes {
    return compare_within(scores, block, (here, there) => there == here)[gene]
  }

  (here, there) = (load(scores, block), load(scores, block_after(block, gene)))
  prove every genotype: Genotype {
    flipped(genotype, gene)
      == block_after(genotype / block_size, gene) * block_size + genotype % block_size
  }

  masks.bitmask_x64(k => there[k] == here[k])
}

inline fn compare_within<S: Number>(
  scores: [S],
  block: Size,
  test: fn(S, S) -> Bool,
) -> [Lanes; block_genes] {
  claim if is_block_of(scores, block) {
    every gene in 0..block_genes { are_passing(scores, block, gene, result[gene], test) }
  }

  if scores.size < block_size { return compare_few(scores, test) }

  // Each literal finds the neighbors by a fixed shuffle.
  here = load(scores, block)
  prove every gene in 0..block_genes {
    every genotype: Genotype {
      flipped(genotype, gene)
        == genotype / block_size * block_size + ((genotype % block_size) ^ (1 << gene))
    }
  }

  [
    masks.bitmask_x64(k => test(here[k], here[k ^ 1])),
    masks.bitmask_x64(k => test(here[k], here[k ^ 2])),
    masks.bitmask_x64(k => test(here[k], here[k ^ 4])),
    masks.bitmask_x64(k => test(here[k], here[k ^ 8])),
    masks.bitmask_x64(k => test(here[k], here[k ^ 16])),
    masks.bitmask_x64(k => test(here[k], here[k ^ 32])),
  ]
}

// For a landscape that doesn't fill one block.
fn compare_few<S: Number>(scores: [S], test: fn(S, S) -> Bool) -> [Lanes; block_genes] {
  require scores.size < block_size
  claim every gene in 0..block_genes { are_passing(scores, 0, gene, result[gene], test) }

  var lanes = [Lanes(0); block_genes]
  for gene in 0..block_genes {
    lanes[gene] = masks.bitmask_x64(
      k => max(k, k ^ (1 << gene)) < scores.size and test(scores[k], scores[k ^ (1 << gene)])
    )
  }

  lanes
}
