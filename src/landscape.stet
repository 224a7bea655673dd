// Every genotype's fitness in one environment, and which single changes raise it.
import masks
import ./blocks { Lanes, block_after, block_genes, block_size, lane_of, lanes_after }
import ./genes { Effect, Gene, GeneCount, Genotype, max_genes }
import ./scoring

// For each gene, the genotypes of one block whose fitness rises when that gene changes.
type Uphill = [Lanes; max_genes]

pub type Landscape {
  pub readonly gene_count: GeneCount,
  pub readonly scores: List<Int>,
  uphill: List<Uphill>,
} where scores.size == 1 << gene_count and uphill.size == scores.size.ceil_div(block_size)
  claim every block in 0..@uphill.size { is_uphill_of(@uphill[block], @scores, @gene_count, block) }

spec fn is_uphill_of(uphill: Uphill, scores: [Int], gene_count: GeneCount, block: Int) -> Bool {
  every gene in 0..gene_count { is_rising_of(uphill[gene], scores, block, gene) }
}

spec fn is_rising_of(lanes: Lanes, scores: [Int], block: Int, gene: Gene) -> Bool {
  every lane in 0..64 {
    has_bit(lanes, lane) == change_helps(scores, block * block_size + lane, gene)
  }
}

spec fn change_helps(scores: [Int], genotype: Int, gene: Gene) -> Bool {
  0 <= genotype < min(scores.size, 1 << max_genes)
    and genotype ^ (1 << gene) < scores.size
    and scores[genotype ^ (1 << gene)] > scores[genotype]
}

pub fn Landscape.new(gene_count: GeneCount, effects: [Effect]) -> Landscape {
  Landscape.of_scores(gene_count, scoring.score_all<Int>(gene_count, effects))
}

pub fn Landscape.of_scores(gene_count: GeneCount, take scores: List<Int>) -> Landscape {
  require scores.size == 1 << gene_count

  var uphill = List.filled(scores.size.ceil_div(block_size), [u64(0); max_genes])
  if gene_count < block_genes {
    uphill[0] = uphill_of_few(scores, gene_count)
  } else {
    uphill.parallel_chunks(
      512,
      (first, edit part) => find_uphill(edit part, first, scores, gene_count),
    )
  }

  Landscape { gene_count, scores, uphill }
}

// For a landscape that doesn't fill one block.
fn uphill_of_few(scores: [Int], gene_count: GeneCount) -> Uphill {
  require gene_count < block_genes, scores.size == 1 << gene_count
  claim is_uphill_of(result, scores, gene_count, 0)

  var uphill = [u64(0); max_genes]
  for gene in 0..gene_count {
    uphill[gene] = masks.bitmask_x64(k => k < scores.size and scores[k ^ (1 << gene)] > scores[k])
  }

  uphill
}

// Compares each block from `first` on with its neighbors, 64 genotypes at a time.
simd fn find_uphill(edit part: [Uphill], first: Size, scores: [Int], gene_count: GeneCount) {
  require gene_count >= block_genes, scores.size == 1 << gene_count
  require first + part.size <= scores.size / block_size
  claim every i in 0..part.size { is_uphill_of(part[i], scores, gene_count, first + i) }

  for index in 0..part.size {
    part[index] = uphill_of_block(scores, gene_count, first + index)
  }
}

inline fn uphill_of_block(scores: [Int], gene_count: GeneCount, block: Size) -> Uphill {
  require gene_count >= block_genes, scores.size == 1 << gene_count
  require block < scores.size / block_size
  claim is_uphill_of(result, scores, gene_count, block)

  // Each of these passes a literal gene, so that the neighbors are found by a fixed shuffle.
  var uphill = [u64(0); max_genes]
  uphill[0] = rising_within(scores, block, 0)
  uphill[1] = rising_within(scores, block, 1)
  uphill[2] = rising_within(scores, block, 2)
  uphill[3] = rising_within(scores, block, 3)
  uphill[4] = rising_within(scores, block, 4)
  uphill[5] = rising_within(scores, block, 5)
  for gene in block_genes..gene_count { uphill[gene] = rising_across(scores, block, gene) }

  uphill
}

// For a gene whose change stays within the block.
inline fn rising_within(scores: [Int], block: Size, gene: Gene) -> Lanes {
  require gene < block_genes, scores.size <= 1 << max_genes, block < scores.size / block_size
  claim is_rising_of(result, scores, block, gene)

  prove every k in 0..64 {
    (block * 64 + k) ^ (1 << gene) == block * 64 + (k ^ (1 << gene))
  } by bits

  here = scores[block * block_size..][..block_size]
  masks.bitmask_x64(k => here[k ^ (1 << gene)] > here[k])
}

// For a gene whose change leads to the same lane of another block.
inline fn rising_across(scores: [Int], block: Size, gene: Gene) -> Lanes {
  require gene >= block_genes, scores.size <= 1 << max_genes, block < scores.size / block_size
  claim is_rising_of(result, scores, block, gene)

  prove every k in 0..64 {
    (block * 64 + k) ^ (1 << gene) == block_after(block, gene) * 64 + k
  } by bits

  here = scores[block * block_size..][..block_size]
  there = scores[block_after(block, gene) * block_size..][..block_size]
  masks.bitmask_x64(k => there[k] > here[k])
}

// No single change helps.
pub spec fn Landscape.is_peak(self, genotype: Int) -> Bool {
  0 <= genotype < @scores.size
    and every gene in 0..@gene_count { not change_helps(@scores, genotype, gene) }
}

// These lanes are exactly the block's peaks.
pub spec fn Landscape.are_stuck(self, block: Int, lanes: Lanes) -> Bool {
  every lane in 0..64 { has_bit(lanes, lane) == @is_peak(block * block_size + lane) }
}

pub fn Landscape.block_count(self) -> Size { @uphill.size }

// The genotypes of a block whose fitness rises when `gene` changes.
pub inline fn Landscape.rising(self, block: Size, gene: Gene) -> Lanes { @uphill[block][gene] }

// The genotypes of a block whose fitness falls when `gene` changes.
pub inline fn Landscape.falling(self, block: Size, gene: Gene) -> Lanes {
  lanes_after(@uphill[block_after(block, gene)][gene], gene)
}

// The genotypes of a block for which no single change helps.
pub fn Landscape.stuck(self, block: Size) -> Lanes {
  require block < @block_count()
  claim @are_stuck(block, result)

  var lanes = u64.max_value() >> (block_size - min(@scores.size, block_size))
  for gene in 0..@gene_count {
    invariant every lane in 0..64 {
      has_bit(lanes, lane)
        == (block * block_size + lane < @scores.size
          and every done in 0..gene { not change_helps(@scores, block * block_size + lane, done) })
    }

    lanes &= ~@uphill[block][gene]
  }

  lanes
}

pub fn Landscape.is_stuck(self, genotype: Genotype) -> Bool {
  claim result == @is_peak(genotype)

  @stuck(genotype / block_size) & lane_of(genotype) != 0
}
