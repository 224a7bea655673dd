// Every genotype's fitness in one environment, and which single changes raise it.
import masks
import ./blocks { Lanes, block_after, block_genes, block_size, lane_of, lanes_after }
import ./genes { Effect, Gene, GeneCount, Genotype, max_genes }
import ./scoring

// For each gene, the genotypes of one block whose fitness rises when that gene changes.
type Uphill = [Lanes; max_genes]

pub type Landscape {
  pub readonly gene_count: GeneCount,
  pub readonly scores: List<Int>,
  uphill: List<Uphill>,
} where scores.size == 1 << gene_count and uphill.size == scores.size.ceil_div(block_size)

pub fn Landscape.new(gene_count: GeneCount, effects: [Effect]) -> Landscape {
  Landscape.of_scores(gene_count, scoring.score_all(gene_count, effects))
}

pub fn Landscape.of_scores(gene_count: GeneCount, take scores: List<Int>) -> Landscape {
  require scores.size == 1 << gene_count

  var uphill = List.filled(scores.size.ceil_div(block_size), [u64(0); max_genes])
  if gene_count < block_genes {
    for gene in 0..gene_count {
      uphill[0][gene] =
        masks.bitmask_x64(k => k < scores.size and scores[k ^ (1 << gene)] > scores[k])
    }
  } else {
    uphill.parallel_chunks(
      512,
      (first, edit part) => find_uphill(edit part, first, scores, gene_count),
    )
  }

  Landscape { gene_count, scores, uphill }
}

// Compares each block from `first` on with its neighbors, 64 genotypes at a time.
simd fn find_uphill(edit part: [Uphill], first: Size, scores: [Int], gene_count: GeneCount) {
  for index, edit uphill in part {
    block = first + index
    here = scores[block * block_size..][..block_size]
    uphill[0] = rises_within(here, 1)
    uphill[1] = rises_within(here, 2)
    uphill[2] = rises_within(here, 4)
    uphill[3] = rises_within(here, 8)
    uphill[4] = rises_within(here, 16)
    uphill[5] = rises_within(here, 32)
    for gene in block_genes..gene_count {
      there = scores[block_after(block, gene) * block_size..][..block_size]
      uphill[gene] = masks.bitmask_x64(k => there[k] > here[k])
    }
  }
}

// Each call passes a literal `bit`, so that the neighbors are found by a fixed shuffle.
inline fn rises_within(block: [Int], bit: masks.Lane64) -> Lanes {
  require block.size == block_size

  masks.bitmask_x64(k => block[k ^ bit] > block[k])
}

pub spec fn Landscape.fitness(self, genotype: Int) -> Int { @scores.get(genotype) else 0 }

// No single change helps.
pub spec fn Landscape.is_peak(self, genotype: Genotype) -> Bool {
  genotype < @scores.size
    and every gene in 0..@gene_count { @fitness(genotype ^ (1 << gene)) <= @fitness(genotype) }
}

pub fn Landscape.block_count(self) -> Size { @uphill.size }

// The genotypes of a block whose fitness rises when `gene` changes.
pub inline fn Landscape.rising(self, block: Size, gene: Gene) -> Lanes { @uphill[block][gene] }

// The genotypes of a block whose fitness falls when `gene` changes.
pub inline fn Landscape.falling(self, block: Size, gene: Gene) -> Lanes {
  lanes_after(@uphill[block_after(block, gene)][gene], gene)
}

// The genotypes of a block for which no single change helps.
pub fn Landscape.stuck(self, block: Size) -> Lanes {
  var lanes = u64.max_value() >> (block_size - min(@scores.size, block_size))
  for rising in @uphill[block] { lanes &= ~rising }
  lanes
}

pub fn Landscape.is_stuck(self, genotype: Genotype) -> Bool {
  @stuck(genotype / block_size) & lane_of(genotype) != 0
}
