// Sets of genotypes, 64 to a word. A block is the 64 genotypes that differ only in their first six
// genes, and genotype g is lane g % 64 of block g / 64.
part proofs/spread

import masks
import ./genes { Gene, Genotype, flipped }

pub const block_size = 64
pub const block_genes = 6

// Some of one block's genotypes, with a bit for each.
pub type Lanes = u64

// For each of the first six genes, the lanes in which it's off.
pub const lanes_without: [Lanes; block_genes] = [
  0x5555_5555_5555_5555,
  0x3333_3333_3333_3333,
  0x0f0f_0f0f_0f0f_0f0f,
  0x00ff_00ff_00ff_00ff,
  0x0000_ffff_0000_ffff,
  0x0000_0000_ffff_ffff,
]

// Returns the block that a block's genotypes are in once `gene` has changed.
pub inline fn block_after(block: Size, gene: Gene) -> Size { block ^ ((1 << gene) >> block_genes) }

// Returns the lanes that these genotypes are in once `gene` has changed.
pub inline fn lanes_after(lanes: Lanes, gene: Gene) -> Lanes {
  if gene >= block_genes { return lanes }
  off = lanes_without[gene]
  ((lanes & off) << (1 << gene)) | ((lanes >> (1 << gene)) & off)
}

pub inline fn lane_of(genotype: Size) -> Lanes { u64(1) << (genotype % block_size) }

pub spec fn is_subset(part: Lanes, whole: Lanes) -> Bool {
  every lane in 0..64 {
    if has_bit(part, lane) { has_bit(whole, lane) }
  }
}

// No single change leads from these lanes to another that's allowed.
pub spec fn is_closed(lanes: Lanes, allowed: Lanes) -> Bool {
  every gene in 0..block_genes { lanes_after(lanes, gene) & allowed & ~lanes == 0 }
}

// Returns the `allowed` lanes that single changes lead to from `seeds`, through allowed lanes
// alone.
pub fn spread(seeds: Lanes, allowed: Lanes) -> Lanes {
  claim is_subset(result, allowed) and is_subset(seeds & allowed, result)
  claim is_closed(result, allowed)
  claim every set: Lanes {
    if seeds & allowed & ~set == 0 and is_closed(set, allowed) { result & ~set == 0 }
  }

  var lanes = seeds & allowed
  loop {
    before = lanes
    for gene in 0..block_genes {
      invariant lanes & ~allowed == 0 and seeds & allowed & ~lanes == 0 and before <= lanes

      invariant if lanes == before {
        every done in 0..gene { lanes_after(lanes, done) & allowed & ~lanes == 0 }
      }

      lanes = spread_by(gene, lanes, allowed)
    }

    if lanes == before { return lanes }
  }
}

inline fn spread_by(gene: Gene, lanes: Lanes, allowed: Lanes) -> Lanes {
  proved require gene < block_genes, lanes & ~allowed == 0
  claim result & ~allowed == 0 and lanes & ~result == 0 and lanes <= result
  claim if result == lanes { lanes_after(lanes, gene) & allowed & ~lanes == 0 }
  claim every set: Lanes {
    if lanes & ~set == 0 and is_closed(set, allowed) { result & ~set == 0 }
  } by {
    stays_within(lanes, lanes_after(lanes, gene), set, lanes_after(set, gene), allowed)
  }

  proof only_grows(lanes, lanes_after(lanes, gene), allowed)
  (lanes | lanes_after(lanes, gene)) & allowed
}

pub spec fn is_among(genotype: Int, block: Int, lanes: Lanes) -> Bool {
  has_bit(lanes, genotype - block * block_size)
}

// A block's genotypes move as each one would alone.
pub proof fn lanes_move(genotype: Genotype, gene: Gene, lanes: Lanes) {
  spec neighbor = flipped(genotype, gene)
  claim neighbor / block_size == block_after(genotype / block_size, gene) by bits
  claim if gene < block_genes {
    neighbor / block_size == genotype / block_size
  } else {
    neighbor % block_size == genotype % block_size
  } by bits

  claim has_bit(lanes_after(lanes, gene), neighbor % block_size)
      == has_bit(lanes, genotype % block_size) by {
    cases gene
  }

  claim has_bit(lanes_after(lanes, gene), genotype % block_size)
      == has_bit(lanes, neighbor % block_size) by {
    cases gene
  }
}

// Names a genotype of any lanes that aren't empty.
pub spec fn first_among(block: Size, lanes: Lanes) -> Int {
  opaque

  claim if lanes != 0 { is_among(result, block, lanes) }

  block * block_size + masks.first_set_bit(lanes)
}

// Some of one block's genotypes.
pub data Patch { block: Size, lanes: Lanes } where lanes != 0

pub inline fn Patch.has(self, genotype: Int) -> Bool {
  genotype >= 0 and genotype / block_size == @block and @lanes & lane_of(genotype) != 0
}

pub inline fn Patch.first(self) -> Genotype { @block * block_size + masks.first_set_bit(@lanes) }

// Calls `visit` with each of these genotypes, in order.
pub inline fn Patch.each_genotype(self, visit: fn(Genotype)) {
  var left = @lanes
  while left != 0 {
    invariant is_subset(left, @lanes)

    visit(@block * block_size + masks.first_set_bit(left))
    left = masks.clear_first_set_bit(left)
  }
}

// Sets the item at each of these genotypes.
pub fn Patch.fill(self, edit items: [u32], value: u32) {
  claim every genotype in 0..items.size {
    items[genotype]
      == if is_among(genotype, @block, @lanes) { value } else { (old items)[genotype] }
  }

  for lane in masks.first_set_bit(@lanes)..block_size {
    if @lanes & lane_of(lane) != 0 { items[@block * block_size + lane] = value }
  }
}

test "a block's genotypes move as each one would alone" (genotype: Genotype, gene: Gene) {
  changed = genotype ^ (1 << gene)
  expect block_after(genotype / 64, gene) == changed / 64
  expect lanes_after(lane_of(genotype), gene) == lane_of(changed)
}
