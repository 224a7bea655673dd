// Sets of genotypes, 64 to a word. A block is the 64 genotypes that differ only in their first six
// genes, and genotype g is lane g % 64 of block g / 64.
import ./genes { Gene }

pub const block_size = 64
pub const block_genes = 6

// Some of one block's genotypes, with a bit for each.
pub type Lanes = u64

// For each of the first six genes, the lanes in which it's off.
const lanes_without: [Lanes; block_genes] = [
  0x5555_5555_5555_5555,
  0x3333_3333_3333_3333,
  0x0f0f_0f0f_0f0f_0f0f,
  0x00ff_00ff_00ff_00ff,
  0x0000_ffff_0000_ffff,
  0x0000_0000_ffff_ffff,
]

// Returns the block that a block's genotypes are in once `gene` has changed.
pub inline fn block_after(block: Size, gene: Gene) -> Size { block ^ ((1 << gene) / block_size) }

// Returns the lanes that these genotypes are in once `gene` has changed.
pub inline fn lanes_after(lanes: Lanes, gene: Gene) -> Lanes {
  if gene >= block_genes { return lanes }
  off = lanes_without[gene]
  ((lanes & off) << (1 << gene)) | ((lanes >> (1 << gene)) & off)
}

pub inline fn lane_of(genotype: Size) -> Lanes { u64(1) << (genotype % block_size) }

// Calls `visit` with each of these genotypes, in order.
pub inline fn each_genotype(block: Size, lanes: Lanes, visit: fn(Int)) {
  var left = lanes
  while left != 0 {
    visit(block * block_size + left.trailing_zeros())
    left &= left - 1
  }
}

test "a block's genotypes move as each one would alone" (genotype: genes.Genotype, gene: Gene) {
  changed = genotype ^ (1 << gene)
  expect block_after(genotype / 64, gene) == changed / 64
  expect lanes_after(lane_of(genotype), gene) == lane_of(changed)
}
