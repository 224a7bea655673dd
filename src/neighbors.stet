// Compares genotypes with their neighbors, a block of 64 at a time, in scores of any width.
import masks
import ./blocks { Lanes, block_after, block_size }
import ./genes { Gene }

// The genotypes of a block whose fitness rises when `gene` changes.
pub inline fn rising<S: Number>(scores: [S], block: Size, gene: Gene) -> Lanes {
  compare(scores, block, gene, (here, there) => there > here)
}

// The genotypes of a block whose fitness stays the same when `gene` changes.
pub simd fn level<S: Number>(scores: [S], block: Size, gene: Gene) -> Lanes {
  compare(scores, block, gene, (here, there) => there == here)
}

inline fn compare<S: Number>(
  scores: [S],
  block: Size,
  gene: Gene,
  test: fn(S, S) -> Bool,
) -> Lanes {
  if scores.size < block_size { return compare_few(scores, gene, test) }
  here = scores.chunk(block, block_size)

  // Each literal finds the neighbors by a fixed shuffle.
  match gene {
    0 => masks.bitmask_x64(k => test(here[k], here[k ^ 1]))
    1 => masks.bitmask_x64(k => test(here[k], here[k ^ 2]))
    2 => masks.bitmask_x64(k => test(here[k], here[k ^ 4]))
    3 => masks.bitmask_x64(k => test(here[k], here[k ^ 8]))
    4 => masks.bitmask_x64(k => test(here[k], here[k ^ 16]))
    5 => masks.bitmask_x64(k => test(here[k], here[k ^ 32]))
    else => {
      there = scores.chunk(block_after(block, gene), block_size)
      masks.bitmask_x64(k => test(here[k], there[k]))
    }
  }
}

// For a landscape that doesn't fill one block.
fn compare_few<S: Number>(scores: [S], gene: Gene, test: fn(S, S) -> Bool) -> Lanes {
  var lanes: Lanes = 0
  for lane, score in scores {
    if test(score, scores[lane ^ (1 << gene)]) { lanes |= u64(1) << lane }
  }

  lanes
}
