// Finds the genotypes for which no single change helps, in scores of any width.
//
// A genotype is stuck if it's no lower than the best of its neighbors. Few blocks have such a
// genotype, so the search sifts them by a few genes at a time, and drops each as soon as it can.
import masks
import ./blocks { Lanes, block_after, block_genes, block_size }
import ./genes { Gene, GeneCount }
import ./neighbors { BlockScores, load }

// A block's stuck genotypes, and those of them that tie with a neighbor.
pub data Summit { block: Size, stuck: Lanes, tied: Lanes }

// Blocks are sifted in batches that stay in the fastest cache, and a batch is made of groups that
// fit in the registers. These count the genes that vary within each.
const batch_genes = 13
const group_genes = 9

const batch_blocks = 1 << (batch_genes - block_genes)
const group_blocks = 1 << (group_genes - block_genes)

// Returns the summit of each block that has any stuck genotypes, in order.
pub simd fn find_all<S: Number>(scores: [S], gene_count: GeneCount) -> List<Summit> {
  require scores.size == 1 << gene_count

  var found = List<Summit>()
  if gene_count < batch_genes {
    for block in 0..scores.size.ceil_div(block_size) {
      summit = of_block(scores, gene_count, block)
      if summit.stuck != 0 { found.push(summit) }
    }

    return found
  }

  var left = Candidates {}
  for number in 0..scores.size >> batch_genes {
    batch = scores.chunk(number, 1 << batch_genes)
    first = number * batch_blocks
    left.count = 0
    for group in 0..batch_blocks / group_blocks {
      ahead = first + (group + 4) * group_blocks
      for block in 0..group_blocks { neighbors.prefetch(scores, ahead + block) }
      left.add_group(batch, group)
    }

    left.sift(block => unbeaten(batch, block, best_across(batch, block, group_genes, batch_genes)))
    left.sift(block => unbeaten(batch, block, best_within(batch, block)))
    if gene_count > batch_genes {
      left.sift(block => {
        best = best_across(scores, first + block, batch_genes, gene_count)
        unbeaten(batch, block, best)
      })
    }

    for index in 0..left.count {
      found.push(of_block(scores, gene_count, first + Int(left.blocks[index])))
    }
  }

  found
}

// The genotypes of a batch that no neighbor has beaten yet.
type Candidates {
  blocks: [u8; batch_blocks] = [0; batch_blocks],
  lanes: [Lanes; batch_blocks] = [0; batch_blocks],
  count: Size = 0,
}

// This always stores the block, and counts it only if it has lanes, since a branch would be hard to
// predict.
inline fn Candidates.add(edit self, block: Size, lanes: Lanes) {
  @blocks[@count] = u8(block)
  @lanes[@count] = lanes
  @count += Int(lanes != 0)
}

inline fn Candidates.add_group<S: Number>(edit self, batch: [S], group: Size) {
  scores = batch.chunk(group, group_blocks * block_size)
  for block in 0..group_blocks {
    here = scores.chunk(block, block_size)
    a = scores.chunk(block ^ 1, block_size)
    b = scores.chunk(block ^ 2, block_size)
    c = scores.chunk(block ^ 4, block_size)
    @add(
      group * group_blocks + block,
      masks.bitmask_x64(k => here[k] >= max(max(a[k], b[k]), c[k])),
    )
  }
}

inline fn Candidates.sift(edit self, survivors: fn(Size) -> Lanes) {
  for index in 0..replace(edit @count, 0) {
    block = Int(@blocks[index])
    @add(block, @lanes[index] & survivors(block))
  }
}

inline fn unbeaten<S: Number>(scores: [S], block: Size, best: BlockScores<S>) -> Lanes {
  here = scores.chunk(block, block_size)
  masks.bitmask_x64(k => here[k] >= best[k])
}

pub simd fn of_block<S: Number>(scores: [S], gene_count: GeneCount, block: Size) -> Summit {
  require scores.size == 1 << gene_count

  if gene_count <= block_genes { return of_few(scores, gene_count) }
  here = scores.chunk(block, block_size)
  within = best_within(scores, block)
  across = best_across(scores, block, block_genes, gene_count)
  Summit {
    block,
    stuck: masks.bitmask_x64(k => here[k] >= max(within[k], across[k])),
    tied: masks.bitmask_x64(k => here[k] == max(within[k], across[k])),
  }
}

// For a landscape of at most one block.
fn of_few<S: Number>(scores: [S], gene_count: GeneCount) -> Summit {
  var summit = Summit { block: 0, stuck: 0, tied: 0 }
  for lane, score in scores {
    var best = scores[lane ^ 1]
    for gene in 1..gene_count { best = max(best, scores[lane ^ (1 << gene)]) }
    if score >= best { summit.stuck |= u64(1) << lane }
    if score == best { summit.tied |= u64(1) << lane }
  }

  summit
}

// Each genotype's best neighbor in its own block.
inline fn best_within<S: Number>(scores: [S], block: Size) -> BlockScores<S> {
  here = load(scores, block)
  var best = here
  for k in 0..block_size {
    best[k] = max(
      max(max(here[k ^ 1], here[k ^ 2]), max(here[k ^ 4], here[k ^ 8])),
      max(here[k ^ 16], here[k ^ 32]),
    )
  }

  best
}

// Each genotype's best neighbor by the genes from `start` up to `end`, which lead to other blocks.
inline fn best_across<S: Number>(
  scores: [S],
  block: Size,
  start: Gene,
  end: GeneCount,
) -> BlockScores<S> {
  require block_genes <= start < end

  var best = load(scores, block_after(block, start))
  for gene in start + 1..end {
    there = scores.chunk(block_after(block, gene), block_size)
    for k in 0..block_size { best[k] = max(best[k], there[k]) }
  }

  best
}
