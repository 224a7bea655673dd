// Finds the genotypes for which no single change helps, in scores of any width.
//
// A genotype is stuck if it's no lower than the best of its neighbors. Few blocks have such a
// genotype, so the search sifts them by a few genes at a time, and drops each as soon as it can.
import masks
import ./blocks { Lanes, block_after, block_genes, block_size, is_among }
import ./genes { Gene, GeneCount, max_genes }
import ./neighbors { BlockScores, load }

// A block's stuck genotypes, and those of them that tie with a neighbor.
pub data Summit { block: Size, stuck: Lanes, tied: Lanes }

// Blocks are sifted in batches that stay in the fastest cache, and a batch is made of groups that
// fit in the registers. These count the genes that vary within each.
const batch_genes = 13
const group_genes = 9

const batch_blocks = 1 << (batch_genes - block_genes)
const group_blocks = 1 << (group_genes - block_genes)

// None of the genes from `start` up to `end` leads to a better neighbor.
pub spec fn is_unbeaten<S: Number>(scores: [S], genotype: Int, start: Int, end: Int) -> Bool {
  0 <= genotype < min(scores.size, 1 << max_genes) and every gene in 0..max_genes {
    if start <= gene < end {
      genotype ^ (1 << gene) < scores.size and scores[genotype ^ (1 << gene)] <= scores[genotype]
    }
  }
}

spec fn are_unbeaten<S: Number>(
  scores: [S],
  block: Int,
  lanes: Lanes,
  start: Int,
  end: Int,
) -> Bool {
  every lane in 0..64 {
    has_bit(lanes, lane) == is_unbeaten(scores, block * block_size + lane, start, end)
  }
}

// Each of the genes from `start` up to `end` leads to a lower neighbor.
pub spec fn is_above_all<S: Number>(scores: [S], genotype: Int, start: Int, end: Int) -> Bool {
  0 <= genotype < min(scores.size, 1 << max_genes) and every gene in 0..max_genes {
    if start <= gene < end {
      genotype ^ (1 << gene) < scores.size and scores[genotype ^ (1 << gene)] < scores[genotype]
    }
  }
}

// A stuck genotype that isn't marked as tied is higher than all of its neighbors.
pub spec fn Summit.marks_ties<S: Number>(self, scores: [S], gene_count: Int) -> Bool {
  every lane in 0..64 {
    if has_bit(@stuck, lane) and not has_bit(@tied, lane) {
      is_above_all(scores, @block * block_size + lane, 0, gene_count)
    }
  }
}

pub spec fn are_in_order(summits: [Summit]) -> Bool {
  every later in 0..summits.size {
    every at in 0..later { summits[at].block < summits[later].block }
  }
}

// Returns the summit of each block that has any stuck genotypes, in order.
pub simd fn find_all<S: Number>(scores: [S], gene_count: GeneCount) -> List<Summit> {
  require scores.size == 1 << gene_count
  claim every summit in result {
    are_unbeaten(scores, summit.block, summit.stuck, 0, gene_count)
  }

  claim every genotype: Int {
    if is_unbeaten(scores, genotype, 0, gene_count) {
      any summit in result { summit.block == genotype / block_size }
    }
  }

  claim are_in_order(result)
  claim every summit in result { summit.marks_ties(scores, gene_count) }

  var found = List<Summit>()
  if gene_count < batch_genes {
    for block in 0..scores.size.ceil_div(block_size) {
      invariant every genotype in 0..block * block_size {
        if is_unbeaten(scores, genotype, 0, gene_count) {
          any summit in found { summit.block == genotype / block_size }
        }
      }

      summit = of_block(scores, gene_count, block)
      if summit.stuck != 0 { found.push(summit) }
    }

    return found
  }

  var left = Candidates {}
  for number in 0..scores.size >> batch_genes {
    invariant are_in_order(found) and every summit in found { summit.block < number * batch_blocks }
    invariant every genotype in 0..number << batch_genes {
      if is_unbeaten(scores, genotype, 0, gene_count) {
        any summit in found { summit.block == genotype / block_size }
      }
    }

    first = number * batch_blocks
    left.sift_batch(scores, gene_count, first)
    for index in 0..left.count {
      invariant are_in_order(found) and every summit in found {
        summit.block
          < first + if index < left.count { Int(left.blocks[index]) } else { batch_blocks }
      }

      found.push(of_block(scores, gene_count, first + Int(left.blocks[index])))
    }
  }

  found
}

// The genotypes of a batch that no neighbor has beaten yet.
type Candidates {
  blocks: [u8; batch_blocks] = [0; batch_blocks],
  lanes: [Lanes; batch_blocks] = [0; batch_blocks],
  count: Size = 0,
}

// The entries from `start` up to `end` have this genotype, counting from the batch's first.
spec fn Candidates.has(self, genotype: Int, start: Int, end: Int) -> Bool {
  any index in 0..batch_blocks {
    start <= index < end and is_among(genotype, @blocks[index], @lanes[index])
  }
}

// The entries are in order of their blocks, which are all below `limit`.
spec fn Candidates.are_below(self, limit: Int) -> Bool {
  @count <= batch_blocks
    and every at in 0..@count { @blocks[at] < limit }
    and every later in 0..@count {
      every at in 0..later { @blocks[at] < @blocks[later] }
    }
}

// No stuck genotype has been dropped, of the first `size` from the block `first` on.
spec fn Candidates.keeps<S: Number>(
  self,
  scores: [S],
  gene_count: Int,
  first: Int,
  size: Int,
) -> Bool {
  every at in 0..size {
    if is_unbeaten(scores, first * block_size + at, 0, gene_count) { @has(at, 0, @count) }
  }
}

inline fn Candidates.sift_batch<S: Number>(
  edit self,
  scores: [S],
  gene_count: GeneCount,
  first: Size,
) {
  require gene_count >= batch_genes, scores.size == 1 << gene_count
  require first % batch_blocks == 0, first + batch_blocks <= scores.size / block_size
  claim @keeps(scores, gene_count, first, 1 << batch_genes)
  claim @are_below(batch_blocks)

  @count = 0
  for group in 0..batch_blocks / group_blocks {
    ahead = first + (group + 4) * group_blocks
    for block in 0..group_blocks { neighbors.prefetch(scores, ahead + block) }
    @add_group(scores, gene_count, first, group)
  }

  @sift(scores, gene_count, first, group_genes, batch_genes)
  @sift(scores, gene_count, first, 0, block_genes)
  if gene_count > batch_genes { @sift(scores, gene_count, first, batch_genes, gene_count) }
}

// This always stores the block, and counts it only if it has lanes, since a branch would be hard to
// predict.
inline fn Candidates.add(edit self, block: Size, lanes: Lanes) {
  claim every at: Int {
    @has(at, 0, @count) == ((old self).has(at, 0, old @count) or is_among(at, block, lanes))
  }

  claim if (old self).are_below(block) { @are_below(block + 1) }
  claim @count <= old @count + 1
  claim every index in old @count + 1..batch_blocks {
    @blocks[index] == (old @blocks)[index] and @lanes[index] == (old @lanes)[index]
  }

  @blocks[@count] = u8(block)
  @lanes[@count] = lanes
  @count += Int(lanes != 0)
}

inline fn Candidates.add_group<S: Number>(
  edit self,
  scores: [S],
  gene_count: GeneCount,
  first: Size,
  group: Size,
) {
  proved require gene_count >= batch_genes,
    scores.size == 1 << gene_count,
    first % batch_blocks == 0
  proved require @keeps(scores, gene_count, first, group * group_blocks * block_size)
  claim @keeps(scores, gene_count, first, (group + 1) * group_blocks * block_size)
  proved require @are_below(group * group_blocks)
  claim @are_below((group + 1) * group_blocks)

  for block in 0..group_blocks {
    invariant @are_below(group * group_blocks + block)
    invariant @keeps(scores, gene_count, first, (group * group_blocks + block) * block_size)

    @add(
      group * group_blocks + block,
      unbeaten_in_group(scores, first / group_blocks + group, block),
    )
  }
}

inline fn unbeaten_in_group<S: Number>(scores: [S], group: Size, block: Size) -> Lanes {
  require block < group_blocks
  proved require scores.size <= 1 << max_genes
  claim are_unbeaten(scores, group * group_blocks + block, result, block_genes, group_genes)

  prove every k in 0..64 {
    ((group * 8 + block) * 64 + k) ^ 64 == (group * 8 + (block ^ 1)) * 64 + k
      and ((group * 8 + block) * 64 + k) ^ 128 == (group * 8 + (block ^ 2)) * 64 + k
      and ((group * 8 + block) * 64 + k) ^ 256 == (group * 8 + (block ^ 4)) * 64 + k
  } by bits

  blocks = scores.chunk(group, group_blocks * block_size)
  here = blocks.chunk(block, block_size)
  a = blocks.chunk(block ^ 1, block_size)
  b = blocks.chunk(block ^ 2, block_size)
  c = blocks.chunk(block ^ 4, block_size)
  masks.bitmask_x64(k => here[k] >= max(max(a[k], b[k]), c[k]))
}

// Drops the genotypes that have a better neighbor by one of the genes from `start` up to `end`.
// Those are either the first six, or all later.
inline fn Candidates.sift<S: Number>(
  edit self,
  scores: [S],
  gene_count: GeneCount,
  first: Size,
  start: Gene,
  end: GeneCount,
) {
  proved require scores.size == 1 << gene_count,
    end <= gene_count,
    if start == 0 { end == block_genes }
  proved require @keeps(scores, gene_count, first, 1 << batch_genes)
  claim @keeps(scores, gene_count, first, 1 << batch_genes)
  proved require @are_below(batch_blocks)
  claim @are_below(batch_blocks)

  count = replace(edit @count, 0)
  for index in 0..count {
    invariant every at in index..count { @blocks[at] == (old @blocks)[at] }
    invariant @are_below(if index < count { Int((old @blocks)[index]) } else { batch_blocks })
    invariant every at in 0..1 << batch_genes {
      if is_unbeaten(scores, first * block_size + at, 0, gene_count) {
        @has(at, 0, @count) or @has(at, index, count)
      }
    }

    block = Int(@blocks[index])
    best = if start == 0 {
      best_within(scores, first + block)
    } else {
      best_across(scores, first + block, start, end)
    }

    here = scores.chunk(first + block, block_size)
    @add(block, @lanes[index] & masks.bitmask_x64(k => here[k] >= best[k]))
  }
}

simd fn of_block<S: Number>(scores: [S], gene_count: GeneCount, block: Size) -> Summit {
  require scores.size == 1 << gene_count, block < scores.size.ceil_div(block_size)
  claim result.block == block and are_unbeaten(scores, block, result.stuck, 0, gene_count)
  claim result.marks_ties(scores, gene_count)

  if gene_count <= block_genes { return of_few(scores, gene_count) }
  here = scores.chunk(block, block_size)
  within = best_within(scores, block)
  across = best_across(scores, block, block_genes, gene_count)
  Summit {
    block,
    stuck: masks.bitmask_x64(k => here[k] >= max(within[k], across[k])),
    tied: masks.bitmask_x64(k => here[k] == max(within[k], across[k])),
  }
}

// For a landscape of at most one block.
fn of_few<S: Number>(scores: [S], gene_count: GeneCount) -> Summit {
  require gene_count <= block_genes, scores.size == 1 << gene_count
  claim result.block == 0 and are_unbeaten(scores, 0, result.stuck, 0, gene_count)
  claim result.marks_ties(scores, gene_count)

  Summit {
    block: 0,
    stuck: masks.bitmask_x64(
      k => k < scores.size and scores[k] >= best_neighbor(scores, gene_count, k)
    ),
    tied: masks.bitmask_x64(
      k => k < scores.size and scores[k] == best_neighbor(scores, gene_count, k)
    ),
  }
}

fn best_neighbor<S: Number>(scores: [S], gene_count: GeneCount, genotype: Size) -> S {
  require scores.size == 1 << gene_count, genotype < scores.size
  claim (scores[genotype] >= result) == is_unbeaten(scores, genotype, 0, gene_count)
  claim (scores[genotype] > result) == is_above_all(scores, genotype, 0, gene_count)

  var best = scores[genotype ^ 1]
  for gene in 1..gene_count { best = max(best, scores[genotype ^ (1 << gene)]) }

  best
}

// A genotype of the block is no lower than its entry in `best` exactly when these genes don't help.
// If it's higher, they all do harm.
spec fn is_best<S: Number>(
  scores: [S],
  block: Int,
  best: BlockScores<S>,
  start: Int,
  end: Int,
) -> Bool {
  0 <= block < scores.size / block_size
    and every k in 0..64 {
      (scores[block * block_size + k] >= best[k])
        == is_unbeaten(scores, block * block_size + k, start, end)
    }
    and every k in 0..64 {
      if scores[block * block_size + k] > best[k] {
        is_above_all(scores, block * block_size + k, start, end)
      }
    }
}

// Each genotype's best neighbor in its own block.
inline fn best_within<S: Number>(scores: [S], block: Size) -> BlockScores<S> {
  proved require scores.size <= 1 << max_genes
  claim is_best(scores, block, result, 0, block_genes)

  here = load(scores, block)
  prove every gene in 0..6 {
    every k in 0..64 {
      (block * 64 + k) ^ (1 << gene) == block * 64 + (k ^ (1 << gene))
    }
  } by bits

  var best = here
  for k in 0..block_size {
    best[k] = max(
      max(max(here[k ^ 1], here[k ^ 2]), max(here[k ^ 4], here[k ^ 8])),
      max(here[k ^ 16], here[k ^ 32]),
    )
  }

  best
}

// Each genotype's best neighbor by the genes from `start` up to `end`, which lead to other blocks.
inline fn best_across<S: Number>(
  scores: [S],
  block: Size,
  start: Gene,
  end: GeneCount,
) -> BlockScores<S> {
  require block_genes <= start < end, block < scores.size / block_size
  proved require scores.size <= 1 << max_genes
  claim is_best(scores, block, result, start, end)

  prove every gene in 6..20 {
    every k in 0..64 {
      (block * 64 + k) ^ (1 << gene) == block_after(block, gene) * 64 + k
    }
  } by bits

  var best = load(scores, block_after(block, start))
  for gene in start + 1..end {
    invariant is_best(scores, block, best, start, gene)

    there = scores.chunk(block_after(block, gene), block_size)
    for k in 0..block_size { best[k] = max(best[k], there[k]) }
  }

  best
}
