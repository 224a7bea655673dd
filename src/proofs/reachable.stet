// Why nothing within reach is missed. The only uphill steps that leave the marked genotypes are
// those that `revert` will take from the last layer, so there are none once that's empty.
part of reach

spec fn is_in(set: [Lanes], genotype: Genotype) -> Bool {
  opaque

  set.get(genotype / block_size) is some(lanes) and has_bit(lanes, genotype % block_size)
}

spec fn is_waiting(waiting: Waiting, ancestor: Genotype, genotype: Genotype) -> Bool {
  opaque

  offset = offset_of(genotype / block_size, ancestor)
  has_bit(waiting[offset / 64], offset % 64)
}

spec fn are_out_of_reach(set: [Lanes], landscape: Landscape, ancestor: Genotype) -> Bool {
  every genotype: Genotype {
    if is_in(set, genotype) { is_out_of_reach(landscape, ancestor, genotype) }
  }
}

spec fn is_search_of<S: Number>(scores: [S], ancestor: Genotype, marked: [Lanes]) -> Bool {
  is_block_of(scores, 0)
    and ancestor < scores.size
    and marked.size == scores.size.ceil_div(block_size)
}

spec fn rises<S: Number>(scores: [S], genotype: Genotype, gene: Gene) -> Bool {
  neighbor = flipped(genotype, gene)
  genotype < scores.size and neighbor < scores.size and scores[neighbor] > scores[genotype]
}

// This gene is one of `bits` in a block's number.
spec fn has_gene(bits: Size, gene: Gene) -> Bool {
  opaque

  bits & ((1 << gene) >> block_genes) != 0
}

// `revert` takes this step, if it's uphill.
spec fn is_left_to_revert(ancestor: Genotype, genotype: Genotype, gene: Gene) -> Bool {
  gene < block_genes or has_gene(offset_of(genotype / block_size, ancestor), gene)
}

// Each uphill step that leaves the marked genotypes is one that `revert` takes from this layer.
spec fn is_frontier(
  layer: [Patch],
  marked: [Lanes],
  landscape: Landscape,
  ancestor: Genotype,
) -> Bool {
  opaque

  match landscape.scores {
    :bits16(scores) => is_frontier_in(layer, marked, scores, ancestor)
    :bits32(scores) => is_frontier_in(layer, marked, scores, ancestor)
    :bits64(scores) => is_frontier_in(layer, marked, scores, ancestor)
  }
}

spec fn leaves<S: Number>(marked: [Lanes], scores: [S], genotype: Genotype, gene: Gene) -> Bool {
  is_in(marked, genotype)
    and rises(scores, genotype, gene)
    and not is_in(marked, flipped(genotype, gene))
}

spec fn is_frontier_in<S: Number>(
  layer: [Patch],
  marked: [Lanes],
  scores: [S],
  ancestor: Genotype,
) -> Bool {
  every genotype: Genotype {
    every gene: Gene {
      if leaves(marked, scores, genotype, gene) {
        are_among(genotype, layer) and is_left_to_revert(ancestor, genotype, gene)
      }
    }
  }
}

// The same, apart from the steps of blocks that are still waiting.
spec fn is_frontier_so_far<S: Number>(
  layer: [Patch],
  marked: [Lanes],
  waiting: Waiting,
  scores: [S],
  ancestor: Genotype,
) -> Bool {
  every patch in layer { patch.block < marked.size } and every genotype: Genotype {
    every gene: Gene {
      if leaves(marked, scores, genotype, gene) and not is_waiting(waiting, ancestor, genotype) {
        are_among(genotype, layer) and is_left_to_revert(ancestor, genotype, gene)
      }
    }
  }
}

// Nothing has stopped being marked or waiting, and whatever is newly marked is waiting.
spec fn has_grown(
  marked: [Lanes],
  waiting: Waiting,
  old_marked: [Lanes],
  old_waiting: Waiting,
  ancestor: Genotype,
) -> Bool {
  every genotype: Genotype {
    if is_in(old_marked, genotype) { is_in(marked, genotype) }
  }
    and every genotype: Genotype {
      if is_waiting(old_waiting, ancestor, genotype) { is_waiting(waiting, ancestor, genotype) }
    }
    and every genotype: Genotype {
      if is_in(marked, genotype) {
        is_in(old_marked, genotype) or is_waiting(waiting, ancestor, genotype)
      }
    }
}

// Wherever this gene helps a genotype of the patch, that neighbor is marked.
spec fn has_stepped<S: Number>(patch: Patch, marked: [Lanes], scores: [S], gene: Gene) -> Bool {
  every genotype: Genotype {
    if is_among(genotype, patch.block, patch.lanes) and rises(scores, genotype, gene) {
      is_in(marked, flipped(genotype, gene))
    }
  }
}

spec fn has_reverted<S: Number>(
  patch: Patch,
  marked: [Lanes],
  scores: [S],
  ancestor: Genotype,
) -> Bool {
  every genotype: Genotype {
    every gene: Gene {
      if is_among(genotype, patch.block, patch.lanes)
          and rises(scores, genotype, gene)
          and is_left_to_revert(ancestor, genotype, gene) {
        is_in(marked, flipped(genotype, gene))
      }
    }
  }
}

spec fn has_steps_within<S: Number>(lanes: Lanes, scores: [S], patch: Patch, end: Int) -> Bool {
  every genotype: Genotype {
    every gene: Gene {
      if gene < end
          and is_among(genotype, patch.block, patch.lanes)
          and rises(scores, genotype, gene) {
        is_among(flipped(genotype, gene), patch.block, lanes)
      }
    }
  }
}

proof fn one_more_gene<S: Number>(
  lanes: Lanes,
  scores: [S],
  patch: Patch,
  gene: Gene,
  rising: Lanes,
  moved: Lanes,
) {
  require gene < block_genes, has_steps_within(lanes, scores, patch, gene)
  require neighbors.are_passing(scores, patch.block, gene, rising, (a, b) => b > a)
  require moved == lanes_after(patch.lanes & rising, gene)
  claim has_steps_within(lanes | moved, scores, patch, gene + 1)

  prove every genotype: Genotype {
    if is_among(genotype, patch.block, patch.lanes) and rises(scores, genotype, gene) {
      is_among(flipped(genotype, gene), patch.block, moved)
    }
  } by {
    lanes_move(genotype, gene, patch.lanes & rising)
  }
}

spec fn lowest_gene(bits: Size) -> Gene {
  opaque

  min(block_genes + u64(bits).trailing_zeros(), max_genes - 1)
}

proof fn take_lowest_gene(bits: Size, block: Size, ancestor: Genotype) {
  require 0 < bits < 1 << (max_genes - block_genes), block < 1 << (max_genes - block_genes)

  spec offset = offset_of(block, ancestor)
  claim lowest_gene(bits) >= block_genes and 0 <= bits & (bits - 1) < bits
  claim blocks.block_after(block, lowest_gene(bits)) == block ^ (bits & -bits) by bits
  claim every gene in 0..20 {
    has_gene(bits & (bits - 1), gene) == (has_gene(bits, gene) and gene != lowest_gene(bits))
  } by bits

  claim if bits & offset == 0 {
    bits & (bits - 1) & offset == 0 and offset_of(block ^ (bits & -bits), ancestor) >= offset
  } by bits
}

proof fn offset_is_inside(size: Size, ancestor: Genotype, genotype: Genotype) {
  require size.is_power_of_two(), size <= 1 << max_genes, ancestor < size, genotype < size
  claim offset_of(genotype / block_size, ancestor) * block_size < size by bits
}

proof fn reverts_or_goes_on(size: Size, ancestor: Genotype, genotype: Genotype, gene: Gene) {
  require size.is_power_of_two(),
    size <= 1 << max_genes,
    genotype < size,
    flipped(genotype, gene) < size

  spec onward = ~offset_of(genotype / block_size, ancestor) & (size.ceil_div(block_size) - 1)
  claim is_left_to_revert(ancestor, genotype, gene) or has_gene(onward, gene) by bits
}

// The one gene that a step changes.
spec fn gene_between(from: Genotype, to: Genotype) -> Gene {
  opaque

  claim if u64(from ^ to).count_ones() == 1 {
    to == flipped(from, result) and from == flipped(to, result)
  } by bits

  min(u64(from ^ to).trailing_zeros(), max_genes - 1)
}

proof fn unmarked_are_out_of_reach(
  marked: [Lanes],
  landscape: Landscape,
  ancestor: Genotype,
  layer: [Patch],
) {
  require is_in(marked, ancestor), is_frontier(layer, marked, landscape, ancestor), layer.is_empty()
  claim every genotype: Genotype {
    is_in(marked, genotype) or is_out_of_reach(landscape, ancestor, genotype)
  }

  prove every path: List<Genotype> {
    if is_uphill(landscape, path) and path[0] == ancestor {
      every genotype in path { is_in(marked, genotype) }
    }
  } by {
    path_stays_marked(marked, landscape, layer, path, path.size - 1)
  }
}

proof fn path_stays_marked(
  marked: [Lanes],
  landscape: Landscape,
  layer: [Patch],
  path: [Genotype],
  last: Int,
) {
  require 0 <= last < path.size, is_uphill(landscape, path)
  require is_in(marked, path[0]), is_frontier(layer, marked, landscape, path[0]), layer.is_empty()
  claim every at in 0..=last { is_in(marked, path[at]) }

  if last > 0 {
    path_stays_marked(marked, landscape, layer, path, last - 1)
    gene = gene_between(path[last - 1], path[last])
    prove match landscape.scores {
      :bits16(scores) => not leaves(marked, scores, path[last - 1], gene)
      :bits32(scores) => not leaves(marked, scores, path[last - 1], gene)
      :bits64(scores) => not leaves(marked, scores, path[last - 1], gene)
    }
  }
}

spec fn is_above(landscape: Landscape, genotype: Genotype, floor: Int) -> Bool {
  genotype < landscape.genotype_count() and landscape.score(genotype) > floor
}

spec fn falls(landscape: Landscape, from: Genotype, gene: Gene, floor: Int) -> Bool {
  opaque

  to = flipped(from, gene)
  max(from, to) < landscape.genotype_count()
    and floor <= landscape.score(to) < landscape.score(from)
}

// Nothing has been forgotten, and whatever is newly seen is listed in `visited`.
spec fn has_visited(
  seen: [Lanes],
  visited: [Genotype],
  old_seen: [Lanes],
  old_visited: [Genotype],
) -> Bool {
  old_visited.is_prefix_of(visited)
    and every genotype: Genotype {
      if is_in(old_seen, genotype) { is_in(seen, genotype) }
    }
    and every genotype: Genotype {
      if is_in(seen, genotype) { is_in(old_seen, genotype) or visited.has(genotype) }
    }
}

spec fn has_those_above(seen: [Lanes], landscape: Landscape, patch: Patch, floor: Int) -> Bool {
  every genotype: Genotype {
    if is_among(genotype, patch.block, patch.lanes) and is_above(landscape, genotype, floor) {
      is_in(seen, genotype)
    }
  }
}

// Each neighbor from which a path could step up to `to` has been seen, and isn't marked.
spec fn has_those_below(
  seen: [Lanes],
  marked: [Lanes],
  landscape: Landscape,
  to: Genotype,
  floor: Int,
) -> Bool {
  every gene in 0..landscape.gene_count {
    if falls(landscape, to, gene, floor) {
      is_in(seen, flipped(to, gene)) and not is_in(marked, flipped(to, gene))
    }
  }
}

proof fn path_rises(landscape: Landscape, path: [Genotype], last: Int) {
  require 0 <= last < path.size, is_uphill(landscape, path), path[0] < landscape.genotype_count()
  claim every at in 1..=last { is_above(landscape, path[at], landscape.score(path[0])) }

  if last > 0 { path_rises(landscape, path, last - 1) }
}

proof fn lower_are_out_of_reach(landscape: Landscape, ancestor: Genotype) {
  require ancestor < landscape.genotype_count()
  claim every genotype: Genotype {
    genotype == ancestor
      or is_above(landscape, genotype, landscape.score(ancestor))
      or is_out_of_reach(landscape, ancestor, genotype)
  }

  prove every path: List<Genotype> {
    if is_uphill(landscape, path) and path[0] == ancestor {
      every genotype in path {
        genotype == ancestor or is_above(landscape, genotype, landscape.score(ancestor))
      }
    }
  }
}

// No uphill path can enter the seen genotypes.
spec fn is_sealed(
  seen: [Lanes],
  marked: [Lanes],
  landscape: Landscape,
  ancestor: Genotype,
) -> Bool {
  ancestor < landscape.genotype_count()
    and is_in(marked, ancestor)
    and not is_in(seen, ancestor)
    and every genotype: Genotype {
      if is_in(seen, genotype) {
        is_out_of_reach(landscape, ancestor, genotype)
          or has_those_below(seen, marked, landscape, genotype, landscape.score(ancestor))
      }
    }
}

proof fn seen_are_out_of_reach(
  seen: [Lanes],
  marked: [Lanes],
  landscape: Landscape,
  ancestor: Genotype,
) {
  require is_sealed(seen, marked, landscape, ancestor)
  claim are_out_of_reach(seen, landscape, ancestor)

  prove every path: List<Genotype> {
    if is_uphill(landscape, path) and path[0] == ancestor {
      every genotype in path { not is_in(seen, genotype) }
    }
  } by {
    path_stays_unseen(seen, marked, landscape, path, path.size - 1)
  }
}

proof fn path_stays_unseen(
  seen: [Lanes],
  marked: [Lanes],
  landscape: Landscape,
  path: List<Genotype>,
  last: Int,
) {
  require 0 <= last < path.size,
    is_uphill(landscape, path),
    is_sealed(seen, marked, landscape, path[0])
  require every genotype in path { not is_out_of_reach(landscape, path[0], genotype) }
  claim every at in 0..=last { not is_in(seen, path[at]) }

  if last > 0 {
    path_stays_unseen(seen, marked, landscape, path, last - 1)
    path_rises(landscape, path, last)
    gene = gene_between(path[last - 1], path[last])
    genes.flip_stays_inside(path[last], gene, landscape.gene_count)
    prove falls(landscape, path[last], gene, landscape.score(path[0]))
  }
}
