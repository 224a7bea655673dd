// Why each plateau comes out whole. Between peaks, the unassigned genotypes are whole plateaus, and
// a peak goes on growing until none of its neighbors is unassigned.
part of peaks

spec fn Search.is_unassigned(self, genotype: Int) -> Bool {
  opaque

  genotype >= 0
    and @stuck.slots.get(genotype / block_size) is some(slot)
    and @unassigned.get(slot) is some(lanes)
    and has_bit(lanes, genotype % block_size)
}

spec fn Search.is_within(self, before: Search) -> Bool {
  identical(@landscape, before.landscape) and every genotype: Int {
    if @is_unassigned(genotype) { before.is_unassigned(genotype) }
  }
}

// Since `before`, just the genotypes in `taken` have been assigned.
spec fn Search.follows(self, before: Search, taken: [Patch]) -> Bool {
  identical(@stuck, before.stuck)
    and identical(@landscape, before.landscape)
    and every slot in 0..@unassigned.size {
      if before.unassigned[slot] == 0 { @unassigned[slot] == 0 }
    }
    and every genotype: Int {
      before.is_unassigned(genotype) == (@is_unassigned(genotype) or are_among(genotype, taken))
        and not (@is_unassigned(genotype) and are_among(genotype, taken))
    }
}

spec fn Search.has_whole_plateaus(self) -> Bool {
  opaque

  every genotype: Genotype {
    every gene in 0..@landscape.gene_count {
      neighbor = flipped(genotype, gene)
      if @is_unassigned(genotype) and @landscape.is_peak(neighbor) { @is_unassigned(neighbor) }
    }
  }
}

// No gene before `end` leads from the patch to an unassigned genotype.
spec fn Search.has_joined(self, patch: Patch, end: Int) -> Bool {
  every member: Genotype {
    every gene: Gene {
      if gene < end and is_among(member, patch.block, patch.lanes) {
        not @is_unassigned(flipped(member, gene))
      }
    }
  }
}

spec fn is_inside(patch: Patch, landscape: Landscape) -> Bool {
  patch.block * block_size < landscape.genotype_count() and every member: Int {
    if is_among(member, patch.block, patch.lanes) { member < landscape.genotype_count() }
  }
}

// These lanes are all peaks with this fitness.
spec fn are_level(landscape: Landscape, block: Size, lanes: Lanes, fitness: Int) -> Bool {
  every member: Int {
    if is_among(member, block, lanes) { is_peak_at(member, landscape, fitness) }
  }
}

proof fn stuck_lane(stuck: Stuck, landscape: Landscape, genotype: Int) {
  require stuck.is_of(landscape)
  claim landscape.is_peak(genotype)
    == (0 <= genotype
      and genotype / block_size < stuck.slots.size
      and has_bit(stuck.summits[stuck.slots[genotype / block_size]].stuck, genotype % block_size))
}

proof fn unassigned_lane(search: Search, slot: Size, genotype: Int) {
  require slot < search.unassigned.size
  claim if is_among(genotype, search.stuck.summits[slot].block, search.unassigned[slot]) {
    search.landscape.is_peak(genotype)
  }
}

// Two peaks that are neighbors tie, since neither is better than the other.
proof fn peaks_tie(landscape: Landscape, genotype: Genotype, gene: Gene) {
  spec neighbor = flipped(genotype, gene)
  claim if landscape.is_peak(genotype) and landscape.is_peak(neighbor) {
    landscape.score(neighbor) == landscape.score(genotype)
  }

  prove neighbor == genotype ^ (1 << gene) and genotype == neighbor ^ (1 << gene)
  prove if genotype < landscape.genotype_count() and neighbor < landscape.genotype_count() {
    gene < landscape.gene_count
  }
}

spec fn level_lanes(landscape: Landscape, block: Size, fitness: Int, count: Int) -> Lanes {
  opaque

  require 0 <= count <= block_size
  decreases count
  claim every lane in 0..64 {
    has_bit(result, lane)
      == (lane < count and is_peak_at(block * block_size + lane, landscape, fitness))
  }

  if count == 0 { return 0 }
  is_level = is_peak_at(block * block_size + count - 1, landscape, fitness)
  level_lanes(landscape, block, fitness, count - 1)
    | if is_level { u64(1) <<% (count - 1) } else { 0 }
}

proof fn level_is_closed(search: Search, slot: Size, fitness: Int, gene: Gene) {
  require slot < search.unassigned.size, gene < block_genes

  spec block = search.stuck.summits[slot].block
  spec level = level_lanes(search.landscape, block, fitness, block_size)
  claim lanes_after(level, gene) & search.unassigned[slot] & ~level == 0

  strays = lanes_after(level, gene) & search.unassigned[slot] & ~level
  if strays != 0 {
    stray = first_among(block, strays)
    unassigned_lane(search, slot, stray)
    lanes_move(stray, gene, level)
    peaks_tie(search.landscape, stray, gene)
  }
}

proof fn spread_stays_level(search: Search, slot: Size, seeds: Lanes, lanes: Lanes, fitness: Int) {
  require slot < search.unassigned.size

  spec block = search.stuck.summits[slot].block
  spec allowed = search.unassigned[slot]

  require are_level(search.landscape, block, seeds & allowed, fitness)
  require every set: Lanes {
    if seeds & allowed & ~set == 0 and blocks.is_closed(set, allowed) { lanes & ~set == 0 }
  }

  claim are_level(search.landscape, block, lanes, fitness)

  level = level_lanes(search.landscape, block, fitness, block_size)
  prove every gene in 0..block_genes { lanes_after(level, gene) & allowed & ~level == 0 } by {
    level_is_closed(search, slot, fitness, gene)
  }

  prove not is_among(first_among(block, seeds & allowed & ~level), block, seeds & allowed & ~level)
  prove blocks.is_closed(level, allowed)
  prove lanes & ~level == 0
}

proof fn closed_is_joined(before: Search, after: Search, slot: Size, patch: Patch) {
  require slot < before.unassigned.size, identical(after.stuck, before.stuck)
  require patch.block == before.stuck.summits[slot].block,
    patch.lanes & ~before.unassigned[slot] == 0
  require blocks.is_closed(patch.lanes, before.unassigned[slot]),
    after.unassigned[slot] == before.unassigned[slot] & ~patch.lanes
  claim after.has_joined(patch, block_genes)

  prove slot != 0
    and patch.block < after.stuck.slots.size
    and after.stuck.slots[patch.block] == slot
  prove every member: Genotype {
    every gene: Gene {
      if gene < block_genes and is_among(member, patch.block, patch.lanes) {
        not after.is_unassigned(flipped(member, gene))
      }
    }
  } by {
    lanes_move(member, gene, patch.lanes)
  }
}

proof fn neighbors_tie(search: Search, from: Patch, gene: Gene, target: Size, fitness: Int) {
  require gene >= block_genes,
    search.stuck.slots.get(block_after(from.block, gene)) is some(slot) and slot == target
  require target < search.unassigned.size,
    search.unassigned[target] != 0,
    are_level(search.landscape, from.block, from.lanes, fitness)
  claim are_level(
    search.landscape,
    search.stuck.summits[target].block,
    from.lanes & search.unassigned[target],
    fitness,
  )

  block = search.stuck.summits[target].block
  prove block == block_after(from.block, gene) and block_after(block, gene) == from.block
  prove every member: Int {
    if is_among(member, block, from.lanes & search.unassigned[target]) {
      is_peak_at(member, search.landscape, fitness)
    }
  } by {
    unassigned_lane(search, target, member)
    lanes_move(member, gene, 0)
    prove is_among(flipped(member, gene), from.block, from.lanes)
    peaks_tie(search.landscape, member, gene)
  }
}

proof fn one_more_patch(
  first: Search,
  before: Search,
  after: Search,
  members: [Patch],
  patch: Patch,
  fitness: Int,
) {
  require before.follows(first, members), after.follows(before, [patch])
  require are_peaks_at(members, after.landscape, fitness),
    are_level(after.landscape, patch.block, patch.lanes, fitness)
  claim after.follows(first, members + [patch]) and after.is_within(before)
  claim are_peaks_at(members + [patch], after.landscape, fitness)

  prove every genotype: Int {
    are_among(genotype, members + [patch])
      == (are_among(genotype, members) or are_among(genotype, [patch]))
  }
}

proof fn one_more_gene(before: Search, after: Search, from: Patch, gene: Gene, target: Size) {
  require gene >= block_genes,
    after.stuck.slots.get(block_after(from.block, gene)) is some(slot) and slot == target
  require target < after.unassigned.size, from.lanes & after.unassigned[target] == 0
  require before.has_joined(from, gene), after.is_within(before)
  claim after.has_joined(from, gene + 1)

  prove every member: Genotype {
    if is_among(member, from.block, from.lanes) { not after.is_unassigned(flipped(member, gene)) }
  } by {
    lanes_move(member, gene, 0)
  }
}

proof fn joined_is_whole(before: Search, after: Search, peak: Peak) {
  spec landscape = after.landscape

  require before.has_whole_plateaus(), after.follows(before, peak.members())
  require every patch in peak.members() { after.has_joined(patch, landscape.gene_count) }

  claim peak.is_whole(landscape) and after.has_whole_plateaus()

  prove every other: Genotype {
    every gene in 0..landscape.gene_count {
      if after.is_unassigned(other) { not peak.includes(flipped(other, gene)) }
    }
  } by {
    flips_back(other, gene)
  }
}

proof fn strict_peak_is_whole(before: Search, after: Search, peak: Peak, only: Genotype) {
  spec landscape = after.landscape

  require before.has_whole_plateaus(), after.follows(before, peak.members())
  require every genotype: Int { peak.includes(genotype) == (genotype == only) }
  require landscape.is_strict_peak(only),
    is_peak_at(only, landscape, peak.fitness),
    not peak.is_open

  claim peak.is_of(landscape) and after.has_whole_plateaus()

  prove every gene in 0..landscape.gene_count {
    not landscape.is_tie(only, gene) and not after.is_unassigned(flipped(only, gene))
  } by {
    prove flipped(only, gene) == only ^ (1 << gene)
    peaks_tie(landscape, only, gene)
    stuck_lane(after.stuck, landscape, flipped(only, gene))
  }

  prove every patch in peak.members() {
    every member: Int {
      if is_among(member, patch.block, patch.lanes) { peak.includes(member) }
    }
  }

  joined_is_whole(before, after, peak)
}

proof fn only_member(patches: [Patch], a: Int, b: Int) {
  require patches.sum(patch => patch.lanes.count_ones()) <= 1,
    are_among(a, patches),
    are_among(b, patches)
  claim a == b

  prove every patch in patches { patch.lanes.count_ones() >= 1 }

  only_lane(patches[0].lanes, a - patches[0].block * block_size, b - patches[0].block * block_size)
}

proof fn only_lane(lanes: Lanes, a: Int, b: Int) {
  require lanes.count_ones() == 1, has_bit(lanes, a), has_bit(lanes, b)
  claim a == b by bits
}
