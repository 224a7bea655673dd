// Finds the genotypes where no single change helps, and joins neighboring ones into plateaus.
//
// Two such neighbors always tie, since neither is better than the other. So joining them needs only
// the masks, and no scores.
import ./blocks {
  Lanes, block_after, block_size, is_among, is_subset, lane_of, lanes_after, push_genotypes, spread,
}
import ./genes { Genotype }
import ./landscape { Landscape }

pub data Peak {
  fitness: Int,
  members: List<Genotype>,  // The lowest comes first, and the rest are in no particular order.
  is_open: Bool,            // A member ties with a neighbor from which some change does help.
} where members.size >= 1

pub fn Peak.is_plateau(self) -> Bool { @members.size > 1 or @is_open }

// No genotype on any of these peaks has a better neighbor.
pub spec fn are_peaks(landscape: Landscape, peaks: [Peak]) -> Bool {
  every peak in peaks {
    every member in peak.members { landscape.is_peak(member) }
  }
}

pub spec fn is_listed(genotype: Genotype, peaks: [Peak]) -> Bool {
  any peak in peaks { peak.members.has(genotype) }
}

// Returns every peak, from the highest down. Those that tie are in order of their first members.
pub fn find_all(landscape: Landscape) -> List<Peak> {
  claim are_peaks(landscape, result)
  claim every genotype: Genotype {
    if landscape.is_peak(genotype) { is_listed(genotype, result) }
  }

  stuck = List.filled_by(landscape.block_count(), block => landscape.stuck(block))
  var search = Search { stuck, unassigned: stuck }, peaks = List<Peak>()
  for block in 0..stuck.size {
    invariant search.pending.is_empty() and every genotype: Genotype {
      if landscape.is_peak(genotype) {
        search.is_unassigned(genotype) or is_listed(genotype, peaks)
      }
    }

    while search.unassigned[block] != 0 {
      invariant search.stuck == stuck and are_peaks(landscape, peaks)
      invariant every done in 0..block { search.unassigned[done] == 0 }

      peaks.push(search.next_peak(landscape, block))
    }
  }

  peaks.sort_by_int(peak => -peak.fitness)
  peaks
}

type Search {
  stuck: List<Lanes>,
  unassigned: List<Lanes>,            // the stuck genotypes that no peak has yet
  pending: List<(Size, Lanes)> = [],  // assigned genotypes whose neighbors haven't been looked at
} where unassigned.size == stuck.size
  claim every block in 0..@stuck.size { is_subset(@unassigned[block], @stuck[block]) }
  claim every item in @pending { item.0 < @stuck.size and is_subset(item.1, @stuck[item.0]) }

spec fn Search.is_unassigned(self, genotype: Genotype) -> Bool {
  has_bit(@unassigned.get(genotype / block_size) else 0, genotype % block_size)
}

// It's unassigned or pending.
spec fn Search.is_waiting(self, genotype: Genotype) -> Bool {
  @is_unassigned(genotype) or any item in @pending { is_among(genotype, item.0, item.1) }
}

// Makes a peak of a block's first unassigned genotype, and all the stuck ones that are joined to
// it.
fn Search.next_peak(edit self, landscape: Landscape, start: Size) -> Peak {
  proved require every block in 0..@stuck.size { landscape.are_stuck(block, @stuck[block]) }
  claim every member in result.members { landscape.is_peak(member) }
  claim @stuck == old @stuck and @pending.is_empty()
  claim every block in 0..@stuck.size {
    if (old @unassigned)[block] == 0 { @unassigned[block] == 0 }
  }

  claim every genotype: Genotype {
    if (old self).is_unassigned(genotype) {
      @is_unassigned(genotype) or result.members.has(genotype)
    }
  }

  var members = List<Genotype>(), is_open = false
  first = start * block_size + @unassigned[start].trailing_zeros()
  @assign(start, lane_of(first))
  while @pending.pop() is some((block, lanes)) {
    invariant every member in members { landscape.is_peak(member) }

    invariant every genotype: Genotype {
      if (old self).is_unassigned(genotype) { @is_waiting(genotype) or members.has(genotype) }
    }

    push_genotypes(edit members, block, lanes)
    for gene in 0..landscape.gene_count {
      invariant every b in 0..@stuck.size {
        if (old @unassigned)[b] == 0 { @unassigned[b] == 0 }
      }

      target = block_after(block, gene)
      tied = lanes_after(lanes & ~landscape.falling(block, gene), gene)
      if tied == 0 { continue }
      if tied & ~@stuck[target] != 0 { is_open = true }
      if tied & @unassigned[target] != 0 { @assign(target, tied) }
    }
  }

  Peak { fitness: landscape.scores[first], members, is_open }
}

// Takes the unassigned `seeds`, and all that are joined to them within their block. Taking those at
// once keeps a wide plateau from being visited a genotype at a time.
fn Search.assign(edit self, block: Size, seeds: Lanes) {
  claim every genotype: Genotype {
    if (old self).is_waiting(genotype) { @is_waiting(genotype) }
  }

  claim every b in 0..@stuck.size {
    if (old @unassigned)[b] == 0 { @unassigned[b] == 0 }
  }

  claim @stuck == old @stuck

  lanes = spread(seeds, @unassigned[block])
  @unassigned[block] &= ~lanes
  @pending.push((block, lanes))
}
