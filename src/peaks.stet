// Finds the genotypes where no single change helps, and joins neighboring ones into plateaus.
//
// Two such neighbors always tie, since neither is better than the other. So joining them needs only
// the masks, and no scores.
import ./blocks { Lanes, block_after, block_genes, block_size, each_genotype, lanes_after }
import ./genes { Genotype }
import ./landscape { Landscape }

pub data Peak {
  fitness: Int,
  members: List<Genotype>,  // The lowest comes first, and the rest are in no particular order.
  is_open: Bool,            // A member ties with a neighbor from which some change does help.
} where members.size >= 1

pub fn Peak.is_plateau(self) -> Bool { @members.size > 1 or @is_open }

// Returns every peak, from the highest down. Those that tie are in order of their first members.
pub fn find_all(landscape: Landscape) -> List<Peak> {
  stuck = List.filled_by(landscape.block_count(), block => landscape.stuck(block))
  var search = Search { unclaimed: stuck }, peaks = List<Peak>()
  for block in 0..stuck.size {
    while search.unclaimed[block] != 0 {
      first = block * block_size + search.unclaimed[block].trailing_zeros()
      peaks.push(search.claim_peak(landscape, stuck, first))
    }
  }

  peaks.sort_by_int(peak => ~peak.fitness)
  peaks
}

type Search {
  unclaimed: List<Lanes>,             // the stuck genotypes that no peak has yet
  pending: List<(Size, Lanes)> = [],  // claimed genotypes whose neighbors haven't been looked at
}

// Claims `first`, and all the stuck genotypes that are joined to it.
fn Search.claim_peak(edit self, landscape: Landscape, stuck: [Lanes], first: Genotype) -> Peak {
  var members = List<Genotype>(), is_open = false
  @claim_lanes(first / block_size, blocks.lane_of(first))
  while @pending.pop() is some((block, lanes)) {
    each_genotype(block, lanes, member => members.push(member))
    for gene in 0..landscape.gene_count {
      target = block_after(block, gene)
      tied = lanes_after(lanes & ~landscape.falling(block, gene), gene)
      if tied == 0 { continue }
      if tied & ~stuck[target] != 0 { is_open = true }
      if tied & @unclaimed[target] != 0 { @claim_lanes(target, tied & @unclaimed[target]) }
    }
  }

  Peak { fitness: landscape.scores[first], members, is_open }
}

// Claims these genotypes, and all that are joined to them within their block. Taking those at once
// keeps a wide plateau from being visited a genotype at a time.
fn Search.claim_lanes(edit self, block: Size, seeds: Lanes) {
  var lanes = seeds
  loop {
    before = lanes
    for gene in 0..block_genes { lanes |= lanes_after(lanes, gene) & @unclaimed[block] }
    if lanes == before { break }
  }

  @unclaimed[block] &= ~lanes
  @pending.push((block, lanes))
}
