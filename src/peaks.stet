// Finds the genotypes where no single change helps, and joins neighboring ones into plateaus.
//
// Two such neighbors always tie, since neither is better than the other. So joining them needs only
// the masks, and no scores.
import ./blocks { Lanes, Patch, block_after, is_among, lane_of, lanes_after, spread }
import ./genes { Genotype }
import ./landscape { Landscape }
import ./stuck { Stuck }

pub type Peak {
  pub readonly fitness: Int,
  pub readonly is_open: Bool,  // A member ties with a neighbor from which some change does help.
  patches: Patches,
}
  claim @members().size >= 1

// A rugged landscape has thousands of lone peaks, so those do without a list.
type Patches = one([Patch; 1]) | many(List<Patch>)

// The lowest comes first, and the rest are in no particular order.
pub inline fn Peak.members(self) -> [Patch] {
  match @patches {
    :one(only) => only[..]
    :many(patches) => patches[..]
  }
}

pub fn Peak.first_member(self) -> Genotype { @members()[0].first() }

pub fn Peak.member_count(self) -> Int { @members().sum(patch => patch.lanes.count_ones()) }

pub fn Peak.has(self, genotype: Int) -> Bool { @members().any(patch => patch.has(genotype)) }

pub inline fn Peak.each_member(self, visit: fn(Genotype)) {
  for patch in @members() { patch.each_genotype(visit) }
}

pub fn Peak.sorted_members(self) -> List<Genotype> {
  var members = List<Genotype>()
  @each_member(member => members.push(member))
  members.sorted()
}

pub fn Peak.is_plateau(self) -> Bool { @member_count() > 1 or @is_open }

pub spec fn are_among(genotype: Int, patches: [Patch]) -> Bool {
  any patch in patches { is_among(genotype, patch.block, patch.lanes) }
}

pub spec fn Peak.includes(self, genotype: Int) -> Bool { are_among(genotype, @members()) }

pub spec fn is_listed(genotype: Int, peaks: [Peak]) -> Bool {
  any peak in peaks { peak.includes(genotype) }
}

// Returns every peak, from the highest down. Those that tie are in order of their first members.
pub fn find_all(landscape: Landscape, stuck: Stuck) -> List<Peak> {
  claim every genotype: Int { is_listed(genotype, result) == stuck.has(genotype) }

  var search = Search { stuck, unassigned: stuck.summits.map(summit => summit.stuck) }
  var peaks = List<Peak>()
  peaks.reserve(stuck.summits.size)
  for slot in 0..stuck.summits.size {
    invariant every genotype: Int {
      stuck.has(genotype) == (search.is_unassigned(genotype) or is_listed(genotype, peaks))
    }

    while search.unassigned[slot] != 0 {
      invariant every done in 0..slot { search.unassigned[done] == 0 }

      peaks.push(search.next_peak(landscape, slot))
    }
  }

  peaks.sort_by_int(peak => -peak.fitness)
  peaks
}

type Search {
  stuck: read Stuck,
  unassigned: List<Lanes>,  // for each summit, the stuck genotypes that no peak has yet
} where unassigned.size == stuck.summits.size

spec fn Search.is_unassigned(self, genotype: Int) -> Bool {
  any slot in 0..@unassigned.size {
    is_among(genotype, @stuck.summits[slot].block, @unassigned[slot])
  }
}

// Since `before`, just the genotypes in `taken` have been assigned.
spec fn Search.follows(self, before: Search, taken: [Patch]) -> Bool {
  @stuck.summits == before.stuck.summits
    and every slot in 0..@unassigned.size {
      if before.unassigned[slot] == 0 { @unassigned[slot] == 0 }
    }
    and every genotype: Int {
      before.is_unassigned(genotype) == (@is_unassigned(genotype) or are_among(genotype, taken))
    }
}

// Makes a peak of a summit's first unassigned genotype, and all the stuck ones that are joined to
// it.
fn Search.next_peak(edit self, landscape: Landscape, slot: Size) -> Peak {
  claim @follows(old self, result.members())

  first = Patch { block: @stuck.summits[slot].block, lanes: @unassigned[slot] }.first()
  fitness = landscape.score(first)
  start = @assign(slot, lane_of(first))
  if @stuck.summits[slot].tied & lane_of(first) == 0 {
    return Peak { fitness, is_open: false, patches: :one([start]) }
  }

  var members: List<Patch> = [start], next = 0
  while next < members.size {
    invariant @follows(old self, members)

    patch = members[next]
    for gene in blocks.block_genes..landscape.gene_count {
      target = Int(@stuck.slots[block_after(patch.block, gene)])
      if patch.lanes & @unassigned[target] != 0 { members.push(@assign(target, patch.lanes)) }
    }

    next += 1
  }

  is_open = members.any(patch => @has_way_off(landscape, patch))
  Peak { fitness, is_open, patches: :many(members) }
}

// Takes the unassigned `seeds`, and all that are joined to them within their block. Taking those at
// once keeps a wide plateau from being visited a genotype at a time.
fn Search.assign(edit self, slot: Size, seeds: Lanes) -> Patch {
  claim @follows(old self, [result])

  lanes = spread(seeds, @unassigned[slot])
  @unassigned[slot] &= ~lanes
  Patch { block: @stuck.summits[slot].block, lanes }
}

// Whether any of these genotypes ties with a neighbor that can climb.
fn Search.has_way_off(self, landscape: Landscape, patch: Patch) -> Bool {
  for gene in 0..landscape.gene_count {
    stuck = @stuck.lanes(block_after(patch.block, gene))
    beside_climbers = patch.lanes & ~lanes_after(stuck, gene)
    if beside_climbers != 0 and beside_climbers & landscape.level(patch.block, gene) != 0 {
      return true
    }
  }

  false
}
