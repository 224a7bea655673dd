// Finds the genotypes where no single change helps, and joins neighboring ones into plateaus.
//
// Two such neighbors always tie, since neither is better than the other. So joining them needs only
// the masks, and no scores.
part proofs/plateaus

import ./blocks {
  Lanes, Patch, block_after, block_genes, block_size, first_among, is_among, lane_of, lanes_after,
  lanes_move, spread,
}
import ./genes { Gene, Genotype, flipped, flips_back, flip_stays_inside }
import ./landscape { Landscape }
import ./stuck { Stuck }

pub type Peak {
  pub readonly fitness: Int,
  pub readonly is_open: Bool,  // A member ties with a neighbor from which some change does help.
  patches: Patches,
}
  claim @members().size >= 1

// A rugged landscape has thousands of lone peaks, so those do without a list.
type Patches = one([Patch; 1]) | many(List<Patch>)

// The lowest comes first, and the rest are in no particular order.
pub inline fn Peak.members(self) -> [Patch] {
  match @patches {
    :one(only) => only[..]
    :many(patches) => patches[..]
  }
}

pub fn Peak.first_member(self) -> Genotype { @members()[0].first() }

pub fn Peak.member_count(self) -> Int { @members().sum(patch => patch.lanes.count_ones()) }

pub fn Peak.has(self, genotype: Int) -> Bool { @members().any(patch => patch.has(genotype)) }

pub inline fn Peak.each_member(self, visit: fn(Genotype)) {
  for patch in @members() { patch.each_genotype(visit) }
}

pub fn Peak.sorted_members(self) -> List<Genotype> {
  var members = List<Genotype>()
  @each_member(member => members.push(member))
  members.sorted()
}

pub fn Peak.is_plateau(self) -> Bool { @member_count() > 1 or @is_open }

pub spec fn are_among(genotype: Int, patches: [Patch]) -> Bool {
  any patch in patches { is_among(genotype, patch.block, patch.lanes) }
}

pub spec fn Peak.includes(self, genotype: Int) -> Bool { are_among(genotype, @members()) }

pub spec fn is_listed(genotype: Int, peaks: [Peak]) -> Bool {
  any peak in peaks { peak.includes(genotype) }
}

// Each peak that's next to a member is a member too, so a plateau is never split.
pub spec fn Peak.is_whole(self, landscape: Landscape) -> Bool {
  every member: Genotype {
    every gene in 0..landscape.gene_count {
      if @includes(member) and landscape.is_peak(flipped(member, gene)) {
        @includes(flipped(member, gene))
      }
    }
  }
}

// This change ties, and leads to a neighbor that can climb.
pub spec fn is_way_off(landscape: Landscape, genotype: Genotype, gene: Gene) -> Bool {
  landscape.is_tie(genotype, gene) and not landscape.is_peak(flipped(genotype, gene))
}

pub spec fn Peak.has_way_off(self, landscape: Landscape) -> Bool {
  any member: Genotype {
    any gene in 0..landscape.gene_count {
      @includes(member) and is_way_off(landscape, member, gene)
    }
  }
}

pub spec fn Peak.is_of(self, landscape: Landscape) -> Bool {
  opaque

  @is_whole(landscape)
    and @is_open == @has_way_off(landscape)
    and are_peaks_at(@members(), landscape, @fitness)
}

// Each of these genotypes is a peak with this fitness.
pub spec fn are_peaks_at(patches: [Patch], landscape: Landscape, fitness: Int) -> Bool {
  every member: Int {
    if are_among(member, patches) { is_peak_at(member, landscape, fitness) }
  }
}

pub spec fn is_peak_at(genotype: Int, landscape: Landscape, fitness: Int) -> Bool {
  landscape.is_peak(genotype) and landscape.score(genotype) == fitness
}

// A peak that isn't a plateau has one member, which is higher than all of its neighbors.
pub proof fn a_lone_peak_has_no_tie(peak: Peak, landscape: Landscape, member: Genotype) {
  require peak.is_of(landscape), peak.includes(member), not peak.is_plateau()
  claim landscape.is_strict_peak(member)
  claim every other: Int {
    if peak.includes(other) { other == member }
  }

  prove every other: Int {
    if peak.includes(other) { other == member }
  } by {
    only_member(peak.members(), member, other)
  }

  prove is_peak_at(member, landscape, peak.fitness)
  prove every gene in 0..landscape.gene_count {
    landscape.score(member ^ (1 << gene)) < landscape.score(member)
  } by {
    flip_stays_inside(member, gene, landscape.gene_count)
    prove flipped(member, gene) == member ^ (1 << gene) and flipped(member, gene) != member
  }
}

pub spec fn are_ranked(peaks: [Peak]) -> Bool {
  every later in 0..peaks.size {
    every at in 0..later { peaks[at].fitness >= peaks[later].fitness }
  }
}

// No genotype is in two of these peaks.
pub spec fn are_apart(peaks: [Peak]) -> Bool {
  every genotype: Int { peaks.count(peak => peak.includes(genotype)) <= 1 }
}

pub proof fn on_one_peak(peaks: [Peak], genotype: Int, a: Int, b: Int) {
  require peaks.count(peak => peak.includes(genotype)) <= 1
  require 0 <= a < peaks.size, 0 <= b < peaks.size
  claim if peaks[a].includes(genotype) and peaks[b].includes(genotype) { a == b }

  if a != b {
    (front, back) = (peaks[..max(a, b)], peaks[max(a, b)..])
    count_join(front, back, peak => peak.includes(genotype))
  }
}

// Returns every peak, from the highest down. Those that tie are in order of their first members.
pub fn find_all(landscape: Landscape, stuck: Stuck) -> List<Peak> {
  proved require stuck.is_of(landscape)
  claim every genotype: Int { is_listed(genotype, result) == stuck.has(genotype) }
  claim every peak in result { peak.is_of(landscape) }
  claim are_apart(result) and are_ranked(result)

  var search = Search {
    stuck,
    unassigned: stuck.summits.map(summit => summit.stuck),
    landscape: proof_only(landscape),
  }

  var peaks = List<Peak>()
  peaks.reserve(stuck.summits.size)
  prove every genotype: Int {
    search.is_unassigned(genotype) == landscape.is_peak(genotype)
  }

  for slot in 0..stuck.summits.size {
    invariant every genotype: Int {
      stuck.has(genotype) == (search.is_unassigned(genotype) or is_listed(genotype, peaks))
    }

    while search.unassigned[slot] != 0 {
      invariant every peak in peaks { peak.is_of(landscape) }
      invariant every genotype: Int {
        peaks.count(peak => peak.includes(genotype)) + Int(search.is_unassigned(genotype)) <= 1
      }

      invariant every done in 0..slot { search.unassigned[done] == 0 }

      peaks.push(search.next_peak(landscape, slot))
    }
  }

  peaks.sort_by_int(peak => -1 - peak.fitness)  // Unlike a plain minus, this can't overflow.
  peaks
}

type Search {
  stuck: read Stuck,
  unassigned: List<Lanes>,  // for each summit, the stuck genotypes that no peak has yet
  landscape: ProofOnly<Landscape>,
} where unassigned.size == stuck.summits.size
  claim @stuck.is_of(@landscape)
  claim every slot in 0..@unassigned.size { @unassigned[slot] & ~@stuck.summits[slot].stuck == 0 }

// Makes a peak of a summit's first unassigned genotype, and all the stuck ones that are joined to
// it.
fn Search.next_peak(edit self, landscape: Landscape, slot: Size) -> Peak {
  proved require identical(@landscape, landscape), @has_whole_plateaus()
  claim @follows(old self, result.members()) and @has_whole_plateaus()
  claim result.is_of(landscape)

  first = Patch { block: @stuck.summits[slot].block, lanes: @unassigned[slot] }.first()
  fitness = landscape.score(first)
  if @stuck.summits[slot].tied & lane_of(first) == 0 {
    start = @remove(slot, lane_of(first))
    lone = Peak { fitness, is_open: false, patches: :one([start]) }
    proof strict_peak_is_whole(old self, self, lone, first)
    return lone
  }

  var members: List<Patch> = [@assign(slot, lane_of(first), proof_only(fitness))], next = 0
  while next < members.size {
    // The patches before `next` have no unassigned neighbors left, so the plateau ends up whole.
    invariant every done in 0..next { @has_joined(members[done], landscape.gene_count) }

    @join_across(landscape, edit members, next, proof_only(old self), proof_only(fitness))
    next += 1
  }

  prove every patch in members { is_inside(patch, landscape) } by {
    prove are_among(first_among(patch.block, patch.lanes), members)
  }

  is_open = members.any(patch => @has_way_off(landscape, patch))
  plateau = Peak { fitness, is_open, patches: :many(members) }
  proof joined_is_whole(old self, self, plateau)
  prove plateau.is_open == plateau.has_way_off(landscape)
  plateau
}

// Adds the unassigned neighbors that one patch of `members` has in other blocks.
inline fn Search.join_across(
  edit self,
  landscape: Landscape,
  edit members: List<Patch>,
  at: Size,
  before: ProofOnly<Search>,
  fitness: ProofOnly<Int>,
) {
  require at < members.size
  proved require identical(@landscape, landscape),
    @follows(before, members),
    are_peaks_at(members, landscape, fitness)
  proved require every patch in members { @has_joined(patch, block_genes) }
  claim @follows(before, members) and are_peaks_at(members, landscape, fitness)
  claim every patch in members { @has_joined(patch, block_genes) }
  claim (old members).is_prefix_of(members) and @is_within(old self)
  claim @has_joined((old members)[at], landscape.gene_count)

  from = members[at]
  for gene in block_genes..landscape.gene_count {
    target = Int(@stuck.slots[block_after(from.block, gene)])

    spec earlier = self
    spec listed = members
    if from.lanes & @unassigned[target] != 0 {
      proof neighbors_tie(self, from, gene, target, fitness)
      patch = @assign(target, from.lanes, fitness)
      members.push(patch)
      proof one_more_patch(before, earlier, self, listed, patch, fitness)
    }

    proof one_more_gene(earlier, self, from, gene, target)
  }
}

// Takes the unassigned `seeds`, and all that are joined to them within their block. Taking those at
// once keeps a wide plateau from being visited a genotype at a time.
fn Search.assign(edit self, slot: Size, seeds: Lanes, fitness: ProofOnly<Int>) -> Patch {
  require slot < @unassigned.size
  proved require are_level(
    @landscape,
    @stuck.summits[slot].block,
    seeds & @unassigned[slot],
    fitness,
  )
  claim @follows(old self, [result])
  claim @has_joined(result, block_genes) and seeds & @unassigned[slot] == 0
  claim are_level(@landscape, result.block, result.lanes, fitness)

  lanes = spread(seeds, @unassigned[slot])
  proof spread_stays_level(self, slot, seeds, lanes, fitness)
  patch = @remove(slot, lanes)
  proof closed_is_joined(old self, self, slot, patch)
  patch
}

inline fn Search.remove(edit self, slot: Size, lanes: Lanes) -> Patch {
  require slot < @unassigned.size
  proved require lanes & ~@unassigned[slot] == 0
  claim @follows(old self, [result])
  claim result.block == @stuck.summits[slot].block and result.lanes == lanes
  claim @unassigned[slot] == (old @unassigned)[slot] & ~lanes

  patch = Patch { block: @stuck.summits[slot].block, lanes }
  @unassigned[slot] &= ~lanes
  prove slot != 0 and patch.block < @stuck.slots.size and @stuck.slots[patch.block] == slot
  prove every genotype: Int {
    @is_unassigned(genotype)
      == ((old self).is_unassigned(genotype) and not is_among(genotype, patch.block, lanes))
  }

  patch
}

// Whether any of these genotypes ties with a neighbor that can climb.
fn Search.has_way_off(self, landscape: Landscape, patch: Patch) -> Bool {
  claim if identical(@landscape, landscape) and is_inside(patch, landscape) {
    result == any member: Genotype {
      any gene in 0..landscape.gene_count {
        is_among(member, patch.block, patch.lanes) and is_way_off(landscape, member, gene)
      }
    }
  }

  for gene in 0..landscape.gene_count {
    lanes = @ways_off(landscape, patch, gene)

    if lanes != 0 { return true }
  }

  false
}

inline fn Search.ways_off(self, landscape: Landscape, patch: Patch, gene: Gene) -> Lanes {
  claim if identical(@landscape, landscape)
      and is_inside(patch, landscape)
      and gene < landscape.gene_count {
    every member: Genotype {
      is_among(member, patch.block, result)
        == (is_among(member, patch.block, patch.lanes) and is_way_off(landscape, member, gene))
    }
  }

  stuck = @stuck.lanes(block_after(patch.block, gene))
  prove every member: Genotype {
    if member / block_size == patch.block {
      has_bit(lanes_after(stuck, gene), member % block_size)
        == @landscape.is_peak(flipped(member, gene))
    }
  } by {
    lanes_move(member, gene, stuck)
  }

  beside_climbers = patch.lanes & ~lanes_after(stuck, gene)
  if beside_climbers == 0 { 0 } else { beside_climbers & landscape.level(patch.block, gene) }
}
