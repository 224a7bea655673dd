// Finds what uphill paths from one ancestor can reach, and by how few steps.
//
// A step either changes a gene that's as the ancestor has it, or *reverts* one that isn't. A path
// with r reversions takes 2r steps more than there are genes that differ at its end. So the
// shortest path is the one with the fewest reversions, and the search allows one more at a time.
// Most peaks need none, and all that's reached with none takes a single pass over the blocks.
part proofs/reachable

import masks
import cpu/simd512
import ./blocks {
  Lanes, Patch, block_genes, block_size, is_among, lane_of, lanes_after, lanes_move,
}
import ./genes { Gene, Genotype, distance, flipped, max_genes }
import ./landscape { Landscape }
import ./neighbors { is_block_of }
import ./paths { is_out_of_reach, is_step, is_uphill }
import ./peaks { are_among }

// Between layers, `search_back` may visit one genotype for this many of the last layer's blocks.
const blocks_per_visit = 32

pub type Reach {
  pub readonly ancestor: Genotype,
  marked: List<Lanes>,  // all that's been reached so far

  // Layer r has each block that gained a genotype once r reversions were allowed, with all the
  // lanes that it then had. They're in order of their offsets. An empty layer is the last.
  layers: List<List<Patch>>,

  dead_ends: List<Lanes> = [],  // These are known to be out of reach. It's empty until it's needed.
  budget: Int = 0,              // how many genotypes `search_back` may visit before the next layer

  pub readonly landscape: ProofOnly<Landscape>,
} where layers.size >= 1
  claim @ancestor < @landscape.genotype_count() and @marked.size == @landscape.block_count()
  claim is_in(@marked, @ancestor) and not is_in(@dead_ends, @ancestor)
  claim every patch in @layers[@layers.size - 1] { patch.block < @marked.size }

  // Any uphill step that leaves the marked genotypes starts in the last layer.
  claim is_frontier(@layers[@layers.size - 1], @marked, @landscape, @ancestor)
  claim are_out_of_reach(@dead_ends, @landscape, @ancestor)

pub spec fn Reach.is_from(self, landscape: Landscape, ancestor: Genotype) -> Bool {
  identical(@landscape, landscape) and @ancestor == ancestor
}

// No uphill path from the ancestor comes to any of these goals.
pub spec fn Reach.misses(self, goals: [Patch]) -> Bool {
  every goal: Genotype {
    if are_among(goal, goals) { is_out_of_reach(@landscape, @ancestor, goal) }
  }
}

// A block's offset has a bit for each gene in which it differs from the ancestor's block. Only a
// reversion leads to a lower offset.
inline fn offset_of(block: Size, ancestor: Genotype) -> Int { block ^ (ancestor / block_size) }

pub fn Reach.new(landscape: Landscape, ancestor: Genotype) -> Reach {
  require ancestor < landscape.genotype_count()
  claim result.is_from(landscape, ancestor)

  var marked = List.filled(landscape.block_count(), Lanes(0))
  marked[ancestor / block_size] = lane_of(ancestor)
  first = next_layer(landscape, ancestor, none, edit marked)
  Reach {
    ancestor,
    marked,
    budget: first.size / blocks_per_visit,
    layers: [first],
    landscape: proof_only(landscape),
  }
}

fn Reach.is_complete(self) -> Bool { @layers[@layers.size - 1].is_empty() }

fn Reach.add_layer(edit self, landscape: Landscape) {
  require not @is_complete()
  proved require identical(@landscape, landscape)
  claim @is_from(landscape, old @ancestor)

  layer = next_layer(landscape, @ancestor, @layers[@layers.size - 1][..], edit @marked)
  @budget = layer.size / blocks_per_visit
  @layers.push(layer)
}

// The fewest steps to a genotype, or none if the search hasn't reached it so far.
pub fn Reach.steps(self, genotype: Genotype) -> Int? {
  if not @is_marked(genotype) { return none }
  var reversions = 0
  while not @is_in_layer(reversions, genotype) { reversions += 1 }
  distance(@ancestor, genotype) + 2 * reversions
}

// Whether it takes this many steps to reach a genotype that's known to take no fewer. Unlike
// `steps`, this looks in only one layer.
pub fn Reach.takes(self, steps: Int, genotype: Genotype) -> Bool {
  extra = steps - distance(@ancestor, genotype)
  extra % 2 == 0 and 0 <= extra / 2 < @layers.size and @is_in_layer(extra / 2, genotype)
}

// The genotype has to be in no earlier layer.
fn Reach.is_in_layer(self, reversions: Int, genotype: Genotype) -> Bool {
  if reversions == @layers.size - 1 { return @is_marked(genotype) }
  layer = @layers[reversions]
  offset = offset_of(genotype / block_size, @ancestor)
  at = layer.partition_point(patch => offset_of(patch.block, @ancestor) < offset)
  layer.get(at) is some(patch) and patch.has(genotype)
}

inline fn Reach.is_marked(self, genotype: Genotype) -> Bool { has(@marked, genotype) }

fn Reach.has_marked(self, goals: [Patch]) -> Bool {
  claim result or every goal: Genotype {
    if are_among(goal, goals) { not is_in(@marked, goal) }
  }

  goals.any(patch => patch.lanes & @marked[patch.block] != 0)
}

// Whether an uphill path leads to any of `goals`.
pub fn Reach.reaches(edit self, landscape: Landscape, goals: [Patch]) -> Bool {
  proved require identical(@landscape, landscape)
  claim @is_from(landscape, old @ancestor)
  claim result or @misses(goals)

  while not @has_marked(goals) {
    if @is_complete() {
      proof unmarked_are_out_of_reach(@marked, landscape, @ancestor, @layers[@layers.size - 1])
      return false
    }

    if @search_back(landscape, goals) is some(is_found) { return is_found }
    @add_layer(landscape)
  }

  true
}

// Searches downhill from `goals` for a marked genotype, and returns whether there is one. After a
// large layer, the few peaks that it missed are usually a step or two from it. This gives up, and
// returns none, long before it has cost as much as another layer would.
fn Reach.search_back(edit self, landscape: Landscape, goals: [Patch]) -> Bool? {
  proved require identical(@landscape, landscape), not are_among(@ancestor, goals)
  claim @is_from(landscape, old @ancestor)
  claim if result == false { @misses(goals) }

  if goals.sum(patch => patch.lanes.count_ones()) > @budget { return none }
  @dead_ends.grow_to(@marked.size, 0)
  prove every genotype: Genotype {
    if is_in(@dead_ends, genotype) { is_in(old @dead_ends, genotype) }
  }

  spec known = @dead_ends
  floor = landscape.score(@ancestor)
  var visited = List<Genotype>(), next = 0, is_found = false
  for index, patch in goals {
    invariant every done in 0..index { has_those_above(@dead_ends, landscape, goals[done], floor) }

    visit_above(edit @dead_ends, edit visited, landscape, patch, floor)
  }

  spec started = @dead_ends
  while next < visited.size and not is_found and @budget > 0 {
    invariant has_visited(@dead_ends, visited, known, [])
    invariant every genotype: Genotype {
      if is_in(started, genotype) { is_in(@dead_ends, genotype) }
    }

    invariant is_found or every done in 0..next {
      has_those_below(@dead_ends, @marked, landscape, visited[done], floor)
    }

    is_found = visit_below(edit @dead_ends, edit visited, @marked, landscape, visited[next], floor)
    next += 1
    @budget -= 1
  }

  if next == visited.size and not is_found {
    proof seen_are_out_of_reach(@dead_ends, @marked, landscape, @ancestor)
    proof lower_are_out_of_reach(landscape, @ancestor)
    return false
  }

  // What was visited has only been shown to be a dead end if the search ran its course.
  forget(edit @dead_ends, visited)
  if is_found { true } else { none }
}

// Visits the genotypes of a patch that are higher than `floor`.
inline fn visit_above(
  edit seen: [Lanes],
  edit visited: List<Genotype>,
  landscape: Landscape,
  patch: Patch,
  floor: Int,
) {
  claim has_visited(seen, visited, old seen, old visited)
  claim has_those_above(seen, landscape, patch, floor)
  claim every genotype: Genotype {
    if is_in(seen, genotype) {
      is_in(old seen, genotype) or is_above(landscape, genotype, floor)
    }
  }

  var left = patch.lanes
  while left != 0 {
    invariant every genotype: Genotype {
      if is_among(genotype, patch.block, patch.lanes) and is_above(landscape, genotype, floor) {
        is_among(genotype, patch.block, left) or is_in(seen, genotype)
      }
    }

    goal = patch.block * block_size + masks.first_set_bit(left)
    if landscape.score(goal) > floor { visit(edit seen, edit visited, goal) }
    left = masks.clear_first_set_bit(left)
  }
}

// Visits the lower neighbors of `to`, down to `floor`. Returns true as soon as one is marked.
inline fn visit_below(
  edit seen: [Lanes],
  edit visited: List<Genotype>,
  marked: [Lanes],
  landscape: Landscape,
  to: Genotype,
  floor: Int,
) -> Bool {
  claim has_visited(seen, visited, old seen, old visited)
  claim every genotype: Genotype {
    if is_in(seen, genotype) { is_in(old seen, genotype) or not is_in(marked, genotype) }
  }

  claim result or has_those_below(seen, marked, landscape, to, floor)

  var lower = falling_genes(landscape, to, floor)
  while lower != 0 {
    invariant has_visited(seen, visited, old seen, old visited)
    invariant every gene in max_genes..64 { not has_bit(lower, gene) }
    invariant every gene in 0..landscape.gene_count {
      if falls(landscape, to, gene, floor) and not has_bit(lower, gene) {
        is_in(seen, flipped(to, gene)) and not is_in(marked, flipped(to, gene))
      }
    }

    from = to ^ (1 << masks.first_set_bit(lower))
    prove from == flipped(to, masks.first_set_bit(lower))
    if has(marked, from) { return true }
    visit(edit seen, edit visited, from)
    lower = masks.clear_first_set_bit(lower)
  }

  false
}

// A bit for each gene whose change lowers fitness, but not below `floor`.
inline fn falling_genes(landscape: Landscape, from: Genotype, floor: Int) -> u64 {
  claim every gene in 0..64 {
    has_bit(result, gene) == (gene < landscape.gene_count and falls(landscape, from, gene, floor))
  }

  height = landscape.score(from)
  var lower: u64 = 0
  for gene in 0..landscape.gene_count {
    score = landscape.score(from ^ (1 << gene))
    prove falls(landscape, from, gene, floor) == (floor <= score < height)
    lower |= u64((floor <= score) & (score < height)) << gene
  }

  lower
}

inline fn has(set: [Lanes], genotype: Genotype) -> Bool {
  claim result == is_in(set, genotype)

  set[genotype / block_size] & lane_of(genotype) != 0
}

inline fn visit(edit seen: [Lanes], edit visited: List<Genotype>, genotype: Genotype) {
  claim has_visited(seen, visited, old seen, old visited)
  claim every other: Genotype {
    is_in(seen, other) == (other == genotype or is_in(old seen, other))
  }

  if has(seen, genotype) { return }
  seen[genotype / block_size] |= lane_of(genotype)
  prove every other: Genotype {
    is_in(seen, other) == (other == genotype or is_in(old seen, other))
  }

  visited.push(genotype)
}

inline fn forget(edit seen: [Lanes], visited: [Genotype]) {
  claim every other: Genotype {
    if is_in(seen, other) { is_in(old seen, other) and not visited.has(other) }
  }

  for genotype in visited { seen[genotype / block_size] &= ~lane_of(genotype) }
}

// Returns whichever of `goals` takes the fewest steps, or none if they're all out of reach. Of
// those that tie, it's the lowest.
pub fn Reach.nearest(edit self, landscape: Landscape, goals: [Patch]) -> Genotype? {
  proved require identical(@landscape, landscape)
  claim @is_from(landscape, old @ancestor)
  claim if result is some(goal) { are_among(goal, goals) }

  if not @reaches(landscape, goals) { return none }
  loop {
    // A goal that hasn't been reached needs at least one more reversion than has been tried. If it
    // would still be the nearest, the search has to go on.
    var best = (Int.max_value(), 0)
    for patch in goals {
      invariant best.0 == Int.max_value() or are_among(best.1, goals)

      patch.each_genotype(goal => {
        if distance(@ancestor, goal) <= best.0 and (@is_marked(goal) or not @is_complete()) {
          best = min(best, (@steps(goal) else (distance(@ancestor, goal) + 2 * @layers.size), goal))
        }
      })
    }

    if best.0 == Int.max_value() { panic("a goal is within reach") }
    if @is_marked(best.1) { return best.1 }
    @add_layer(landscape)
  }
}

// Marks all that's reached by one reversion from the `previous` layer, or from the ancestor if
// there's none, and then by any number of other steps.
fn next_layer(
  landscape: Landscape,
  ancestor: Genotype,
  previous: [Patch]?,
  edit marked: [Lanes],
) -> List<Patch> {
  proved require ancestor < landscape.genotype_count(), marked.size == landscape.block_count()
  proved require if previous is some(patches) {
    is_frontier(patches, marked, landscape, ancestor)
      and every patch in patches { patch.block < marked.size }
  } else {
    every genotype: Genotype { is_in(marked, genotype) == (genotype == ancestor) }
  }

  claim is_frontier(result, marked, landscape, ancestor)
  claim every patch in result { patch.block < marked.size }
  claim if is_in(old marked, ancestor) { is_in(marked, ancestor) }

  match landscape.scores {
    :bits16(scores) => next_layer_in(scores, ancestor, previous, edit marked)
    :bits32(scores) => next_layer_in(scores, ancestor, previous, edit marked)
    :bits64(scores) => next_layer_in(scores, ancestor, previous, edit marked)
  }
}

// A bit for the offset of each block that has gained genotypes, whose steps haven't been tried.
type Waiting = [u64; waiting_words]
const waiting_words = (1 << max_genes) / block_size / 64

simd fn next_layer_in<S: Number>(
  scores: [S],
  ancestor: Genotype,
  previous: [Patch]?,
  edit marked: [Lanes],
) -> List<Patch> {
  proved require is_search_of(scores, ancestor, marked)
  proved require if previous is some(patches) {
    is_frontier_in(patches, marked, scores, ancestor)
      and every patch in patches { patch.block < marked.size }
  } else {
    every genotype: Genotype { is_in(marked, genotype) == (genotype == ancestor) }
  }

  claim is_frontier_in(result, marked, scores, ancestor)
  claim every patch in result { patch.block < marked.size }
  claim if is_in(old marked, ancestor) { is_in(marked, ancestor) }

  simd512.enable()
  var waiting: Waiting = [0; waiting_words], layer = List<Patch>()
  if previous is some(patches) {
    layer.reserve(patches.size)
    for index, patch in patches {
      invariant has_grown(marked, waiting, old marked, [0; waiting_words], ancestor)
      invariant every done in 0..index { has_reverted(patches[done], marked, scores, ancestor) }

      upcoming = patches[min(index + 2, patches.size - 1)].block
      revert(scores, ancestor, patch, upcoming, edit marked, edit waiting)
    }
  } else {
    layer.reserve(marked.size)
    waiting[0] = 1
    prove is_waiting(waiting, ancestor, ancestor)
  }

  departures = departures_from(ancestor)
  for word in 0..marked.size.ceil_div(64) {
    invariant is_frontier_so_far(layer, marked, waiting, scores, ancestor)
    invariant every done in 0..word { waiting[done] == 0 }

    while waiting[word] != 0 {
      advance(scores, ancestor, departures, word, edit layer, edit marked, edit waiting)
    }
  }

  prove every genotype: Genotype {
    if genotype < scores.size { not is_waiting(waiting, ancestor, genotype) }
  } by {
    offset_is_inside(scores.size, ancestor, genotype)
  }

  layer
}

// Adds a word's first waiting block to the layer, and takes the steps from it that revert nothing.
inline fn advance<S: Number>(
  scores: [S],
  ancestor: Genotype,
  departures: [Departure; block_genes],
  word: Size,
  edit layer: List<Patch>,
  edit marked: [Lanes],
  edit waiting: Waiting,
) {
  require word < waiting_words, waiting[word] != 0
  proved require is_search_of(scores, ancestor, marked),
    is_frontier_so_far(layer, marked, waiting, scores, ancestor)
  claim is_frontier_so_far(layer, marked, waiting, scores, ancestor)
  claim every done in 0..word { waiting[done] == (old waiting)[done] }
  claim if is_in(old marked, ancestor) { is_in(marked, ancestor) }

  offset = word * 64 + masks.first_set_bit(waiting[word])
  waiting[word] = masks.clear_first_set_bit(waiting[word])
  block = offset_of(offset, ancestor)
  prove every genotype: Genotype {
    if genotype / block_size != block {
      is_waiting(waiting, ancestor, genotype) == is_waiting(old waiting, ancestor, genotype)
    }
  }

  rising = neighbors.rising_within(scores, block)
  patch = Patch { block, lanes: climb_within(marked[block], rising, departures) }
  marked[block] = patch.lanes
  prove every genotype: Genotype {
    is_in(marked, genotype)
      == if genotype / block_size == block {
        is_among(genotype, block, patch.lanes)
      } else {
        is_in(old marked, genotype)
      }
  }

  prove every genotype: Genotype {
    if is_in(old marked, genotype) { is_in(marked, genotype) }
  }

  layer.push(patch)
  prove every genotype: Genotype {
    are_among(genotype, layer)
      == (are_among(genotype, old layer) or is_among(genotype, block, patch.lanes))
  }

  upcoming =
    offset_of(word * 64 + masks.clear_first_set_bit(waiting[word]).trailing_zeros(), ancestor)
  onward = ~offset & (marked.size - 1)
  prove offset_of(block, ancestor) == offset and onward & offset == 0
  prove every genotype: Genotype {
    every gene: Gene {
      if genotype / block_size == block and rises(scores, genotype, gene) {
        is_left_to_revert(ancestor, genotype, gene) or has_gene(onward, gene)
      }
    }
  } by {
    reverts_or_goes_on(scores.size, ancestor, genotype, gene)
  }

  step_across(scores, ancestor, patch, upcoming, onward, edit marked, edit waiting)
}

// For one of the first six genes, the lanes in which it's as the ancestor has it, and how far to
// rotate those to change it.
data Departure { lanes: Lanes, turn: Turn }
type Turn = Int where 0 <= it < block_size

fn departures_from(ancestor: Genotype) -> [Departure; block_genes] {
  var departures = [Departure { lanes: 0, turn: 0 }; block_genes]
  for gene in 0..block_genes {
    off = blocks.lanes_without[gene]
    departures[gene] = if ancestor & (1 << gene) == 0 {
      Departure { lanes: off, turn: 1 << gene }
    } else {
      Departure { lanes: ~off, turn: block_size - (1 << gene) }
    }
  }

  departures
}

// Adds the lanes that uphill paths lead to with no reversion, and without leaving the block.
inline fn climb_within(
  start: Lanes,
  rising: [Lanes; block_genes],
  departures: [Departure; block_genes],
) -> Lanes {
  claim blocks.is_subset(start, result)

  var lanes = start
  loop {
    before = lanes
    for gene in 0..block_genes {
      lanes |= (lanes & (rising[gene] & departures[gene].lanes)).rotate_left(departures[gene].turn)
    }

    if lanes == before { return lanes }
  }
}

// Takes each reversion that helps a genotype of the patch.
inline fn revert<S: Number>(
  scores: [S],
  ancestor: Genotype,
  patch: Patch,
  upcoming: Size,
  edit marked: [Lanes],
  edit waiting: Waiting,
) {
  proved require is_search_of(scores, ancestor, marked), patch.block < marked.size
  claim has_grown(marked, waiting, old marked, old waiting, ancestor)
  claim has_reverted(patch, marked, scores, ancestor)

  // The other steps within the block are taken too, but they lead to lanes that are marked already.
  mark(ancestor, patch.block, step_within(scores, patch), edit marked, edit waiting)
  step_across(
    scores,
    ancestor,
    patch,
    upcoming,
    offset_of(patch.block, ancestor),
    edit marked,
    edit waiting,
  )
}

// Returns the lanes that one uphill step leads to from the patch, without leaving its block.
inline fn step_within<S: Number>(scores: [S], patch: Patch) -> Lanes {
  proved require is_block_of(scores, patch.block)
  claim has_steps_within(result, scores, patch, block_genes)

  rising = neighbors.rising_within(scores, patch.block)
  var lanes: Lanes = 0
  for gene in 0..block_genes {
    proof one_more_gene(
      lanes,
      scores,
      patch,
      gene,
      rising[gene],
      lanes_after(patch.lanes & rising[gene], gene),
    )
    lanes |= lanes_after(patch.lanes & rising[gene], gene)
  }

  lanes
}

// Takes each step that helps a genotype of the patch, and changes one of `bits` in its block's
// number. The `upcoming` block will soon take much the same steps, so its targets are fetched now.
inline fn step_across<S: Number>(
  scores: [S],
  ancestor: Genotype,
  patch: Patch,
  upcoming: Size,
  bits: Size,
  edit marked: [Lanes],
  edit waiting: Waiting,
) {
  proved require bits < 1 << (max_genes - block_genes), patch.block < 1 << (max_genes - block_genes)
  claim has_grown(marked, waiting, old marked, old waiting, ancestor)
  claim every gene: Gene {
    if has_gene(bits, gene) { has_stepped(patch, marked, scores, gene) }
  }

  // Only a reversion leads to a lower offset.
  spec offset = offset_of(patch.block, ancestor)
  claim if bits & offset == 0 {
    every word in 0..offset / 64 { waiting[word] == (old waiting)[word] }
  }

  var left = bits
  while left != 0 {
    invariant 0 <= left <= bits and has_grown(marked, waiting, old marked, old waiting, ancestor)
    invariant every gene: Gene {
      if has_gene(bits, gene) {
        has_gene(left, gene) or has_stepped(patch, marked, scores, gene)
      }
    }

    invariant if bits & offset == 0 {
      left & offset == 0 and every word in 0..offset / 64 { waiting[word] == (old waiting)[word] }
    }

    proof take_lowest_gene(left, patch.block, ancestor)
    target = patch.block ^ (left & -left)
    neighbors.prefetch(scores, upcoming ^ (left & -left))
    lanes = patch.lanes & neighbors.rising_to(scores, patch.block, target)
    mark(ancestor, target, lanes, edit marked, edit waiting)
    prove has_stepped(patch, marked, scores, lowest_gene(left)) by {
      prove every genotype: Genotype {
        if genotype / block_size == patch.block {
          flipped(genotype, lowest_gene(left)) == target * block_size + genotype % block_size
        }
      } by {
        lanes_move(genotype, lowest_gene(left), 0)
      }
    }

    left &= left - 1
  }
}

inline fn mark(
  ancestor: Genotype,
  block: Size,
  lanes: Lanes,
  edit marked: [Lanes],
  edit waiting: Waiting,
) {
  claim has_grown(marked, waiting, old marked, old waiting, ancestor)
  claim every genotype: Genotype {
    if is_among(genotype, block, lanes) { is_in(marked, genotype) }
  }

  claim every word in 0..waiting_words {
    word == offset_of(block, ancestor) / 64 or waiting[word] == (old waiting)[word]
  }

  offset = offset_of(block, ancestor)
  waiting[offset / 64] |= u64(lanes & ~marked[block] != 0) << (offset % 64)

  prove every genotype: Genotype {
    if is_among(genotype, block, lanes) and not is_in(marked, genotype) {
      is_waiting(waiting, ancestor, genotype)
    }
  }

  marked[block] |= lanes
  prove every genotype: Genotype {
    is_in(marked, genotype) == (is_in(old marked, genotype) or is_among(genotype, block, lanes))
  }
}
