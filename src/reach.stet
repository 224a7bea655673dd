// Finds what uphill paths from one ancestor can reach, and by how few steps.
//
// A step either changes a gene that's as the ancestor has it, or *reverts* one that isn't. A path
// with r reversions takes 2r steps more than there are genes that differ at its end. So the
// shortest path is the one with the fewest reversions, and the search allows one more at a time.
// Most peaks need none, and all that's reached with none takes a single pass over the blocks.
import masks
import cpu/simd512
import ./blocks { Lanes, Patch, block_genes, block_size, lane_of, lanes_after }
import ./genes { Genotype, distance, max_genes }
import ./landscape { Landscape }
import ./neighbors

// Between layers, `search_back` may visit one genotype for this many of the last layer's blocks.
const blocks_per_visit = 32

pub type Reach {
  pub readonly ancestor: Genotype,
  marked: List<Lanes>,  // all that's been reached so far

  // Layer r has each block that gained a genotype once r reversions were allowed, with all the
  // lanes that it then had. They're in order of their offsets. An empty layer is the last.
  layers: List<List<Patch>>,

  dead_ends: List<Lanes> = [],  // These are known to be out of reach. It's empty until it's needed.
  budget: Int = 0,              // how many genotypes `search_back` may visit before the next layer
} where layers.size >= 1

// A block's offset has a bit for each gene in which it differs from the ancestor's block. Only a
// reversion leads to a lower offset.
inline fn offset_of(block: Size, ancestor: Genotype) -> Size { block ^ (ancestor / block_size) }

pub fn Reach.new(landscape: Landscape, ancestor: Genotype) -> Reach {
  require ancestor < landscape.genotype_count()

  var marked = List.filled(landscape.block_count(), Lanes(0))
  marked[ancestor / block_size] = lane_of(ancestor)
  first = next_layer(landscape, ancestor, none, edit marked)
  Reach { ancestor, marked, budget: first.size / blocks_per_visit, layers: [first] }
}

fn Reach.is_complete(self) -> Bool { @layers[@layers.size - 1].is_empty() }

fn Reach.add_layer(edit self, landscape: Landscape) {
  require not @is_complete()

  layer = next_layer(landscape, @ancestor, @layers[@layers.size - 1][..], edit @marked)
  @budget = layer.size / blocks_per_visit
  @layers.push(layer)
}

// The fewest steps to a genotype, or none if the search hasn't reached it so far.
pub fn Reach.steps(self, genotype: Genotype) -> Int? {
  if not @is_marked(genotype) { return none }
  var reversions = 0
  while not @is_in_layer(reversions, genotype) { reversions += 1 }
  distance(@ancestor, genotype) + 2 * reversions
}

// Whether it takes this many steps to reach a genotype that's known to take no fewer. Unlike
// `steps`, this looks in only one layer.
pub fn Reach.takes(self, steps: Int, genotype: Genotype) -> Bool {
  extra = steps - distance(@ancestor, genotype)
  extra % 2 == 0 and 0 <= extra / 2 < @layers.size and @is_in_layer(extra / 2, genotype)
}

// The genotype has to be in no earlier layer.
fn Reach.is_in_layer(self, reversions: Int, genotype: Genotype) -> Bool {
  if reversions == @layers.size - 1 { return @is_marked(genotype) }
  layer = @layers[reversions]
  offset = offset_of(genotype / block_size, @ancestor)
  at = layer.partition_point(patch => offset_of(patch.block, @ancestor) < offset)
  layer.get(at) is some(patch) and patch.has(genotype)
}

inline fn Reach.is_marked(self, genotype: Genotype) -> Bool {
  @marked[genotype / block_size] & lane_of(genotype) != 0
}

fn Reach.has_marked(self, goals: [Patch]) -> Bool {
  goals.any(patch => patch.lanes & @marked[patch.block] != 0)
}

// Whether an uphill path leads to any of `goals`.
pub fn Reach.reaches(edit self, landscape: Landscape, goals: [Patch]) -> Bool {
  while not @has_marked(goals) {
    if @is_complete() { return false }
    if @search_back(landscape, goals) is some(is_found) { return is_found }
    @add_layer(landscape)
  }

  true
}

// Searches downhill from `goals` for a marked genotype, and returns whether there is one. After a
// large layer, the few peaks that it missed are usually a step or two from it. This gives up, and
// returns none, long before it has cost as much as another layer would.
fn Reach.search_back(edit self, landscape: Landscape, goals: [Patch]) -> Bool? {
  if goals.sum(patch => patch.lanes.count_ones()) > @budget { return none }
  @dead_ends.grow_to(@marked.size, 0)
  floor = landscape.score(@ancestor)
  var visited = List<Genotype>(), next = 0, is_found = false
  for patch in goals {
    patch.each_genotype(goal => if landscape.score(goal) > floor {
      visit(edit @dead_ends, edit visited, goal)
    })
  }

  while next < visited.size and not is_found and @budget > 0 {
    to = visited[next]
    height = landscape.score(to)
    var lower: u64 = 0
    for gene in 0..landscape.gene_count {
      score = landscape.score(to ^ (1 << gene))
      lower |= u64((floor <= score) & (score < height)) << gene
    }

    while lower != 0 and not is_found {
      from = to ^ (1 << masks.first_set_bit(lower))
      is_found = @is_marked(from)
      visit(edit @dead_ends, edit visited, from)
      lower = masks.clear_first_set_bit(lower)
    }

    next += 1
    @budget -= 1
  }

  if next == visited.size and not is_found { return false }

  // What was visited has only been shown to be a dead end if the search ran its course.
  for genotype in visited { @dead_ends[genotype / block_size] &= ~lane_of(genotype) }
  if is_found { true } else { none }
}

inline fn visit(edit seen: [Lanes], edit visited: List<Genotype>, genotype: Genotype) {
  if seen[genotype / block_size] & lane_of(genotype) != 0 { return }
  seen[genotype / block_size] |= lane_of(genotype)
  visited.push(genotype)
}

// Returns whichever of `goals` takes the fewest steps, or none if they're all out of reach. Of
// those that tie, it's the lowest.
pub fn Reach.nearest(edit self, landscape: Landscape, goals: [Patch]) -> Genotype? {
  if not @reaches(landscape, goals) { return none }
  loop {
    // A goal that hasn't been reached needs at least one more reversion than has been tried. If it
    // would still be the nearest, the search has to go on.
    var best = (Int.max_value(), 0)
    for patch in goals {
      patch.each_genotype(goal => {
        if distance(@ancestor, goal) <= best.0 and (@is_marked(goal) or not @is_complete()) {
          best = min(best, (@steps(goal) else (distance(@ancestor, goal) + 2 * @layers.size), goal))
        }
      })
    }

    if @is_marked(best.1) { return best.1 }
    @add_layer(landscape)
  }
}

// Marks all that's reached by one reversion from the `previous` layer, or from the ancestor if
// there's none, and then by any number of other steps.
fn next_layer(
  landscape: Landscape,
  ancestor: Genotype,
  previous: [Patch]?,
  edit marked: [Lanes],
) -> List<Patch> {
  match landscape.scores {
    :bits16(scores) => next_layer_in(scores, ancestor, previous, edit marked)
    :bits32(scores) => next_layer_in(scores, ancestor, previous, edit marked)
    :bits64(scores) => next_layer_in(scores, ancestor, previous, edit marked)
  }
}

// A bit for the offset of each block that has gained genotypes, whose steps haven't been tried.
type Waiting = [u64; waiting_words]
const waiting_words = (1 << max_genes) / block_size / 64

simd fn next_layer_in<S: Number>(
  scores: [S],
  ancestor: Genotype,
  previous: [Patch]?,
  edit marked: [Lanes],
) -> List<Patch> {
  simd512.enable()
  var waiting: Waiting = [0; waiting_words], layer = List<Patch>()
  if previous is some(patches) {
    layer.reserve(patches.size)
    for index, patch in patches {
      upcoming = patches[min(index + 2, patches.size - 1)].block
      revert(scores, ancestor, patch, upcoming, edit marked, edit waiting)
    }
  } else {
    layer.reserve(marked.size)
    waiting[0] = 1
  }

  departures = departures_from(ancestor)
  for word in 0..marked.size.ceil_div(64) {
    while waiting[word] != 0 {
      offset = word * 64 + masks.first_set_bit(waiting[word])
      waiting[word] = masks.clear_first_set_bit(waiting[word])
      block = offset_of(offset, ancestor)
      rising = neighbors.rising_within(scores, block)
      patch = Patch { block, lanes: climb_within(marked[block], rising, departures) }
      marked[block] = patch.lanes
      layer.push(patch)
      upcoming =
        offset_of(word * 64 + masks.clear_first_set_bit(waiting[word]).trailing_zeros(), ancestor)
      step_across(
        scores,
        ancestor,
        patch,
        upcoming,
        ~offset & (marked.size - 1),
        edit marked,
        edit waiting,
      )
    }
  }

  layer
}

// For one of the first six genes, the lanes in which it's as the ancestor has it, and how far to
// rotate those to change it.
data Departure { lanes: Lanes, turn: Turn }
type Turn = Int where 0 <= it < block_size

fn departures_from(ancestor: Genotype) -> [Departure; block_genes] {
  var departures = [Departure { lanes: 0, turn: 0 }; block_genes]
  for gene in 0..block_genes {
    off = blocks.lanes_without[gene]
    departures[gene] = if ancestor & (1 << gene) == 0 {
      Departure { lanes: off, turn: 1 << gene }
    } else {
      Departure { lanes: ~off, turn: block_size - (1 << gene) }
    }
  }

  departures
}

// Adds the lanes that uphill paths lead to with no reversion, and without leaving the block.
inline fn climb_within(
  start: Lanes,
  rising: [Lanes; block_genes],
  departures: [Departure; block_genes],
) -> Lanes {
  var lanes = start
  loop {
    before = lanes
    for gene in 0..block_genes {
      lanes |= (lanes & (rising[gene] & departures[gene].lanes)).rotate_left(departures[gene].turn)
    }

    if lanes == before { return lanes }
  }
}

// Takes each reversion that helps a genotype of the patch.
inline fn revert<S: Number>(
  scores: [S],
  ancestor: Genotype,
  patch: Patch,
  upcoming: Size,
  edit marked: [Lanes],
  edit waiting: Waiting,
) {
  // The other steps within the block are taken too, but they lead to lanes that are marked already.
  rising = neighbors.rising_within(scores, patch.block)
  var lanes: Lanes = 0
  for gene in 0..block_genes { lanes |= lanes_after(patch.lanes & rising[gene], gene) }
  mark(ancestor, patch.block, lanes, edit marked, edit waiting)
  step_across(
    scores,
    ancestor,
    patch,
    upcoming,
    offset_of(patch.block, ancestor),
    edit marked,
    edit waiting,
  )
}

// Takes each step that helps a genotype of the patch, and changes one of `bits` in its block's
// number. The `upcoming` block will soon take much the same steps, so its targets are fetched now.
inline fn step_across<S: Number>(
  scores: [S],
  ancestor: Genotype,
  patch: Patch,
  upcoming: Size,
  bits: Size,
  edit marked: [Lanes],
  edit waiting: Waiting,
) {
  var left = bits
  while left != 0 {
    target = patch.block ^ (left & -left)
    neighbors.prefetch(scores, upcoming ^ (left & -left))
    lanes = patch.lanes & neighbors.rising_to(scores, patch.block, target)
    mark(ancestor, target, lanes, edit marked, edit waiting)
    left &= left - 1
  }
}

inline fn mark(
  ancestor: Genotype,
  block: Size,
  lanes: Lanes,
  edit marked: [Lanes],
  edit waiting: Waiting,
) {
  offset = offset_of(block, ancestor)
  waiting[offset / 64] |= u64(lanes & ~marked[block] != 0) << (offset % 64)
  marked[block] |= lanes
}
