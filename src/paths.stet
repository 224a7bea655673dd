// Follows uphill paths from an ancestor.
import ./blocks { Lanes, block_after, block_size, Patch, lane_of, lanes_after }
import ./genes { Genotype }
import ./landscape { Landscape }

// Each step changes exactly one gene and strictly raises fitness.
pub spec fn is_uphill(landscape: Landscape, path: [Genotype]) -> Bool {
  path.size >= 1 and every i in 1..path.size { is_step(landscape, path[i - 1], path[i]) }
}

pub spec fn is_step(landscape: Landscape, from: Genotype, to: Genotype) -> Bool {
  from < landscape.genotype_count()
    and to < landscape.genotype_count()
    and u64(from ^ to).count_ones() == 1
    and landscape.score(to) > landscape.score(from)
}

// Takes the change that helps most, until none helps. Of changes that tie, it takes the first.
pub fn steepest(landscape: Landscape, ancestor: Genotype) -> List<Genotype> {
  require ancestor < landscape.genotype_count()
  claim is_uphill(landscape, result) and result[0] == ancestor
  claim landscape.is_peak(result[result.size - 1])

  var path: List<Genotype> = [ancestor]
  while best_neighbor(landscape, path[path.size - 1]) is some(next) { path.push(next) }

  path
}

// Returns the fittest neighbor, or none if no neighbor is fitter than `from`.
pub fn best_neighbor(landscape: Landscape, from: Genotype) -> Genotype? {
  require from < landscape.genotype_count()
  claim if result is some(to) { is_step(landscape, from, to) } else { landscape.is_peak(from) }

  var best = from
  for gene in 0..landscape.gene_count {
    invariant best == from or is_step(landscape, from, best)
    invariant every done in 0..gene { landscape.score(from ^ (1 << done)) <= landscape.score(best) }

    neighbor = from ^ (1 << gene)
    if landscape.score(neighbor) > landscape.score(best) { best = neighbor }
  }

  if best == from { none } else { best }
}

// All that uphill paths from one ancestor can reach.
pub type Reach {
  pub readonly ancestor: Genotype,
  lengths: List<u32>,  // how many genotypes are on the shortest path to each, or 0 if there's none
}

// Searches breadth first, and moves all of a block's genotypes at once.
pub fn Reach.new(landscape: Landscape, ancestor: Genotype) -> Reach {
  var lengths = List.filled(landscape.genotype_count(), u32(0))
  var seen = List.filled(landscape.block_count(), Lanes(0))
  var arriving = List.filled(landscape.block_count(), Lanes(0))
  var frontier: List<(Size, Lanes)> = [(ancestor / block_size, lane_of(ancestor))]
  var targets = List<Size>(), length: u32 = 0
  seen[ancestor / block_size] = lane_of(ancestor)
  while not frontier.is_empty() {
    length += 1
    for (block, lanes) in frontier {
      Patch { block, lanes }.each_genotype(genotype => { lengths[genotype] = length })
      for gene in 0..landscape.gene_count {
        target = block_after(block, gene)
        fresh = lanes_after(lanes & landscape.rising(block, gene), gene) & ~seen[target]
        if fresh == 0 { continue }
        if arriving[target] == 0 { targets.push(target) }
        arriving[target] |= fresh
        seen[target] |= fresh
      }
    }

    frontier = targets.map(target => (target, replace(edit arriving[target], 0)))
    targets.clear()
  }

  Reach { ancestor, lengths }
}

// Returns whichever of `goals` takes the fewest steps, or none if they're all out of reach.
pub fn Reach.nearest(self, goals: [Genotype]) -> Genotype? {
  reached = goals.filter(goal => @lengths[goal] != 0)
  reached.min_by(goal => (@lengths[goal], goal))
}

// Returns a shortest uphill path to a genotype that's within reach.
pub fn Reach.path_to(self, landscape: Landscape, goal: Genotype) -> List<Genotype> {
  claim is_uphill(landscape, result)
  claim result[0] == @ancestor and result[result.size - 1] == goal

  var path: List<Genotype> = [goal]
  while path[path.size - 1] != @ancestor {
    invariant every i in 1..path.size { is_step(landscape, path[i], path[i - 1]) }

    path.push(@step_before(landscape, path[path.size - 1]))
  }

  path.reverse()
  path
}

fn Reach.step_before(self, landscape: Landscape, to: Genotype) -> Genotype {
  claim is_step(landscape, result, to)

  for gene in 0..landscape.gene_count {
    from = to ^ (1 << gene)
    is_one_nearer = Int(@lengths[from]) + 1 == @lengths[to]
    if is_one_nearer and landscape.score(from) < landscape.score(to) { return from }
  }

  panic("each genotype within reach was reached from a lower neighbor")
}
