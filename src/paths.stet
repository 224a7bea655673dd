// Follows uphill paths from an ancestor.
import ./genes { Genotype }
import ./landscape { Landscape }
import ./reach { Reach }

// Each step changes exactly one gene and strictly raises fitness.
pub spec fn is_uphill(landscape: Landscape, path: [Genotype]) -> Bool {
  path.size >= 1 and every i in 1..path.size { is_step(landscape, path[i - 1], path[i]) }
}

pub spec fn is_step(landscape: Landscape, from: Genotype, to: Genotype) -> Bool {
  from < landscape.genotype_count()
    and to < landscape.genotype_count()
    and u64(from ^ to).count_ones() == 1
    and landscape.score(to) > landscape.score(from)
}

// No neighbor of `from` is fitter than `to`.
pub spec fn is_best_change(landscape: Landscape, from: Genotype, to: Genotype) -> Bool {
  is_step(landscape, from, to) and every gene in 0..landscape.gene_count {
    landscape.score(from ^ (1 << gene)) <= landscape.score(to)
  }
}

// This changes a gene before `end`, and each gene before that one helps less.
pub spec fn is_first_of_ties(landscape: Landscape, from: Genotype, to: Genotype, end: Int) -> Bool {
  max(from, to) < landscape.genotype_count() and any gene in 0..min(end, landscape.gene_count) {
    to == from ^ (1 << gene)
      and every earlier in 0..gene { landscape.score(from ^ (1 << earlier)) < landscape.score(to) }
  }
}

// No uphill path from the ancestor comes to this genotype.
pub spec fn is_out_of_reach(landscape: Landscape, ancestor: Genotype, genotype: Genotype) -> Bool {
  opaque

  every path: List<Genotype> {
    if is_uphill(landscape, path) and path[0] == ancestor { not path.has(genotype) }
  }
}

// Takes the change that helps most, until none helps. Of changes that tie, it takes the first.
pub fn steepest(landscape: Landscape, ancestor: Genotype) -> List<Genotype> {
  require ancestor < landscape.genotype_count()
  claim is_uphill(landscape, result) and result[0] == ancestor
  claim landscape.is_peak(result[result.size - 1])
  claim every i in 1..result.size { is_best_change(landscape, result[i - 1], result[i]) }

  var path: List<Genotype> = [ancestor]
  while best_neighbor(landscape, path[path.size - 1]) is some(next) { path.push(next) }

  path
}

// Returns the fittest neighbor, or none if no neighbor is fitter than `from`.
pub fn best_neighbor(landscape: Landscape, from: Genotype) -> Genotype? {
  require from < landscape.genotype_count()
  claim if result is some(to) { is_step(landscape, from, to) } else { landscape.is_peak(from) }
  claim if result is some(to) { is_best_change(landscape, from, to) }
  claim if result is some(to) { is_first_of_ties(landscape, from, to, landscape.gene_count) }

  var best = from
  for gene in 0..landscape.gene_count {
    invariant best == from or is_step(landscape, from, best)

    // No neighbor so far is fitter than `best`, so `from` is a peak if it's still the best at the
    // end.
    invariant every done in 0..gene { landscape.score(from ^ (1 << done)) <= landscape.score(best) }

    neighbor = from ^ (1 << gene)
    if landscape.score(neighbor) > landscape.score(best) { best = neighbor }
  }

  if best == from { none } else { best }
}

// Returns a shortest uphill path to a genotype that the search has reached.
pub fn shortest(landscape: Landscape, reach: Reach, goal: Genotype) -> List<Genotype> {
  claim is_uphill(landscape, result)
  claim result[0] == reach.ancestor and result[result.size - 1] == goal

  steps = reach.steps(goal) else panic("the search has reached the goal")
  var path: List<Genotype> = [goal]
  while path[path.size - 1] != reach.ancestor {
    invariant every i in 1..path.size { is_step(landscape, path[i], path[i - 1]) }

    path.push(step_before(landscape, reach, path[path.size - 1], steps - path.size))
  }

  path.reverse()
  path
}

// Returns the first lower neighbor that takes `steps` to reach, which is one fewer than `to` does.
fn step_before(landscape: Landscape, reach: Reach, to: Genotype, steps: Int) -> Genotype {
  claim is_step(landscape, result, to)

  for gene in 0..landscape.gene_count {
    from = to ^ (1 << gene)
    if landscape.score(from) < landscape.score(to) and reach.takes(steps, from) { return from }
  }

  panic("each genotype within reach was reached from a lower neighbor")
}
