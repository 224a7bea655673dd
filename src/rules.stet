// How a lineage picks among the changes that help.
import ./genes { Gene, Genotype, flipped, max_genes }
import ./landscape { Landscape }
import ./paths

pub type Rule = gain | equal | steepest

pub spec fn gain_of(landscape: Landscape, from: Genotype, gene: Gene) -> Int {
  to = flipped(from, gene)
  if max(from, to) >= landscape.genotype_count() { return 0 }
  landscape.score(to) - landscape.score(from)
}

// What each rule means. A change's chance is its weight, out of the weights of all the changes.
pub spec fn Rule.weight(self, landscape: Landscape, from: Genotype, gene: Gene) -> Int {
  opaque

  claim result == 0 or (result > 0 and gain_of(landscape, from, gene) > 0)

  gain = gain_of(landscape, from, gene)
  if gain <= 0 { return 0 }
  match self {
    :gain => gain
    :equal => 1
    :steepest => Int(
      every other in 0..landscape.gene_count { gain_of(landscape, from, other) <= gain }
        and every earlier in 0..gene { gain_of(landscape, from, earlier) < gain }
    )
  }
}

// Every step uphill lowers this, so every path ends.
pub spec fn headroom(landscape: Landscape, from: Genotype) -> Int {
  if from < landscape.genotype_count() { (1 << 63) - landscape.score(from) } else { 0 }
}

// Some path that the rule allows leads from `from` to `end`, and stops there.
pub spec fn Rule.can_stop_on(self, landscape: Landscape, from: Genotype, end: Genotype) -> Bool {
  opaque

  decreases headroom(landscape, from)

  if landscape.is_peak(from) { return from == end }
  any gene in 0..landscape.gene_count {
    @weight(landscape, from, gene) > 0 and @can_stop_on(landscape, flipped(from, gene), end)
  }
}

// Each gene's weight. Their sum may be too large for an Int.
pub type Weights = [Int; max_genes]

pub fn Rule.weights(self, landscape: Landscape, from: Genotype) -> Weights {
  require from < landscape.genotype_count()
  claim every gene in 0..landscape.gene_count { result[gene] == @weight(landscape, from, gene) }
  claim landscape.is_peak(from) == every gene in 0..landscape.gene_count { result[gene] == 0 }

  best = if self is :steepest { paths.best_neighbor(landscape, from) } else { none }
  var weights = [0; max_genes]
  prove every gene in 0..landscape.gene_count {
    flipped(from, gene) == from ^ (1 << gene) and flipped(from, gene) < landscape.genotype_count()
  }

  for gene in 0..landscape.gene_count {
    to = from ^ (1 << gene)
    gain = landscape.score(to) - landscape.score(from)
    weights[gene] = match self {
      :gain => max(gain, 0)
      :equal => Int(gain > 0)
      :steepest => Int(best == to)
    }
  }

  weights
}
