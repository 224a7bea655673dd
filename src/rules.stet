// How a lineage picks among the changes that help.
import ./genes { Genotype, max_genes }
import ./landscape { Landscape }
import ./paths

pub type Rule = gain | equal | steepest

// Each gene is changed in proportion to its weight. Their sum may be too large for an Int.
pub type Weights = [Int; max_genes]

// They're all 0 on a peak.
pub fn Rule.weights(self, landscape: Landscape, from: Genotype) -> Weights {
  require from < landscape.genotype_count()

  best = if self is :steepest { paths.best_neighbor(landscape, from) } else { none }
  var weights = [0; max_genes]
  for gene in 0..landscape.gene_count {
    to = from ^ (1 << gene)
    gain = landscape.score(to) - landscape.score(from)
    weights[gene] = match self {
      :gain => max(gain, 0)
      :equal => Int(gain > 0)
      :steepest => Int(best == to)
    }
  }

  weights
}
