// Finds the single change that helps a genotype most, in one environment.
import ./genes { Effect, GeneCount, Genotype }
import ./landscape { Landscape }
import ./paths

pub data Change { to: Genotype, gain: Int }

// All of these give the same answers.
pub type ChangeFinder =
  | by_scores(read Landscape)
  | by_own_scores(Landscape)
  | by_effects(GeneCount, [Effect])

// Testing one effect on one genotype takes roughly as long as scoring this many genotypes in bulk.
const scores_per_effect_test = 4

// For an environment whose scores aren't at hand. A few questions are quickest to answer from its
// effects. For more, it's scored again, in the memory of `spare`.
pub fn ChangeFinder.quickest(
  effects: [Effect],
  max_questions: Int,
  take spare: Landscape,
) -> ChangeFinder {
  if max_questions * effects.size <= spare.genotype_count() / scores_per_effect_test {
    :by_effects(spare.gene_count, effects)
  } else {
    :by_own_scores(spare.reused_for(effects))
  }
}

// Returns the change that helps most, or none if none helps. Of changes that tie, it's the first.
pub fn ChangeFinder.best_change(self, from: Genotype) -> Change? {
  match self {
    :by_scores(landscape) => best_change_by_scores(landscape, from)
    :by_own_scores(landscape) => best_change_by_scores(landscape, from)
    :by_effects(gene_count, effects) => best_change_by_effects(gene_count, effects, from)
  }
}

fn best_change_by_scores(landscape: Landscape, from: Genotype) -> Change? {
  to = try paths.best_neighbor(landscape, from)
  Change { to, gain: landscape.score(to) - landscape.score(from) }
}

fn best_change_by_effects(gene_count: GeneCount, effects: [Effect], from: Genotype) -> Change? {
  var gains = List.filled(gene_count, 0)
  for effect in effects {
    // This has a bit for each gene of the condition that isn't as the condition wants it.
    unmet = (from ^ effect.wanted) & effect.mask

    // If a bit is left once the lowest is cleared, no single change can meet the condition.
    if unmet & (unmet - 1) != 0 { continue }

    if unmet != 0 {
      // Changing the one unmet gene wins the effect.
      gains[u64(unmet).trailing_zeros()] += effect.amount
    } else {
      // The effect applies, so changing any gene of its condition loses it.
      for gene in 0..gene_count {
        is_in_condition = (effect.mask >> gene) & 1
        gains[gene] -= effect.amount * is_in_condition
      }
    }
  }

  gene = try gains.find_max_by(gain => gain)
  if gains[gene] > 0 { Change { to: from ^ (1 << gene), gain: gains[gene] } } else { none }
}
