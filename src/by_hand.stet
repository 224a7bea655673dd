// The chance of stopping somewhere, as it's worked out by hand. Only claims use this.
import ./blocks { Patch }
import ./genes { Gene, Genotype, flipped }
import ./landscape { Landscape }
import ./peaks { are_among }
import ./rules { Rule, headroom }
import ./shares { Share }

// How likely is a lineage that climbs by this rule to stop on one of the genotypes in `goal`?
pub spec data Question { landscape: Landscape, rule: Rule, goal: List<Patch> }

pub spec fn Question.is_about(self, landscape: Landscape, rule: Rule) -> Bool {
  identical(@landscape, landscape) and @rule == rule
}

// The answers are out of this, so rounding them even a million times changes no digit that matters.
pub spec fn certainty() -> Int { 1 << 128 }

// Adds up the paths from one genotype, grouped by their first step.
pub spec fn Question.chance_from(self, from: Genotype) -> Int {
  opaque

  decreases (headroom(@landscape, from), @landscape.gene_count + 1)
  claim 0 <= result <= certainty()

  if @landscape.is_peak(from) {
    return if are_among(from, @goal) { certainty() } else { 0 }
  }

  total = @total_weight(from, @landscape.gene_count)
  if total == 0 { 0 } else { @weighted_chances(from, @landscape.gene_count) / total }
}

// The weights of the first `count` genes.
pub spec fn Question.total_weight(self, from: Genotype, count: Int) -> Int {
  decreases count
  claim result >= 0

  if not 0 < count <= @landscape.gene_count { return 0 }
  @total_weight(from, count - 1) + @rule.weight(@landscape, from, count - 1)
}

// The same weights, each times the chance from the neighbor that it leads to.
pub spec fn Question.weighted_chances(self, from: Genotype, count: Int) -> Int {
  decreases (headroom(@landscape, from), count)
  claim 0 <= result <= @total_weight(from, count) * certainty()

  if not 0 < count <= @landscape.gene_count { return 0 }
  weight = @rule.weight(@landscape, from, count - 1)
  @weighted_chances(from, count - 1)
    + if weight == 0 { 0 } else { weight * @chance_from(flipped(from, count - 1)) }
}

// Adds up the paths from every genotype, each times its share. That's out of `whole * certainty()`.
pub spec fn Question.answer(self, shares: [Share?]) -> Int {
  opaque

  decreases shares.size

  if not 0 < shares.size <= @landscape.genotype_count() { return 0 }
  last = shares.size - 1
  @answer(shares[..last]) + (shares[last] else 0) * @chance_from(last)
}
