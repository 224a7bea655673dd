// Combinations of genes as bit patterns, and the effects that score them.

pub const max_genes = 20

pub type GeneCount = Int where 1 <= it <= max_genes

// A gene's position in the model, which is also its bit in a Genotype.
pub type Gene = Int where 0 <= it < max_genes

// A combination of genes, with a bit set for each one that's on.
pub type Genotype = Int where 0 <= it < 1 << max_genes

// The neighbor that differs in just this gene.
pub spec fn flipped(genotype: Genotype, gene: Gene) -> Genotype {
  opaque

  genotype ^ (1 << gene)
}

pub proof fn flips_back(genotype: Genotype, gene: Gene) {
  claim flipped(flipped(genotype, gene), gene) == genotype
}

pub proof fn flip_stays_inside(genotype: Genotype, gene: Gene, gene_count: GeneCount) {
  claim if max(genotype, flipped(genotype, gene)) < 1 << gene_count { gene < gene_count }
  claim if gene < gene_count {
    (flipped(genotype, gene) < 1 << gene_count) == (genotype < 1 << gene_count)
  }
}

// How many genes differ.
pub inline fn distance(a: Genotype, b: Genotype) -> Int { u64(a ^ b).count_ones() }

// Adds `amount` to each genotype in which the genes in `mask` are as they are in `wanted`.
pub data Effect { amount: Int, mask: Genotype, wanted: Genotype } where wanted & mask == wanted

// What an effect adds to one genotype's score.
pub spec fn Effect.share(self, genotype: Genotype) -> Int {
  if genotype & @mask == @wanted { @amount } else { 0 }
}

// A genotype's score as it's worked out by hand, in whole numbers that never wrap.
pub spec fn fitness(effects: [Effect], genotype: Genotype) -> Int {
  effects.sum(effect => effect.share(genotype))
}

// Adds an amount, without its sign, to a total of such amounts. While that total fits in an Int, so
// does every score, and every difference between two scores.
pub fn add_magnitude(total: Int, amount: Int) -> Int? {
  if amount < 0 { total.checked_sub(amount) } else { total.checked_add(amount) }
}

pub fn scores_fit(effects: [Effect]) -> Bool {
  var total = 0
  for effect in effects {
    total = add_magnitude(total, effect.amount) else return false
  }

  true
}
