import ./plain { GenesUpTo }

fn on_first_gene(amounts: [(Int, Int)]) -> Width {
  choose(amounts.map(((amount, wanted)) => Effect { amount, mask: 1, wanted }))
}

test on_first_gene {
  []                                 => :bits16
  [(32_767, 1), (-32_768, 1)]        => :bits16
  [(32_767, 1), (1, 1)]              => :bits32
  [(-32_768, 1), (-1, 1)]            => :bits32
  [(32_767, 1), (32_767, 0)]         => :bits16
  [(32_767, 1), (32_767, 0), (1, 1)] => :bits32
  [(2_147_483_647, 1)]               => :bits32
  [(2_147_483_648, 1)]               => :bits64
  [(-2_147_483_648, 1)]              => :bits32
  [(-2_147_483_649, 1)]              => :bits64
}

// With so few genes, effects on the same ones often follow each other.
test "every score is within the bounds" (seed: u64, gene_count: GenesUpTo<4>) {
  effects = plain.random_effects(seed, gene_count, 12, 100)
  for limits in [loose_bounds(effects), bounds(effects)] {
    expect plain.scores(gene_count, effects).all(score => limits.low <= score <= limits.high)
  }
}
