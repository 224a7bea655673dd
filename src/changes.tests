import ./plain { GenesUpTo }

test "the effects give the same best change as the scores" (seed: u64, gene_count: GenesUpTo<6>) {
  effects = plain.random_effects(seed, gene_count, 10, each(2, 1 << 59))
  landscape = Landscape.of_scores(gene_count, plain.scores(gene_count, effects))
  for from in 0..1 << gene_count {
    expect best_change_by_effects(gene_count, effects, from)
      == best_change_by_scores(landscape, from)
  }
}
