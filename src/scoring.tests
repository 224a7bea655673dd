import ./plain

type FewGenes = Int where 1 <= it <= 9
type SmallChunk = Int where 4 <= it <= 9
type EffectCount = Int where 0 <= it <= 24

test "two genes that only help together" {
  effects = [
    Effect { amount: 10, mask: 0b00, wanted: 0b00 },
    Effect { amount: -1, mask: 0b01, wanted: 0b01 },
    Effect { amount: -2, mask: 0b11, wanted: 0b10 },
    Effect { amount: 7, mask: 0b11, wanted: 0b11 },
  ]
  expect score_all(2, effects) == [10, 9, 8, 16]
}

test "every score matches the plain version, however the work is split" (
  seed: u64,
  gene_count: FewGenes,
  effect_count: EffectCount,
  chunk_genes: SmallChunk,
) {
  effects = plain.random_effects(seed, gene_count, effect_count, 1 << 50)
  expect score_in_chunks(gene_count, effects, chunk_genes) == plain.scores(gene_count, effects)
}

test "every possible effect on five genes matches the plain version" {
  for mask in 0..32 {
    for wanted in 0..32 {
      if wanted & mask != wanted { continue }
      effects = [Effect { amount: 3, mask, wanted }]
      expect score_all(5, effects) == plain.scores(5, effects)
    }
  }
}

test "scores reach the ends of their range without wrapping" {
  sign = each(1, -1)
  largest = Int.max_value()
  effects = [
    Effect { amount: sign * (largest - 1), mask: 0b01, wanted: 0b01 },
    Effect { amount: sign, mask: 0b10, wanted: 0b10 },
  ]
  expect score_all(2, effects) == [0, sign * (largest - 1), sign, sign * largest]
  expect not scores_fit(effects + [Effect { amount: each(1, -1), mask: 0, wanted: 0 }])
}
