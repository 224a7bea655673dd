import ./plain { GenesUpTo }

type EffectCount = Int where 0 <= it <= 24

test "two genes that only help together" {
  effects = [
    Effect { amount: 10, mask: 0b00, wanted: 0b00 },
    Effect { amount: -1, mask: 0b01, wanted: 0b01 },
    Effect { amount: -2, mask: 0b11, wanted: 0b10 },
    Effect { amount: 7, mask: 0b11, wanted: 0b11 },
  ]
  expect score_all<Int>(2, effects) == [10, 9, 8, 16]
}

test "every score matches the plain version" (
  seed: u64,
  gene_count: GenesUpTo<9>,
  effect_count: EffectCount,
) {
  effects = plain.random_effects(seed, gene_count, effect_count, 1 << 50)
  expect score_all<Int>(gene_count, effects) == plain.scores(gene_count, effects)
}

// Each chunk is scored from what the one before left.
fn expect_plain_chunks<S: Score + Number>(effects: [Effect], numbers: [u8]) {
  var scorer = Scorer<S>.new(effects), chunk = List.filled(chunk_size, S.wrapped(1))
  for byte in numbers {
    number = Int(byte) % chunk_count
    scorer.fill(edit chunk, number)
    for at in 0..chunk_size by 61 {
      expect chunk[at].widened() == plain.score(20, effects, number * chunk_size + at)
    }
  }
}

test "any chunks of twenty genes match the plain version, in each width" (
  seed: u64,
  effect_count: EffectCount,
  numbers: [u8; 3],
) {
  expect_plain_chunks<i16>(plain.random_effects(seed, 20, effect_count, 1300), numbers)
  expect_plain_chunks<i32>(plain.random_effects(seed, 20, effect_count, 1 << 26), numbers)
  expect_plain_chunks<Int>(plain.random_effects(seed, 20, effect_count, 1 << 58), numbers)
}

test "a table's scores are exact even if its amounts wrap on the way" {
  effects = List.filled_by(256, state => Effect {
    amount: if u64(state).count_ones() % 2 == 0 { 32_767 } else { -32_768 },
    mask: 255 << 5,
    wanted: state << 5,
  })

  expect_plain_chunks<i16>(effects, [0])
}

test "every possible effect on five genes matches the plain version" {
  for mask in 0..32 {
    for wanted in 0..32 {
      if wanted & mask != wanted { continue }
      effects = [Effect { amount: 3, mask, wanted }]
      expect score_all<Int>(5, effects) == plain.scores(5, effects)
    }
  }
}

test "scores reach the ends of their range without wrapping" {
  sign = each(1, -1)
  largest = Int.max_value()
  effects = [
    Effect { amount: sign * (largest - 1), mask: 0b01, wanted: 0b01 },
    Effect { amount: sign, mask: 0b10, wanted: 0b10 },
  ]
  expect score_all<Int>(2, effects) == [0, sign * (largest - 1), sign, sign * largest]
  expect not scores_fit(effects + [Effect { amount: each(1, -1), mask: 0, wanted: 0 }])
}
