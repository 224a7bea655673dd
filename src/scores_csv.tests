import ./plain

fn csv_of(names: GeneNames, effects: [Effect]) -> List<u8> {
  var output = List<u8>()
  write(names, effects, piece => output.extend(piece))
  output
}

fn plain_csv(names: GeneNames, effects: [Effect]) -> List<u8> {
  var text = "{names.join(",")},fitness\n"
  for genotype, score in plain.scores(names.size, effects) {
    for gene in 0..names.size {
      text.add(if plain.is_on(genotype, gene) { "1," } else { "0," })
    }

    text.add("{score}\n")
  }

  text.into_bytes()
}

type FewGenes = Int where 1 <= it <= 9
type AmountBits = Int where 0 <= it <= 59

test "the lines match the plain version, for amounts of any size" (
  seed: u64,
  gene_count: FewGenes,
  bits: AmountBits,
) {
  names = List.filled_by(gene_count, gene => "g{gene}")
  effects = plain.random_effects(seed, gene_count, 8, 1 << bits)
  expect csv_of(names, effects) == plain_csv(names, effects)
}

test "a score is written exactly on either side of each power of ten" {
  for power in 0..=18 {
    for score in [10.pow(power), -(10.pow(power))] {
      effects = [
        Effect { amount: score, mask: 0, wanted: 0 },
        Effect { amount: -score.sign(), mask: 1, wanted: 1 },
      ]
      expect csv_of(["a"], effects) == plain_csv(["a"], effects)
    }
  }
}

test "a score is written exactly the second time, at the ends of 16 bits" {
  effects = [Effect { amount: each(-32_769, -32_768, 32_767, 32_768), mask: 1, wanted: 1 }]
  expect csv_of(["a", "b"], effects) == plain_csv(["a", "b"], effects)
}

test "the longest lines run on across pieces and chunks" {
  names = List.filled_by(14, gene => "g{gene}")
  effects =
    plain.random_effects(1, 14, 3, 1000) + [Effect { amount: -(1 << 62), mask: 0, wanted: 0 }]
  expect csv_of(names, effects) == plain_csv(names, effects)
}

test "a header can be longer than a piece" {
  names: GeneNames = ["a".repeat(2 * piece_size + 1)]
  expect csv_of(names, []) == plain_csv(names, [])
}
