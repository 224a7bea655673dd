import ./plain { GenesUpTo }
import ./plain_reports

fn csv_of_list(names: GeneNames, environments: [Environment]) -> Text {
  var listed = List<read Environment>(), output = List<u8>()
  for environment in environments { listed.push(environment) }
  write(names, listed, piece => output.extend(piece))
  output.into_text() else panic("the CSV is UTF-8")
}

fn csv_of_one(names: GeneNames, effects: [Effect]) -> Text {
  csv_of_list(names, [Environment { name: "alone", effects }])
}

type AmountBits = Int where 0 <= it <= 59

test "the lines match the plain version, for amounts of any size" (
  seed: u64,
  gene_count: GenesUpTo<9>,
  bits: AmountBits,
) {
  names = plain.gene_names(gene_count)
  effects = plain.random_effects(seed, gene_count, 8, 1 << bits)
  expect csv_of_one(names, effects) == plain_reports.csv_of_one(names, effects)
}

test "a score is written exactly on either side of each power of ten" {
  for power in 0..=18 {
    for score in [10.pow(power), -(10.pow(power))] {
      effects = [
        Effect { amount: score, mask: 0, wanted: 0 },
        Effect { amount: -score.sign(), mask: 1, wanted: 1 },
      ]
      expect csv_of_one(["a"], effects) == plain_reports.csv_of_one(["a"], effects)
    }
  }
}

test "a score is written exactly the second time, at the ends of 16 bits" {
  effects = [Effect { amount: each(-32_769, -32_768, 32_767, 32_768), mask: 1, wanted: 1 }]
  expect csv_of_one(["a", "b"], effects) == plain_reports.csv_of_one(["a", "b"], effects)
}

test "the longest lines run on across pieces and chunks" {
  names = plain.gene_names(14)
  effects =
    plain.random_effects(1, 14, 3, 1000) + [Effect { amount: -(1 << 62), mask: 0, wanted: 0 }]
  expect csv_of_one(names, effects) == plain_reports.csv_of_one(names, effects)
}

test "a header can be longer than a piece" {
  names: GeneNames = ["a".repeat(2 * piece_size + 1)]
  expect csv_of_one(names, []) == plain_reports.csv_of_one(names, [])
}

type SeveralSizes = List<AmountBits> where 2 <= it.size <= 5

test "several environments match the plain version, whatever sizes of amount they mix" (
  seed: u64,
  gene_count: GenesUpTo<9>,
  sizes: SeveralSizes,
) {
  names = plain.gene_names(gene_count)
  environments = List.filled_by(sizes.size, at => Environment {
    name: "e{at}",
    effects: plain.random_effects(seed +% u64(at), gene_count, 8, 1 << sizes[at]),
  })

  expect csv_of_list(names, environments) == plain_reports.csv_of_list(names, environments)
}

test "the widest environment is exact wherever it stands" {
  var environments = List.filled_by(3, at => Environment { name: "e{at}", effects: [] })
  environments[each(0..3)].effects.push(Effect {
    amount: each(1 << 15, 1 << 31),
    mask: 1,
    wanted: 1,
  })

  expect csv_of_list(["a"], environments) == plain_reports.csv_of_list(["a"], environments)
}

// Every score in these has a sign and 19 digits.
fn longest_environments(gene_count: GeneCount, count: Size) -> List<Environment> {
  cost = Effect { amount: -(1 << 62), mask: 0, wanted: 0 }
  List.filled_by(count, at => Environment {
    name: "e{at}",
    effects: plain.random_effects(u64(at), gene_count, 3, 1000) + [cost],
  })
}

test "each environment's column runs on across pieces and chunks" {
  (names, environments) = (plain.gene_names(14), longest_environments(14, 3))
  expect csv_of_list(names, environments) == plain_reports.csv_of_list(names, environments)
}

test "one batch of lines can fill several pieces" {
  (names, environments) = (plain.gene_names(9), longest_environments(9, 120))
  expect csv_of_list(names, environments) == plain_reports.csv_of_list(names, environments)
}
