import ./genes { Effect, GeneCount, Genotype }
import ./plain { GenesUpTo }
import ./plain_reports { World, compare_lines, tidied }
import ./widths

fn compared(gene_count: GeneCount, x: [Effect], y: [Effect], max_rows: RowLimit) -> List<Text> {
  (first, second) = (Environment { name: "x", effects: x }, Environment { name: "y", effects: y })
  tidied(report(plain.gene_names(gene_count), first, second, max_rows))
}

fn when_on(amount: Int, mask: Genotype) -> Effect { Effect { amount, mask, wanted: mask } }

test "every effect counts in the gain of a peak that appears" {
  x = [when_on(3, 0b001), when_on(4, 0b001)]
  y = [when_on(-1, 0b001), when_on(-1, 0b010), when_on(-1, 0b100)]
  expect compared(3, x, y, 10).has("1 0 lone peak 000 +g0 helps (+7) none")
}

test "a plateau that changes in part is counted in the other environment" {
  row = "1 0 plateau of 2 * 1 of them on a peak none (optional: g0)"
  expect compared(1, [when_on(1, 1)], [], 10).has(row)
  expect compared(1, [], [when_on(1, 1)], 10).has(row)
}

fn expect_plain_comparison(gene_count: GeneCount, x: [Effect], y: [Effect]) {
  before = World { name: "x", gene_count, heights: plain.scores(gene_count, x) }
  after = World { name: "y", gene_count, heights: plain.scores(gene_count, y) }
  for max_rows in [1, 99] {
    expect compared(gene_count, x, y, max_rows) == compare_lines(before, after, max_rows)
  }
}

// With one row, a larger model's gains come from its effects, and with many from its scores. The
// environments' own amounts may need different widths.
test "the whole comparison matches the plain version" (
  seed: u64,
  gene_count: GenesUpTo<6>,
  x_width: widths.Width,
  y_width: widths.Width,
) {
  largest = [2, 1 << 20, 1 << 40]
  shared = plain.random_effects(seed, gene_count, 8, 2)
  x = shared + plain.random_effects(seed +% 1, gene_count, 3, largest[Int(x_width)])
  y = shared + plain.random_effects(seed +% 2, gene_count, 3, largest[Int(y_width)])
  expect_plain_comparison(gene_count, x, y)
}

// With small amounts that are mostly shared, many peaks stay, and they open, close, grow and merge.
// With eight genes, a plateau can span several blocks.
test "a peak that stays has its new kind exactly when that changes" (
  seed: u64,
  gene_count: GenesUpTo<8>,
) {
  shared = plain.random_effects(seed, gene_count, 2 * gene_count, 2)
  x = shared + plain.random_effects(seed +% 1, gene_count, 2, 1)
  y = shared + plain.random_effects(seed +% 2, gene_count, 2, 1)
  expect_plain_comparison(gene_count, x, y)
  expect_plain_comparison(gene_count, y, x)
}
