import ./plain { Terrain }
import ./plain_odds { Chances, Experiment }

pub fn start_of(experiment: Experiment) -> Lineages {
  ancestor = experiment.ancestor() else return Lineages.from_all(experiment.gene_count())
  Lineages.from_one(experiment.gene_count(), ancestor)
}

fn climbed_from(gene_count: GeneCount, heights: [Int], rule: Rule, ancestor: Genotype) -> Lineages {
  var lineages = Lineages.from_one(gene_count, ancestor)
  lineages.climb(Landscape.of_scores(gene_count, heights), rule)
  lineages
}

fn expect_chances(lineages: Lineages, expected: Chances) {
  expect lineages.shares.sum(share => share else 0) == whole
  for genotype, share in lineages.shares {
    expect (share is not none) == expected.has(genotype)
    expect (F64(share else 0) / F64(whole) - (expected.get(genotype) else 0.0)).abs() < 1e-13
  }
}

test "a lineage never crosses a tie" {
  expect climbed_from(2, [5, 5, 1, 9], each(Rule.all), 0).shares == [whole, none, none, none]
}

test "an ending is possible even if its share is too small to count" {
  // Each of the first three steps toward 1111 is all but sure to lose to another.
  var heights = List.filled(32, -1)
  for steps in 0..=4 { heights[(1 << steps) - 1] = steps }
  for trap in [0b10000, 0b10001, 0b10011] { heights[trap] = 1 << 60 }
  expect climbed_from(5, heights, :gain, 0).shares[0b01111] == 0
  expect climbed_from(5, heights, :steepest, 0).shares[0b01111] is none
}

test "the gains may add up to more than an Int holds" {
  var heights = List.filled(256, 0)
  heights[0] = -Int.max_value()
  shares = climbed_from(8, heights, :gain, 0).shares
  expect shares[1 << each(0..8)] == whole / 8
}

fn add_paths(edit ended: Chances, heights: [Int], rule: Rule, from: Int, chance: F64) {
  choices = plain_odds.steps(5, heights, rule, from)
  if choices.is_empty() { ended.get_or_insert(from, 0.0) += chance }
  for to, choice in choices { add_paths(edit ended, heights, rule, to, chance * choice) }
}

test "each chance is the sum over the paths that end there" (
  terrain: Terrain,
  rule: Rule,
  start: u8,
) {
  (heights, ancestor) = (Terrain { ..terrain, gene_count: 5 }.heights(), Int(start) % 32)
  var expected = Map<Int, F64>()
  add_paths(edit expected, heights, rule, ancestor, 1.0)
  expect_chances(climbed_from(5, heights, rule, ancestor), expected)
}

test "the chances match the plain version, through a series" (experiment: Experiment) {
  gene_count = experiment.gene_count()
  var expected = plain_odds.start(gene_count, experiment.ancestor())
  var lineages = start_of(experiment)
  for heights in experiment.series() {
    lineages.climb(Landscape.of_scores(gene_count, heights), experiment.rule)
    expected = plain_odds.endings(gene_count, heights, experiment.rule, expected)
    expect_chances(lineages, expected)
  }
}
