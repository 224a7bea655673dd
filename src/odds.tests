import ./landscape { Landscape }
import ./lineages { start_of }
import ./plain
import ./plain_odds { Experiment }
import ./plain_reports { World, tidied }
import ./rules

// Takes the lineages through one more environment, and returns its section of the report.
fn next_section(
  edit lineages: Lineages,
  world: World,
  rule: rules.Rule,
  max_rows: RowLimit,
) -> List<Text> {
  landscape = Landscape.of_scores(world.gene_count, world.heights)
  lineages.climb(landscape, rule)
  survey = Survey.new(plain.gene_names(world.gene_count), world.name, landscape)
  tidied("In {section(survey, lineages, max_rows)}")
}

fn from_none(gene_count: Int, heights: [Int]) -> List<Text> {
  var lineages = Lineages.from_one(gene_count, 0)
  next_section(edit lineages, World { name: "x", gene_count, heights }, :gain, 10)
}

test "peaks that tie for the top count together" {
  expect from_none(2, [0, 1, 1, 0])[0].ends_with("2 of 2 peaks. The chance of the top is 100%.")
  expect from_none(3, [0, 2, 2, -1, 1, -1, -1, -2])[0].ends_with("The chance of the top is 80.0%.")
}

test "chances that print the same go by peak number, even if the later one is higher" {
  expect from_none(3, [0, 10_000, 10_001, -1, -1, 20_000, -1, -2])[2..]
    == ["1 50.0% 20000 lone peak 101 g0 g2", "2 50.0% 10001 lone peak 010 g1"]
}

test "every halfway chance rounds up, in its row and as the chance of the top" {
  for below in 0..1000 {
    // From 000, the top is reached by way of 100, and the rest of the lineages stop on 010.
    (own, rest) = (2 * below + 1, 1999 - 2 * below)
    lines = from_none(3, [0, own, rest, -1, -1, 2000, -1, -2])
    (top, other) = (Chance.about(below + 1).percent(), Chance.about(1000 - below).percent())
    expect lines[0].ends_with("The chance of the top is {top}.")
    expect lines.has("1 {top} 2000 lone peak 101 g0 g2")
    expect lines.has("2 {other} {rest} lone peak 010 g1")
  }
}

test "each section matches the plain version" (experiment: Experiment, rows: u8) {
  (gene_count, max_rows) = (experiment.gene_count(), 1 + Int(rows))
  var chances = plain_odds.start(gene_count, experiment.ancestor())
  var lineages = start_of(experiment)
  for heights in experiment.series() {
    world = World { name: "x", gene_count, heights }
    chances = plain_odds.endings(gene_count, heights, experiment.rule, chances)
    printed = next_section(edit lineages, world, experiment.rule, max_rows)

    // Climbing again moves nothing.
    in_full = next_section(edit lineages, world, experiment.rule, heights.size)
    expect in_full == world.odds_lines(chances, heights.size, in_full)
    expect printed == world.odds_lines(chances, max_rows, in_full)
  }
}
