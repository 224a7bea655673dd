import ./plain { Terrain }
import ./plain_odds

test "only a change that helps has any weight" {
  var heights = List.filled(32, 0)
  for gene, gain in [2, 0, 7, -9, 7] { heights[1 << gene] = gain }
  landscape = Landscape.of_scores(5, heights)
  expect Rule.gain.weights(landscape, 0)[..5] == [2, 0, 7, 0, 7]
  expect Rule.equal.weights(landscape, 0)[..5] == [1, 0, 1, 0, 1]
  expect Rule.steepest.weights(landscape, 0)[..5] == [0, 0, 1, 0, 0]
}

test "the weights match the plain version" (terrain: Terrain, rule: Rule) {
  heights = terrain.heights()
  landscape = Landscape.of_scores(terrain.gene_count, heights)
  for from in 0..heights.size {
    expect rule.weights(landscape, from)[..terrain.gene_count]
      == plain_odds.weights(terrain.gene_count, heights, rule, from)
  }
}
