import random
import ./plain { Terrain }

test "the nearest of several goals is the plain version's" (terrain: Terrain, seed: u64) {
  heights = terrain.heights()
  landscape = Landscape.of_scores(terrain.gene_count, heights)
  var rng = random.new(seed)
  ancestor = rng.below(heights.size)
  steps = plain.steps_from(terrain.gene_count, heights, ancestor)
  for _ in 0..20 {
    goals = List.filled_by(1 + rng.below(6), _ => rng.below(heights.size))
    patches = goals.map(goal => Patch { block: goal / 64, lanes: lane_of(goal) })
    expected = goals.filter(goal => steps.has(goal)).min_by(goal => (steps.get(goal) else 0, goal))
    var reach = Reach.new(landscape, ancestor)
    expect reach.nearest(landscape, patches).map(goal => Int(goal)) == expected
  }
}

test "a path may have to revert a gene" {
  // The only way up is +a, +b, +c and then -a.
  landscape = Landscape.of_scores(3, [1, 2, 0, 3, 0, 0, 5, 4])
  var reach = Reach.new(landscape, 0)
  expect reach.reaches(landscape, [Patch { block: 0, lanes: lane_of(0b110) }])
  expect reach.steps(0b110) == 4
}
