import random
import ./plain { Terrain }

test "the nearest of several goals is the plain version's" (terrain: Terrain, seed: u64) {
  heights = terrain.heights()
  landscape = Landscape.of_scores(terrain.gene_count, heights)
  var rng = random.new(seed)
  ancestor = rng.below(heights.size)
  steps = plain.steps_from(terrain.gene_count, heights, ancestor)
  for _ in 0..20 {
    goals = List.filled_by(1 + rng.below(6), _ => rng.below(heights.size))
    patches = goals.map(goal => Patch { block: goal / 64, lanes: lane_of(goal) })
    expected = goals.filter(goal => steps.has(goal)).min_by(goal => (steps.get(goal) else 0, goal))
    var reach = Reach.new(landscape, ancestor)
    expect reach.nearest(landscape, patches).map(goal => Int(goal)) == expected
  }
}

// These landscapes are too small to earn a budget, so the test gives them one.
test "searching back agrees with the plain version, whenever it gives up" (
  terrain: Terrain,
  seed: u64,
) {
  heights = terrain.heights()
  landscape = Landscape.of_scores(terrain.gene_count, heights)
  var rng = random.new(seed)
  ancestor = rng.below(heights.size)
  steps = plain.steps_from(terrain.gene_count, heights, ancestor)
  var reach = Reach.new(landscape, ancestor)
  for _ in 0..60 {
    goals = List.filled_by(1 + rng.below(3), _ => rng.below(heights.size))
    patches = goals.map(goal => Patch { block: goal / 64, lanes: lane_of(goal) })
    if reach.has_marked(patches) { continue }
    reach.budget = if rng.below(2) == 0 { rng.below(8) } else { 1000 }
    is_ample = reach.budget > heights.size
    is_found = reach.search_back(landscape, patches)
    expect is_found == goals.any(goal => steps.has(goal)) or (is_found is none and not is_ample)
  }
}

test "a path may have to revert a gene" {
  // The only way up is +a, +b, +c and then -a.
  landscape = Landscape.of_scores(3, [1, 2, 0, 3, 0, 0, 5, 4])
  var reach = Reach.new(landscape, 0)
  expect reach.reaches(landscape, [Patch { block: 0, lanes: lane_of(0b110) }])
  expect reach.steps(0b110) == 4
}

test "a goal that's close but out of reach gives way to a distant one" {
  var heights = List.filled(128, -1)
  for steps in 0..=7 { heights[(1 << steps) - 1] = steps }
  landscape = Landscape.of_scores(7, heights)
  var reach = Reach.new(landscape, 0)
  expect reach.nearest(landscape, [Patch { block: 1, lanes: lane_of(64) | lane_of(127) }]) == 127
}
