import ./plain { Terrain }
import ./blocks

fn only(goal: Genotype) -> List<blocks.Patch> {
  [blocks.Patch { block: goal / 64, lanes: blocks.lane_of(goal) }]
}

fn path_to(landscape: Landscape, ancestor: Genotype, goal: Genotype) -> List<Genotype>? {
  var reach = Reach.new(landscape, ancestor)
  nearest = try reach.nearest(landscape, only(goal))
  shortest(landscape, reach, nearest)
}

test "the steepest path can miss a higher peak that a gentler one reaches" {
  landscape = Landscape.of_scores(3, [0, 5, 1, 0, 0, 0, 9, 0])
  expect steepest(landscape, 0) == [0b000, 0b001]
  expect path_to(landscape, 0, 0b110) == [0b000, 0b010, 0b110]
}

test "a tie is never a step" {
  landscape = Landscape.of_scores(2, [5, 5, 1, 9])
  expect steepest(landscape, 0) == [0]
  expect path_to(landscape, 0, each(1, 3)) is none
}

test "of changes that help equally, the first gene's is taken" {
  expect steepest(Landscape.of_scores(2, [0, 1, 1, 0]), 0) == [0b00, 0b01]
}

test "the steepest path always takes the best change" (terrain: Terrain, start: u8) {
  heights = terrain.heights()
  path = steepest(Landscape.of_scores(terrain.gene_count, heights), Int(start) % heights.size)
    .map(genotype => Int(genotype))
  expect plain.is_uphill(terrain.gene_count, heights, path)
  for i, from in path {
    next = path.get(i + 1) else from
    expect plain.neighbors(terrain.gene_count, from).all(other => heights[other] <= heights[next])
  }
}

test "the search reaches what the plain one does, in as few steps" (terrain: Terrain, start: u8) {
  heights = terrain.heights()
  ancestor = Int(start) % heights.size
  landscape = Landscape.of_scores(terrain.gene_count, heights)
  var reach = Reach.new(landscape, ancestor)
  expected = plain.steps_from(terrain.gene_count, heights, ancestor)
  for goal in 0..heights.size {
    expect (reach.nearest(landscape, only(goal)) is not none) == expected.has(goal)
    steps = expected.get(goal) else continue
    path = shortest(landscape, reach, goal).map(genotype => Int(genotype))
    expect path.size == steps + 1 and path[0] == ancestor and path[steps] == goal
    expect plain.is_uphill(terrain.gene_count, heights, path)
  }
}
