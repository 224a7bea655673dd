import ./plain { Terrain }

fn has(lanes: Lanes, genotype: Int) -> Bool { (lanes >> (genotype % 64)) & 1 == 1 }

test "the masks agree with comparing each genotype to each neighbor" (terrain: Terrain) {
  heights = terrain.heights()
  landscape = Landscape.of_scores(terrain.gene_count, heights)
  for genotype, height in heights {
    block = genotype / 64
    for gene, other in plain.neighbors(terrain.gene_count, genotype) {
      expect has(landscape.rising(block, gene), genotype) == (heights[other] > height)
      expect has(landscape.falling(block, gene), genotype) == (heights[other] < height)
    }

    expect has(landscape.stuck(block), genotype)
      == not plain.has_better_neighbor(terrain.gene_count, heights, genotype)
  }
}

test "a block that's only partly used has no extra genotypes" {
  expect Landscape.new(2, []).stuck(0) == 0b1111
}
