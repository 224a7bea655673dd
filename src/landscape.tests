import ./plain { Terrain }
import ./stuck { Stuck }

fn in_width(width: Width, gene_count: GeneCount, heights: [Int]) -> Landscape {
  scores: Scores = match width {
    :bits16 => :bits16(heights.map(height => i16(height)))
    :bits32 => :bits32(heights.map(height => i32(height)))
    :bits64 => :bits64(heights.list())
  }

  Landscape { gene_count, scores }
}

fn has(lanes: Lanes, genotype: Int) -> Bool { (lanes >> (genotype % 64)) & 1 == 1 }

test "the masks agree with comparing each genotype to each neighbor" (terrain: Terrain) {
  heights = terrain.heights()
  landscape = in_width(each(Width.all), terrain.gene_count, heights)
  stuck = Stuck.new(landscape)
  for block in 0..landscape.block_count() {
    end = min(block * 64 + 64, heights.size)
    rising_within = neighbors.rising_within(heights, block)
    for gene in 0..terrain.gene_count {
      rising = rising_within.get(gene)
        else neighbors.rising_to(heights, block, blocks.block_after(block, gene))
      level = landscape.level(block, gene)
      for genotype in block * 64..end {
        other = plain.neighbor(genotype, gene)
        expect has(rising, genotype) == (heights[other] > heights[genotype])
        expect has(level, genotype) == (heights[other] == heights[genotype])
      }
    }

    for genotype in block * 64..end {
      expect has(stuck.lanes(block), genotype)
        == not plain.has_better_neighbor(terrain.gene_count, heights, genotype)
    }
  }
}

test "a block that's only partly used has no extra genotypes" {
  expect Stuck.new(Landscape.new(2, [])).lanes(0) == 0b1111
}

test "a landscape can be scored again, from any width to any other" (seed: u64) {
  earlier = Landscape.new(4, plain.random_effects(seed, 4, 6, each(9, 1 << 20, 1 << 40)))
  effects = plain.random_effects(~seed, 4, 6, each(9, 1 << 20, 1 << 40))
  landscape = earlier.reused_for(effects)
  expect List.filled_by(16, genotype => landscape.score(genotype)) == plain.scores(4, effects)
}
