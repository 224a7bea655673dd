import ./plain { Terrain }
import ./widths { Width }

fn in_width(width: Width, gene_count: GeneCount, heights: [Int]) -> Landscape {
  scores: Scores = match width {
    :bits16 => :bits16(heights.map(height => i16(height)))
    :bits32 => :bits32(heights.map(height => i32(height)))
    :bits64 => :bits64(heights.list())
  }

  Landscape { gene_count, scores }
}

fn has(lanes: Lanes, genotype: Int) -> Bool { (lanes >> (genotype % 64)) & 1 == 1 }

test "the masks agree with comparing each genotype to each neighbor" (terrain: Terrain) {
  heights = terrain.heights()
  landscape = in_width(each(Width.all), terrain.gene_count, heights)
  for block in 0..landscape.block_count() {
    end = min(block * 64 + 64, heights.size)
    rising_within = neighbors.rising_within(heights, block)
    for gene in 0..terrain.gene_count {
      rising = rising_within.get(gene)
        else neighbors.rising_to(heights, block, blocks.block_after(block, gene))
      level = landscape.level(block, gene)
      for genotype in block * 64..end {
        other = plain.neighbor(genotype, gene)
        expect has(rising, genotype) == (heights[other] > heights[genotype])
        expect has(level, genotype) == (heights[other] == heights[genotype])
      }
    }

    stuck = landscape.stuck(block)
    for genotype in block * 64..end {
      expect has(stuck, genotype)
        == not plain.has_better_neighbor(terrain.gene_count, heights, genotype)
    }
  }
}

test "a block that's only partly used has no extra genotypes" {
  expect Landscape.new(2, []).stuck(0) == 0b1111
}
