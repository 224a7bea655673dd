import ./plain { Terrain }
import ./plain_reports { World, tidied }

fn climb_in(
  gene_count: genes.GeneCount,
  heights: [Int],
  ancestor: Genotype,
  max_rows: RowLimit,
) -> Text {
  landscape = Landscape.of_scores(gene_count, heights)
  report(Survey.new(plain.gene_names(gene_count), "x", landscape), landscape, ancestor, max_rows)
}

test "a stuck climb is pointed to the nearest of the peaks that tie for the top" {
  var heights = List.filled(32, 0)
  (near, far, printed) = each((0b00011, 0b11100, "11000"), (0b11000, 0b00111, "00011"))
  heights[0] = 1
  heights[near] = 5
  heights[far] = 5
  expect climb_in(5, heights, 0, 10)
    .contains("2 changes together would reach the top, at {printed}")
}

test "the whole climb report matches the plain version" (terrain: Terrain, start: u8, rows: u8) {
  world = World { name: "x", gene_count: terrain.gene_count, heights: terrain.heights() }
  (ancestor, max_rows) = (Int(start) % world.heights.size, 1 + Int(rows))
  expect tidied(climb_in(terrain.gene_count, world.heights, ancestor, max_rows))
    == world.climb_lines(ancestor, max_rows)
}
