import ./landscape { Landscape }
import ./plain { Terrain }
import ./plain_reports { World, tidied }

test "the whole list of peaks matches the plain version" (terrain: Terrain, rows: u8) {
  world = World { name: "x", gene_count: terrain.gene_count, heights: terrain.heights() }
  landscape = Landscape.of_scores(terrain.gene_count, world.heights)
  survey = Survey.new(plain.gene_names(terrain.gene_count), "x", landscape)
  var output = List<u8>()
  write(survey, 1 + Int(rows), piece => output.extend(piece))
  expect tidied(output.utf8_lossy()) == world.peaks_lines(1 + Int(rows))
}
