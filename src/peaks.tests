import ./plain { PlainPeak, Terrain }

fn find_in(gene_count: genes.GeneCount, heights: [Int]) -> List<Peak> {
  landscape = Landscape.of_scores(gene_count, heights)
  find_all(landscape, Stuck.new(landscape))
}

fn peaks_of(gene_count: genes.GeneCount, heights: [Int]) -> List<PlainPeak> {
  find_in(gene_count, heights).map(peak => PlainPeak {
    fitness: peak.fitness,
    members: peak.sorted_members().map(member => Int(member)),
    is_open: peak.is_open,
  })
}

test "peaks that tie stay apart unless they're neighbors" {
  expect peaks_of(2, [5, 1, 1, 5]).map(peak => peak.members) == [[0], [3]]
  expect peaks_of(2, [5, 5, 1, 5]).map(peak => peak.members) == [[0, 1, 3]]
}

test "a tie that leads higher makes an open plateau" {
  [top, shelf] = find_in(2, [5, 5, 1, 9]) else panic("expected two peaks")
  expect top.sorted_members() == [3] and not top.is_plateau()
  expect shelf.sorted_members() == [0] and shelf.is_open and shelf.is_plateau()
}

test "every landscape of three genes and three levels matches the plain version" {
  for code in 0..3.pow(8) {
    heights = List.filled_by(8, genotype => code / 3.pow(genotype) % 3)
    expect peaks_of(3, heights) == plain.peaks(3, heights)
  }
}

test "the peaks match the plain version" (terrain: Terrain) {
  heights = terrain.heights()
  expect peaks_of(terrain.gene_count, heights) == plain.peaks(terrain.gene_count, heights)
}

test "each peak's lowest member comes first" (terrain: Terrain) {
  for peak in find_in(terrain.gene_count, terrain.heights()) {
    expect peak.sorted_members()[0] == peak.first_member()
  }
}
