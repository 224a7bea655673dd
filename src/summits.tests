import random

// Only a landscape of at least 13 genes is sifted.
type ManyGenes = Int where 13 <= it <= 15

fn plain_summits(gene_count: Int, heights: [Int]) -> List<Summit> {
  var found = List.filled_by(heights.size / 64, block => Summit { block, stuck: 0, tied: 0 })
  for genotype, height in heights {
    var best = Int.min_value()
    for gene in 0..gene_count { best = max(best, heights[genotype ^ (1 << gene)]) }
    if best <= height { found[genotype / 64].stuck |= u64(1) << (genotype % 64) }
    if best == height { found[genotype / 64].tied |= u64(1) << (genotype % 64) }
  }

  found.filter(summit => summit.stuck != 0)
}

test "sifting finds the same summits as the plain version" (
  seed: u64,
  gene_count: ManyGenes,
  levels: u8,
) {
  set_time_limit(120s)
  var rng = random.new(seed)

  // The slopes leave whole blocks without a summit, and the noise makes peaks and ties.
  slopes = List.filled_by(gene_count, _ => (rng.below(3) - 1) * rng.below(Int(levels) + 1))
  var heights: List<Int> = [0]
  for slope in slopes { heights.append(heights.map(height => height + slope)) }
  for edit height in heights { height += rng.below(Int(levels) + 1) }
  expect find_all(heights.map(height => i16(height)), gene_count)
    == plain_summits(gene_count, heights)
}
