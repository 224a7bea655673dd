// The odds as they're worked out by hand. Nothing here calls the code that it's compared with.
import ./plain { Terrain }
import ./rules { Rule }

pub fn weights(gene_count: Int, heights: [Int], rule: Rule, from: Int) -> List<Int> {
  gains = plain.neighbors(gene_count, from).map(to => heights[to] - heights[from])
  List.filled_by(gene_count, gene => {
    if gains[gene] <= 0 { return 0 }
    match rule {
      :gain => gains[gene]
      :equal => 1
      :steepest => Int(gains.find_where(gain => gains.max() == gain) == gene)
    }
  })
}

// The chance of each genotype where a lineage can be. The others have no entry.
pub type Chances = Map<Int, F64>

// With no ancestor, every genotype is equally likely to be it.
pub fn start(gene_count: Int, ancestor: Int?) -> Chances {
  if ancestor is some(only) { return Map.of_pairs([(only, 1.0)]) }
  count = 2.pow(gene_count)
  Map.of_pairs(List.filled_by(count, genotype => (Int(genotype), 1.0 / F64(count))))
}

// Where one step can lead.
pub fn steps(gene_count: Int, heights: [Int], rule: Rule, from: Int) -> Chances {
  all = weights(gene_count, heights, rule, from)
  var total = 0.0, chances = Map<Int, F64>()
  for weight in all { total += F64(weight) }
  for gene, weight in all {
    if weight > 0 { chances[plain.neighbor(from, gene)] = F64(weight) / total }
  }

  chances
}

// Makes every path one step longer, until all of them have ended.
pub fn endings(gene_count: Int, heights: [Int], rule: Rule, starts: Chances) -> Chances {
  var ended = Map<Int, F64>(), climbing = starts
  while not climbing.is_empty() {
    var next = Map<Int, F64>()
    for from, chance in climbing {
      choices = steps(gene_count, heights, rule, from)
      if choices.is_empty() { ended.get_or_insert(from, 0.0) += chance }
      for to, choice in choices { next.get_or_insert(to, 0.0) += chance * choice }
    }

    climbing = next
  }

  ended
}

// One to three landscapes of the same genes, and how the lineages start and climb.
pub data Experiment { terrains: Terrains, start: u8?, rule: Rule }
pub type Terrains = List<Terrain> where 1 <= it.size <= 3

pub fn Experiment.gene_count(self) -> plain.GenesUpTo<8> { @terrains[0].gene_count }
pub fn Experiment.ancestor(self) -> Int? { @start.map(start => Int(start) % 2.pow(@gene_count())) }

pub fn Experiment.series(self) -> List<List<Int>> {
  @terrains.map(terrain => Terrain { ..terrain, gene_count: @gene_count() }.heights())
}
