// The odds as they're worked out by hand. Nothing here calls the code that it's compared with.
import ./plain
import ./rules { Rule }

pub fn weights(gene_count: Int, heights: [Int], rule: Rule, from: Int) -> List<Int> {
  gains = plain.neighbors(gene_count, from).map(to => heights[to] - heights[from])
  List.filled_by(gene_count, gene => {
    if gains[gene] <= 0 { return 0 }
    match rule {
      :gain => gains[gene]
      :equal => 1
      :steepest => Int(gains.find_where(gain => gains.max() == gain) == gene)
    }
  })
}
