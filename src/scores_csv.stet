// Writes every genotype's score as CSV, with a column of 0 or 1 for each gene.
import ./model { GeneNames }

// A gene's name never needs quoting, since it has only letters, digits, _ and -.
pub fn write<E>(names: GeneNames, scores: [Int], add: fn([u8]) fails E) {
  require scores.size == 1 << names.size

  add("{names.join(",")},fitness\n")

  // Each line reuses the one before, in which only the genes that have changed are rewritten.
  var line = copy "0,".repeat(names.size).bytes
  for genotype, score in scores {
    if genotype > 0 {
      carried_to = u64(genotype).trailing_zeros()
      for gene in 0..carried_to { line[2 * gene] = '0' }
      line[2 * carried_to] = '1'
    }

    line.truncate(2 * names.size)
    line.extend("{score}\n")
    add(line)
  }
}
