// How genotypes, amounts and tables are written in every report.
import unicode
import ./genes { Genotype }
import ./model { GeneNames }

// Writes a 0 or a 1 for each gene, in the model's order, and a * for each gene in `free`.
pub fn pattern(names: GeneNames, genotype: Genotype, free: Genotype = 0) -> Text {
  var text = ""
  for gene in 0..names.size {
    bit = 1 << gene
    text.push(if free & bit != 0 { '*' } else if genotype & bit != 0 { '1' } else { '0' })
  }

  text
}

pub fn genes_on(names: GeneNames, genotype: Genotype) -> Text {
  if genotype == 0 { return "none" }
  var text = ""
  for gene, name in names {
    if genotype & (1 << gene) == 0 { continue }
    if not text.is_empty() { text.push(' ') }
    text.add(name)
  }

  text
}

// Writes the one change between two neighbors, as +pump if it turns on or -pump if it turns off.
pub fn changed_gene(names: GeneNames, from: Genotype, to: Genotype) -> Text {
  require u64(from ^ to).count_ones() == 1

  "{if to > from { "+" } else { "-" }}{names[u64(from ^ to).trailing_zeros()]}"
}

pub fn signed(amount: Int) -> Text {
  if amount > 0 { "+{amount}" } else { "{amount}" }
}

// Writes a count with commas, as in "1,024 peaks".
pub fn counted(count: Int, noun: Str) -> Text {
  "{count.with_commas()} {noun}{if count == 1 { "" } else { "s" }}"
}

pub data Column { title: Text, align: unicode.Align }

pub fn numbers(title: Str) -> Column { Column { title, align: :right } }
pub fn words(title: Str) -> Column { Column { title, align: :left } }

pub fn format_table(columns: [Column], take rows: List<List<Text>>) -> Text {
  rows.insert(0, columns.map(column => column.title))
  unicode.format_table(rows, columns.map(column => column.align))
}

// The most rows that a table may have. Its option is --top, but in the code "the top" only ever
// means the highest peaks.
pub type RowLimit = Int where it >= 1, "has to be at least 1"

// Says how many rows of a table were left out.
pub fn omission(total: Int, shown: Int) -> Text {
  if shown == total { return "" }
  "... and {(total - shown).with_commas()} more. To see them all, use --top {total}.\n"
}
