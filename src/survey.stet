// One environment's peaks, and the report that lists them.
import ./blocks { Lanes, Patch, block_size, lane_of }
import ./genes { Genotype }
import ./landscape { Landscape }
import ./model { GeneNames }
import ./peaks { Peak, are_apart, are_ranked, is_listed }
import ./stuck { Stuck }
import ./wording { Column, counted, format_table, genes_on, numbers, pattern, words }

// The most rows that a table may have. Its option is --top, but in the code "the top" only ever
// means the highest peaks.
pub type RowLimit = Int where it >= 1, "has to be at least 1"

pub type Survey {
  pub readonly names: GeneNames,
  pub readonly environment: Text,
  pub readonly stuck: Stuck,
  pub readonly peaks: List<Peak>,  // From the highest down. Reports number them from 1.

  // The scores aren't kept, since `compare` reuses their memory.
  pub readonly landscape: ProofOnly<Landscape>,
} where peaks.size >= 1
  claim @landscape.gene_count == @names.size and @stuck.is_of(@landscape)

  // The peaks have every combination that has no better neighbor, and no other.
  claim every genotype: Int { is_listed(genotype, @peaks) == @landscape.is_peak(genotype) }

  // Neighbors are on the same plateau, which has their fitness, and none is listed twice.
  claim every peak in @peaks { peak.is_of(@landscape) }
  claim are_apart(@peaks) and are_ranked(@peaks)

pub spec fn Survey.is_of(self, landscape: Landscape) -> Bool { identical(@landscape, landscape) }

pub fn Survey.new(names: GeneNames, environment: Str, landscape: Landscape) -> Survey {
  require landscape.gene_count == names.size
  claim result.is_of(landscape)

  stuck = Stuck.new(landscape)
  found = peaks.find_all(landscape, stuck)
  Survey { names, environment, stuck, peaks: found, landscape: proof_only(landscape) }
}

pub fn Survey.best_fitness(self) -> Int { @peaks[0].fitness }

// Returns the index of the peak that each of these genotypes is on. There may be hundreds of
// thousands of both, so they're all found in one pass.
pub fn Survey.locate(self, genotypes: [Genotype]) -> Map<Genotype, Size> {
  claim every genotype, index in result { index < @peaks.size and @peaks[index].includes(genotype) }

  var sought = List.filled(@stuck.summits.size, Lanes(0)), found = Map<Genotype, Size>()
  for genotype in genotypes {
    sought[@stuck.slots[genotype / block_size]] |= lane_of(genotype)
  }

  for index, peak in @peaks {
    if found.size == genotypes.size { break }
    for patch in peak.members() {
      lanes = patch.lanes & sought[@stuck.slots[patch.block]]
      if lanes == 0 { continue }
      Patch { block: patch.block, lanes }.each_genotype(genotype => { found[genotype] = index })
    }
  }

  found
}

pub fn Survey.summary(self) -> Text {
  plateaus = @peaks.count(peak => peak.is_plateau())
  "In {@environment}, {counted(1 << @names.size, "combination")} of "
    + "{counted(@names.size, "gene")} have {counted(@peaks.size, "peak")}"
    + if plateaus == 0 { ".\n" } else { ", including {counted(plateaus, "plateau")}.\n" }
}

pub fn Survey.peaks_report(self, max_rows: RowLimit) -> Text {
  shown = @peaks[..min(max_rows, @peaks.size)]
  var report = "{@summary()}\n"
  report.add(format_table(peak_columns(), List.filled_by(shown.size, index => @peak_cells(index))))
  report.add(omission(@peaks.size, shown.size))
  if shown.any(peak => peak.is_open) { report.add("\n{open_plateau_note}\n") }
  report
}

pub const open_plateau_note =
  "No single change helps on an open plateau, but it ties with a neighbor that can climb."

// Says how many rows of a table were left out.
pub fn omission(total: Int, shown: Int) -> Text {
  if shown == total { return "" }
  "... and {(total - shown).with_commas()} more. To see them all, use --top {total}.\n"
}

// Lists every genotype of each of the highest plateaus.
pub fn Survey.write_members<E>(self, max_rows: RowLimit, add: fn([u8]) fails E) {
  for index, peak in @peaks[..min(max_rows, @peaks.size)] {
    if peak.member_count() == 1 { continue }
    add("\nPeak {index + 1} has {counted(peak.member_count(), "combination")}:\n")
    for member in peak.sorted_members() {
      add("  {pattern(@names, member)}  {genes_on(@names, member)}\n")
    }
  }
}

pub fn peak_columns() -> List<Column> {
  [numbers("peak"), numbers("fitness"), words("kind"), words("pattern"), words("genes on")]
}

pub fn Survey.peak_cells(self, index: Size) -> List<Text> {
  peak = @peaks[index]
  (bits, names) = @describe(peak)
  ["{index + 1}", "{peak.fitness}", kind(peak), bits, names]
}

pub fn kind(peak: Peak) -> Text {
  claim if peak.is_plateau() { result != "lone peak" }

  if not peak.is_plateau() { return "lone peak" }
  "{if peak.is_open { "open " } else { "" }}plateau of {peak.member_count().with_commas()}"
}

// Returns a pattern for these genotypes, and its genes. The pattern has stars only if everything
// that fits it is a member, or it would pass off other genotypes as peaks.
fn Survey.describe(self, peak: Peak) -> (Text, Text) {
  first = peak.first_member()
  var free = 0
  peak.each_member(member => { free |= member ^ first })
  fixed = genes_on(@names, first)
  if free == 0 { return (pattern(@names, first), fixed) }
  if peak.member_count() != 1 << u64(free).count_ones() {
    return (pattern(@names, first), "for example: {fixed}")
  }

  (pattern(@names, first, free), "{fixed} (optional: {genes_on(@names, free)})")
}
