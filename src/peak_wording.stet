// How peaks are written in every report.
import ./peaks { Peak }
import ./survey { Survey }
import ./wording { Column, counted, genes_on, numbers, pattern, words }

pub fn summary(survey: Survey) -> Text {
  plateaus = survey.peaks.count(peak => peak.is_plateau())
  "In {survey.environment}, {counted(1 << survey.names.size, "combination")} of "
    + "{counted(survey.names.size, "gene")} have {counted(survey.peaks.size, "peak")}"
    + if plateaus == 0 { ".\n" } else { ", including {counted(plateaus, "plateau")}.\n" }
}

pub const open_plateau_note =
  "No single change helps on an open plateau, but it ties with a neighbor that can climb."

pub fn peak_columns() -> List<Column> {
  [numbers("peak"), numbers("fitness"), words("kind"), words("pattern"), words("genes on")]
}

pub fn peak_cells(survey: Survey, index: Size) -> List<Text> {
  peak = survey.peaks[index]
  (bits, names) = describe(survey, peak)
  ["{index + 1}", "{peak.fitness}", kind(peak), bits, names]
}

pub fn kind(peak: Peak) -> Text {
  claim if peak.is_plateau() { result != "lone peak" }

  if not peak.is_plateau() { return "lone peak" }
  "{if peak.is_open { "open " } else { "" }}plateau of {peak.member_count().with_commas()}"
}

// Returns a pattern for these genotypes, and its genes. The pattern has stars only if everything
// that fits it is a member, or it would pass off other genotypes as peaks.
fn describe(survey: Survey, peak: Peak) -> (Text, Text) {
  first = peak.first_member()
  var free = 0
  peak.each_member(member => { free |= member ^ first })
  fixed = genes_on(survey.names, first)
  if free == 0 { return (pattern(survey.names, first), fixed) }
  if peak.member_count() != 1 << u64(free).count_ones() {
    return (pattern(survey.names, first), "for example: {fixed}")
  }

  (pattern(survey.names, first, free), "{fixed} (optional: {genes_on(survey.names, free)})")
}
