// How peaks are written in every report.
import unicode
import ./peaks { Peak }
import ./survey { Survey }
import ./wording { Column, counted, format_table, genes_on, omission, pattern }

pub fn summary(survey: Survey) -> Text {
  plateaus = survey.peaks.count(peak => peak.is_plateau())
  "In {survey.environment}, {counted(1 << survey.names.size, "combination")} of "
    + "{counted(survey.names.size, "gene")} have {counted(survey.peaks.size, "peak")}"
    + if plateaus == 0 { ".\n" } else { ", including {counted(plateaus, "plateau")}.\n" }
}

pub const open_plateau_note =
  "No single change helps on an open plateau, but it ties with a neighbor that can climb."

pub fn kind(peak: Peak) -> Text {
  claim if peak.is_plateau() { result != "lone peak" }

  if not peak.is_plateau() { return "lone peak" }
  "{if peak.is_open { "open " } else { "" }}plateau of {peak.member_count().with_commas()}"
}

// The usual columns of a table of peaks, in order.
pub table PeakColumn | title: Str | align: unicode.Align {
  number             | "peak"     | :right
  fitness            | "fitness"  | :right
  kind               | "kind"     | :left
  pattern            | "pattern"  | :left
  genes              | "genes on" | :left
}

// A cell for each `PeakColumn`.
fn peak_cells(survey: Survey, index: Size) -> List<Text> {
  peak = survey.peaks[index]
  (bits, names) = describe(survey, peak)
  ["{index + 1}", "{peak.fitness}", kind(peak), bits, names]
}

// A column that one report adds, with a cell for each row.
pub data ExtraColumn { column: Column, after: PeakColumn, cells: List<Text> }

// A table with a row for each index in `shown`. If there's a larger `total` of peaks to list, it
// ends with a notice of the rest.
pub fn peak_table(
  survey: Survey,
  shown: [Size],
  total: Int,
  take extra: ExtraColumn? = none,
) -> Text {
  var columns = PeakColumn.all.map(usual => Column { title: usual.title, align: usual.align })
  rows = if edit extra is some(added) {
    at = Int(added.after) + 1
    columns.insert(at, added.column)
    List.filled_by(shown.size, row => {
      var cells = peak_cells(survey, shown[row])
      cells.insert(at, replace(edit added.cells[row], ""))
      cells
    })
  } else {
    shown.map(index => peak_cells(survey, index))
  }

  format_table(columns, rows) + omission(total, shown.size)
}

// The same table, followed by the note on open plateaus if it shows one.
pub fn peak_table_with_note(
  survey: Survey,
  shown: [Size],
  total: Int,
  take extra: ExtraColumn? = none,
) -> Text {
  var text = peak_table(survey, shown, total, extra)
  if shown.any(index => survey.peaks[index].is_open) { text.add("\n{open_plateau_note}\n") }
  text
}

// Returns a pattern for these genotypes, and its genes. The pattern has stars only if everything
// that fits it is a member, or it would pass off other genotypes as peaks.
fn describe(survey: Survey, peak: Peak) -> (Text, Text) {
  first = peak.first_member()
  var free = 0
  peak.each_member(member => { free |= member ^ first })
  fixed = genes_on(survey.names, first)
  if free == 0 { return (pattern(survey.names, first), fixed) }
  if peak.member_count() != 1 << u64(free).count_ones() {
    return (pattern(survey.names, first), "for example: {fixed}")
  }

  (pattern(survey.names, first, free), "{fixed} (optional: {genes_on(survey.names, free)})")
}
