// The report that lists an environment's peaks.
import ./peak_wording { open_plateau_note, peak_cells, peak_columns, summary }
import ./survey { Survey }
import ./wording { RowLimit, counted, format_table, genes_on, omission, pattern }

pub fn report(survey: Survey, max_rows: RowLimit) -> Text {
  shown = survey.peaks[..min(max_rows, survey.peaks.size)]
  var report = "{summary(survey)}\n"
  report.add(
    format_table(peak_columns(), List.filled_by(shown.size, index => peak_cells(survey, index)))
  )
  report.add(omission(survey.peaks.size, shown.size))
  if shown.any(peak => peak.is_open) { report.add("\n{open_plateau_note}\n") }
  report
}

// Lists every genotype of each of the highest plateaus.
pub fn write_members<E>(survey: Survey, max_rows: RowLimit, add: fn([u8]) fails E) {
  for index, peak in survey.peaks[..min(max_rows, survey.peaks.size)] {
    if peak.member_count() == 1 { continue }
    add("\nPeak {index + 1} has {counted(peak.member_count(), "combination")}:\n")
    for member in peak.sorted_members() {
      add("  {pattern(survey.names, member)}  {genes_on(survey.names, member)}\n")
    }
  }
}
