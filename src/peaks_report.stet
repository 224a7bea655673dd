// The report that lists an environment's peaks.
import ./peak_wording { peak_table_with_note, summary }
import ./survey { Survey }
import ./wording { RowLimit, counted, genes_on, pattern }

pub fn write<E>(survey: Survey, max_rows: RowLimit, add: fn([u8]) fails E) {
  shown: List<Size> = List.filled_by(min(max_rows, survey.peaks.size), index => index)
  add("{summary(survey)}\n")
  add(peak_table_with_note(survey, shown, survey.peaks.size))
}

// Lists every genotype of each of the highest plateaus.
pub fn write_members<E>(survey: Survey, max_rows: RowLimit, add: fn([u8]) fails E) {
  for index, peak in survey.peaks[..min(max_rows, survey.peaks.size)] {
    if peak.member_count() == 1 { continue }
    add("\nPeak {index + 1} has {counted(peak.member_count(), "combination")}:\n")
    for member in peak.sorted_members() {
      add("  {pattern(survey.names, member)}  {genes_on(survey.names, member)}\n")
    }
  }
}
