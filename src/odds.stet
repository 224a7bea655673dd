// The report on how likely evolution is to end on each peak.
import ./chance { Chance, nearest_tenths }
import ./lineages { Lineages }
import ./shares { Share, add_share }
import ./survey { Survey, Top, omission, open_plateau_note, peak_columns }
import ./wording { counted, format_table, numbers }

// What a section says after "In", once the lineages have climbed.
pub fn section(survey: Survey, lineages: Lineages, top: Top) -> Text {
  shares = shares_by_peak(survey, lineages)
  endings = ranked_endings(shares)
  top_count = survey.peaks.count(peak => peak.fitness == survey.best_fitness())
  top_chance = Chance.new(shares[..top_count], shares[top_count..])
  "{survey.environment}, evolution can end on {endings.size.with_commas()} of "
    + "{counted(survey.peaks.size, "peak")}. The chance of the top is {top_chance.percent()}.\n\n"
    + endings_table(survey, endings, top)
}

// Adds up the shares of each peak's members.
fn shares_by_peak(survey: Survey, lineages: Lineages) -> List<Share?> {
  indexes = peak_indexes(survey)
  var totals: List<Share?> = List.filled(survey.peaks.size, none)
  for genotype, share in lineages.shares {
    if share is some(amount) { add_share(edit totals, indexes[genotype], amount) }
  }

  totals
}

// For each genotype that's on a peak, that peak's index.
fn peak_indexes(survey: Survey) -> List<u32> {
  var indexes = List.filled(1 << survey.names.size, u32(0))
  for index, peak in survey.peaks {
    peak.each_member(member => { indexes[member] = u32(index) })
  }

  indexes
}

// A peak where a lineage can stop.
data Ending { index: Size, share: Share }

// From the highest chance down, as printed, and then by peak number.
fn ranked_endings(shares: [Share?]) -> List<Ending> {
  var endings = List<Ending>()
  for index, possible in shares {
    if possible is some(share) { endings.push(Ending { index, share }) }
  }

  endings.sort_by_int(ending => -nearest_tenths(ending.share))
  endings
}

fn endings_table(survey: Survey, endings: [Ending], top: Top) -> Text {
  shown = endings.first_items(top)
  var columns = peak_columns()
  columns.insert(1, numbers("chance"))
  rows = shown.map(ending => {
    chance = if endings.size == 1 { Chance.certain } else { :about(nearest_tenths(ending.share)) }
    var cells = survey.peak_cells(ending.index)
    cells.insert(1, chance.percent())
    cells
  })

  var text = format_table(columns, rows) + omission(endings.size, shown.size)
  if shown.any(ending => survey.peaks[ending.index].is_open) { text.add("\n{open_plateau_note}\n") }
  text
}
