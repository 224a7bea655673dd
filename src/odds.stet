// The report on how likely evolution is to end on each peak.
import ./chance { Chance, nearest_tenths }
import ./lineages { Lineages }
import ./peak_lookup
import ./peak_wording { ExtraColumn, peak_table_with_note }
import ./peaks { Peak, on_one_peak }
import ./shares { Share, add_share, total, total_among, whole }
import ./survey { Survey }
import ./wording { RowLimit, counted, numbers }

// What a section says after "In", once the lineages have climbed.
pub fn section(survey: Survey, lineages: Lineages, max_rows: RowLimit) -> Text {
  proved require lineages.have_stopped(survey.landscape)

  shares = shares_by_peak(survey, lineages)
  endings = ranked_endings(shares)
  top_chance = Chance.new(shares[..survey.top_count()], endings.size)
  "{survey.environment}, evolution can end on {endings.size.with_commas()} of "
    + "{counted(survey.peaks.size, "peak")}. The chance of the top is {top_chance.percent()}.\n\n"
    + endings_table(survey, endings, max_rows)
}

// Each peak has the sum of its members' shares, and is possible exactly when one of them is.
spec fn are_totals(totals: [Share?], peaks: [Peak], shares: [Share?]) -> Bool {
  totals.size == peaks.size and every index, peak in peaks {
    (totals[index] else 0) == total_among(shares, peak.members())
      and (totals[index] is not none)
        == any genotype, share in shares { share is not none and peak.includes(genotype) }
  }
}

fn shares_by_peak(survey: Survey, lineages: Lineages) -> List<Share?> {
  proved require lineages.have_stopped(survey.landscape)

  // No lineage is lost or counted twice, and each peak has just those that stopped on it.
  claim total(result) == whole and are_totals(result, survey.peaks, lineages.shares)

  indexes = peak_lookup.find_all(survey)
  var totals: List<Share?> = List.filled(survey.peaks.size, none)
  for genotype, share in lineages.shares {
    invariant total(totals) == total(lineages.shares[..genotype])
    invariant are_totals(totals, survey.peaks, lineages.shares[..genotype])

    prove every index, peak in survey.peaks {
      if share is not none { peak.includes(genotype) == (index == indexes[genotype]) }
    } by {
      on_one_peak(survey.peaks, genotype, index, indexes[genotype])
    }

    if share is some(amount) { add_share(edit totals, indexes[genotype], amount) }
  }

  totals
}

// A peak where a lineage can stop.
data Ending { index: Size, share: Share }

// From the highest chance down, as printed, and then by peak number.
spec fn Ending.is_before(self, other: Ending) -> Bool {
  (own, others) = (nearest_tenths(@share), nearest_tenths(other.share))
  own > others or (own == others and @index < other.index)
}

fn ranked_endings(shares: [Share?]) -> List<Ending> {
  claim result.size == shares.count(share => share is not none)
  claim every ending in result {
    ending.index < shares.size and shares[ending.index] == ending.share
  }

  claim every later in 0..result.size {
    every at in 0..later { result[at].is_before(result[later]) }
  }

  var endings = List<Ending>()
  for index, possible in shares {
    invariant every later in 0..endings.size {
      every at in 0..later { endings[at].index < endings[later].index }
    }

    if possible is some(share) { endings.push(Ending { index, share }) }
  }

  endings.sort_by_int(ending => -nearest_tenths(ending.share))
  endings
}

fn endings_table(survey: Survey, endings: [Ending], max_rows: RowLimit) -> Text {
  shown = endings.first_items(max_rows)
  cells = shown.map(ending => Chance.new([ending.share], endings.size).percent())
  chances = ExtraColumn { column: numbers("chance"), after: :number, cells }
  peak_table_with_note(survey, shown.map(ending => ending.index), endings.size, chances)
}
