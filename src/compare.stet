// The report on which peaks vanish or appear when the environment changes.
import ./landscape { Landscape }
import ./paths
import ./peaks { Peak }
import ./survey { Survey, Top, omission, peak_columns }
import ./wording { changed_gene, format_table, pattern, signed, words }

// How much of a peak is also a peak in another environment. Only a plateau can be one in part.
type Overlap = whole | part | nothing

fn overlap(peak: Peak, other: Landscape) -> Overlap {
  tested claim (result == :whole) == every patch in peak.members { other.are_peaks(patch) }
  tested claim (result == :nothing) == every patch in peak.members { other.has_no_peaks(patch) }

  var any_kept = false, any_lost = false
  for patch in peak.members {
    kept = patch.lanes & other.stuck(patch.block)
    if kept != 0 { any_kept = true }
    if kept != patch.lanes { any_lost = true }
    if any_kept and any_lost { return :part }
  }

  if any_lost { :nothing } else { :whole }
}

pub fn report(before: Survey, after: Survey, top: Top) -> Text {
  fates = before.peaks.map(peak => overlap(peak, after.landscape))
  origins = after.peaks.map(peak => overlap(peak, before.landscape))
  var text = before.summary() + after.summary()
  text.add(section("Peaks that vanish", before, after, fates, :nothing, top))
  text.add(section("Plateaus that partly vanish", before, after, fates, :part, top))
  text.add(section("Peaks that appear", after, before, origins, :nothing, top))
  text.add(section("Plateaus that are partly new", after, before, origins, :part, top))
  text.add(section("Peaks that stay", before, after, fates, :whole, top))
  text
}

// Lists the peaks of `own` that have the `wanted` overlap with `other`.
fn section(
  title: Str,
  own: Survey,
  other: Survey,
  overlaps: [Overlap],
  wanted: Overlap,
  top: Top,
) -> Text {
  count = overlaps.count(found => found == wanted)
  if count == 0 {
    return if wanted is :part { "" } else { "\n{title}: none\n" }
  }

  var columns = peak_columns(), rows = List<List<Text>>()
  columns.insert(columns.size - 1, words("in {other.environment}"))
  for index, found in overlaps {
    if found != wanted or rows.size == top { continue }
    var cells = own.peak_cells(index)
    cells.insert(cells.size - 1, standing(own.peaks[index], other, found))
    rows.push(cells)
  }

  "\n{title}: {count.with_commas()} of the {own.peaks.size.with_commas()} in {own.environment}\n\n"
    + format_table(columns, rows)
    + omission(count, rows.size)
}

// Says how a peak fares in the other environment.
fn standing(peak: Peak, other: Survey, found: Overlap) -> Text {
  landscape = other.landscape
  first = peak.first_member()
  match found {
    // Members that are all still peaks still tie, so one fitness serves for them all.
    :whole => "fitness {landscape.score(first)}"
    :part => {
      kept = peak.members.sum(patch => (patch.lanes & landscape.stuck(patch.block)).count_ones())
      "{kept.with_commas()} of them on a peak"
    }
    :nothing => {
      better = paths.best_neighbor(other.landscape, first) else panic("it isn't a peak there")
      gain = signed(landscape.score(better) - landscape.score(first))
      place = if peak.member_count() == 1 { "" } else { " at {pattern(other.names, first)}" }
      "{changed_gene(other.names, first, better)} helps ({gain}){place}"
    }
  }
}
