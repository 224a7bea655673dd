// The report on which peaks vanish or appear when the environment changes.
import ./blocks { first_among, is_among }
import ./changes { ChangeFinder }
import ./landscape { Landscape }
import ./model { Environment, GeneNames }
import ./peak_lookup
import ./peak_wording { ExtraColumn, kind, peak_table, summary }
import ./peaks { Peak }
import ./survey { Survey }
import ./wording { RowLimit, changed_gene, pattern, signed, words }

// How much of a peak is also a peak in another environment. Only a plateau can be one in part.
type Overlap = whole | part | nothing

fn overlap(peak: Peak, other: Survey) -> Overlap {
  proved require every member: Int {
    if peak.includes(member) { member < other.landscape.genotype_count() }
  }

  // It stays exactly when none of its members has a better neighbor there.
  claim (result == :whole) == every member: Int {
    if peak.includes(member) { other.landscape.is_peak(member) }
  }

  // It vanishes exactly when each of them has one.
  claim (result == :nothing) == every member: Int {
    if peak.includes(member) { not other.landscape.is_peak(member) }
  }

  prove every patch in peak.members() { patch.block < other.stuck.slots.size } by {
    prove peak.includes(first_among(patch.block, patch.lanes))
  }

  prove every patch in peak.members() {
    stuck = other.stuck.lanes(patch.block)
    lost = first_among(patch.block, patch.lanes & ~stuck)
    if patch.lanes & stuck != patch.lanes {
      is_among(lost, patch.block, patch.lanes) and not other.landscape.is_peak(lost)
    }
  }

  prove every patch in peak.members() {
    stuck = other.stuck.lanes(patch.block)
    kept = first_among(patch.block, patch.lanes & stuck)
    if patch.lanes & stuck != 0 {
      is_among(kept, patch.block, patch.lanes) and other.landscape.is_peak(kept)
    }
  }

  if peak.members().all(patch => patch.lanes & other.stuck.lanes(patch.block) == patch.lanes) {
    :whole
  } else if peak.members().any(patch => patch.lanes & other.stuck.lanes(patch.block) != 0) {
    :part
  } else {
    :nothing
  }
}

pub fn report(
  names: GeneNames,
  first: Environment,
  second: Environment,
  max_rows: RowLimit,
) -> Text {
  // Each environment's peaks are found in its own scores.
  claim before Survey.new(_, name, scores) {
    (name == first.name and scores.is_of(first.effects))
      or (name == second.name and scores.is_of(second.effects))
  }

  // Fresh memory is slow to touch, so each table of scores is made in the memory of the one before.
  // Using a table after it has been passed on would still be right, but would copy it.
  first_scores = Landscape.new(names.size, first.effects)
  before = Survey.new(names, first.name, first_scores)
  second_scores = first_scores.reused_for(second.effects)
  after = Survey.new(names, second.name, second_scores)

  fates = Listing { own: before, other: after, finder: :by_scores(second_scores), max_rows }
  vanishing = fates.section("Peaks that vanish", :nothing)
    + fates.section("Plateaus that partly vanish", :part)
  staying = fates.section("Peaks that stay", :whole)

  finder = ChangeFinder.quickest(first.effects, min(max_rows, after.peaks.size), second_scores)
  origins = Listing { own: after, other: before, finder, max_rows }
  appearing = origins.section("Peaks that appear", :nothing)
    + origins.section("Plateaus that are partly new", :part)

  [summary(before), summary(after), vanishing, appearing, staying].join("")
}

// How to list the peaks of `own` by their overlap with `other`.
type Listing {
  own: read Survey,
  other: read Survey,
  finder: ChangeFinder,  // for the changes that help in `other`
  max_rows: RowLimit,
}
  claim @own.names.size == @other.names.size

// How many peaks have some overlap, and the indexes of those that get a row.
data Selection { count: Int, shown: List<Size> }

fn Listing.select(self, wanted: Overlap) -> Selection {
  var shown = List<Size>(), count = 0
  for index, peak in @own.peaks {
    if overlap(peak, @other) != wanted { continue }
    count += 1
    if shown.size < @max_rows { shown.push(index) }
  }

  Selection { count, shown }
}

// Lists the peaks that have this overlap, each with a remark on how it fares in `other`. A section
// of partial overlaps is left out if it's empty.
fn Listing.section(self, title: Str, wanted: Overlap) -> Text {
  Selection { count, shown } = @select(wanted)
  if count == 0 {
    return if wanted is :part { "" } else { "\n{title}: none\n" }
  }

  cells = match wanted {
    :nothing => shown.map(index => @way_up(@own.peaks[index]))
    :part => shown.map(index => @kept_members(@own.peaks[index]))
    :whole => @new_standings(shown)
  }

  remarks = ExtraColumn { column: words("in {@other.environment}"), after: :pattern, cells }
  "\n{title}: {count.with_commas()} of the {@own.peaks.size.with_commas()} in {@own.environment}\n\n"
    + peak_table(@own, shown, count, remarks)
}

// Names the change that would help the peak's first member most in `other`.
fn Listing.way_up(self, peak: Peak) -> Text {
  first = peak.first_member()
  change = @finder.best_change(first) else panic("it isn't a peak there")
  place = if peak.member_count() == 1 { "" } else { " at {pattern(@own.names, first)}" }
  "{changed_gene(@own.names, first, change.to)} helps ({signed(change.gain)}){place}"
}

fn Listing.kept_members(self, peak: Peak) -> Text {
  kept = peak.members().sum(patch => (patch.lanes & @other.stuck.lanes(patch.block)).count_ones())
  "{kept.with_commas()} of them on a peak"
}

// The members of a peak that stays are joined, so they're all on the same peak in `other`, and the
// first is enough to find it.
fn Listing.new_standings(self, shown: [Size]) -> List<Text> {
  holders = peak_lookup.find_several(@other, shown.map(index => @own.peaks[index].first_member()))
  shown.map(index => {
    peak = @own.peaks[index]
    @new_standing(peak, @other.peaks[holders[peak.first_member()]])
  })
}

// Gives the fitness of the peak that now holds this one, and its kind if that differs.
fn Listing.new_standing(self, peak: Peak, holder: Peak) -> Text {
  proved require holder.is_of(@other.landscape), holder.includes(peak.first_member())

  new_kind = kind(holder)
  "fitness {holder.fitness}{if new_kind == kind(peak) { "" } else { ", now {new_kind}" }}"
}
