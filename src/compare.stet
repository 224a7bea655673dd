// The report on which peaks vanish or appear when the environment changes.
import ./blocks { first_among, is_among }
import ./genes { Effect, GeneCount, Genotype }
import ./landscape { Landscape }
import ./model { Environment, GeneNames }
import ./paths
import ./peak_lookup
import ./peak_wording { ExtraColumn, kind, peak_table, summary }
import ./peaks { Peak }
import ./stuck { Stuck }
import ./survey { Survey }
import ./wording { RowLimit, changed_gene, format_table, omission, pattern, signed, words }

// How much of a peak is also a peak in another environment. Only a plateau can be one in part.
type Overlap = whole | part | nothing

fn overlap(peak: Peak, other: Survey) -> Overlap {
  proved require every member: Int {
    if peak.includes(member) { member < other.landscape.genotype_count() }
  }

  // It stays exactly when none of its members has a better neighbor there.
  claim (result == :whole) == every member: Int {
    if peak.includes(member) { other.landscape.is_peak(member) }
  }

  // It vanishes exactly when each of them has one.
  claim (result == :nothing) == every member: Int {
    if peak.includes(member) { not other.landscape.is_peak(member) }
  }

  prove every patch in peak.members() { patch.block < other.stuck.slots.size } by {
    prove peak.includes(first_among(patch.block, patch.lanes))
  }

  prove every patch in peak.members() {
    stuck = other.stuck.lanes(patch.block)
    lost = first_among(patch.block, patch.lanes & ~stuck)
    if patch.lanes & stuck != patch.lanes {
      is_among(lost, patch.block, patch.lanes) and not other.landscape.is_peak(lost)
    }
  }

  prove every patch in peak.members() {
    stuck = other.stuck.lanes(patch.block)
    kept = first_among(patch.block, patch.lanes & stuck)
    if patch.lanes & stuck != 0 {
      is_among(kept, patch.block, patch.lanes) and other.landscape.is_peak(kept)
    }
  }

  if peak.members().all(patch => patch.lanes & other.stuck.lanes(patch.block) == patch.lanes) {
    :whole
  } else if peak.members().any(patch => patch.lanes & other.stuck.lanes(patch.block) != 0) {
    :part
  } else {
    :nothing
  }
}

// The environments take turns in one table of scores.
pub fn report(
  names: GeneNames,
  first: Environment,
  second: Environment,
  max_rows: RowLimit,
) -> Text {
  // Each environment's peaks are found in its own scores.
  claim before Survey.new(_, name, scores) {
    (name == first.name and scores.is_of(first.effects))
      or (name == second.name and scores.is_of(second.effects))
  }

  var landscape = Landscape.new(names.size, first.effects)
  before = Survey.new(names, first.name, landscape)
  landscape.rescore(second.effects)
  after = Survey.new(names, second.name, landscape)
  fates = Listing { own: before, other: after, max_rows }
  origins = Listing { own: after, other: before, max_rows }

  vanishing = fates.section("Peaks that vanish", fates.select(:nothing), peak => {
    way_up(names, peak, best_change(landscape, peak.first_member()))
  })

  // The first environment's scores are gone. For a few rows, it's quicker to go by its effects.
  is_few = min(max_rows, after.peaks.size) * first.effects.size <= landscape.genotype_count() / 4
  if not is_few { landscape.rescore(first.effects) }
  appearing = origins.section("Peaks that appear", origins.select(:nothing), peak => {
    from = peak.first_member()
    way_up(
      names,
      peak,
      if is_few {
        best_change_by_effects(names.size, first.effects, from)
      } else {
        best_change(landscape, from)
      },
    )
  })

  [
    summary(before),
    summary(after),
    vanishing,
    fates.partial_section("Plateaus that partly vanish"),
    appearing,
    origins.partial_section("Plateaus that are partly new"),
    fates.staying_section("Peaks that stay"),
  ].join("")
}

// How to list the peaks of `own` by their overlap with `other`.
type Listing { own: read Survey, other: read Survey, max_rows: RowLimit }
  claim @own.names.size == @other.names.size

// How many peaks have some overlap, and the indexes of those that get a row.
data Selection { count: Int, shown: List<Size> }

fn Listing.select(self, wanted: Overlap) -> Selection {
  var shown = List<Size>(), count = 0
  for index, peak in @own.peaks {
    if overlap(peak, @other) != wanted { continue }
    count += 1
    if shown.size < @max_rows { shown.push(index) }
  }

  Selection { count, shown }
}

// Lists the selected peaks. `standing` says how one fares in `other`.
fn Listing.section(self, title: Str, selection: Selection, standing: fn(Peak) -> Text) -> Text {
  count = selection.count
  if count == 0 { return "\n{title}: none\n" }
  remarks = ExtraColumn {
    column: words("in {@other.environment}"),
    after: :pattern,
    cells: selection.shown.map(index => standing(@own.peaks[index])),
  }

  "\n{title}: {count.with_commas()} of the {@own.peaks.size.with_commas()} in {@own.environment}\n\n"
    + peak_table(@own, selection.shown, count, remarks)
}

// Lists the plateaus that are only partly on peaks in `other`, if there are any.
fn Listing.partial_section(self, title: Str) -> Text {
  selection = @select(:part)
  if selection.count == 0 { return "" }
  @section(title, selection, peak => {
    kept = peak.members().sum(patch => (patch.lanes & @other.stuck.lanes(patch.block)).count_ones())
    "{kept.with_commas()} of them on a peak"
  })
}

// Lists the peaks that are wholly on peaks in `other`. A peak's members are joined, so they're all
// on the same one there, and the first is enough to find it.
fn Listing.staying_section(self, title: Str) -> Text {
  selection = @select(:whole)
  holders =
    peak_lookup.find_several(@other, selection.shown.map(index => @own.peaks[index].first_member()))
  @section(title, selection, peak => {
    @new_standing(peak, @other.peaks[holders[peak.first_member()]])
  })
}

// Gives the fitness of the peak that now holds this one, and its kind if that differs.
fn Listing.new_standing(self, peak: Peak, holder: Peak) -> Text {
  proved require holder.is_of(@other.landscape), holder.includes(peak.first_member())

  new_kind = kind(holder)
  "fitness {holder.fitness}{if new_kind == kind(peak) { "" } else { ", now {new_kind}" }}"
}

// Names the change that would help the peak's first member most, in an environment where it isn't
// a peak.
fn way_up(names: GeneNames, peak: Peak, best: Change?) -> Text {
  change = best else panic("it isn't a peak there")
  first = peak.first_member()
  place = if peak.member_count() == 1 { "" } else { " at {pattern(names, first)}" }
  "{changed_gene(names, first, change.to)} helps ({signed(change.gain)}){place}"
}

data Change { to: Genotype, gain: Int }

// Returns the change that helps most, or none if none helps. Of changes that tie, it's the first.
fn best_change(landscape: Landscape, from: Genotype) -> Change? {
  to = try paths.best_neighbor(landscape, from)
  Change { to, gain: landscape.score(to) - landscape.score(from) }
}

// Returns the same as `best_change`, with no scores.
fn best_change_by_effects(gene_count: GeneCount, effects: [Effect], from: Genotype) -> Change? {
  var gains = List.filled(gene_count, 0)
  for effect in effects {
    unmet = (from ^ effect.wanted) & effect.mask
    if unmet & (unmet - 1) != 0 { continue }
    if unmet != 0 {
      gains[u64(unmet).trailing_zeros()] += effect.amount
    } else {
      for gene in 0..gene_count { gains[gene] -= effect.amount * ((effect.mask >> gene) & 1) }
    }
  }

  gene = try gains.find_max_by(gain => gain)
  if gains[gene] > 0 { Change { to: from ^ (1 << gene), gain: gains[gene] } } else { none }
}
