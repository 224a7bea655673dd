// Why a climb gives the right odds. A step doesn't change where the lineages can end. Once all have
// stopped, that's where they are.
part of lineages

// The lineages have left `from`, and can be wherever the rule sends them by the genes before `end`.
spec fn has_spread(
  before: [Share?],
  after: [Share?],
  landscape: Landscape,
  rule: Rule,
  from: Genotype,
  end: Int,
) -> Bool {
  after.size == before.size and every to in 0..after.size {
    is_picked = any gene in 0..min(end, landscape.gene_count) {
      to == flipped(from, gene) and rule.weight(landscape, from, gene) > 0
    }

    (after[to] is not none) == (is_picked or (to != from and before[to] is not none))
  }
}

proof fn step_keeps_endings(
  before: [Share?],
  after: [Share?],
  landscape: Landscape,
  rule: Rule,
  from: Genotype,
  end: Genotype,
) {
  require before.size == landscape.genotype_count(), from < before.size
  require if before[from] is none or landscape.is_peak(from) {
    after == before
  } else {
    has_spread(before, after, landscape, rule, from, landscape.gene_count)
  }

  claim can_end_on(after, landscape, rule, end) == can_end_on(before, landscape, rule, end)
}

proof fn stopped_are_endings(lineages: Lineages, landscape: Landscape, rule: Rule, end: Genotype) {
  require lineages.have_stopped(landscape), end < lineages.shares.size
  claim (lineages.shares[end] is not none) == can_end_on(lineages.shares, landscape, rule, end)

  prove if landscape.is_peak(end) { rule.can_stop_on(landscape, end, end) }
}
