// Why a climb gives the right odds. A step doesn't change where the lineages can end, and hardly
// changes their chances of ending there. Once all have stopped, that's where they are.
part of lineages

// The lineages have left `from`, and can be wherever the rule sends them by the genes before `end`.
spec fn has_spread(
  before: [Share?],
  after: [Share?],
  landscape: Landscape,
  rule: Rule,
  from: Genotype,
  end: Int,
) -> Bool {
  after.size == before.size and every to in 0..after.size {
    is_picked = any gene in 0..min(end, landscape.gene_count) {
      to == flipped(from, gene) and rule.weight(landscape, from, gene) > 0
    }

    (after[to] is not none) == (is_picked or (to != from and before[to] is not none))
  }
}

proof fn step_keeps_endings(
  before: [Share?],
  after: [Share?],
  landscape: Landscape,
  rule: Rule,
  from: Genotype,
  end: Genotype,
) {
  require before.size == landscape.genotype_count(), from < before.size
  require if before[from] is none or landscape.is_peak(from) {
    after == before
  } else {
    has_spread(before, after, landscape, rule, from, landscape.gene_count)
  }

  claim can_end_on(after, landscape, rule, end) == can_end_on(before, landscape, rule, end)
}

proof fn stopped_are_endings(lineages: Lineages, landscape: Landscape, rule: Rule, end: Genotype) {
  require lineages.have_stopped(landscape), end < lineages.shares.size
  claim (lineages.shares[end] is not none) == can_end_on(lineages.shares, landscape, rule, end)
}

// Each step rounds up to twenty parts, and the answer by hand is rounded once.
spec fn is_close(question: Question, before: [Share?], after: [Share?], steps: Int) -> Bool {
  limit = steps * 21 * certainty()
  -limit <= question.answer(after) - question.answer(before) <= limit
}

// The share at `from` has gone, and the first `count` genes have had their parts, each within 1.
spec fn is_partly_moved(
  question: Question,
  before: [Share?],
  after: [Share?],
  from: Genotype,
  count: Int,
) -> Bool {
  if from >= before.size { return false }
  share = before[from] else 0
  weight = question.total_weight(from, question.landscape.gene_count)
  arrived = question.answer(after) - question.answer(before) + share * question.chance_from(from)
  limit = count * weight * certainty()
  -limit <= arrived * weight - share * question.weighted_chances(from, count) <= limit
}

proof fn one_share_changes(question: Question, before: [Share?], after: [Share?], at: Genotype) {
  require at < before.size <= question.landscape.genotype_count(), after.size == before.size
  require every other in 0..before.size { other == at or after[other] == before[other] }
  decreases before.size
  claim question.answer(after) - question.answer(before)
    == ((after[at] else 0) - (before[at] else 0)) * question.chance_from(at)

  last = before.size - 1
  if at < last {
    one_share_changes(question, before[..last], after[..last], at)
  }
}

proof fn one_more_part(
  question: Question,
  start: [Share?],
  before: [Share?],
  after: [Share?],
  from: Genotype,
  gene: Gene,
  part: Int,
) {
  spec to = flipped(from, gene)
  spec weight = question.rule.weight(question.landscape, from, gene)
  spec all = question.total_weight(from, question.landscape.gene_count)

  require from < start.size, is_partly_moved(question, start, before, from, gene)
  require gene < question.landscape.gene_count,
    to < before.size <= question.landscape.genotype_count()
  require after.size == before.size, (after[to] else 0) == (before[to] else 0) + part
  require every other in 0..before.size { other == to or after[other] == before[other] }
  require -all <= part * all - (start[from] else 0) * weight <= all

  claim is_partly_moved(question, start, after, from, gene + 1)

  one_share_changes(question, before, after, to)
  prove question.weighted_chances(from, gene + 1)
    == question.weighted_chances(from, gene) + weight * question.chance_from(to)
  error = (part * all - (start[from] else 0) * weight) * question.chance_from(to)
  prove -all * certainty() <= error <= all * certainty()
}

proof fn all_parts_moved(question: Question, before: [Share?], after: [Share?], from: Genotype) {
  spec count = question.landscape.gene_count

  require from < before.size, is_partly_moved(question, before, after, from, count)
  require question.total_weight(from, count) > 0, not question.landscape.is_peak(from)

  claim is_close(question, before, after, 1)

  all = question.total_weight(from, count)
  rest = question.weighted_chances(from, count) - question.chance_from(from) * all
  prove 0 <= rest < all
  product_is_within(before[from] else 0, rest)
  limit = 21 * certainty() * all
  prove -limit <= (question.answer(after) - question.answer(before)) * all <= limit
}

proof fn product_is_within(share: Share, factor: Int) {
  require factor >= 0
  claim 0 <= share * factor <= whole * factor
}

proof fn stopped_are_answer(question: Question, shares: [Share?]) {
  require shares.size <= question.landscape.genotype_count()
  require every genotype, share in shares { share is none or question.landscape.is_peak(genotype) }
  decreases shares.size
  claim question.answer(shares) == total_among(shares, question.goal) * certainty()

  if shares.size > 0 { stopped_are_answer(question, shares[..shares.size - 1]) }
}
