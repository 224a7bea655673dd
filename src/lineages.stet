// Where a lineage can be, and how likely each place is, as it climbs one landscape after another.
part proofs/flows

import ./by_hand { Question, certainty }
import ./genes { Gene, GeneCount, Genotype, flipped }
import ./landscape { Landscape }
import ./rules { Rule }
import ./shares { Share, add_share, total, total_among, whole }

// Each genotype's share, at that genotype's index.
pub type Lineages { pub readonly shares: List<Share?> }
  // No lineage is lost or counted twice.
  claim total(@shares) == whole

// A lineage can only be where no single change helps.
pub spec fn Lineages.have_stopped(self, landscape: Landscape) -> Bool {
  every genotype, share in @shares { share is none or landscape.is_peak(genotype) }
}

// A lineage can be somewhere from which it can stop on `end`.
pub spec fn can_end_on(shares: [Share?], landscape: Landscape, rule: Rule, end: Genotype) -> Bool {
  opaque

  any from: Genotype {
    from < shares.size and shares[from] is not none and rule.can_stop_on(landscape, from, end)
  }
}

pub fn Lineages.from_one(gene_count: GeneCount, ancestor: Genotype) -> Lineages {
  claim result.shares.size == 1 << gene_count
  claim every genotype, share in result.shares { (share is not none) == (genotype == ancestor) }

  var shares: List<Share?> = List.filled(1 << gene_count, none)
  shares[ancestor] = whole
  Lineages { shares }
}

pub fn Lineages.from_all(gene_count: GeneCount) -> Lineages {
  claim result.shares.size == 1 << gene_count
  claim every share in result.shares { share == whole >> gene_count }

  prove (1 << gene_count) * (whole >> gene_count) == whole by { cases gene_count }
  Lineages { shares: List.filled(1 << gene_count, whole >> gene_count) }
}

// Moves every lineage uphill until no change helps. Going from the lowest genotype up, each has
// received all that it ever will by the time that its turn comes.
pub fn Lineages.climb(edit self, landscape: Landscape, rule: Rule) {
  require @shares.size == landscape.genotype_count()
  claim @shares.size == landscape.genotype_count() and @have_stopped(landscape)

  // A genotype is an ending exactly when a lineage can stop there, however tiny its share.
  claim every end in 0..landscape.genotype_count() {
    (@shares[end] is not none) == can_end_on(old @shares, landscape, rule, end)
  }

  // The share that stops on any set of genotypes is the sum over the paths that end there, to
  // within five trillionths.
  claim every question: Question {
    if question.is_about(landscape, rule) {
      error = total_among(@shares, question.goal) * certainty() - question.answer(old @shares)
      max(error, -error) * 1_000_000_000_000 <= 5 * whole * certainty()
    }
  }

  order = lowest_first(landscape)
  for turn, from in order {
    invariant every end: Genotype {
      can_end_on(@shares, landscape, rule, end) == can_end_on(old @shares, landscape, rule, end)
    }

    invariant every question: Question {
      if question.is_about(landscape, rule) { is_close(question, old @shares, @shares, turn) }
    }

    invariant every done in 0..turn {
      @shares[order[done]] is none or landscape.is_peak(order[done])
    }

    prefetch(@shares, landscape, order[turn..])
    spec before = @shares
    step(edit @shares, landscape, rule, from)
    prove every end: Genotype {
      can_end_on(@shares, landscape, rule, end) == can_end_on(before, landscape, rule, end)
    } by {
      step_keeps_endings(before, @shares, landscape, rule, from, end)
    }
  }

  prove every end in 0..landscape.genotype_count() {
    (@shares[end] is not none) == can_end_on(@shares, landscape, rule, end)
  } by {
    stopped_are_endings(self, landscape, rule, end)
  }

  prove every question: Question {
    if question.is_about(landscape, rule) {
      question.answer(@shares) == total_among(@shares, question.goal) * certainty()
    }
  } by {
    stopped_are_answer(question, @shares)
  }
}

// In order of fitness, the turns jump all over the tables, and would mostly wait for memory.
fn prefetch(shares: [Share?], landscape: Landscape, upcoming: [Genotype]) {
  if upcoming.size <= 8 { return }
  (soon, later) = (upcoming[2], upcoming[8])
  shares.prefetch(later)
  if shares[soon] is none { return }
  for gene in 0..landscape.gene_count {
    landscape.prefetch(soon ^ (1 << gene))
    shares.prefetch(soon ^ (1 << gene))
  }
}

fn lowest_first(landscape: Landscape) -> List<Genotype> {
  claim result.size == landscape.genotype_count()
  claim every genotype in result { genotype < landscape.genotype_count() }
  claim every genotype in 0..landscape.genotype_count() { result.has(genotype) }
  claim every later in 0..result.size {
    every at in 0..later {
      landscape.score(result[at]) <= landscape.score(result[later])
    }
  }

  var order = List.filled_by(landscape.genotype_count(), genotype => Genotype(genotype))
  order.sort_by_int(genotype => landscape.score(genotype))
  order
}

// Divides one genotype's share among the neighbors that the rule picks, unless it's a peak.
fn step(edit shares: [Share?], landscape: Landscape, rule: Rule, from: Genotype) {
  proved require shares.size == landscape.genotype_count(), from < shares.size
  claim total(shares) == total(old shares)
  claim if (old shares)[from] is none or landscape.is_peak(from) {
    shares == old shares
  } else {
    has_spread(old shares, shares, landscape, rule, from, landscape.gene_count)
  }

  claim every question: Question {
    if question.is_about(landscape, rule) { is_close(question, old shares, shares, 1) }
  }

  share = shares[from] else return
  weights = rule.weights(landscape, from)
  var total_weight: i128 = 0
  for gene in 0..landscape.gene_count {
    invariant total_weight == weights[..gene].sum()
    invariant every question: Question {
      if question.is_about(landscape, rule) { total_weight == question.total_weight(from, gene) }
    }

    total_weight += weights[gene]
  }

  if total_weight == 0 { return }

  // What's rounded off one part is carried into the next, so the parts add up exactly.
  var carry: i128 = 0
  spec var moved = 0
  shares[from] = none
  prove every question: Question {
    if question.is_about(landscape, rule) { is_partly_moved(question, old shares, shares, from, 0) }
  } by {
    one_share_changes(question, old shares, shares, from)
  }

  for gene in 0..landscape.gene_count {
    invariant 0 <= carry < total_weight
    invariant moved * total_weight + carry == share * weights[..gene].sum()
    invariant total(shares) == total(old shares) - share + moved
    invariant has_spread(old shares, shares, landscape, rule, from, gene)
    invariant every question: Question {
      if question.is_about(landscape, rule) {
        is_partly_moved(question, old shares, shares, from, gene)
      }
    }

    if weights[gene] == 0 { continue }
    due = i128(share) * weights[gene] + carry
    part = due / total_weight
    carry = due - part * total_weight
    spec earlier = shares
    add_share(edit shares, from ^ (1 << gene), Int(part))
    spec moved += part
    prove flipped(from, gene) == from ^ (1 << gene)
    prove every question: Question {
      if question.is_about(landscape, rule) {
        is_partly_moved(question, old shares, shares, from, gene + 1)
      }
    } by {
      one_more_part(question, old shares, earlier, shares, from, gene, part)
    }
  }

  prove every question: Question {
    if question.is_about(landscape, rule) { is_close(question, old shares, shares, 1) }
  } by {
    all_parts_moved(question, old shares, shares, from)
  }
}
