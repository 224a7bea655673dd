// Where a lineage can be, and how likely each place is, as it climbs one landscape after another.
import ./genes { GeneCount, Genotype }
import ./landscape { Landscape }
import ./rules { Rule }
import ./shares { Share, add_share, whole }

// Each genotype's share, at that genotype's index.
pub type Lineages { pub readonly shares: List<Share?> }

pub fn Lineages.from_one(gene_count: GeneCount, ancestor: Genotype) -> Lineages {
  var shares: List<Share?> = List.filled(1 << gene_count, none)
  shares[ancestor] = whole
  Lineages { shares }
}

pub fn Lineages.from_all(gene_count: GeneCount) -> Lineages {
  Lineages { shares: List.filled(1 << gene_count, whole >> gene_count) }
}

// Moves every lineage uphill until no change helps. Going from the lowest genotype up, each has
// received all that it ever will by the time that its turn comes.
pub fn Lineages.climb(edit self, landscape: Landscape, rule: Rule) {
  require @shares.size == landscape.genotype_count()

  order = lowest_first(landscape)
  for turn, from in order {
    prefetch(@shares, landscape, order[turn..])
    step(edit @shares, landscape, rule, from)
  }
}

// In order of fitness, the turns jump all over the tables, and would mostly wait for memory.
fn prefetch(shares: [Share?], landscape: Landscape, upcoming: [Genotype]) {
  if upcoming.size <= 8 { return }
  (soon, later) = (upcoming[2], upcoming[8])
  shares.prefetch(later)
  if shares[soon] is none { return }
  for gene in 0..landscape.gene_count {
    landscape.prefetch(soon ^ (1 << gene))
    shares.prefetch(soon ^ (1 << gene))
  }
}

fn lowest_first(landscape: Landscape) -> List<Genotype> {
  var order = List.filled_by(landscape.genotype_count(), genotype => Genotype(genotype))
  order.sort_by_int(genotype => landscape.score(genotype))
  order
}

// Divides one genotype's share among the neighbors that the rule picks, unless it's a peak.
fn step(edit shares: [Share?], landscape: Landscape, rule: Rule, from: Genotype) {
  share = shares[from] else return
  weights = rule.weights(landscape, from)
  var total_weight: i128 = 0
  for gene in 0..landscape.gene_count { total_weight += weights[gene] }
  if total_weight == 0 { return }

  // What's rounded off one part is carried into the next, so the parts add up exactly.
  var carry: i128 = 0
  shares[from] = none
  for gene in 0..landscape.gene_count {
    if weights[gene] == 0 { continue }
    due = i128(share) * weights[gene] + carry
    part = due / total_weight
    carry = due - part * total_weight
    add_share(edit shares, from ^ (1 << gene), Int(part))
  }
}
