// The report on where evolution can go from one ancestor, and why it stops there.
import ./genes { Genotype, distance }
import ./landscape { Landscape }
import ./paths { is_out_of_reach, is_uphill }
import ./peak_lookup
import ./peak_wording { kind, open_plateau_note, summary }
import ./peaks { Peak }
import ./reach { Reach }
import ./survey { Survey }
import ./wording {
  RowLimit, changed_gene, counted, format_table, genes_on, numbers, omission, pattern, signed,
  words,
}

pub fn report(
  survey: Survey,
  landscape: Landscape,
  ancestor: Genotype,
  max_rows: RowLimit,
) -> Text {
  proved require survey.is_of(landscape)

  path = paths.steepest(landscape, ancestor)
  [
    summary(survey),
    steepest_table(survey, landscape, path),
    verdict(survey, landscape, path[path.size - 1]),
    reachable_peaks(survey, landscape, ancestor, max_rows),
  ].join("\n")
}

fn steepest_table(survey: Survey, landscape: Landscape, path: [Genotype]) -> Text {
  proved require is_uphill(landscape, path)

  var rows = List<List<Text>>()
  for step, here in path {
    (change, gain) = if step == 0 {
      ("ancestor", "")
    } else {
      before = path[step - 1]
      (
        changed_gene(survey.names, before, here),
        signed(landscape.score(here) - landscape.score(before)),
      )
    }

    bits = pattern(survey.names, here)
    rows.push([
      "{step}",
      change,
      gain,
      "{landscape.score(here)}",
      bits,
      genes_on(survey.names, here),
    ])
  }

  columns = [
    numbers("step"),
    words("change"),
    numbers("gain"),
    numbers("fitness"),
    words("pattern"),
    words("genes on"),
  ]
  "The steepest path, which always takes the change that helps most:\n\n{format_table(columns, rows)}"
}

// Says where the path stopped. On a lesser peak, it shows why the way to the top is closed.
fn verdict(survey: Survey, landscape: Landscape, end: Genotype) -> Text {
  proved require survey.is_of(landscape)

  index = peak_lookup.find_one(survey, end) else panic("a path ends where no single change helps")
  peak = survey.peaks[index]
  place = "peak {index + 1} ({kind(peak)})"
  shortfall = survey.best_fitness() - peak.fitness
  if shortfall == 0 { return "It ends on {place}, and nothing is higher.\n" }

  var text = "It's stuck on {place}, {shortfall} below the top.\n"
  if peak.is_open { text.add("{open_plateau_note}\n") }
  text + barrier(survey, landscape, end, nearest_best(survey, end))
}

// Of the fittest genotypes, returns one that differs from `start` in the fewest genes.
fn nearest_best(survey: Survey, start: Genotype) -> Genotype {
  best = survey.peaks[..survey.top_count()].map(peak => nearest_member(peak, start))
  best.min_by(member => distance(start, member)) else panic("the first peak is one of the highest")
}

fn nearest_member(peak: Peak, start: Genotype) -> Genotype {
  var nearest = peak.first_member()
  peak.each_member(member => {
    if (distance(start, member), member) < (distance(start, nearest), nearest) { nearest = member }
  })

  nearest
}

fn barrier(survey: Survey, landscape: Landscape, end: Genotype, best: Genotype) -> Text {
  var rows = List<List<Text>>()
  for gene in 0..survey.names.size {
    if (end ^ best) & (1 << gene) == 0 { continue }
    neighbor = end ^ (1 << gene)
    rows.push([
      changed_gene(survey.names, end, neighbor),
      signed(landscape.score(neighbor) - landscape.score(end)),
    ])
  }

  "These {rows.size} changes together would reach the top, at {pattern(survey.names, best)}, "
    + "but none helps alone:\n\n{format_table([words("change"), numbers("gain alone")], rows)}"
}

fn reachable_peaks(
  survey: Survey,
  landscape: Landscape,
  ancestor: Genotype,
  max_rows: RowLimit,
) -> Text {
  proved require survey.is_of(landscape)

  var reach = Reach.new(landscape, ancestor)
  var rows = List<List<Text>>(), count = 0, reaches_top = false
  for index, peak in survey.peaks {
    invariant misses_none(survey, survey.peaks[..index], ancestor, count, reaches_top)

    if not reach.reaches(landscape, peak.members()) { continue }
    count += 1
    if peak.fitness == survey.best_fitness() { reaches_top = true }
    if rows.size == max_rows { continue }
    goal = reach.nearest(landscape, peak.members()) else panic("the peak is within reach")
    path = paths.shortest(landscape, reach, goal)
    line = one_line(survey, landscape, path, proof_only(ancestor), proof_only(peak))
    rows.push(["{index + 1}", "{peak.fitness}", kind(peak), line])
  }

  columns = [numbers("peak"), numbers("fitness"), words("kind"), words("a shortest uphill path")]
  reach_summary(survey, proof_only(ancestor), count, reaches_top)
    + format_table(columns, rows)
    + omission(count, rows.size)
}

spec fn is_beyond(landscape: Landscape, ancestor: Genotype, peak: Peak) -> Bool {
  every member: Genotype {
    if peak.includes(member) { is_out_of_reach(landscape, ancestor, member) }
  }
}

// Each of these peaks that an uphill path leads to has been counted, and noted if it's the top.
spec fn misses_none(
  survey: Survey,
  among: [Peak],
  ancestor: Genotype,
  count: Int,
  reaches_top: Bool,
) -> Bool {
  count >= among.count(peak => not is_beyond(survey.landscape, ancestor, peak))
    and every peak in among {
      if peak.fitness == survey.peaks[0].fitness {
        reaches_top or is_beyond(survey.landscape, ancestor, peak)
      }
    }
}

fn reach_summary(
  survey: Survey,
  ancestor: ProofOnly<Genotype>,
  count: Int,
  reaches_top: Bool,
) -> Text {
  proved require misses_none(survey, survey.peaks, ancestor, count, reaches_top)

  share = "{count.with_commas()} of {counted(survey.peaks.size, "peak")}"
  outlook = if reaches_top { "including the top" } else { "and the top is out of reach" }
  "Uphill paths from this ancestor reach {share}, {outlook}.\n\n"
}

// Writes each change, and the fitness that it leads to.
fn one_line(
  survey: Survey,
  landscape: Landscape,
  path: [Genotype],
  ancestor: ProofOnly<Genotype>,
  peak: ProofOnly<Peak>,
) -> Text {
  proved require is_uphill(landscape, path)
  proved require path[0] == ancestor, peak.includes(path[path.size - 1])

  var text = "start {landscape.score(path[0])}"
  for step in 1..path.size {
    change = changed_gene(survey.names, path[step - 1], path[step])
    text.add(", {change} {landscape.score(path[step])}")
  }

  text
}
