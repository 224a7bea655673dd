// What each report has to say, worked out from the plain scores. Nothing here calls the code that
// it's compared with. The layout of the tables is left to the examples in commands/.
import ./genes { Effect }
import ./model { Environment }
import ./plain { PlainPeak }
import ./plain_odds { Chances }

// Returns a report's lines that aren't blank, with one space between words.
pub fn tidied(report: Str) -> List<Text> {
  report.lines().filter(line => not line.is_blank()).map(line => line.words().list().join(" "))
}

// The CSV, with a column of scores under each environment's name.
pub fn csv_of_list(names: [Text], environments: [Environment]) -> Text {
  var text = "{names.join(",")},{environments.map(listed => listed.name).join(",")}\n"
  for genotype in 0..2.pow(names.size) {
    for gene in 0..names.size {
      text.add(if plain.is_on(genotype, gene) { "1," } else { "0," })
    }

    scores = environments.map(listed => "{plain.score(names.size, listed.effects, genotype)}")
    text.add("{scores.join(",")}\n")
  }

  text
}

pub fn csv_of_one(names: [Text], effects: [Effect]) -> Text {
  csv_of_list(names, [Environment { name: "fitness", effects }])
}

// One environment of a model whose genes are named g0, g1 and so on.
pub data World { name: Text, gene_count: Int, heights: List<Int> }

fn World.peaks(self) -> List<PlainPeak> { plain.peaks(@gene_count, @heights) }

fn World.genes_where(self, test: fn(Int) -> Bool) -> List<Int> {
  List.filled_by(@gene_count, gene => Int(gene)).filter(test)
}

fn World.differences(self, a: Int, b: Int) -> List<Int> {
  @genes_where(gene => plain.is_on(a, gene) != plain.is_on(b, gene))
}

fn World.pattern(self, genotype: Int, free: [Int] = []) -> Text {
  List
    .filled_by(@gene_count, gene => if free.has(gene) {
      "*"
    } else {
      "{Int(plain.is_on(genotype, gene))}"
    })
    .join("")
}

fn named(genes: [Int]) -> Text {
  if genes.is_empty() { "none" } else { genes.map(gene => "g{gene}").join(" ") }
}

fn World.genes_on(self, genotype: Int) -> Text {
  named(@genes_where(gene => plain.is_on(genotype, gene)))
}

fn change(from: Int, gene: Int) -> Text {
  "{if plain.is_on(from, gene) { "-" } else { "+" }}g{gene}"
}

fn World.gain(self, from: Int, gene: Int) -> Int {
  @heights[plain.neighbor(from, gene)] - @heights[from]
}

// The first of the genes whose change helps most.
fn World.best_gene(self, from: Int) -> Int? {
  helpful = @genes_where(gene => @gain(from, gene) > 0)
  helpful.first_where(gene => helpful.all(other => @gain(from, other) <= @gain(from, gene)))
}

fn kind(peak: PlainPeak) -> Text {
  if peak.is_open { return "open plateau of {peak.members.size}" }
  if peak.members.size == 1 { "lone peak" } else { "plateau of {peak.members.size}" }
}

fn World.summary(self) -> Text {
  peaks = @peaks()
  plateaus = peaks.count(peak => kind(peak) != "lone peak")
  "In {@name}, {@heights.size} combinations of {@gene_count.with_noun("gene", "genes")} have "
    + peaks.size.with_noun("peak", "peaks")
    + if plateaus == 0 { "." } else { ", including {plateaus.with_noun("plateau", "plateaus")}." }
}

fn table_lines(heading: Str, rows: [Text], max_rows: Int) -> List<Text> {
  var lines: List<Text> = [heading]
  lines.extend(rows.first_items(max_rows))
  if rows.size > max_rows {
    lines.push("... and {rows.size - max_rows} more. To see them all, use --top {rows.size}.")
  }

  lines
}

// A peak's row, with `remarks` between its pattern and its genes.
fn World.peak_row(self, index: Int, peak: PlainPeak, remarks: [Text]) -> Text {
  first = peak.members[0]
  free = @genes_where(gene => peak.members.any(member => @differences(first, member).has(gene)))
  (pattern, genes) = if free.is_empty() {
    (@pattern(first), @genes_on(first))
  } else if peak.members.size == 2.pow(free.size) {
    (@pattern(first, free), "{@genes_on(first)} (optional: {named(free)})")
  } else {
    (@pattern(first), "for example: {@genes_on(first)}")
  }

  (["{index + 1} {peak.fitness} {kind(peak)} {pattern}"] + remarks + [genes]).join(" ")
}

const open_note =
  "No single change helps on an open plateau, but it ties with a neighbor that can climb."

pub fn World.peaks_lines(self, max_rows: Int) -> List<Text> {
  peaks = @peaks()
  rows = List.filled_by(peaks.size, index => @peak_row(index, peaks[index], []))
  var lines = [@summary()] + table_lines("peak fitness kind pattern genes on", rows, max_rows)
  if peaks.first_items(max_rows).any(peak => peak.is_open) { lines.push(open_note) }
  lines
}

pub fn World.climb_lines(self, ancestor: Int, max_rows: Int) -> List<Text> {
  var here = ancestor
  var step = 0
  var lines: List<Text> = [
    @summary(),
    "The steepest path, which always takes the change that helps most:",
    "step change gain fitness pattern genes on",
    "0 ancestor {@heights[ancestor]} {@pattern(ancestor)} {@genes_on(ancestor)}",
  ]
  while @best_gene(here) is some(gene) {
    next = plain.neighbor(here, gene)
    step += 1
    lines.push(
      "{step} {change(here, gene)} +{@gain(here, gene)} "
        + "{@heights[next]} {@pattern(next)} {@genes_on(next)}"
    )
    here = next
  }

  lines + @verdict_lines(here) + @reach_lines(ancestor, max_rows)
}

fn World.verdict_lines(self, end: Int) -> List<Text> {
  peaks = @peaks()
  index = peaks.find_where(peak => peak.members.has(end)) else panic("a path ends on a peak")
  place = "peak {index + 1} ({kind(peaks[index])})"
  best = List
    .filled_by(@heights.size, genotype => Int(genotype))
    .sorted_by(
      genotype => (
        -@heights[genotype],
        @differences(end, genotype).size,
        peaks.find_where(peak => peak.members.has(genotype)) else peaks.size,
      )
    )[0]
  if best == end { return ["It ends on {place}, and nothing is higher."] }

  var lines: List<Text> = ["It's stuck on {place}, {@heights[best] - @heights[end]} below the top."]
  if peaks[index].is_open { lines.push(open_note) }
  genes = @differences(end, best)
  lines.push(
    "These {genes.size} changes together would reach the top, at {@pattern(best)}, "
      + "but none helps alone:"
  )
  lines.push("change gain alone")
  lines + genes.map(gene => "{change(end, gene)} {@gain(end, gene)}")
}

fn World.reach_lines(self, ancestor: Int, max_rows: Int) -> List<Text> {
  peaks = @peaks()
  steps = plain.steps_from(@gene_count, @heights, ancestor)
  var rows = List<Text>(), outlook = "and the top is out of reach"
  for index, peak in peaks {
    reached = peak.members.filter(member => steps.has(member))
    goal = reached.min_by(member => steps[member]) else continue
    rows.push("{index + 1} {peak.fitness} {kind(peak)} {@path_to(goal, steps)}")
    if @heights.max() == peak.fitness { outlook = "including the top" }
  }

  share = "{rows.size} of {peaks.size.with_noun("peak", "peaks")}"
  ["Uphill paths from this ancestor reach {share}, {outlook}."]
    + table_lines("peak fitness kind a shortest uphill path", rows, max_rows)
}

// Of the shortest paths, this is the one whose last step changes the earliest gene, and so on back.
fn World.path_to(self, goal: Int, steps: Map<Int, Int>) -> Text {
  last_steps = @genes_where(
    gene => @gain(goal, gene) < 0 and steps.get(plain.neighbor(goal, gene)) == steps[goal] - 1
  )
  gene = last_steps.first() else return "start {@heights[goal]}"
  from = plain.neighbor(goal, gene)
  "{@path_to(from, steps)}, {change(from, gene)} {@heights[goal]}"
}

type Fate = lost | split | kept

pub fn compare_lines(before: World, after: World, max_rows: Int) -> List<Text> {
  [before.summary(), after.summary()]
    + section_lines("Peaks that vanish", before, after, :lost, max_rows)
    + section_lines("Plateaus that partly vanish", before, after, :split, max_rows)
    + section_lines("Peaks that appear", after, before, :lost, max_rows)
    + section_lines("Plateaus that are partly new", after, before, :split, max_rows)
    + section_lines("Peaks that stay", before, after, :kept, max_rows)
}

fn section_lines(title: Str, own: World, other: World, wanted: Fate, max_rows: Int) -> List<Text> {
  (peaks, other_peaks) = (own.peaks(), other.peaks())
  var rows = List<Text>()
  for index, peak in peaks {
    (fate, remark) = other.fate_of(peak, other_peaks)
    if fate == wanted { rows.push(own.peak_row(index, peak, [remark])) }
  }

  if rows.is_empty() {
    return if wanted is :split { [] } else { ["{title}: none"] }
  }

  ["{title}: {rows.size} of the {peaks.size} in {own.name}"]
    + table_lines("peak fitness kind pattern in {other.name} genes on", rows, max_rows)
}

// Says what becomes of another environment's peak in this one, which has these `peaks`.
fn World.fate_of(self, peak: PlainPeak, peaks: [PlainPeak]) -> (Fate, Text) {
  first = peak.members[0]
  kept = peak.members.count(member => @best_gene(member) is none)
  if kept == peak.members.size {
    now = peaks.first_where(own => peak.members.all(member => own.members.has(member)))
      else panic("one peak holds them all")
    news = if kind(now) == kind(peak) { "" } else { ", now {kind(now)}" }
    return (:kept, "fitness {@heights[first]}{news}")
  }

  if kept > 0 { return (:split, "{kept} of them on a peak") }
  gene = @best_gene(first) else panic("no member is a peak")
  place = if peak.members.size == 1 { "" } else { " at {@pattern(first)}" }
  (:lost, "{change(first, gene)} helps (+{@gain(first, gene)}){place}")
}

// Returns the chance of ending on any of `members`, in tenths of a percent and as it's printed. One
// that's halfway rounds up. One that's at most two billionths below may too, so it's rounded down
// only if `printed_line` has it so. The 1e-12 is for this version's own floats.
fn rounded(chances: Chances, members: [Int], printed_line: Str) -> (Int, Text) {
  possible = members.filter(member => chances.has(member))
  if possible.is_empty() { return (0, "0%") }
  if possible.size == chances.size { return (1000, "100%") }
  var total = 0.0
  for member in possible { total += chances[member] }
  ways = [total + 1e-12, total + 2e-9].map(chance => {
    tenths = (chance * 1000.0).round().to_int() else panic("a chance is at most 1")
    digits = (F64(tenths) / 10.0).to_fixed(1)
    (
      tenths,
      if digits == "0.0" { "<0.1%" } else if digits == "100.0" { ">99.9%" } else { "{digits}%" },
    )
  })

  if printed_line.contains(" {ways[0].1}") { ways[0] } else { ways[1] }
}

// A section of `odds`. `printed` is the section with all its rows, and only settles what's just
// below halfway.
pub fn World.odds_lines(self, chances: Chances, max_rows: Int, printed: [Text]) -> List<Text> {
  peaks = @peaks()
  var rows = List<(Int, Int, Text)>()
  for index, peak in peaks {
    if not peak.members.any(member => chances.has(member)) { continue }
    number = "{index + 1} "
    line = printed.filter(each_line => each_line.starts_with(number)).join("")
    (tenths, chance) = rounded(chances, peak.members, line)
    rows.push((-tenths, index, "{number}{chance} {@peak_row(index, peak, []).trim_prefix(number)}"))
  }

  rows.sort()
  highest = chances.keys().filter(genotype => @heights.max() == @heights[genotype])
  summary =
    "In {@name}, evolution can end on {rows.size} of {peaks.size.with_noun("peak", "peaks")}. "
      + "The chance of the top is {rounded(chances, highest, printed[0]).1}."
  var lines = [summary]
    + table_lines("peak chance fitness kind pattern genes on", rows.map(row => row.2), max_rows)
  if rows.first_items(max_rows).any(row => peaks[row.1].is_open) { lines.push(open_note) }
  lines
}
