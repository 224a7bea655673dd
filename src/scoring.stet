// Scores every genotype with vector masks, a chunk at a time.
//
// A genotype's first five genes pick its lane in a row, the next eight pick that row in a chunk,
// and the rest pick the chunk. An effect is masked to the lanes that it applies to, and added to
// just the first row that has its genes on. Each row then gets the sum of the rows whose genes are
// a subset of its own. That takes four additions a row, however many effects there are.
import ./genes { Effect, GeneCount, scores_fit }
import ./widths { Score }

const row_size = 32
const chunk_rows = 256
pub const chunk_size = chunk_rows * row_size

type Row<S> = [S; row_size]

// A model's effects, arranged for scoring.
pub type Scorer<S> {
  sections: List<Section> = [],
  rows: List<u8> = [],  // the row that each of `amounts` is added to
  amounts: List<Row<S>> = [],
} where rows.size == amounts.size

// The amounts from `start` up to `end` apply to the chunks that are as in `wanted` under `mask`.
data Section { mask: Int, wanted: Int, start: Size, end: Size }

// The scores will be exact if `S` can hold them all.
pub fn Scorer.new<S: Score + Number>(effects: [Effect]) -> Scorer<S> {
  require scores_fit(effects)

  var ordered = copy effects, scorer = Scorer<S> {}
  ordered.sort_by_int(effect => section_key(effect))
  for section in ordered.chunks_by(effect => section_key(effect)) { scorer.add_section(section) }
  scorer
}

// Effects have the same key if they apply to the same chunks.
inline fn section_key(effect: Effect) -> Int {
  (effect.mask / chunk_size) * chunk_size + effect.wanted / chunk_size
}

simd fn Scorer.add_section<S: Score + Number>(edit self, effects: [Effect]) {
  start = @rows.size
  var slots = [u16(0); chunk_rows]  // for each row, how far past `start` its amounts end, or 0
  for effect in effects {
    on = effect.wanted / row_size % chunk_rows
    off = (effect.mask ^ effect.wanted) / row_size % chunk_rows

    // "a and not b" is the same as "a", less "a and b". So the amount goes to each subset of the
    // genes that have to be off, with its sign changed for each gene in the subset.
    var subset = 0
    loop {
      row = on | subset
      if slots[row] == 0 {
        @rows.push(u8(row))
        @amounts.push([S.wrapped(0); row_size])
        slots[row] = u16(@rows.size - start)
      }

      amount = if u64(subset).count_ones() % 2 == 0 { effect.amount } else { -effect.amount }
      add_masked(edit @amounts[start + Int(slots[row]) - 1], effect, S.wrapped(amount))
      if subset == off { break }
      subset = (subset - off) & off
    }
  }

  (mask, wanted) = (effects[0].mask / chunk_size, effects[0].wanted / chunk_size)
  @sections.push(Section { mask, wanted, start, end: @rows.size })
}

// Adds `amount` to each lane whose genes are as the effect asks.
inline fn add_masked<S: Score + Number>(edit row: Row<S>, effect: Effect, amount: S) {
  (mask, wanted) = (u16(effect.mask % row_size), u16(effect.wanted % row_size))
  for lane in 0..row_size {
    row[lane] = row[lane].wrapping_add(if u16(lane) & mask == wanted { amount } else { 0 })
  }
}

// Scores the genotypes from `number * chunk_size` on.
pub simd fn Scorer.fill<S: Score + Number>(self, edit chunk: [S], number: Size) {
  require chunk.size == chunk_size

  var sums = [S.wrapped(0); chunk_size]
  for section in @sections {
    if number & section.mask != section.wanted { continue }
    amounts = @amounts[section.start..section.end]
    for index, row in @rows[section.start..section.end] {
      at = Int(row) * row_size
      for lane in 0..row_size {
        sums[at + lane] = sums[at + lane].wrapping_add(amounts[index][lane])
      }
    }
  }

  // The rows' eight genes are summed over four at a time, since 16 rows fit in the registers.
  for group in 0..16 {
    first = group * 16 * row_size
    rows = subset_sums(sums, first, row_size)
    store_rows(edit sums, first, row_size, rows)
  }

  for group in 0..16 {
    first = group * row_size
    store_rows(edit chunk, first, 16 * row_size, subset_sums(sums, first, 16 * row_size))
  }
}

// Loads 16 rows that are `stride` apart, and adds to each the rows whose numbers are subsets of
// its own.
inline fn subset_sums<S: Score + Number>(scores: [S], first: Size, stride: Size) -> [Row<S>; 16] {
  require first + 15 * stride + row_size <= scores.size

  var rows = [[S.wrapped(0); row_size]; 16]
  for row in 0..16 {
    for lane in 0..row_size { rows[row][lane] = scores[first + row * stride + lane] }
  }

  for gene in 0..4 {
    for row in 0..16 {
      if row & (1 << gene) != 0 {
        for lane in 0..row_size {
          rows[row][lane] = rows[row][lane].wrapping_add(rows[row ^ (1 << gene)][lane])
        }
      }
    }
  }

  rows
}

inline fn store_rows<S: Plain>(edit scores: [S], first: Size, stride: Size, rows: [Row<S>; 16]) {
  require first + 15 * stride + row_size <= scores.size

  for row in 0..16 {
    for lane in 0..row_size { scores[first + row * stride + lane] = rows[row][lane] }
  }
}

// Returns the score of each genotype, at that genotype's index.
pub fn score_all<S: Score + Number>(gene_count: GeneCount, effects: [Effect]) -> List<S> {
  require effects.all(effect => effect.mask < 1 << gene_count)

  // A model of few genes is scored as a whole chunk, and then cut to size.
  scorer = Scorer<S>.new(effects)
  var scores = new_table<S>(max(1 << gene_count, chunk_size))
  for number in 0..scores.size / chunk_size {
    scorer.fill(edit scores.chunk(number, chunk_size), number)
  }

  scores.truncate(1 << gene_count)
  scores
}

// A million scores take a whole number of huge pages, but with the list's header they'd take a
// little more, and Linux then wouldn't align them to one. So the list starts just short, and grows.
// That takes about 0.15 ms, where ordinary pages take 0.65 ms.
fn new_table<S: Score + Number>(size: Size) -> List<S> {
  require size >= chunk_size

  spare = 256
  var scores = List.filled(size - spare, S.wrapped(0))
  scores.reserve_exact(spare)
  scores.grow_to(size, S.wrapped(0))
  scores
}
