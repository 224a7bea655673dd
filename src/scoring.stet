// Scores every genotype with vector masks, a chunk at a time.
//
// A genotype's first five genes pick its lane in a row, the next eight pick that row in a chunk,
// and the rest pick the chunk. An effect is masked to the lanes that it applies to, and added to
// just the first row that has its genes on. Each row then gets the sum of the rows whose genes are
// a subset of its own. That takes four additions a row, however many effects there are.
import cpu/simd512
import ./genes { Effect, GeneCount, max_genes, scores_fit }
import ./widths { Score }

const row_size = 32
const chunk_rows = 256
pub const chunk_size = chunk_rows * row_size

type Row<S> = [S; row_size]

// A model's effects, arranged for scoring.
pub type Scorer<S> {
  sections: List<Section> = [],
  rows: List<u8> = [],  // the row that each of `amounts` is added to
  amounts: List<Row<S>> = [],

  // Each row's total, of the sections that are included. Few of those change from one chunk to the
  // next, so this is kept up to date instead of being added up again.
  totals: List<S>,
} where rows.size == amounts.size and totals.size == chunk_size

// The amounts from `start` up to `end` apply to the chunks that are as in `wanted` under `mask`.
data Section { mask: Int, wanted: Int, start: Size, end: Size, is_included: Bool = false }

// The scores will be exact if `S` can hold them all.
pub fn Scorer.new<S: Score + Number>(effects: [Effect]) -> Scorer<S> {
  require scores_fit(effects)

  // The effects of each section are chained together, by their positions plus one.
  var latest = List.filled(section_keys, 0), previous = List.filled(effects.size, 0)
  for index, effect in effects {
    previous[index] = replace(edit latest[section_key(effect)], index + 1)
  }

  var scorer = Scorer { totals: List.filled(chunk_size, S.wrapped(0)) }
  scorer.amounts.reserve(effects.size)
  for link in latest {
    if link != 0 { scorer.add_section(effects, previous, link) }
  }

  scorer
}

// Each gene that picks the chunk can be wanted on, wanted off or left out.
const chunk_count = (1 << max_genes) / chunk_size
const section_keys = 3.pow(chunk_count.trailing_zeros())

// Each chunk's number, with its bits read as the digits of a number in base 3.
const in_base_3: List<u16> = List.filled_by(
  chunk_count,
  bits => u16(bits.to_radix(2).parse_digits(3) else panic("bits are digits")),
)

// Effects have the same key if they apply to the same chunks.
inline fn section_key(effect: Effect) -> Int {
  in_base_3[effect.mask / chunk_size] + in_base_3[effect.wanted / chunk_size]
}

simd fn Scorer.add_section<S: Score + Number>(
  edit self,
  effects: [Effect],
  previous: [Int],
  latest: Int,
) {
  start = @rows.size
  var slots = [u16(0); chunk_rows]  // for each row, how far past `start` its amounts end, or 0
  var link = latest
  while link != 0 {
    effect = effects[link - 1]
    on = effect.wanted / row_size % chunk_rows
    off = (effect.mask ^ effect.wanted) / row_size % chunk_rows

    // "a and not b" is the same as "a", less "a and b". So the amount goes to each subset of the
    // genes that have to be off, with its sign changed for each gene in the subset.
    var subset = 0
    loop {
      row = on | subset
      if slots[row] == 0 {
        @rows.push(u8(row))
        @amounts.push([S.wrapped(0); row_size])
        slots[row] = u16(@rows.size - start)
      }

      amount = if u64(subset).count_ones() % 2 == 0 { effect.amount } else { -effect.amount }
      add_masked(edit @amounts[start + Int(slots[row]) - 1], effect, S.wrapped(amount))
      if subset == off { break }
      subset = (subset - off) & off
    }

    link = previous[link - 1]
  }

  (mask, wanted) = (effects[latest - 1].mask / chunk_size, effects[latest - 1].wanted / chunk_size)
  @sections.push(Section { mask, wanted, start, end: @rows.size })
}

// Adds `amount` to each lane whose genes are as the effect asks.
inline fn add_masked<S: Score + Number>(edit row: Row<S>, effect: Effect, amount: S) {
  (mask, wanted) = (u16(effect.mask % row_size), u16(effect.wanted % row_size))
  for lane in 0..row_size {
    row[lane] = row[lane].wrapping_add(if u16(lane) & mask == wanted { amount } else { 0 })
  }
}

// Scores the genotypes from `number * chunk_size` on.
pub simd fn Scorer.fill<S: Score + Number>(edit self, edit chunk: [S], number: Size) {
  require chunk.size == chunk_size

  simd512.enable()
  for edit section in @sections {
    applies = number & section.mask == section.wanted
    if replace(edit section.is_included, applies) == applies { continue }
    (rows, amounts) = (@rows[section.start..section.end], @amounts[section.start..section.end])
    if applies {
      update(edit @totals, rows, amounts, (total, amount) => total.wrapping_add(amount))
    } else {
      update(edit @totals, rows, amounts, (total, amount) => total.wrapping_sub(amount))
    }
  }

  // The rows' eight genes are summed over four at a time, since 16 rows fit in the registers.
  for group in 0..16 {
    first = group * 16 * row_size
    store_rows(edit chunk, first, row_size, subset_sums(@totals, first, row_size))
  }

  for group in 0..16 {
    first = group * row_size
    rows = subset_sums(chunk, first, 16 * row_size)
    store_rows(edit chunk, first, 16 * row_size, rows)
  }
}

inline fn update<S: Plain>(edit totals: [S], rows: [u8], amounts: [Row<S>], change: fn(S, S) -> S) {
  require totals.size == chunk_size, rows.size == amounts.size

  for index, row in rows {
    at = Int(row) * row_size
    for lane in 0..row_size {
      totals[at + lane] = change(totals[at + lane], amounts[index][lane])
    }
  }
}

// Loads 16 rows that are `stride` apart, and adds to each the rows whose numbers are subsets of
// its own.
inline fn subset_sums<S: Score + Number>(scores: [S], first: Size, stride: Size) -> [Row<S>; 16] {
  require first + 15 * stride + row_size <= scores.size

  var rows = [[S.wrapped(0); row_size]; 16]
  for row in 0..16 {
    for lane in 0..row_size { rows[row][lane] = scores[first + row * stride + lane] }
  }

  for gene in 0..4 {
    for row in 0..16 {
      if row & (1 << gene) != 0 {
        for lane in 0..row_size {
          rows[row][lane] = rows[row][lane].wrapping_add(rows[row ^ (1 << gene)][lane])
        }
      }
    }
  }

  rows
}

inline fn store_rows<S: Plain>(edit scores: [S], first: Size, stride: Size, rows: [Row<S>; 16]) {
  require first + 15 * stride + row_size <= scores.size

  for row in 0..16 {
    for lane in 0..row_size { scores[first + row * stride + lane] = rows[row][lane] }
  }
}

// Returns the score of each genotype, at that genotype's index.
pub fn score_all<S: Score + Number>(gene_count: GeneCount, effects: [Effect]) -> List<S> {
  var scores = new_table<S>(1 << gene_count)
  score_into(edit scores, effects)
  scores
}

pub fn score_into<S: Score + Number>(edit scores: [S], effects: [Effect]) {
  require scores.size.is_power_of_two(), effects.all(effect => effect.mask < scores.size)

  var scorer = Scorer<S>.new(effects)
  if scores.size < chunk_size {
    var chunk = List.filled(chunk_size, S.wrapped(0))
    scorer.fill(edit chunk, 0)
    return scores.copy_from(chunk[..scores.size])
  }

  // The system has just cleared the table from its start, so its end is likelier to be cached.
  for number in reverse 0..scores.size / chunk_size {
    scorer.fill(edit scores.chunk(number, chunk_size), number)
  }
}

// A million scores take a whole number of huge pages, but with the list's header they'd take a
// little more, and Linux then wouldn't align them to one. So the list starts just short, and grows.
// That takes about 0.15 ms, where ordinary pages take 0.65 ms.
fn new_table<S: Score + Number>(size: Size) -> List<S> {
  spare = min(size, 256)
  var scores = List.filled(size - spare, S.wrapped(0))
  scores.reserve_exact(spare)
  scores.grow_to(size, S.wrapped(0))
  scores
}
