// Scores every genotype with vector masks, a chunk at a time.
//
// A genotype's first five genes pick its lane in a row, the next eight pick that row in a chunk,
// and the rest pick the chunk. An effect is masked to the lanes that it applies to, and added to
// just the first row that has its genes on. Each row then gets the sum of the rows whose genes are
// a subset of its own. That takes four additions a row, however many effects there are.
part proofs/sections, proofs/subset_sums

import cpu/simd512
import ./genes { Effect, GeneCount, Genotype, fitness, max_genes, scores_fit }
import ./widths { Score, are_alike }

const row_size = 32
const chunk_rows = 256
pub const chunk_size = chunk_rows * row_size

type Row<S> = [S; row_size]
type Lane = Int where 0 <= it < row_size
type RowNumber = Int where 0 <= it < chunk_rows
pub type ChunkNumber = Int where 0 <= it < chunk_count

// One lane of one of a chunk's rows.
data Cell { row: RowNumber, lane: Lane }

// How many of the rows' eight genes have been summed over.
type SummedGenes = Int where 0 <= it <= 8

// A model's effects, arranged for scoring.
pub type Scorer<S: Score> {
  sections: List<Section>,
  rows: List<u8>,  // the row that each of `amounts` is added to
  amounts: List<Row<S>>,

  // Each row's total, of the sections that are included. Few of those change from one chunk to the
  // next, so this is kept up to date instead of being added up again.
  totals: List<S>,

  pub readonly effects: ProofOnly<List<Effect>>,
} where rows.size == amounts.size and totals.size == chunk_size
  // The sections have every effect between them, and the totals are up to date.
  claim every section in @sections { section.is_listed(@rows, @amounts, @effects) }
  claim have_keys_below(@sections, @effects, section_keys)
  claim are_totals_of(@totals, @sections, @effects)

// The amounts from `start` up to `end` apply to the chunks that are as in `wanted` under `mask`.
data Section {
  key: ProofOnly<Int>,
  mask: ChunkNumber,
  wanted: ChunkNumber,
  start: Size,
  end: Size,
  is_included: Bool = false,
}

// The scores will be exact if `S` can hold them all.
pub fn Scorer.new<S: Score + Number>(effects: [Effect]) -> Scorer<S> {
  require scores_fit(effects)
  claim result.effects == effects

  // The effects of each section are chained together, by their positions plus one.
  var latest = List.filled(section_keys, 0), previous = List.filled(effects.size, 0)
  for index, effect in effects {
    invariant every key in 0..section_keys { latest[key] == last_link(effects, key, index) }

    previous[index] = replace(edit latest[section_key(effect)], index + 1)
  }

  var sections = List<Section>(), rows = List<u8>(), amounts = List<Row<S>>()
  amounts.reserve(effects.size)

  for key, link in latest {
    invariant rows.size == amounts.size and have_keys_below(sections, effects, key)
    invariant every section in sections {
      not section.is_included and section.is_listed(rows, amounts, effects)
    }

    spec before = sections
    if link != 0 {
      sections.push(list_section(edit rows, edit amounts, effects, previous, link))
    }

    prove every number in 0..chunk_count {
      every cell: Cell {
        chunk_total(sections, effects, number, cell) == total_below(effects, key + 1, number, cell)
      }
    } by {
      next_key(effects, key, number, cell)
      if link != 0 {
        one_more_section(before, sections[sections.size - 1], effects, number, cell)
      }
    }
  }

  Scorer {
    sections,
    rows,
    amounts,
    totals: List.filled(chunk_size, S.wrapped(0)),
    effects: proof_only(effects),
  }
}

// Each gene that picks the chunk can be wanted on, wanted off or left out.
const chunk_count = (1 << max_genes) / chunk_size
const section_keys = 3.pow(chunk_count.trailing_zeros())

// Each chunk's number, with its bits read as the digits of a number in base 3.
const in_base_3: List<u16> = List.filled_by(
  chunk_count,
  bits => u16(bits.to_radix(2).parse_digits(3) else panic("bits are digits")),
)

// Effects have the same key if they apply to the same chunks.
inline fn section_key(effect: Effect) -> Int {
  claim 0 <= result < section_keys

  in_base_3[effect.mask / chunk_size] + in_base_3[effect.wanted / chunk_size]
}

// For each row, how far past its section's start its amounts end, or 0 if it has none.
type Slots = [u16; chunk_rows]

// Adds the rows and amounts of one chain of effects.
simd fn list_section<S: Score + Number>(
  edit rows: List<u8>,
  edit amounts: List<Row<S>>,
  effects: [Effect],
  previous: [Int],
  latest: Int,
) -> Section {
  require 0 < latest <= effects.size
  spec key = section_key(effects[latest - 1])
  proved require rows.size == amounts.size,
    is_chained(effects, previous, effects.size),
    latest == last_link(effects, key, effects.size)
  claim result.key == key and not result.is_included
  claim result.mask == effects[latest - 1].mask / chunk_size
    and result.wanted == effects[latest - 1].wanted / chunk_size
  claim result.is_listed(rows, amounts, effects)
  claim start_alike(rows, amounts, old rows, old amounts, old rows.size)

  start = rows.size
  var slots: Slots = [0; chunk_rows], link = latest
  prove every cell: Cell {
    key_total(effects[..link], key, cell) == key_total(effects, key, cell)
  }

  while link != 0 {
    invariant 0 <= link <= effects.size and (link == 0 or section_key(effects[link - 1]) == key)
    invariant is_index(slots, rows, start)
      and start_alike(rows, amounts, old rows, old amounts, start)
    invariant every cell: Cell {
      are_alike<S>(
        slot_amount(slots, amounts, start, cell),
        key_total(effects, key, cell) - key_total(effects[..link], key, cell),
      )
    }

    add_effect(edit rows, edit amounts, edit slots, start, effects[link - 1])
    prove every cell: Cell {
      key_total(effects[..link], key, cell)
        == key_total(effects[..previous[link - 1]], key, cell) + term(effects[link - 1], 0, cell)
    } by {
      one_more_effect(effects, key, link, cell)
      chain_skips_nothing(effects, key, link - 1, cell)
    }

    link = previous[link - 1]
  }

  prove every cell: Cell {
    are_alike<S>(slot_amount(slots, amounts, start, cell), key_total(effects, key, cell))
  }

  prove every row in 0..chunk_rows {
    slots[row] == 0 or any at in start..rows.size { rows[at] == row }
  }

  last = effects[latest - 1]
  Section {
    key: proof_only(key),
    mask: last.mask / chunk_size,
    wanted: last.wanted / chunk_size,
    start,
    end: rows.size,
  }
}

// Picks out the genes that choose a row.
inline fn row_genes(genes: Genotype) -> RowNumber { genes / row_size % chunk_rows }

// "a and not b" is the same as "a", less "a and b". So the amount goes to each subset of the genes
// that have to be off, with its sign changed for each gene in the subset.
inline fn add_effect<S: Score + Number>(
  edit rows: List<u8>,
  edit amounts: List<Row<S>>,
  edit slots: Slots,
  start: Size,
  effect: Effect,
) {
  proved require is_index(slots, rows, start), rows.size == amounts.size
  claim is_index(slots, rows, start) and start_alike(rows, amounts, old rows, old amounts, start)
  claim every cell: Cell {
    are_alike<S>(
      slot_amount(slots, amounts, start, cell),
      slot_amount(old slots, old amounts, start, cell) + term(effect, 0, cell),
    )
  }

  on = row_genes(effect.wanted)
  off = row_genes(effect.mask ^ effect.wanted)
  var subset: RowNumber = 0
  loop {
    invariant every cell: Cell {
      are_alike<S>(
        slot_amount(slots, amounts, start, cell),
        slot_amount(old slots, old amounts, start, cell) + terms_below(effect, subset, cell),
      )
    }

    amount = if u64(subset).count_ones() % 2 == 0 { effect.amount } else { -effect.amount }
    add_to_row(edit rows, edit amounts, edit slots, start, on | subset, effect, amount)
    proof next_subset(effect, subset)
    if subset == off { break }
    subset = (subset - off) & off
  }
}

inline fn add_to_row<S: Score + Number>(
  edit rows: List<u8>,
  edit amounts: List<Row<S>>,
  edit slots: Slots,
  start: Size,
  target: RowNumber,
  effect: Effect,
  amount: Int,
) {
  proved require is_index(slots, rows, start), rows.size == amounts.size
  claim is_index(slots, rows, start) and start_alike(rows, amounts, old rows, old amounts, start)
  claim every cell: Cell {
    are_alike<S>(
      slot_amount(slots, amounts, start, cell),
      slot_amount(old slots, old amounts, start, cell)
        + if cell.row == target and is_in_lane(effect, cell.lane) { amount } else { 0 },
    )
  }

  if slots[target] == 0 {
    rows.push(u8(target))
    amounts.push([S.wrapped(0); row_size])
    slots[target] = u16(rows.size - start)
  }

  add_masked(edit amounts[start + Int(slots[target]) - 1], effect, amount)
}

// Adds `amount` to each lane whose genes are as the effect asks.
inline fn add_masked<S: Score + Number>(edit row: Row<S>, effect: Effect, amount: Int) {
  claim every lane in 0..row_size {
    are_alike<S>(
      row[lane].widened(),
      (old row)[lane].widened() + if is_in_lane(effect, lane) { amount } else { 0 },
    )
  }

  (mask, wanted) = (u16(effect.mask % row_size), u16(effect.wanted % row_size))
  for lane in 0..row_size {
    row[lane] =
      row[lane].wrapping_add(if u16(lane) & mask == wanted { S.wrapped(amount) } else { 0 })
  }
}

// Scores the genotypes from `number * chunk_size` on.
pub simd fn Scorer.fill<S: Score + Number>(edit self, edit chunk: [S], number: ChunkNumber) {
  require chunk.size == chunk_size
  claim @effects == old @effects
  claim every at in 0..chunk_size { is_score(chunk[at], @effects, number * chunk_size + at) } by {
    summed_cell_is_score(chunk, @effects, number, at)
  }

  simd512.enable()
  for index in 0..@sections.size {
    // By the end, the totals include just the sections that apply to this chunk.
    invariant every done in 0..index {
      @sections[done].is_included == (number & @sections[done].mask == @sections[done].wanted)
    }

    section = @sections[index]
    if section.is_included != (number & section.mask == section.wanted) { @switch_section(index) }
  }

  prove every cell: Cell {
    included_total(@sections, @effects, cell) == partial_score(@effects, number, 0, cell)
  } by {
    chunk_included(@sections, @effects, number, cell)
    all_keys(@effects, number, cell)
  }

  sum_rows(edit chunk, @totals, @effects, number)
}

// This is the genotype's fitness, provided that an `S` can hold it.
pub spec fn is_score<S: Score>(score: S, effects: [Effect], genotype: Genotype) -> Bool {
  if S.width().holds(fitness(effects, genotype)) { score.widened() == fitness(effects, genotype) }
}

// Adds a section to the totals, or takes it out if it's included.
inline fn Scorer.switch_section<S: Score + Number>(edit self, index: Size) {
  require index < @sections.size
  claim @effects == old @effects
  claim identical(@sections, (old @sections).with_item_at(index, Section {
    ..(old @sections)[index],
    is_included: not (old @sections)[index].is_included,
  }))

  section = @sections[index]
  if section.is_included {
    update(edit @totals, section, @rows, @amounts, false, @effects)
  } else {
    update(edit @totals, section, @rows, @amounts, true, @effects)
  }

  @sections[index].is_included = not section.is_included
  proof one_section_switched(old @sections, @sections, index, @effects)
}

inline fn update<S: Score + Number>(
  edit totals: [S],
  section: Section,
  rows: [u8],
  amounts: [Row<S>],
  is_added: Bool,
  effects: ProofOnly<List<Effect>>,
) {
  require totals.size == chunk_size, rows.size == amounts.size, section.end <= rows.size
  proved require section.is_listed(rows, amounts, effects)
  claim every cell: Cell {
    total = key_total(effects, section.key, cell)
    are_alike<S>(
      value_at(totals, cell),
      value_at(old totals, cell) + if is_added { total } else { -total },
    )
  }

  for index in section.start..section.end {
    invariant every cell: Cell {
      total = if any at in section.start..index { rows[at] == cell.row } {
        key_total(effects, section.key, cell)
      } else {
        0
      }

      are_alike<S>(
        value_at(totals, cell),
        value_at(old totals, cell) + if is_added { total } else { -total },
      )
    }

    update_row(edit totals, Int(rows[index]), amounts[index], is_added)
  }
}

inline fn update_row<S: Score + Number>(
  edit totals: [S],
  target: RowNumber,
  amounts: Row<S>,
  is_added: Bool,
) {
  require totals.size == chunk_size
  claim every cell: Cell {
    amount = amounts[cell.lane].widened()
    if cell.row == target {
      are_alike<S>(
        value_at(totals, cell),
        value_at(old totals, cell) + if is_added { amount } else { -amount },
      )
    } else {
      value_at(totals, cell) == value_at(old totals, cell)
    }
  }

  for lane in 0..row_size {
    total = totals[target * row_size + lane]
    totals[target * row_size + lane] = if is_added {
      total.wrapping_add(amounts[lane])
    } else {
      total.wrapping_sub(amounts[lane])
    }
  }
}

// The rows' eight genes are summed over four at a time, since 16 rows fit in the registers.
inline fn sum_rows<S: Score + Number>(
  edit chunk: [S],
  totals: [S],
  effects: ProofOnly<List<Effect>>,
  number: ChunkNumber,
) {
  require chunk.size == chunk_size, totals.size == chunk_size
  proved require every row in 0..chunk_rows { is_summed(totals, effects, number, 0, row) }
  claim every row in 0..chunk_rows { is_summed(chunk, effects, number, 8, row) }

  for group in 0..16 {
    invariant every row in 0..group * 16 { is_summed(chunk, effects, number, 4, row) }

    rows = subset_sums(totals, group * 16, 1, effects, number, 0)
    store_rows(edit chunk, group * 16, 1, rows)
  }

  for group in 0..16 {
    invariant every row in 0..chunk_rows {
      is_summed(chunk, effects, number, if row % 16 < group { 8 } else { 4 }, row)
    }

    rows = subset_sums(chunk, group, 16, effects, number, 4)
    store_rows(edit chunk, group, 16, rows)
  }
}

// Loads 16 rows that are `stride` apart, and adds to each the rows whose numbers are subsets of
// its own.
inline fn subset_sums<S: Score + Number>(
  scores: [S],
  first: RowNumber,
  stride: Size,
  effects: ProofOnly<List<Effect>>,
  number: ChunkNumber,
  summed: SummedGenes,
) -> [Row<S>; 16] {
  require first + 15 * stride < chunk_rows, scores.size == chunk_size
  proved require (summed == 0 and stride == 1 and first % 16 == 0)
    or (summed == 4 and stride == 16 and first < 16)
  proved require every at in 0..16 {
    is_summed(scores, effects, number, summed, first + at * stride)
  }

  claim every row in 0..16 {
    every lane in 0..row_size {
      are_alike<S>(
        result[row][lane].widened(),
        partial_score(effects, number, summed + 4, Cell { row: first + row * stride, lane }),
      )
    }
  } by {
    subset_sum_is_partial(scores, effects, number, summed, first, stride, 4, row, lane)
  }

  var rows = [[S.wrapped(0); row_size]; 16]
  for row in 0..16 {
    invariant every r in 0..row {
      every k in 0..row_size {
        rows[r][k].widened() == lane_at(scores, first + r * stride, k)
      }
    }

    for lane in 0..row_size {
      rows[row][lane] = scores[(first + row * stride) * row_size + lane]
    }
  }

  for gene in 0..4 {
    invariant every r in 0..16 {
      every k in 0..row_size {
        are_alike<S>(rows[r][k].widened(), subset_sum(scores, first, stride, gene, r, k))
      }
    }

    sum_over(edit rows, gene)
  }

  rows
}

// Adds to each row that has `gene` on the row that has it off.
inline fn sum_over<S: Score + Number>(edit rows: [Row<S>; 16], gene: Size) {
  require gene < 4
  claim every r in 0..16 {
    every k in 0..row_size { rows[r][k] == summed_over(old rows, gene, r, k) }
  }

  for row in 0..16 {
    if row & (1 << gene) != 0 { rows[row] = row_sum(rows[row], rows[row ^ (1 << gene)]) }
  }
}

inline fn row_sum<S: Score + Number>(a: Row<S>, b: Row<S>) -> Row<S> {
  claim every lane in 0..row_size { result[lane] == a[lane].wrapping_add(b[lane]) }

  var sum = a
  for lane in 0..row_size { sum[lane] = a[lane].wrapping_add(b[lane]) }
  sum
}

inline fn store_rows<S: Score + Number>(
  edit scores: [S],
  first: Size,
  stride: Size,
  rows: [Row<S>; 16],
) {
  require first + 15 * stride < chunk_rows, scores.size == chunk_size, stride == 1 or stride == 16
  claim is_stored(scores, old scores, first, stride, rows, 16)

  for row in 0..16 { store_row(edit scores, first + row * stride, rows[row]) }
}

inline fn store_row<S: Score + Number>(edit scores: [S], at: RowNumber, values: Row<S>) {
  require scores.size == chunk_size
  claim every cell: Cell {
    value_at(scores, cell)
      == if cell.row == at { values[cell.lane].widened() } else { value_at(old scores, cell) }
  }

  for lane in 0..row_size { scores[at * row_size + lane] = values[lane] }
}

pub spec fn are_scores<S: Score>(scores: [S], effects: [Effect]) -> Bool {
  scores.size <= 1 << max_genes
    and every genotype, score in scores { is_score(score, effects, genotype) }
}

// Returns the score of each genotype, at that genotype's index.
pub fn score_all<S: Score + Number>(gene_count: GeneCount, effects: [Effect]) -> List<S> {
  claim result.size == 1 << gene_count and are_scores(result, effects)

  var scores = new_table<S>(1 << gene_count)
  score_into(edit scores, effects)
  scores
}

pub fn score_into<S: Score + Number>(edit scores: [S], effects: [Effect]) {
  require scores.size.is_power_of_two(), effects.all(effect => effect.mask < scores.size)
  require scores.size <= 1 << max_genes
  claim are_scores(scores, effects)

  var scorer = Scorer<S>.new(effects)
  if scores.size < chunk_size {
    var chunk = List.filled(chunk_size, S.wrapped(0))
    scorer.fill(edit chunk, 0)
    return scores.copy_from(chunk[..scores.size])
  }

  // The system has just cleared the table from its start, so its end is likelier to be cached.
  for number in reverse 0..scores.size / chunk_size {
    invariant every genotype in number * chunk_size..scores.size {
      is_score(scores[genotype], effects, genotype)
    }

    scorer.fill(edit scores.chunk(number, chunk_size), number)
  }
}

// A million scores take a whole number of huge pages, but with the list's header they'd take a
// little more, and Linux then wouldn't align them to one. So the list starts just short, and grows.
// That takes about 0.15 ms, where ordinary pages take 0.65 ms.
fn new_table<S: Score + Number>(size: Size) -> List<S> {
  spare = min(size, 256)
  var scores = List.filled(size - spare, S.wrapped(0))
  scores.reserve_exact(spare)
  scores.grow_to(size, S.wrapped(0))
  scores
}
