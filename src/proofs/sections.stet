// Why the totals that `fill` starts from have each effect that applies to its chunk, once.
part of scoring

// What the effects that have this key add to a cell, before any summing.
spec fn key_total(effects: [Effect], key: Int, cell: Cell) -> Int {
  opaque

  effects.sum(effect => if section_key(effect) == key { term(effect, 0, cell) } else { 0 })
}

// The position plus one of the last effect before `end` that has this key, or 0 if there's none.
spec fn last_link(effects: [Effect], key: Int, end: Int) -> Int {
  claim 0 <= result <= max(end, 0) and result <= effects.size
  claim result == 0 or section_key(effects[result - 1]) == key
  claim if end <= effects.size {
    every at in result..end { section_key(effects[at]) != key }
  }

  if not 0 < end <= effects.size { return 0 }
  if section_key(effects[end - 1]) == key { end } else { last_link(effects, key, end - 1) }
}

spec fn is_chained(effects: [Effect], previous: [Int], count: Int) -> Bool {
  count <= previous.size and previous.size == effects.size and every at in 0..count {
    previous[at] == last_link(effects, section_key(effects[at]), at)
  }
}

proof fn one_more_effect(effects: [Effect], key: Int, end: Int, cell: Cell) {
  require 0 < end <= effects.size
  claim key_total(effects[..end], key, cell)
    == key_total(effects[..end - 1], key, cell)
      + if section_key(effects[end - 1]) == key { term(effects[end - 1], 0, cell) } else { 0 }
}

// A chain only skips effects that add nothing to its total.
proof fn chain_skips_nothing(effects: [Effect], key: Int, end: Int, cell: Cell) {
  require 0 <= end <= effects.size
  claim key_total(effects[..last_link(effects, key, end)], key, cell)
    == key_total(effects[..end], key, cell)

  if end > 0 { chain_skips_nothing(effects, key, end - 1, cell) }
}

proof fn key_decides_chunks(a: Effect, b: Effect) {
  require section_key(a) == section_key(b)
  claim a.mask / chunk_size == b.mask / chunk_size
    and a.wanted / chunk_size == b.wanted / chunk_size by bits
}

// A chunk's total from the keys below `end`.
spec fn total_below(effects: [Effect], end: Int, number: ChunkNumber, cell: Cell) -> Int {
  opaque

  effects.sum(effect => if section_key(effect) < end and is_in_chunk(effect, number) {
    term(effect, 0, cell)
  } else {
    0
  })
}

proof fn one_more_key(effects: [Effect], key: Int, applies: Bool, number: ChunkNumber, cell: Cell) {
  require every effect in effects {
    if section_key(effect) == key { is_in_chunk(effect, number) == applies }
  }

  claim total_below(effects, key + 1, number, cell)
    == total_below(effects, key, number, cell)
      + if applies { key_total(effects, key, cell) } else { 0 }

  if not effects.is_empty() {
    one_more_key(effects[..effects.size - 1], key, applies, number, cell)
  }
}

// A key's effects all apply to the chunks that its last one does.
proof fn next_key(effects: [Effect], key: Int, number: ChunkNumber, cell: Cell) {
  spec link = last_link(effects, key, effects.size)
  spec applies = link != 0 and is_in_chunk(effects[link - 1], number)
  claim total_below(effects, key + 1, number, cell)
    == total_below(effects, key, number, cell)
      + if applies { key_total(effects, key, cell) } else { 0 }

  prove every effect in effects {
    if section_key(effect) == key { is_in_chunk(effect, number) == applies }
  } by {
    key_decides_chunks(effect, effects[link - 1])
  }

  one_more_key(effects, key, applies, number, cell)
}

proof fn all_keys(effects: [Effect], number: ChunkNumber, cell: Cell) {
  claim total_below(effects, 0, number, cell) == 0
  claim total_below(effects, section_keys, number, cell) == partial_score(effects, number, 0, cell)

  if not effects.is_empty() { all_keys(effects[..effects.size - 1], number, cell) }
}

// `slots` finds each of the rows from `start` on, and no other.
spec fn is_index(slots: Slots, rows: [u8], start: Size) -> Bool {
  start <= rows.size
    and every at in start..rows.size { start + slots[rows[at]] - 1 == at }
    and every row in 0..chunk_rows {
      slots[row] == 0 or (start + slots[row] <= rows.size and rows[start + slots[row] - 1] == row)
    }
}

spec fn slot_amount<S: Score>(slots: Slots, amounts: [Row<S>], start: Size, cell: Cell) -> Int {
  end = start + slots[cell.row]
  if start < end <= amounts.size { amounts[end - 1][cell.lane].widened() } else { 0 }
}

// The section lists each row that its effects add to, once, with their total.
spec fn Section.is_listed<S: Score>(
  self,
  rows: [u8],
  amounts: [Row<S>],
  effects: [Effect],
) -> Bool {
  @start <= @end <= rows.size
    and rows.size == amounts.size
    and every at in @start..@end {
      every earlier in @start..at { rows[earlier] != rows[at] }
    }
    and every at in @start..@end {
      every lane in 0..row_size {
        are_alike<S>(
          amounts[at][lane].widened(),
          key_total(effects, @key, Cell { row: Int(rows[at]), lane }),
        )
      }
    }
    and every cell: Cell {
      are_alike<S>(0, key_total(effects, @key, cell))
        or any at in @start..@end { rows[at] == cell.row }
    }
}

spec fn included_total(sections: [Section], effects: [Effect], cell: Cell) -> Int {
  opaque

  sections.sum(section => if section.is_included {
    key_total(effects, section.key, cell)
  } else {
    0
  })
}

spec fn chunk_total(
  sections: [Section],
  effects: [Effect],
  number: ChunkNumber,
  cell: Cell,
) -> Int {
  opaque

  sections.sum(section => if number & section.mask == section.wanted {
    key_total(effects, section.key, cell)
  } else {
    0
  })
}

// In each chunk, the sections that apply have just the effects that apply, of the keys below `end`.
spec fn have_keys_below(sections: [Section], effects: [Effect], end: Int) -> Bool {
  every number in 0..chunk_count {
    every cell: Cell {
      chunk_total(sections, effects, number, cell) == total_below(effects, end, number, cell)
    }
  }
}

spec fn are_totals_of<S: Score>(totals: [S], sections: [Section], effects: [Effect]) -> Bool {
  every cell: Cell {
    are_alike<S>(value_at(totals, cell), included_total(sections, effects, cell))
  }
}

proof fn one_more_section(
  sections: [Section],
  section: Section,
  effects: [Effect],
  number: ChunkNumber,
  cell: Cell,
) {
  claim chunk_total(sections + [section], effects, number, cell)
    == chunk_total(sections, effects, number, cell)
      + if number & section.mask == section.wanted {
        key_total(effects, section.key, cell)
      } else {
        0
      }
}

proof fn chunk_included(sections: [Section], effects: [Effect], number: ChunkNumber, cell: Cell) {
  require every section in sections {
    section.is_included == (number & section.mask == section.wanted)
  }

  claim included_total(sections, effects, cell) == chunk_total(sections, effects, number, cell)
}

// What changes when one section is included or left out.
proof fn one_section_switched(before: [Section], after: [Section], at: Int, effects: [Effect]) {
  require 0 <= at < before.size
  require identical(after, before.with_item_at(at, Section {
    ..before[at],
    is_included: not before[at].is_included,
  }))

  claim every number in 0..chunk_count {
    every cell: Cell {
      chunk_total(after, effects, number, cell) == chunk_total(before, effects, number, cell)
    }
  }

  claim every cell: Cell {
    total = key_total(effects, before[at].key, cell)
    included_total(after, effects, cell)
      == included_total(before, effects, cell) + if before[at].is_included { -total } else { total }
  }
}

spec fn start_alike<S: Score + Number>(
  rows: [u8],
  amounts: [Row<S>],
  old_rows: [u8],
  old_amounts: [Row<S>],
  count: Int,
) -> Bool {
  count <= rows.size
    and rows.size == amounts.size
    and count <= old_rows.size
    and count <= old_amounts.size
    and every at in 0..count { rows[at] == old_rows[at] }
    and every at in 0..count { identical(amounts[at], old_amounts[at]) }
}

// An effect's term, if `add_effect` comes to this row before it comes to `subset`.
spec fn terms_below(effect: Effect, subset: Int, cell: Cell) -> Int {
  opaque

  claim if subset == 0 { result == 0 }
  claim if subset == chunk_rows { result == term(effect, 0, cell) }

  if cell.row & row_genes(effect.mask ^ effect.wanted) < subset { term(effect, 0, cell) } else { 0 }
}

proof fn next_subset(effect: Effect, subset: RowNumber) {
  spec off = row_genes(effect.mask ^ effect.wanted)
  spec next = if subset == off { chunk_rows } else { (subset - off) & off }
  spec amount = if u64(subset).count_ones() % 2 == 0 { effect.amount } else { -effect.amount }

  require subset & off == subset

  claim every cell: Cell {
    terms_below(effect, next, cell)
      == terms_below(effect, subset, cell)
        + if cell.row == row_genes(effect.wanted) | subset and is_in_lane(effect, cell.lane) {
          amount
        } else {
          0
        }
  } by {
    (on, row) = (row_genes(effect.wanted), cell.row)
    prove (row & off < next) == (row & off <= subset) by bits
    prove (row == on | subset) == (row & off == subset and sign_in(row, on, off, 0) != 0) by bits
  }
}
