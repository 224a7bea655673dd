// Why the scores are exact. `partial_score` says what a row should hold, in numbers that never
// wrap, once some of the rows' genes have been summed over. The code keeps each row alike to that.
part of scoring

// An effect's sign in a row, or 0, once the first `summed` of the rows' genes have been summed
// over. Those genes have to be as it asks. The others are as `add_effect` left them.
spec fn sign_in(row: RowNumber, on: RowNumber, off: RowNumber, summed: SummedGenes) -> Int {
  opaque

  done = (1 << summed) - 1
  if (row ^ on) & (((on | off) & done) | (~off & ~done)) != 0 { return 0 }
  if u64(row & off & ~done).count_ones() % 2 == 0 { 1 } else { -1 }
}

spec fn is_in_lane(effect: Effect, lane: Lane) -> Bool {
  opaque

  lane & (effect.mask % row_size) == effect.wanted % row_size
}

// What an effect adds to a cell, in the chunks that it applies to.
spec fn term(effect: Effect, summed: SummedGenes, cell: Cell) -> Int {
  opaque

  sign = sign_in(cell.row, row_genes(effect.wanted), row_genes(effect.mask ^ effect.wanted), summed)
  if sign == 0 or not is_in_lane(effect, cell.lane) { return 0 }
  if sign > 0 { effect.amount } else { -effect.amount }
}

spec fn is_in_chunk(effect: Effect, number: ChunkNumber) -> Bool {
  number & (effect.mask / chunk_size) == effect.wanted / chunk_size
}

spec fn partial_score(
  effects: [Effect],
  number: ChunkNumber,
  summed: SummedGenes,
  cell: Cell,
) -> Int {
  opaque

  effects.sum(effect => if is_in_chunk(effect, number) { term(effect, summed, cell) } else { 0 })
}

proof fn signs_add_up(row: RowNumber, on: RowNumber, off: RowNumber, gene: SummedGenes) {
  require on & off == 0, gene < 8
  claim sign_in(row, on, off, gene + 1)
    == sign_in(row, on, off, gene)
      + if row & (1 << gene) != 0 { sign_in(row ^ (1 << gene), on, off, gene) } else { 0 } by bits
}

proof fn terms_add_up(effect: Effect, gene: SummedGenes, cell: Cell) {
  require gene < 8
  claim term(effect, gene + 1, cell)
    == term(effect, gene, cell)
      + if cell.row & (1 << gene) != 0 {
        term(effect, gene, Cell { ..cell, row: cell.row ^ (1 << gene) })
      } else {
        0
      }

  signs_add_up(cell.row, row_genes(effect.wanted), row_genes(effect.mask ^ effect.wanted), gene)
}

// To sum over one more gene, each row that has it on gets the row that has it off.
proof fn sum_over_gene(effects: [Effect], number: ChunkNumber, gene: SummedGenes, cell: Cell) {
  require gene < 8
  claim partial_score(effects, number, gene + 1, cell)
    == partial_score(effects, number, gene, cell)
      + if cell.row & (1 << gene) != 0 {
        partial_score(effects, number, gene, Cell { ..cell, row: cell.row ^ (1 << gene) })
      } else {
        0
      }

  if effects.last() is some(last) {
    terms_add_up(last, gene, cell)
    sum_over_gene(effects[..effects.size - 1], number, gene, cell)
  }
}

proof fn last_term(effect: Effect, number: ChunkNumber, cell: Cell) {
  claim effect.share(number * chunk_size + cell.row * row_size + cell.lane)
    == if is_in_chunk(effect, number) { term(effect, 8, cell) } else { 0 } by bits
}

// Once all eight have been summed over, a row has its genotypes' scores.
proof fn fully_summed(effects: [Effect], number: ChunkNumber, cell: Cell) {
  claim partial_score(effects, number, 8, cell)
    == fitness(effects, number * chunk_size + cell.row * row_size + cell.lane)

  if effects.last() is some(last) {
    last_term(last, number, cell)
    fully_summed(effects[..effects.size - 1], number, cell)
  }
}

spec fn value_at<S: Score>(scores: [S], cell: Cell) -> Int { lane_at(scores, cell.row, cell.lane) }

spec fn lane_at<S: Score>(scores: [S], row: Int, lane: Int) -> Int {
  if scores.get(row * row_size + lane) is some(score) { score.widened() } else { 0 }
}

// A row is as it should be once `summed` genes have been summed over.
spec fn is_summed<S: Score>(
  scores: [S],
  effects: [Effect],
  number: ChunkNumber,
  summed: SummedGenes,
  row: RowNumber,
) -> Bool {
  every lane in 0..row_size {
    are_alike<S>(
      value_at(scores, Cell { row, lane }),
      partial_score(effects, number, summed, Cell { row, lane }),
    )
  }
}

// What `subset_sums` makes of a row, after `genes` of its four passes.
spec fn subset_sum<S: Score>(
  scores: [S],
  first: Int,
  stride: Int,
  genes: Int,
  row: Int,
  lane: Int,
) -> Int {
  if not 0 < genes <= 4 or not 0 <= row < 16 { return lane_at(scores, first + row * stride, lane) }
  bit = 1 << (genes - 1)
  subset_sum(scores, first, stride, genes - 1, row, lane)
    + if row & bit != 0 {
      subset_sum(scores, first, stride, genes - 1, row ^ bit, lane)
    } else {
      0
    }
}

proof fn subset_sum_is_partial<S: Score>(
  scores: [S],
  effects: [Effect],
  number: ChunkNumber,
  summed: SummedGenes,
  first: RowNumber,
  stride: Int,
  genes: Int,
  row: Int,
  lane: Lane,
) {
  require (summed == 0 and stride == 1 and first % 16 == 0)
    or (summed == 4 and stride == 16 and first < 16)
  require 0 <= genes <= 4, 0 <= row < 16
  require every at in 0..16 {
    is_summed(scores, effects, number, summed, first + at * stride)
  }

  decreases genes
  claim are_alike<S>(
    subset_sum(scores, first, stride, genes, row, lane),
    partial_score(effects, number, summed + genes, Cell { row: first + row * stride, lane }),
  )

  if genes > 0 {
    (here, other) = (first + row * stride, row ^ (1 << (genes - 1)))
    gene = summed + genes - 1
    prove 0 <= other < 16
    prove (here & (1 << gene) != 0) == (row & (1 << (genes - 1)) != 0)
      and here ^ (1 << gene) == first + other * stride

    subset_sum_is_partial(scores, effects, number, summed, first, stride, genes - 1, row, lane)
    subset_sum_is_partial(scores, effects, number, summed, first, stride, genes - 1, other, lane)
    sum_over_gene(effects, number, gene, Cell { row: here, lane })
  }
}

spec fn summed_over<S: Score + Number>(rows: [Row<S>; 16], gene: Int, row: Int, lane: Lane) -> S {
  require 0 <= gene < 4, 0 <= row < 16

  if row & (1 << gene) != 0 {
    rows[row][lane].wrapping_add(rows[row ^ (1 << gene)][lane])
  } else {
    rows[row][lane]
  }
}

spec fn is_stored<S: Score>(
  scores: [S],
  before: [S],
  first: Int,
  stride: Int,
  rows: [Row<S>; 16],
  count: Int,
) -> Bool {
  every cell: Cell {
    at = if stride == 1 { cell.row - first } else { (cell.row - first) / 16 }
    value_at(scores, cell)
      == if 0 <= at < min(count, 16) and (stride == 1 or cell.row == first + at * 16) {
        rows[at][cell.lane].widened()
      } else {
        value_at(before, cell)
      }
  }
}

proof fn summed_cell_is_score<S: Score>(
  chunk: [S],
  effects: [Effect],
  number: ChunkNumber,
  at: Int,
) {
  require 0 <= at < chunk_size,
    chunk.size == chunk_size,
    is_summed(chunk, effects, number, 8, at / row_size)
  claim is_score(chunk[at], effects, number * chunk_size + at)

  cell = Cell { row: at / row_size, lane: at % row_size }
  fully_summed(effects, number, cell)
}
