// Every genotype's fitness in one environment.
import ./blocks { Lanes, Patch, block_size }
import ./genes { Effect, Gene, GeneCount, Genotype }
import ./neighbors
import ./scoring
import ./summits { Summit }
import ./widths { Width }

// Each genotype's score, at that genotype's index.
pub type Scores = bits16(List<i16>) | bits32(List<i32>) | bits64(List<Int>)

fn Scores.count(self) -> Size {
  match self {
    :bits16(scores) => scores.size
    :bits32(scores) => scores.size
    :bits64(scores) => scores.size
  }
}

pub type Landscape { pub readonly gene_count: GeneCount, pub readonly scores: Scores }
  where scores.count() == 1 << gene_count

pub fn Landscape.new(gene_count: GeneCount, effects: [Effect]) -> Landscape {
  Landscape { gene_count, scores: Scores.new(gene_count, effects, widths.choose(effects)) }
}

fn Scores.new(gene_count: GeneCount, effects: [Effect], width: Width) -> Scores {
  match width {
    :bits16 => :bits16(scoring.score_all<i16>(gene_count, effects))
    :bits32 => :bits32(scoring.score_all<i32>(gene_count, effects))
    :bits64 => :bits64(scoring.score_all<Int>(gene_count, effects))
  }
}

// Scores other effects in the same memory, if that's wide enough.
pub fn Landscape.rescore(edit self, effects: [Effect]) {
  width = widths.choose(effects)
  match edit @scores {
    :bits16(scores) if width is :bits16 => scoring.score_into(edit scores, effects)
    :bits32(scores) if width is not :bits64 => scoring.score_into(edit scores, effects)
    :bits64(scores) => scoring.score_into(edit scores, effects)
    else => @scores = Scores.new(@gene_count, effects, width)
  }
}

pub fn Landscape.of_scores(gene_count: GeneCount, take scores: List<Int>) -> Landscape {
  require scores.size == 1 << gene_count

  Landscape { gene_count, scores: :bits64(scores) }
}

pub inline fn Landscape.genotype_count(self) -> Size { 1 << @gene_count }

pub fn Landscape.block_count(self) -> Size { @genotype_count().ceil_div(block_size) }

pub inline fn Landscape.score(self, genotype: Int) -> Int {
  match @scores {
    :bits16(scores) => Int(scores[genotype])
    :bits32(scores) => Int(scores[genotype])
    :bits64(scores) => scores[genotype]
  }
}

// No single change helps.
pub spec fn Landscape.is_peak(self, genotype: Int) -> Bool {
  0 <= genotype < @genotype_count()
    and every gene in 0..@gene_count { @score(genotype ^ (1 << gene)) <= @score(genotype) }
}

pub spec fn Landscape.are_peaks(self, patch: Patch) -> Bool {
  every lane in 0..64 {
    if has_bit(patch.lanes, lane) { @is_peak(patch.block * block_size + lane) }
  }
}

// These lanes are exactly the block's peaks.
pub spec fn Landscape.are_stuck(self, block: Int, lanes: Lanes) -> Bool {
  every lane in 0..64 { has_bit(lanes, lane) == @is_peak(block * block_size + lane) }
}

// Returns the summit of each block that has any peaks, in order.
pub fn Landscape.summits(self) -> List<Summit> {
  match @scores {
    :bits16(scores) => summits.find_all(scores, @gene_count)
    :bits32(scores) => summits.find_all(scores, @gene_count)
    :bits64(scores) => summits.find_all(scores, @gene_count)
  }
}

// The genotypes of a block whose fitness stays the same when `gene` changes.
pub fn Landscape.level(self, block: Size, gene: Gene) -> Lanes {
  match @scores {
    :bits16(scores) => neighbors.level(scores, block, gene)
    :bits32(scores) => neighbors.level(scores, block, gene)
    :bits64(scores) => neighbors.level(scores, block, gene)
  }
}
