// Every genotype's fitness in one environment.
import ./blocks { Lanes, block_size }
import ./genes { Effect, Gene, GeneCount, Genotype, fitness, flipped }
import ./neighbors
import ./scoring
import ./summits { Summit }
import ./widths { Width }

// Each genotype's score, at that genotype's index.
pub type Scores = bits16(List<i16>) | bits32(List<i32>) | bits64(List<Int>)

fn Scores.count(self) -> Size {
  match self {
    :bits16(scores) => scores.size
    :bits32(scores) => scores.size
    :bits64(scores) => scores.size
  }
}

pub type Landscape { pub readonly gene_count: GeneCount, pub readonly scores: Scores }
  where scores.count() == 1 << gene_count

// Every genotype's score is exactly the sum of the effects that apply to it.
pub spec fn Landscape.is_of(self, effects: [Effect]) -> Bool {
  every genotype in 0..@genotype_count() { @score(genotype) == fitness(effects, genotype) }
}

pub fn Landscape.new(gene_count: GeneCount, effects: [Effect]) -> Landscape {
  claim result.gene_count == gene_count and result.is_of(effects)

  Landscape { gene_count, scores: Scores.new(gene_count, effects, widths.choose(effects)) }
}

fn Scores.new(gene_count: GeneCount, effects: [Effect], width: Width) -> Scores {
  match width {
    :bits16 => :bits16(scoring.score_all<i16>(gene_count, effects))
    :bits32 => :bits32(scoring.score_all<i32>(gene_count, effects))
    :bits64 => :bits64(scoring.score_all<Int>(gene_count, effects))
  }
}

// Scores other effects in the same memory, if that's wide enough.
pub fn Landscape.reused_for(take self, effects: [Effect]) -> Landscape {
  claim result.gene_count == old @gene_count and result.is_of(effects)

  width = widths.choose(effects)
  match edit @scores {
    :bits16(scores) if width is :bits16 => scoring.score_into(edit scores, effects)
    :bits32(scores) if width is not :bits64 => scoring.score_into(edit scores, effects)
    :bits64(scores) => scoring.score_into(edit scores, effects)
    else => @scores = Scores.new(@gene_count, effects, width)
  }

  self
}

pub fn Landscape.of_scores(gene_count: GeneCount, take scores: List<Int>) -> Landscape {
  require scores.size == 1 << gene_count

  Landscape { gene_count, scores: :bits64(scores) }
}

pub inline fn Landscape.genotype_count(self) -> Size { 1 << @gene_count }

pub fn Landscape.block_count(self) -> Size { @genotype_count().ceil_div(block_size) }

pub inline fn Landscape.score(self, genotype: Int) -> Int {
  require 0 <= genotype < @scores.count()
  claim never panics

  match @scores {
    :bits16(scores) => Int(scores[genotype])
    :bits32(scores) => Int(scores[genotype])
    :bits64(scores) => scores[genotype]
  }
}

// Starts to fetch a genotype's score.
pub inline fn Landscape.prefetch(self, genotype: Int) {
  match @scores {
    :bits16(scores) => scores.prefetch(genotype)
    :bits32(scores) => scores.prefetch(genotype)
    :bits64(scores) => scores.prefetch(genotype)
  }
}

// No single change helps.
pub spec fn Landscape.is_peak(self, genotype: Int) -> Bool {
  0 <= genotype < @genotype_count()
    and every gene in 0..@gene_count { @score(genotype ^ (1 << gene)) <= @score(genotype) }
}

// Changing this gene leaves the fitness as it was.
pub spec fn Landscape.is_tie(self, genotype: Genotype, gene: Gene) -> Bool {
  neighbor = flipped(genotype, gene)
  genotype < @genotype_count()
    and neighbor < @genotype_count()
    and @score(neighbor) == @score(genotype)
}

// Every single change does harm.
pub spec fn Landscape.is_strict_peak(self, genotype: Int) -> Bool {
  0 <= genotype < @genotype_count()
    and every gene in 0..@gene_count { @score(genotype ^ (1 << gene)) < @score(genotype) }
}

pub spec fn Landscape.has_ties_marked(self, summit: Summit) -> Bool {
  every lane in 0..64 {
    if has_bit(summit.stuck, lane) and not has_bit(summit.tied, lane) {
      @is_strict_peak(summit.block * block_size + lane)
    }
  }
}

// These lanes are exactly the block's peaks.
pub spec fn Landscape.are_stuck(self, block: Int, lanes: Lanes) -> Bool {
  every lane in 0..64 { has_bit(lanes, lane) == @is_peak(block * block_size + lane) }
}

// The same rule as `is_peak`, as summits.stet has it for one width.
spec fn Landscape.is_unbeaten(self, genotype: Int) -> Bool {
  match @scores {
    :bits16(scores) => summits.is_unbeaten(scores, genotype, 0, @gene_count)
    :bits32(scores) => summits.is_unbeaten(scores, genotype, 0, @gene_count)
    :bits64(scores) => summits.is_unbeaten(scores, genotype, 0, @gene_count)
  }
}

proof fn peaks_are_unbeaten(landscape: Landscape, genotype: Int) {
  claim landscape.is_peak(genotype) == landscape.is_unbeaten(genotype)

  if 0 <= genotype < landscape.genotype_count() {
    prove every gene in 0..landscape.gene_count {
      0 <= genotype ^ (1 << gene) < landscape.genotype_count()
    }
  }
}

// Returns the summit of each block that has any peaks, in order.
pub fn Landscape.summits(self) -> List<Summit> {
  claim every summit in result { @are_stuck(summit.block, summit.stuck) }
  claim every summit in result { @has_ties_marked(summit) }
  claim summits.are_in_order(result)
  claim every genotype: Int {
    if @is_peak(genotype) {
      any summit in result { summit.block == genotype / block_size }
    }
  }

  prove every genotype: Int { @is_peak(genotype) == @is_unbeaten(genotype) } by {
    peaks_are_unbeaten(self, genotype)
  }

  match @scores {
    :bits16(scores) => summits.find_all(scores, @gene_count)
    :bits32(scores) => summits.find_all(scores, @gene_count)
    :bits64(scores) => summits.find_all(scores, @gene_count)
  }
}

// The genotypes of a block whose fitness stays the same when `gene` changes.
pub fn Landscape.level(self, block: Size, gene: Gene) -> Lanes {
  claim every genotype: Genotype {
    if genotype / block_size == block and genotype < @genotype_count() {
      has_bit(result, genotype % block_size) == @is_tie(genotype, gene)
    }
  }

  match @scores {
    :bits16(scores) => neighbors.level(scores, block, gene)
    :bits32(scores) => neighbors.level(scores, block, gene)
    :bits64(scores) => neighbors.level(scores, block, gene)
  }
}
