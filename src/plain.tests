// Slow and obvious versions of the rules, and generated models, for the other tests to share.
// Nothing here calls the code that it's compared with.
import random
import ./genes { Effect, GeneCount }

// How many genes a generated model has.
pub type GenesUpTo<most> = Int where 1 <= it <= most

pub fn is_on(genotype: Int, gene: Int) -> Bool { genotype / 2.pow(gene) % 2 == 1 }

pub fn score(gene_count: Int, effects: [Effect], genotype: Int) -> Int {
  var total = 0
  for effect in effects {
    var applies = true
    for gene in 0..gene_count {
      if is_on(effect.mask, gene) and is_on(genotype, gene) != is_on(effect.wanted, gene) {
        applies = false
      }
    }

    if applies { total += effect.amount }
  }

  total
}

pub fn scores(gene_count: Int, effects: [Effect]) -> List<Int> {
  List.filled_by(2.pow(gene_count), genotype => score(gene_count, effects, genotype))
}

// Each effect mentions up to four genes, and its amount is at most `largest` either way.
pub fn random_effects(seed: u64, gene_count: GeneCount, count: Int, largest: Int) -> List<Effect> {
  var rng = random.new(seed), effects = List<Effect>()
  for _ in 0..count {
    var mask = 0
    for _ in 0..rng.below(5) { mask |= 1 << rng.below(gene_count) }
    wanted = mask & rng.below(1 << gene_count)
    effects.push(Effect { amount: rng.below(2 * largest + 1) - largest, mask, wanted })
  }

  effects
}

pub fn gene_names(gene_count: Int) -> List<Text> { List.filled_by(gene_count, gene => "g{gene}") }

// Writes a model whose genes are named g0, g1 and so on.
pub fn model_text(gene_count: Int, effects: [Effect]) -> Text {
  "genes {gene_names(gene_count).join(" ")}\n{effect_lines(gene_count, effects)}"
}

pub fn effect_lines(gene_count: Int, effects: [Effect]) -> Text {
  var text = ""
  for effect in effects {
    var terms = List<Text>()
    for gene in 0..gene_count {
      if not is_on(effect.mask, gene) { continue }
      terms.push(if is_on(effect.wanted, gene) { "g{gene}" } else { "not g{gene}" })
    }

    text.add("{effect.amount} {if terms.is_empty() { "always" } else { terms.join(" and ") }}\n")
  }

  text
}

pub fn neighbor(genotype: Int, gene: Int) -> Int {
  if is_on(genotype, gene) { genotype - 2.pow(gene) } else { genotype + 2.pow(gene) }
}

pub fn neighbors(gene_count: Int, genotype: Int) -> List<Int> {
  List.filled_by(gene_count, gene => neighbor(genotype, gene))
}

pub fn has_better_neighbor(gene_count: Int, heights: [Int], genotype: Int) -> Bool {
  neighbors(gene_count, genotype).any(other => heights[other] > heights[genotype])
}

// A landscape to generate. With few levels it's full of ties, and with 8 genes it has four blocks.
pub data Terrain { seed: u64, gene_count: GenesUpTo<8>, levels: Levels, is_random: Bool }
pub type Levels = Int where 1 <= it <= 12

// The heights either come from a few effects, or have nothing to do with each other.
pub fn Terrain.heights(self) -> List<Int> {
  if not @is_random {
    return scores(@gene_count, random_effects(@seed, @gene_count, 12, @levels))
  }

  var rng = random.new(@seed)
  List.filled_by(2.pow(@gene_count), _ => rng.below(@levels) - 2)
}

pub data PlainPeak { fitness: Int, members: List<Int>, is_open: Bool }

// Groups the genotypes that have no better neighbor, by following ties between them.
pub fn peaks(gene_count: Int, heights: [Int]) -> List<PlainPeak> {
  var found = List<PlainPeak>(), seen = Set<Int>()
  for start, fitness in heights {
    if has_better_neighbor(gene_count, heights, start) or not seen.add(start) { continue }
    var members: List<Int> = [start], is_open = false, next = 0
    while next < members.size {
      for other in neighbors(gene_count, members[next]) {
        if heights[other] != fitness { continue }
        if has_better_neighbor(gene_count, heights, other) {
          is_open = true
        } else if seen.add(other) {
          members.push(other)
        }
      }

      next += 1
    }

    found.push(PlainPeak { fitness, members: members.sorted(), is_open })
  }

  found.sorted_by(peak => -peak.fitness)
}

pub fn is_uphill(gene_count: Int, heights: [Int], path: [Int]) -> Bool {
  for i in 1..path.size {
    if not neighbors(gene_count, path[i - 1]).has(path[i]) { return false }
    if heights[path[i]] <= heights[path[i - 1]] { return false }
  }

  true
}

// The fewest uphill steps from the ancestor to each genotype that it can reach.
pub fn steps_from(gene_count: Int, heights: [Int], ancestor: Int) -> Map<Int, Int> {
  var steps = Map.of_pairs([(ancestor, 0)]), queue = Deque<(Int, Int)>()
  queue.push_back((ancestor, 0))
  while queue.pop_front() is some((from, count)) {
    for to in neighbors(gene_count, from) {
      if heights[to] <= heights[from] or steps.has(to) { continue }
      steps[to] = count + 1
      queue.push_back((to, count + 1))
    }
  }

  steps
}
