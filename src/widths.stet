// The integer types that scores are kept in. A narrower one puts more scores in each vector.
import ./genes { Effect, Genotype, fitness, max_genes, scores_fit }

pub trait Score {
  // These wrap, since a sum that wraps on its way is still exact if its end fits the type.
  wrapped(amount: Int) -> Self
  wrapping_add(self, other: Self) -> Self
  wrapping_sub(self, other: Self) -> Self

  widened(self) -> Int
  width() -> Width
}

// These two numbers wrap to the same `S`.
pub spec fn are_alike<S: Score>(a: Int, b: Int) -> Bool {
  match S.width() {
    :bits16 => (a - b).floor_mod(1 << 16) == 0
    :bits32 => (a - b).floor_mod(1 << 32) == 0
    :bits64 => (a - b).floor_mod(1 << 64) == 0
  }
}

pub i16 is Score {
  fn wrapped(amount: Int) -> i16 { i16.wrap(amount) }
  fn wrapping_add(self, other: i16) -> i16 { self +% other }
  fn wrapping_sub(self, other: i16) -> i16 { self -% other }
  fn widened(self) -> Int { self }
  fn width() -> Width { :bits16 }
}

pub i32 is Score {
  fn wrapped(amount: Int) -> i32 { i32.wrap(amount) }
  fn wrapping_add(self, other: i32) -> i32 { self +% other }
  fn wrapping_sub(self, other: i32) -> i32 { self -% other }
  fn widened(self) -> Int { self }
  fn width() -> Width { :bits32 }
}

pub Int is Score {
  fn wrapped(amount: Int) -> Int { amount }
  fn wrapping_add(self, other: Int) -> Int { self +% other }
  fn wrapping_sub(self, other: Int) -> Int { self -% other }
  fn widened(self) -> Int { self }
  fn width() -> Width { :bits64 }
}

pub type Width = bits16 | bits32 | bits64

pub spec fn Width.holds(self, score: Int) -> Bool {
  match self {
    :bits16 => -(1 << 15) <= score < 1 << 15
    :bits32 => -(1 << 31) <= score < 1 << 31
    :bits64 => -(1 << 63) <= score < 1 << 63
  }
}

// Returns a narrow type that holds every score.
pub fn choose(effects: [Effect]) -> Width {
  require scores_fit(effects)
  claim every genotype: Genotype { result.holds(fitness(effects, genotype)) }

  if width_for(loose_bounds(effects)) is :bits16 { :bits16 } else { width_for(bounds(effects)) }
}

// No score is below `low` or above `high`.
data Bounds { low: Int = 0, high: Int = 0 }

spec fn Bounds.cover(self, effects: [Effect]) -> Bool {
  every genotype: Genotype { @low <= fitness(effects, genotype) <= @high }
}

fn width_for(limits: Bounds) -> Width {
  if i16.min_value() <= limits.low and limits.high <= i16.max_value() { return :bits16 }
  if i32.min_value() <= limits.low and limits.high <= i32.max_value() { :bits32 } else { :bits64 }
}

// Supposes that all the benefits could apply together, or all the costs.
fn loose_bounds(effects: [Effect]) -> Bounds {
  claim result.cover(effects)

  Bounds {
    low: effects.sum(effect => min(effect.amount, 0)),
    high: effects.sum(effect => max(effect.amount, 0)),
  }
}

// A *table* is a run of effects that ask for different states of the same genes. At most one of
// them applies, so only its extremes count.
fn bounds(effects: [Effect]) -> Bounds {
  claim result.cover(effects)

  var total = Bounds {}, seen = List.filled((1 << max_genes) / 64, u64(0)), at = 0
  while at < effects.size {
    // The tables so far keep every genotype's score within the total.
    invariant total.cover(effects[..at])

    start = at
    var extremes = Bounds {}
    while at < effects.size and effects[at].mask == effects[start].mask {
      // A genotype gets nothing from this table until its state has been seen.
      invariant every genotype: Genotype {
        added = fitness(effects[..at], genotype) - fitness(effects[..start], genotype)
        state = genotype & effects[start].mask
        extremes.low <= added <= extremes.high
          and (added == 0 or has_bit(seen[state / 64], state % 64))
      }

      effect = effects[at]
      bit = u64(1) << (effect.wanted % 64)
      if seen[effect.wanted / 64] & bit != 0 { break }
      seen[effect.wanted / 64] |= bit
      extremes.low = min(extremes.low, effect.amount)
      extremes.high = max(extremes.high, effect.amount)

      at += 1
    }

    for effect in effects[start..at] { seen[effect.wanted / 64] = 0 }
    total.low += extremes.low
    total.high += extremes.high
  }

  total
}
