// Parts of all the lineages. They're whole numbers, so that dividing one up loses nothing.
import ./blocks { Patch }
import ./peaks { are_among }

pub const whole = 1 << 62

// Where a share is optional, none means that no lineage can be there. A share of 0 is possible, but
// too small to count.
pub type Share = Int where 0 <= it <= whole

pub spec fn total(shares: [Share?]) -> Int { shares.sum(share => share else 0) }

// The total of just the genotypes in `places`.
pub spec fn total_among(shares: [Share?], places: [Patch]) -> Int {
  decreases shares.size

  if shares.size == 0 { return 0 }
  last = shares.size - 1
  total_among(shares[..last], places)
    + if are_among(last, places) { shares[last] else 0 } else { 0 }
}

pub inline fn add_share(edit shares: [Share?], at: Size, more: Share) {
  claim total(shares) == total(old shares) + more

  shares[at] = (shares[at] else 0) + more
}
