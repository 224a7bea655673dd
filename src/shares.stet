// Parts of all the lineages. They're whole numbers, so that dividing one up loses nothing.

pub const whole = 1 << 62

// Where a share is optional, none means that no lineage can be there. A share of 0 is possible, but
// too small to count.
pub type Share = Int where 0 <= it <= whole

pub spec fn total(shares: [Share?]) -> Int { shares.sum(share => share else 0) }

pub inline fn add_share(edit shares: [Share?], at: Size, more: Share) {
  claim total(shares) == total(old shares) + more

  shares[at] = (shares[at] else 0) + more
}
