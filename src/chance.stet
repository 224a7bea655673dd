// A chance as it's printed.
import ./shares { Share, whole }

pub type Chance = impossible | about(Tenths) | certain

// Tenths of a percent.
pub type Tenths = Int where 0 <= it <= 1000

// The chance of `these` endings together, given all the `others`. Whether it's impossible or
// certain goes by which endings are possible, and not by their shares, which have been rounded.
pub fn Chance.new(these: [Share?], others: [Share?]) -> Chance {
  if these.all(share => share is none) { return :impossible }
  if others.all(share => share is none) { return :certain }
  :about(nearest_tenths(these.sum(share => share else 0)))
}

pub fn nearest_tenths(share: Share) -> Tenths {
  claim -whole <= 2 * (result * whole - share * 1000) <= whole

  Int((i128(share) * 1000 + whole / 2) / whole)
}

pub fn Chance.percent(self) -> Text {
  match self {
    :impossible => "0%"
    :about(0) => "<0.1%"
    :about(1000) => ">99.9%"
    :about(tenths) => "{tenths / 10}.{tenths % 10}%"
    :certain => "100%"
  }
}
