// A chance as it's printed.
import ./shares { Share, whole }

pub type Chance = impossible | about(Tenths) | certain

// Tenths of a percent.
pub type Tenths = Int where 0 <= it <= 1000

// The chance of `these` peaks together, where a lineage can end on `ending_count` peaks in all.
// Whether it's impossible or certain goes by which endings are possible, and not by their shares,
// which have been rounded.
pub fn Chance.new(these: [Share?], ending_count: Size) -> Chance {
  possible = these.count(share => share is not none)
  if possible == 0 { return :impossible }
  if possible == ending_count { return :certain }
  :about(nearest_tenths(these.sum(share => share else 0)))
}

const billion = 1_000_000_000

// The chance `part / all` is rounded as it is by hand, where halfway goes up. One that's at most
// two billionths below halfway may count as halfway.
spec fn rounds_to(part: Int, all: Int, tenths: Int) -> Bool {
  billionths = tenths * 1_000_000
  (billionths - 500_000 - 2) * all <= part * billion < (billionths + 500_000) * all
}

// Each environment can put a share off by five trillionths (`Lineages.climb`), so 200 can by a
// billionth. Adding that much keeps a chance that's exactly halfway from rounding down.
pub fn nearest_tenths(share: Share) -> Tenths {
  // It's right for any true chance from a billionth below the share to a billionth above it.
  claim rounds_to(share * billion - whole, whole * billion, result)
  claim rounds_to(share * billion + whole, whole * billion, result)

  billionths = Int(i128(share) * billion / whole) + 1
  (billionths + 500_000) / 1_000_000
}

pub fn Chance.percent(self) -> Text {
  match self {
    :impossible => "0%"
    :about(0) => "<0.1%"
    :about(1000) => ">99.9%"
    :about(tenths) => "{tenths / 10}.{tenths % 10}%"
    :certain => "100%"
  }
}
