// The set of a landscape's genotypes for which no single change helps.
import ./blocks { Lanes, is_among }
import ./landscape { Landscape }
import ./summits { Summit }

pub type Stuck {
  // These are in order of their blocks. The first is empty, and stands for every block that has no
  // stuck genotypes.
  pub readonly summits: List<Summit>,
  pub readonly slots: List<u16>,  // where each block is in `summits`
}

pub fn Stuck.new(landscape: Landscape) -> Stuck {
  claim result.is_of(landscape)

  var summits = landscape.summits(), slots = List.filled(landscape.block_count(), u16(0))
  summits.insert(0, Summit { block: 0, stuck: 0, tied: 0 })

  for slot in 1..summits.size {
    invariant every done in 1..slot {
      summits[done].block < slots.size and slots[summits[done].block] == done
    }

    invariant every block in 0..slots.size {
      slots[block] < slot
        and if slots[block] == 0 {
          every done in 1..slot { summits[done].block != block }
        } else {
          summits[slots[block]].block == block
        }
    }

    slots[summits[slot].block] = u16(slot)
  }

  Stuck { summits, slots }
}

pub inline fn Stuck.lanes(self, block: Size) -> Lanes { @summits[@slots[block]].stuck }

pub spec fn Stuck.has(self, genotype: Int) -> Bool {
  any summit in @summits { is_among(genotype, summit.block, summit.stuck) }
}

// It has exactly the genotypes that have no better neighbor, and `lanes` finds them. No block has
// two summits, and no tie is left unmarked.
pub spec fn Stuck.is_of(self, landscape: Landscape) -> Bool {
  @slots.size == landscape.block_count()
    and every summit in @summits { landscape.has_ties_marked(summit) }
    and @summits.size >= 1
    and @summits[0].stuck == 0
    and every slot in 1..@summits.size {
      @summits[slot].block < @slots.size and @slots[@summits[slot].block] == slot
    }
    and every genotype: Int { @has(genotype) == landscape.is_peak(genotype) }
    and every block in 0..@slots.size {
      @slots[block] < @summits.size
        and landscape.are_stuck(block, @summits[@slots[block]].stuck)
        and (@slots[block] == 0 or @summits[@slots[block]].block == block)
    }
}
