// Finds which peak holds a genotype, as an index into a survey's peaks.
//
// There may be half a million peaks, so each lookup goes through them only once, with no more
// memory than its question needs. That takes three ways:
// - `find_one`, for `climb`, needs no memory, and does the least work for each peak.
// - `find_several`, for the rows of `compare`, first marks all the genotypes that it's looking for.
// - `find_all`, for `odds`, fills a table of up to 4 MB, which is more than most reports take in
//   all. It alone is proved to miss no genotype, as the proof that no lineage is lost needs.
import ./blocks { Lanes, Patch, block_size, lane_of }
import ./genes { Genotype }
import ./peaks { Peak, are_among }
import ./survey { Survey }

pub fn find_one(survey: Survey, genotype: Genotype) -> Size? {
  survey.peaks.find_where(peak => peak.has(genotype))
}

pub fn find_several(survey: Survey, genotypes: [Genotype]) -> Map<Genotype, Size> {
  claim every genotype, index in result {
    index < survey.peaks.size and survey.peaks[index].includes(genotype)
  }

  var sought = List.filled(survey.stuck.summits.size, Lanes(0)), found = Map<Genotype, Size>()
  for genotype in genotypes {
    sought[survey.stuck.slots[genotype / block_size]] |= lane_of(genotype)
  }

  for index, peak in survey.peaks {
    if found.size == genotypes.size { break }
    for patch in peak.members() {
      lanes = patch.lanes & sought[survey.stuck.slots[patch.block]]
      if lanes == 0 { continue }
      Patch { block: patch.block, lanes }.each_genotype(genotype => { found[genotype] = index })
    }
  }

  found
}

pub spec fn is_indexed(genotype: Int, indexes: [u32], peaks: [Peak]) -> Bool {
  indexes.get(genotype) is some(index) and index < peaks.size and peaks[index].includes(genotype)
}

// The answer for a genotype is at that genotype's index. It means nothing if that's not on a peak.
pub fn find_all(survey: Survey) -> List<u32> {
  claim result.size == survey.landscape.genotype_count()
  claim every genotype in 0..result.size {
    if survey.landscape.is_peak(genotype) { is_indexed(genotype, result, survey.peaks) }
  }

  var indexes = List.filled(1 << survey.names.size, u32(0))
  for index, peak in survey.peaks {
    invariant every genotype in 0..indexes.size {
      every done in 0..index {
        if survey.peaks[done].includes(genotype) { is_indexed(genotype, indexes, survey.peaks) }
      }
    }

    mark(edit indexes, peak.members(), u32(index))
  }

  indexes
}

fn mark(edit indexes: [u32], members: [Patch], index: u32) {
  claim every genotype in 0..indexes.size {
    indexes[genotype] == if are_among(genotype, members) { index } else { (old indexes)[genotype] }
  }

  for at, patch in members {
    invariant every genotype in 0..indexes.size {
      indexes[genotype]
        == if are_among(genotype, members[..at]) { index } else { (old indexes)[genotype] }
    }

    patch.fill(edit indexes, index)
  }
}
