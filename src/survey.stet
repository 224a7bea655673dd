// One environment's peaks. peak_lookup.stet finds which of them holds a genotype.
import ./landscape { Landscape }
import ./model { GeneNames }
import ./peaks { Peak, are_apart, are_ranked, is_listed }
import ./stuck { Stuck }

pub type Survey {
  pub readonly names: GeneNames,
  pub readonly environment: Text,
  pub readonly stuck: Stuck,
  pub readonly peaks: List<Peak>,  // From the highest down. Reports number them from 1.

  // The scores aren't kept, since `compare` reuses their memory.
  pub readonly landscape: ProofOnly<Landscape>,
} where peaks.size >= 1
  claim @landscape.gene_count == @names.size and @stuck.is_of(@landscape)

  // The peaks have every combination that has no better neighbor, and no other.
  claim every genotype: Int { is_listed(genotype, @peaks) == @landscape.is_peak(genotype) }

  // Neighbors are on the same plateau, which has their fitness, and none is listed twice.
  claim every peak in @peaks { peak.is_of(@landscape) }
  claim are_apart(@peaks) and are_ranked(@peaks)

pub spec fn Survey.is_of(self, landscape: Landscape) -> Bool { identical(@landscape, landscape) }

pub fn Survey.new(names: GeneNames, environment: Str, landscape: Landscape) -> Survey {
  require landscape.gene_count == names.size
  claim result.is_of(landscape)

  stuck = Stuck.new(landscape)
  found = peaks.find_all(landscape, stuck)
  Survey { names, environment, stuck, peaks: found, landscape: proof_only(landscape) }
}

pub fn Survey.best_fitness(self) -> Int { @peaks[0].fitness }

// The top is all the peaks of the highest fitness. They come first in `peaks`.
pub fn Survey.top_count(self) -> Size { @peaks.count(peak => peak.fitness == @best_fitness()) }
