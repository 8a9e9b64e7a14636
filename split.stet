// Divides hashes among an experiment's versions, in proportion to their weights.

import ./layout { Experiment, Refusal }
import ./mixer

// Each version holds as many tickets as its weight. `ends` has the running totals of the weights.
pub type Split { ends: List<u64>, total: u64 } where total > 0
  claim @ends.last() == @total and @ends.is_sorted()

pub fn Split.new(experiment: Experiment) -> Split fails Refusal {
  claim succeeds == experiment.has_weight()
  claim if succeeds { result.describes(experiment) }

  var ends = List<u64>(), total: u64 = 0
  for position, version in experiment.versions {
    invariant ends.size == position and total == experiment.weight_before(position)
    invariant every i, end in ends { end == experiment.weight_before(i + 1) }

    total += version.weight
    ends.push(total)
  }

  if total == 0 { fail :no_weight(experiment.name) }
  Split { ends, total }
}

// Returns the position of the version that a hash falls in.
pub inline fn Split.version(self, hash: u64) -> Int {
  ticket = mixer.ticket(hash, @total)
  @ends.partition_point(end => end <= ticket)
}

pub spec fn Split.describes(self, experiment: Experiment) -> Bool {
  @ends.size == experiment.versions.size
    and @total == experiment.weight_before(@ends.size)
    and every i, end in @ends { end == experiment.weight_before(i + 1) }
}
