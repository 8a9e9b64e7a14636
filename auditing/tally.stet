// Runs made-up visitors through a plan, and counts who lands where.

import ../layout { Layer, Place }
import ../router { Router }
import ./patterns { Pattern }

// Visitors are taken a batch at a time, so that each layer's tables stay in the cache while in use.
const batch_size = 4096

// A layer's groups are numbered from 1, version by version, and group 0 is everyone else.
type LayerTally { first_groups: List<Int>, sizes: List<u32> }

pub type Tally {
  pub readonly pattern: Pattern,
  pub readonly visitors: u32,
  layers: List<LayerTally>,
}

pub fn Tally.new(
  layers: [Layer],
  routers: [Router],
  pattern: Pattern,
  visitors: u32,
  mix: pure fn(u64, u64) -> u64,
) -> Tally {
  var tally = Tally { pattern, visitors, layers: layers.map(empty_tally) }
  for start in 0..Int(visitors) by batch_size {
    size = min(batch_size, Int(visitors) - start)
    batch = List.filled_by(size, i => pattern.visitor(u32(start + i)))
    for layer, router in routers { _ = tally.layers[layer].add(router, batch, mix) }
  }

  tally
}

// Returns how many visitors got one version of an experiment.
pub fn Tally.size(self, place: Place, version: Int) -> Size {
  @layers[place.layer].sizes[@group(place, version)]
}

fn Tally.group(self, place: Place, version: Int) -> Int {
  @layers[place.layer].first_groups[place.experiment] + version
}

fn empty_tally(layer: Layer) -> LayerTally {
  var first_groups = List<Int>(), next = 1
  for experiment in layer.experiments {
    first_groups.push(next)
    next += experiment.versions.size
  }

  LayerTally { first_groups, sizes: List.filled(next, u32(0)) }
}

// Counts a batch of visitors, and returns the number of each one's group.
fn LayerTally.add(
  edit self,
  router: Router,
  batch: [u64],
  mix: pure fn(u64, u64) -> u64,
) -> List<Int> {
  numbers = batch.map(visitor => {
    group = router.group(visitor, mix) else return 0
    @first_groups[group.experiment] + group.version
  })

  for number in numbers { @sizes[number] += 1 }
  numbers
}
