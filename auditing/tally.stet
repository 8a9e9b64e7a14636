// Runs made-up visitors through a plan, and counts who lands where.

import ../layout { Layer, Place }
import ../router { Router }
import ./patterns { Pattern }

// Visitors are taken a batch at a time, so that each layer's tables stay in the cache while in use.
const batch_size = 4096

// A layer's groups are numbered from 1, version by version, and group 0 is everyone else.
type LayerTally { first_groups: List<Int>, sizes: List<u32> }

pub type Tally {
  pub readonly pattern: Pattern,
  pub readonly visitors: u32,
  layers: List<LayerTally>,
  // For layers a < b, `overlaps[b][a]` has a row for each of a's groups and a column for each of
  // b's.
  overlaps: List<List<List<u32>>>,
}

pub fn Tally.new(
  layers: [Layer],
  routers: [Router],
  pattern: Pattern,
  visitors: u32,
  mix: pure fn(u64, u64) -> u64,
) -> Tally {
  var counts = layers.map(empty_tally)
  var overlaps = List.filled_by(layers.size, b => {
    List.filled_by(b, a => List.filled(counts[a].sizes.size * counts[b].sizes.size, u32(0)))
  })

  for start in 0..Int(visitors) by batch_size {
    size = min(batch_size, Int(visitors) - start)
    batch = List.filled_by(size, i => pattern.visitor(u32(start + i)))
    var groups = List<List<Int>>()
    for b, router in routers {
      groups.push(counts[b].add(router, batch, mix))
      for a in 0..b {
        add_pairs(edit overlaps[b][a], counts[b].sizes.size, groups[a], groups[b])
      }
    }
  }

  Tally { pattern, visitors, layers: counts, overlaps }
}

// Returns how many visitors got one version of an experiment.
pub fn Tally.size(self, place: Place, version: Int) -> Size {
  @layers[place.layer].sizes[@group(place, version)]
}

// Returns how many visitors got both of two versions.
pub fn Tally.overlap(self, a: Place, a_version: Int, b: Place, b_version: Int) -> Size {
  require a.layer < b.layer

  width = @layers[b.layer].sizes.size
  @overlaps[b.layer][a.layer][@group(a, a_version) * width + @group(b, b_version)]
}

fn Tally.group(self, place: Place, version: Int) -> Int {
  @layers[place.layer].first_groups[place.experiment] + version
}

fn empty_tally(layer: Layer) -> LayerTally {
  var first_groups = List<Int>(), next = 1
  for experiment in layer.experiments {
    first_groups.push(next)
    next += experiment.versions.size
  }

  LayerTally { first_groups, sizes: List.filled(next, u32(0)) }
}

// Counts a batch of visitors, and returns the number of each one's group.
fn LayerTally.add(
  edit self,
  router: Router,
  batch: [u64],
  mix: pure fn(u64, u64) -> u64,
) -> List<Int> {
  numbers = batch.map(visitor => {
    group = router.group(visitor, mix) else return 0
    @first_groups[group.experiment] + group.version
  })

  for number in numbers { @sizes[number] += 1 }
  numbers
}

fn add_pairs(edit cells: [u32], width: Size, rows: [Int], columns: [Int]) {
  require rows.size == columns.size

  for i, row in rows { cells[row * width + columns[i]] += 1 }
}
