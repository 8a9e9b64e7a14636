// Runs made-up visitors through a plan, and counts who lands where.

import ../buckets { Plan }
import ../layout { Layer, Place }
import ./overlaps { Overlaps, Rows, batch_size, batches_per_carry }
import ./patterns { Pattern }
import ./sorter { Sorter }

// A group is one version of one experiment, and they're numbered through the whole plan.
pub type Tally {
  pub readonly pattern: Pattern,
  pub readonly visitors: u32,
  // For each layer, the first group of each experiment, and then the end of the last one's.
  first_groups: List<List<Size>>,
  sizes: List<u32>,
  overlaps: Overlaps,
}

pub fn Tally.new(
  plan: Plan,
  pattern: Pattern,
  visitors: u32,
  mix: pure fn(u64, u64) -> u64,
) -> Tally {
  var tally = Tally.empty(plan.layers, pattern, visitors)

  // The last layer's groups need no bits, since no layer comes after to count them.
  var rows = Rows.new(tally.first_groups.last().map(firsts => firsts[0]) else 0)
  var sorter = Sorter.new(plan)
  for start in 0..Int(visitors) by batch_size {
    size = min(batch_size, Int(visitors) - start)
    batch = List.filled_by(size, i => pattern.visitor(u32(start + i)))
    rows.clear()
    if start / batch_size % batches_per_carry == 0 { tally.overlaps.carry() }
    for layer, firsts in tally.first_groups {
      sorter.sort(plan, layer, batch, mix)
      for group in firsts[0]..firsts[firsts.size - 1] {
        edit members = sorter.members[group - firsts[0]]
        tally.sizes[group] += u32(members.size)
        tally.overlaps.add(edit rows, group, edit members)
      }
    }
  }

  tally
}

// Returns how many visitors got one version of an experiment.
pub fn Tally.size(self, place: Place, version: Int) -> Size { @sizes[@group(place, version)] }

// Returns how many visitors got both of two versions.
pub fn Tally.overlap(self, a: Place, a_version: Int, b: Place, b_version: Int) -> Size {
  require a.layer < b.layer

  @overlaps.get(@group(b, b_version), @group(a, a_version))
}

fn Tally.group(self, place: Place, version: Int) -> Int {
  @first_groups[place.layer][place.experiment] + version
}

fn Tally.empty(layers: [Layer], pattern: Pattern, visitors: u32) -> Tally {
  // For each group, `earlier` has the number of groups in the layers before its own.
  var first_groups = List<List<Size>>(), earlier = List<Size>()
  for layer in layers {
    var firsts: List<Size> = [earlier.size]
    for experiment in layer.experiments {
      earlier.grow_by(experiment.versions.size, firsts[0])
      firsts.push(earlier.size)
    }

    first_groups.push(firsts)
  }

  sizes = List.filled(earlier.size, u32(0))
  Tally { pattern, visitors, first_groups, sizes, overlaps: Overlaps.new(earlier) }
}
