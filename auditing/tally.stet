// Runs made-up visitors through a plan, and counts who lands where.

import ../buckets { Plan }
import ../layout { Layer, Place }
import ../router { Group }
import ./numbering {
  first_group, group_count, has_group, number_of, in_both, is_member, is_own_mixer,
  layers_are_in_order, members_follow_numbers,
}
import ./overlaps { Member, Overlaps, Rows, batch_size, batches_per_carry }
import ./patterns { Pattern }
import ./sorter { Sorter, numbers_in, positions }

// A group is one version of one experiment, and they're numbered through the whole plan.
pub type Tally {
  pub readonly pattern: Pattern,
  pub readonly visitors: u32,
  // For each layer, the first group of each experiment, and then the end of the last one's.
  first_groups: List<List<Size>>,
  sizes: List<u32>,
  overlaps: Overlaps,
}

pub fn Tally.new(
  plan: Plan,
  pattern: Pattern,
  visitors: u32,
  mix: pure fn(u64, u64) -> u64,
) -> Tally {
  claim if is_own_mixer(mix) { result.counts(plan.layers, pattern.first(visitors)) }
  claim result.pattern == pattern and result.visitors == visitors

  var tally = Tally.empty(plan.layers, pattern, visitors)

  // The last layer's groups need no bits, since no layer comes after to count them.
  var rows = Rows.new(tally.first_groups.last().map(firsts => firsts[0]) else 0)
  var sorter = Sorter.new(plan)
  for start in 0..Int(visitors) by batch_size {
    invariant tally.suits(plan.layers) and tally.pattern == pattern and tally.visitors == visitors
    invariant sorter.suits(plan.layers) and if is_own_mixer(mix) { sorter.is_empty() }
    invariant if is_own_mixer(mix) {
      tally.counts(plan.layers, pattern.first(min(start, visitors)))
    }

    size = min(batch_size, Int(visitors) - start)
    batch = List.filled_by(size, i => pattern.visitor(u32(start + i)))
    prove pattern.first(start + size) == pattern.first(start) + batch
    spec earlier = pattern.first(start)
    rows.clear()
    if start / batch_size % batches_per_carry == 0 { tally.overlaps.carry() }
    for layer in 0..plan.layers.size {
      invariant tally.suits(plan.layers) and tally.pattern == pattern and tally.visitors == visitors
      invariant sorter.suits(plan.layers) and if is_own_mixer(mix) { sorter.is_empty() }
      invariant if is_own_mixer(mix) {
        tally.is_partway(plan.layers, earlier, batch, first_group(plan.layers, layer))
      }

      sorter.sort(plan, layer, batch, mix)
      firsts = tally.first_groups[layer]
      (first, end) = (firsts[0], firsts[firsts.size - 1])
      prove first == first_group(plan.layers, layer) and end == first_group(plan.layers, layer + 1)
      spec sorted = sorter
      for group in first..end {
        invariant tally.suits(plan.layers)
          and tally.pattern == pattern
          and tally.visitors == visitors
        invariant sorter.suits(plan.layers) and sorter.members.size == sorted.members.size
        invariant every n, listed in sorter.members {
          if n < group - first { listed.size == 0 } else { listed == sorted.members[n] }
        }

        invariant if is_own_mixer(mix) { tally.is_partway(plan.layers, earlier, batch, group) }

        edit members = sorter.members[group - first]
        proof positions_are_members(plan.layers, layer, group, batch, group)
        tally.sizes[group] += u32(members.size)
        tally.overlaps.add(edit rows, group, edit members)
      }
    }
  }

  tally
}

// Returns how many visitors got one version of an experiment.
pub fn Tally.size(self, place: Place, version: Int) -> Size { @sizes[@group(place, version)] }

// Returns how many visitors got both of two versions.
pub fn Tally.overlap(self, a: Place, a_version: Int, b: Place, b_version: Int) -> Size {
  require a.layer < b.layer

  @overlaps.get(@group(b, b_version), @group(a, a_version))
}

fn Tally.group(self, place: Place, version: Int) -> Int {
  @first_groups[place.layer][place.experiment] + version
}

fn Tally.empty(layers: [Layer], pattern: Pattern, visitors: u32) -> Tally {
  claim result.suits(layers) and result.counts(layers, [])
  claim result.pattern == pattern and result.visitors == visitors

  // For each group, `earlier` has the number of groups in the layers before its own.
  var first_groups = List<List<Size>>(), earlier = List<Size>()
  for position, layer in layers {
    invariant earlier.size == first_group(layers, position) and first_groups.size == position
    invariant every i, done in first_groups { are_firsts(done, layers, i) }

    var firsts: List<Size> = [earlier.size]
    for index, experiment in layer.experiments {
      invariant firsts.size == index + 1 and earlier.size == firsts[index]
      invariant every i, first in firsts {
        first == first_group(layers, position) + group_count(layer.experiments[..i])
      }

      earlier.grow_by(experiment.versions.size, firsts[0])
      firsts.push(earlier.size)
    }

    first_groups.push(firsts)
  }

  sizes = List.filled(earlier.size, u32(0))
  Tally { pattern, visitors, first_groups, sizes, overlaps: Overlaps.new(earlier) }
}

// Whether it has the counts of these visitors.
pub spec fn Tally.counts(self, layers: [Layer], visitors: [u64]) -> Bool {
  @suits(layers) and every group, size in @sizes { size == in_both(layers, visitors, group, group) }
}

// Whether it has the counts of the earlier visitors, and of a batch too in the groups before
// `next`.
spec fn Tally.is_partway(self, layers: [Layer], earlier: [u64], batch: [u64], next: Int) -> Bool {
  every group, size in @sizes {
    size
      == in_both(layers, earlier, group, group)
        + if group < next { in_both(layers, batch, group, group) } else { 0 }
  }
}

// Whether it was made for these layers.
spec fn Tally.suits(self, layers: [Layer]) -> Bool {
  @sizes.size == first_group(layers, layers.size)
    and @overlaps.group_count() == @sizes.size
    and @first_groups.size == layers.size
    and every i, firsts in @first_groups { are_firsts(firsts, layers, i) }
}

spec fn are_firsts(firsts: [Size], layers: [Layer], layer: Int) -> Bool {
  0 <= layer < layers.size
    and firsts.size == layers[layer].experiments.size + 1
    and every i, first in firsts {
      first == first_group(layers, layer) + group_count(layers[layer].experiments[..i])
    }
}

pub proof fn size_is_counted(
  tally: Tally,
  layers: [Layer],
  visitors: [u64],
  layer: Int,
  group: Group,
) {
  require tally.counts(layers, visitors), has_group(layers, layer, group)

  spec number = number_of(layers, layer, group)
  claim tally.size(Place { layer, experiment: group.experiment }, group.version)
    == in_both(layers, visitors, number, number)

  numbering.number_is_in_layer(layers, layer, group)
}

// Counting among the positions that a sorter lists is the same as counting among the visitors.
proof fn positions_are_members(layers: [Layer], layer: Int, group: Int, batch: [u64], other: Int) {
  require 0 <= layer < layers.size,
    first_group(layers, layer) <= group < first_group(layers, layer + 1)
  decreases batch.size

  spec listed = positions(numbers_in(layers[layer], batch), group - first_group(layers, layer))
  claim listed.size == in_both(layers, batch, group, group)

  if batch.last() is some(last) {
    rest = batch[..batch.size - 1]
    positions_are_members(layers, layer, group, rest, other)
    members_follow_numbers(layers, layer, group, last)
    prove batch == rest + [last]
    prove numbers_in(layers[layer], batch)[..batch.size - 1] == numbers_in(layers[layer], rest)
  }
}
