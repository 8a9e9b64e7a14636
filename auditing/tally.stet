// Runs made-up visitors through a plan, and counts who lands where.

part proofs/tally

import ../buckets { Plan }
import ../layout { Layer, Location }
import ../router { Group }
import ./numbering {
  first_group, group_count, has_group, in_both, is_member, is_own_mixer, layers_are_in_order,
  members_follow_numbers, number_of,
}
import ./overlaps { Member, Overlaps, Rows, batch_size, batches_per_carry }
import ./patterns { Pattern }
import ./sorter { Sorter, numbers_in, positions }

// A group is one version of one experiment, and they're numbered through the whole plan.
pub type Tally {
  pub readonly pattern: Pattern,
  pub readonly visitors: u32,
  // For each layer, the first group of each experiment, and then the end of the last one's.
  first_groups: List<List<Size>>,
  sizes: List<u32>,
  overlaps: Overlaps,
}

// The counts are only proved for the package's own mixer. With a caller's, they're tested. No
// function under this one has a `proved require`, since each program that audits would have to
// prove it.
pub fn Tally.new(
  plan: Plan,
  pattern: Pattern,
  visitors: u32,
  mix: pure fn(u64, u64) -> u64,
) -> Tally {
  claim if is_own_mixer(mix) { result.counts(plan.layers, pattern.first(visitors)) }
  claim result.pattern == pattern and result.visitors == visitors

  var tally = Tally.empty(plan.layers, pattern, visitors)

  // The last layer's groups need no bits, since no layer comes after to count them.
  var rows = Rows.new(tally.first_groups.last().map(firsts => firsts[0]) else 0)
  var sorter = Sorter.new(plan)
  prove every layer in 0..plan.layers.size { first_group(plan.layers, layer) <= rows.group_count }

  for start in 0..Int(visitors) by batch_size {
    invariant if is_own_mixer(mix) {
      sorter.suits(plan.layers)
        and sorter.is_empty()
        and tally.counts(plan.layers, pattern.first(min(start, visitors)))
    }

    size = min(batch_size, Int(visitors) - start)
    batch = List.filled_by(size, i => pattern.visitor(u32(start + i)))
    prove pattern.first(start + size) == pattern.first(start) + batch
    rows.clear()
    if start / batch_size % batches_per_carry == 0 { tally.overlaps.carry() }
    spec before = tally
    prove if is_own_mixer(mix) { before.counts(plan.layers, pattern.first(start)) }
    for layer in 0..plan.layers.size {
      invariant if is_own_mixer(mix) {
        next = first_group(plan.layers, layer)
        sorter.suits(plan.layers)
          and sorter.is_empty()
          and tally.suits(plan.layers)
          and tally.has_added(before, plan.layers, batch, next)
          and have_bits(rows, plan.layers, batch, next)
      }

      sorter.sort(plan, layer, batch, mix)
      tally.add_layer(
        edit rows,
        edit sorter,
        layer,
        proof_only(Progress { layers: plan.layers, before, batch }),
      )
    }

    proof if is_own_mixer(mix) {
      batches_add_up(before, tally, plan.layers, pattern.first(start), batch)
    }
  }

  tally
}

// Counts the members that a sorter has listed for one layer, and empties its lists.
inline fn Tally.add_layer(
  edit self,
  edit rows: Rows,
  edit sorter: Sorter,
  layer: Int,
  progress: ProofOnly<Progress>,
) {
  spec layers = progress.layers
  spec was_right = 0 <= layer < layers.size
    and (old self).suits(layers)
    and (old sorter).suits(layers)
    and first_group(layers, layer) <= old rows.group_count
    and progress.batch.size <= batch_size
    and (old sorter).has_sorted(numbers_in(layers[layer], progress.batch))
    and progress.has_reached(old self, old rows, first_group(layers, layer))
  claim @pattern == old @pattern and @visitors == old @visitors
  claim rows.group_count == old rows.group_count
  claim if was_right {
    @suits(layers)
      and sorter.suits(layers)
      and sorter.is_empty()
      and progress.has_reached(self, rows, first_group(layers, layer + 1))
  }

  firsts = @first_groups[layer]
  (first, end) = (firsts[0], firsts[firsts.size - 1])
  prove if was_right {
    first == first_group(layers, layer) and end == first_group(layers, layer + 1)
  }

  // This layer's groups end no later than the plan's, so each has a size to add to.
  proof if was_right { layers_are_in_order(layers, layer + 1, layers.size) }
  for group in first..end {
    invariant every n, listed in sorter.members {
      if n < group - first { listed.size == 0 } else { listed == (old sorter.members)[n] }
    }

    invariant if was_right {
      @suits(layers) and sorter.suits(layers) and progress.has_reached(self, rows, group)
    }

    edit members = sorter.members[group - first]
    proof if was_right {
      members_are_counted(rows, layers, layer, group, progress.batch, members)
    }

    prove if was_right { @overlaps.width(group) == first }
    @sizes[group] += u32(members.size)
    @overlaps.add(edit rows, group, edit members)
  }
}

// Returns how many visitors got one version of an experiment.
pub fn Tally.size(self, location: Location, version: Int) -> Size {
  @sizes[@group(location, version)]
}

// Returns how many visitors got both of two versions.
pub fn Tally.overlap(self, a: Location, a_version: Int, b: Location, b_version: Int) -> Size {
  require a.layer < b.layer

  @overlaps.get(@group(b, b_version), @group(a, a_version))
}

fn Tally.group(self, location: Location, version: Int) -> Int {
  @first_groups[location.layer][location.experiment] + version
}

fn Tally.empty(layers: [Layer], pattern: Pattern, visitors: u32) -> Tally {
  claim result.suits(layers) and result.counts(layers, [])
  claim result.pattern == pattern and result.visitors == visitors

  // For each group, `earlier` has the number of groups in the layers before its own.
  var first_groups = List<List<Size>>(), earlier = List<Size>()
  for position, layer in layers {
    invariant earlier.size == first_group(layers, position) and first_groups.size == position
    invariant every i, done in first_groups { are_firsts(done, layers, i) }
    invariant every i in 0..position {
      every group in first_group(layers, i)..first_group(layers, i + 1) {
        earlier.get(group) == first_group(layers, i)
      }
    }

    var firsts: List<Size> = [earlier.size]
    for index, experiment in layer.experiments {
      invariant firsts.size == index + 1 and earlier.size == firsts[index]

      invariant every group in first_group(layers, position)..earlier.size {
        earlier[group] == first_group(layers, position)
      }

      invariant every i, first in firsts {
        first == first_group(layers, position) + group_count(layer.experiments[..i])
      }

      earlier.grow_by(experiment.versions.size, firsts[0])
      firsts.push(earlier.size)
    }

    first_groups.push(firsts)
  }

  sizes = List.filled(earlier.size, u32(0))
  Tally { pattern, visitors, first_groups, sizes, overlaps: Overlaps.new(earlier) }
}

// Whether it has the counts of these visitors.
pub spec fn Tally.counts(self, layers: [Layer], visitors: [u64]) -> Bool {
  @suits(layers) and every group, size in @sizes {
    size == in_both(layers, visitors, group, group) and every other in 0..@overlaps.width(group) {
      @overlaps.count(group, other) == in_both(layers, visitors, group, other)
    }
  }
}

// A batch that's being counted, and the tally before it.
spec data Progress { layers: List<Layer>, before: Tally, batch: List<u64> }

spec fn Progress.has_reached(self, tally: Tally, rows: Rows, next: Int) -> Bool {
  tally.has_added(@before, @layers, @batch, next) and have_bits(rows, @layers, @batch, next)
}

// Whether a batch has been counted in the groups before `next`, and in no others.
spec fn Tally.has_added(self, before: Tally, layers: [Layer], batch: [u64], next: Int) -> Bool {
  @sizes.size == before.sizes.size and every group, size in @sizes {
    size
        == before.sizes[group]
          + (if group < next { in_both(layers, batch, group, group) } else { 0 })
      and @overlaps.width(group) == before.overlaps.width(group)
      and every other in 0..@overlaps.width(group) {
        @overlaps.count(group, other)
          == before.overlaps.count(group, other)
            + if group < next { in_both(layers, batch, group, other) } else { 0 }
      }
  }
}

// Whether each visitor has the bits of just their groups before `next`.
spec fn have_bits(rows: Rows, layers: [Layer], batch: [u64], next: Int) -> Bool {
  every member: Member {
    every group: Size {
      rows.bit(member, group) == Int(
        member < batch.size
          and group < min(next, rows.group_count)
          and is_member(layers, batch[member], group)
      )
    }
  }
}

// Whether it was made for these layers.
spec fn Tally.suits(self, layers: [Layer]) -> Bool {
  @sizes.size == first_group(layers, layers.size)
    and @overlaps.group_count() == @sizes.size
    and @first_groups.size == layers.size
    and every i, firsts in @first_groups {
      are_firsts(firsts, layers, i)
        and every group in first_group(layers, i)..first_group(layers, i + 1) {
          @overlaps.width(group) == first_group(layers, i)
        }
    }
}

spec fn are_firsts(firsts: [Size], layers: [Layer], layer: Int) -> Bool {
  0 <= layer < layers.size
    and firsts.size == layers[layer].experiments.size + 1
    and every i, first in firsts {
      first == first_group(layers, layer) + group_count(layers[layer].experiments[..i])
    }
}
