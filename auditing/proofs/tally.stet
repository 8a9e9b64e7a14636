// Why counting a batch a group at a time gives the counts of its visitors.

part of tally

pub proof fn size_is_counted(
  tally: Tally,
  layers: [Layer],
  visitors: [u64],
  layer: Int,
  group: Group,
) {
  require tally.counts(layers, visitors), has_group(layers, layer, group)

  spec number = number_of(layers, layer, group)
  claim tally.size(Location { layer, experiment: group.experiment }, group.version)
    == in_both(layers, visitors, number, number)
}

pub proof fn overlap_is_counted(
  tally: Tally,
  layers: [Layer],
  visitors: [u64],
  a_layer: Int,
  a: Group,
  b_layer: Int,
  b: Group,
) {
  require tally.counts(layers, visitors),
    has_group(layers, a_layer, a),
    has_group(layers, b_layer, b),
    a_layer < b_layer
  claim tally.overlap(
    Location { layer: a_layer, experiment: a.experiment },
    a.version,
    Location { layer: b_layer, experiment: b.experiment },
    b.version,
  ) == in_both(layers, visitors, number_of(layers, b_layer, b), number_of(layers, a_layer, a))

  numbering.number_is_in_layer(layers, a_layer, a)
}

proof fn batches_add_up(
  before: Tally,
  after: Tally,
  layers: [Layer],
  earlier: [u64],
  batch: [u64],
) {
  require before.counts(layers, earlier), after.suits(layers)
  require after.has_added(before, layers, batch, first_group(layers, layers.size))
  claim after.counts(layers, earlier + batch)
}

// What a group's list of members adds to the counts is what its visitors should.
proof fn members_are_counted(
  rows: Rows,
  layers: [Layer],
  layer: Int,
  group: Int,
  batch: [u64],
  members: [Member],
) {
  require 0 <= layer < layers.size, batch.size <= batch_size

  spec first = first_group(layers, layer)

  require first <= group < first_group(layers, layer + 1), first <= rows.group_count
  require members == positions(numbers_in(layers[layer], batch), group - first)
  require have_bits(rows, layers, batch, group)

  claim every member: Member {
    members.has(member) == (member < batch.size and is_member(layers, batch[member], group))
  }

  claim members.size == in_both(layers, batch, group, group)
  claim every other in 0..first {
    rows.sum(members, other) == in_both(layers, batch, group, other)
  }

  claim rows.end_before(members, first)

  numbers = numbers_in(layers[layer], batch)
  prove every i, visitor in batch {
    is_member(layers, visitor, group) == (numbers[i] == group - first)
  } by {
    members_follow_numbers(layers, layer, group, visitor)
  }

  positions_are_members(layers, numbers, group - first, batch, group, group)
  prove every other in 0..first {
    rows.sum(members, other) == in_both(layers, batch, group, other)
  } by {
    positions_are_members(layers, numbers, group - first, batch, group, other)
    prove rows.sum(members, other) == members.count(at => has_member_at(layers, batch, at, other))
  }
}

spec fn has_member_at(layers: [Layer], batch: [u64], at: Int, group: Int) -> Bool {
  batch.get(at) is some(visitor) and is_member(layers, visitor, group)
}

// Counting among the positions that a sorter lists is the same as counting among the visitors.
proof fn positions_are_members(
  layers: [Layer],
  numbers: [Int],
  number: Int,
  batch: [u64],
  group: Int,
  other: Int,
) {
  require numbers.size <= batch.size,
    every i, found in numbers { is_member(layers, batch[i], group) == (found == number) }
  decreases numbers.size
  claim positions(numbers, number).count(at => has_member_at(layers, batch, at, other))
    == in_both(layers, batch[..numbers.size], group, other)

  if numbers.size > 0 {
    last = numbers.size - 1
    positions_are_members(layers, numbers[..last], number, batch, group, other)
  }
}
