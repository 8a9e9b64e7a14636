// Sorts a batch of visitors into a layer's groups, through the same tables that assign them.

import cpu/simd512
import ../buckets { Plan }
import ../layout { Experiment, Layer }
import ../mixer
import ../router { Group }
import ../shortcuts {
  Mark, cells_are_right, lane_bits, route_bits, routes_are_in_order, unsure_version, closed,
}
import ./numbering { group_count, is_own_mixer, number_follows_group, number_in }
import ./overlaps { Member, batch_size }

pub type Sorter {
  // The members of each of the layer's groups. The last list is for those who were unsure and
  // turned out to be in none, and is left empty.
  pub members: List<List<Member>>,
  layer_keys: List<u64>,
  destinations: List<Destination>,
  // Scratch space: each visitor's cell in the lane, those who may be in the layer, and their
  // groups.
  cells: List<u16>,
  entrants: List<Entrant>,
  groups: List<u32>,
}

// An experiment's key, and the position of its first version among its layer's groups. There's one
// for each of the shortcuts' routes, with the same number.
type Destination { key: u64, first_group: Size }

type Entrant { member: Member, mark: Mark }

pub fn Sorter.new(plan: Plan) -> Sorter {
  claim result.suits(plan.layers) and result.is_empty()

  var destinations = List<Destination>(), most_groups = 0
  for position, layer in plan.layers {
    invariant destinations.size == experiment_count(plan.layers[..position])

    invariant every done in plan.layers[..position] { group_count(done.experiments) <= most_groups }

    var groups = 0
    for index, experiment in layer.experiments {
      invariant destinations.size == experiment_count(plan.layers[..position]) + index
      invariant groups == group_count(layer.experiments[..index])
      invariant every i in 0..position {
        has_destinations(
          destinations,
          experiment_count(plan.layers[..i]),
          plan.layers[i].experiments,
        )
      }

      invariant every i in 0..index {
        destinations[destinations.size - index + i].describes(layer.experiments, i)
      }

      destinations.push(Destination {
        key: mixer.experiment_key(experiment.salt),
        first_group: groups,
      })

      groups += experiment.versions.size
    }

    most_groups = max(most_groups, groups)
  }

  Sorter {
    members: List.filled(most_groups + 1, []),
    layer_keys: plan.layers.map(layer => mixer.layer_key(layer.salt)),
    destinations,
    cells: List.filled(batch_size, 0),
    entrants: List.filled(batch_size, Entrant { member: 0, mark: closed }),
    groups: List.filled(batch_size, 0),
  }
}

// Adds each visitor's position to the members of their group. Four simple loops are much faster
// than one, since none of them has to branch on a hash or wait for one.
pub simd fn Sorter.sort(
  edit self,
  plan: Plan,
  layer: Int,
  visitors: [u64],
  mix: pure fn(u64, u64) -> u64,
) {
  require 0 <= layer < plan.layers.size, visitors.size <= batch_size
  spec was_ready = (old self).suits(plan.layers) and (old self).is_empty()
  claim if is_own_mixer(mix) and was_ready {
    @suits(plan.layers) and @has_sorted(numbers_in(plan.layers[layer], visitors))
  }

  simd512.enable()
  spec numbers = numbers_in(plan.layers[layer], visitors)
  proof routes_are_in_order(plan.shortcuts, plan.layers, layer)
  (key, lane) = (@layer_keys[layer], plan.shortcuts.lanes[layer])
  edit cells = @cells[..visitors.size]
  for i, visitor in visitors {
    invariant if is_own_mixer(mix) and was_ready {
      every j in 0..i { cells[j] == mixer.mix(visitors[j], key) >> (64 - lane_bits) }
    }

    cells[i] = u16(mix(visitor, key) >> (64 - lane_bits))
  }

  edit entrants = @entrants[..visitors.size]
  var count = 0
  for i, cell in cells {
    invariant every entrant in entrants[..count] {
      entrant.member < i and entrant.mark == lane.marks[cells[entrant.member]]
    }

    invariant if is_own_mixer(mix) and was_ready {
      every n: Size {
        picked(entrants[..count], numbers, n) == positions(numbers[..i], n)
      }
    }

    mark = lane.marks[cell]
    proof if is_own_mixer(mix) and was_ready and mark == closed {
      cells_are_right(plan.shortcuts, plan.layers, layer, visitors[i])
      number_follows_group(plan.layers[layer], visitors[i], none)
    }

    entrants[count] = Entrant { member: Member(i), mark }
    count += Int(mark < closed)
  }

  tables = plan.shortcuts.marked_routes()
  (destinations, outside) = (@destinations[..tables.size], @members.size - 1)
  edit groups = @groups[..count]
  for i, entrant in entrants[..count] {
    invariant if is_own_mixer(mix) and was_ready {
      every j in 0..i { is_filed(numbers[entrants[j].member], groups[j], outside) }
    }

    visitor = visitors[entrant.member]
    proof cells_are_right(plan.shortcuts, plan.layers, layer, visitor)
    if destinations.get(entrant.mark) is some(destination) {
      version =
        tables[entrant.mark].versions[Int(mix(visitor, destination.key) >> (64 - route_bits))]
      groups[i] = u32(destination.first_group + version)
      proof if is_own_mixer(mix) and was_ready and version != unsure_version {
        index = entrant.mark - lane.first_route
        prove destination.describes(plan.layers[layer].experiments, index)
        number_follows_group(plan.layers[layer], visitor, Group { experiment: index, version })
      }

      if version != unsure_version { continue }
    }

    found = plan.routers[layer].group(visitor, mix)
    proof if is_own_mixer(mix) and was_ready {
      router.router_is_right(plan.routers[layer], plan.layers[layer], visitor)
      prove found == plan.routers[layer].group(visitor, mixer.mix)
      number_follows_group(plan.layers[layer], visitor, found)
    }

    groups[i] = u32(match found {
      some(group) => @destinations[lane.first_route + group.experiment].first_group + group.version
      none => outside
    })
  }

  for i, group in groups {
    invariant if is_own_mixer(mix) and was_ready {
      every n in 0..outside { @members[n] == picked(entrants[..i], numbers, n) }
    }

    @members[group].push(entrants[i].member)
  }

  @members[outside].clear()
}

// Whether it was made for these layers.
pub spec fn Sorter.suits(self, layers: [Layer]) -> Bool {
  @layer_keys.size == layers.size and every i, layer in layers {
    @layer_keys[i] == mixer.layer_key(layer.salt)
      and group_count(layer.experiments) < @members.size
      and has_destinations(@destinations, experiment_count(layers[..i]), layer.experiments)
  }
}

pub spec fn Sorter.is_empty(self) -> Bool {
  every listed in @members { listed.size == 0 }
}

// Whether each group lists just its own visitors, given the number of each visitor's group.
pub spec fn Sorter.has_sorted(self, numbers: [Int]) -> Bool {
  @members.size > 0
    and @members[@members.size - 1].size == 0
    and every n in 0..@members.size - 1 { @members[n] == positions(numbers, n) }
}

pub spec fn numbers_in(layer: Layer, visitors: [u64]) -> List<Int> {
  visitors.map(visitor => number_in(layer, visitor))
}

// Where a number is in a list.
pub spec fn positions(numbers: [Int], number: Int) -> List<Int> {
  claim (result.size > 0) == numbers.has(number)
  claim every at in result { numbers.get(at) == number }
  claim every at, found in numbers { found != number or result.has(at) }

  last = numbers.last() else return []
  earlier = positions(numbers[..numbers.size - 1], number)
  if last == number { earlier + [numbers.size - 1] } else { earlier }
}

// The entrants who are in one group.
spec fn picked(entrants: [Entrant], numbers: [Int], number: Int) -> List<Int> {
  last = entrants.last() else return []
  earlier = picked(entrants[..entrants.size - 1], numbers, number)
  if numbers.get(last.member) == number { earlier + [Int(last.member)] } else { earlier }
}

spec fn is_filed(number: Int, group: Int, outside: Int) -> Bool {
  if number == -1 { group == outside } else { group == number and group < outside }
}

spec fn experiment_count(layers: [Layer]) -> Int { layers.sum(layer => layer.experiments.size) }

spec fn has_destinations(
  destinations: [Destination],
  first: Int,
  experiments: [Experiment],
) -> Bool {
  0 <= first <= destinations.size - experiments.size and every index in 0..experiments.size {
    destinations[first + index].describes(experiments, index)
  }
}

spec fn Destination.describes(self, experiments: [Experiment], index: Int) -> Bool {
  0 <= index < experiments.size
    and @key == mixer.experiment_key(experiments[index].salt)
    and @first_group == group_count(experiments[..index])
}
