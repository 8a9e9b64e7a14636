// Sorts a batch of visitors into a layer's groups, through the same tables that assign them.

import cpu/simd512
import ../buckets { Plan }
import ../mixer
import ../shortcuts { Mark, lane_bits, route_bits, unsure_version, vacant }
import ./overlaps { Member, batch_size }

pub type Sorter {
  // The members of each of the layer's groups. The last list is for those who were unsure and
  // turned out to be in none, and is left empty.
  pub members: List<List<Member>>,
  layer_keys: List<u64>,
  routes: List<Route>,
  // Scratch space: each visitor's cell in the lane, those who may be in the layer, and their
  // groups.
  cells: List<u16>,
  entrants: List<Entrant>,
  groups: List<u32>,
}

// An experiment's key, and the position of its first version among its layer's groups.
type Route { key: u64, first_group: Size }

type Entrant { member: Member, mark: Mark }

pub fn Sorter.new(plan: Plan) -> Sorter {
  var routes = List<Route>(), most_groups = 0
  for layer in plan.layers {
    var groups = 0
    for experiment in layer.experiments {
      routes.push(Route { key: mixer.experiment_key(experiment.salt), first_group: groups })
      groups += experiment.versions.size
    }

    most_groups = max(most_groups, groups)
  }

  Sorter {
    members: List.filled(most_groups + 1, []),
    layer_keys: plan.layers.map(layer => mixer.layer_key(layer.salt)),
    routes,
    cells: List.filled(batch_size, 0),
    entrants: List.filled(batch_size, Entrant { member: 0, mark: vacant }),
    groups: List.filled(batch_size, 0),
  }
}

// Adds each visitor's position to the members of their group. Four simple loops are much faster
// than one, since none of them has to branch on a hash or wait for one.
pub simd fn Sorter.sort(
  edit self,
  plan: Plan,
  layer: Int,
  visitors: [u64],
  mix: pure fn(u64, u64) -> u64,
) {
  simd512.enable()
  (key, lane) = (@layer_keys[layer], plan.shortcuts.lanes[layer])
  edit cells = @cells[..visitors.size]
  for i, visitor in visitors { cells[i] = u16(mix(visitor, key) >> (64 - lane_bits)) }

  edit entrants = @entrants[..visitors.size]
  var count = 0
  for i, cell in cells {
    mark = lane.marks[cell]
    entrants[count] = Entrant { member: Member(i), mark }
    count += Int(mark < vacant)
  }

  tables = plan.shortcuts.marked_routes()
  (routes, outside) = (@routes[..tables.size], @members.size - 1)
  edit groups = @groups[..count]
  for i, entrant in entrants[..count] {
    visitor = visitors[entrant.member]
    if routes.get(entrant.mark) is some(route) {
      version = tables[entrant.mark].versions[Int(mix(visitor, route.key) >> (64 - route_bits))]
      groups[i] = u32(route.first_group + version)
      if version != unsure_version { continue }
    }

    groups[i] = u32(match plan.routers[layer].group(visitor, mix) {
      some(group) => @routes[lane.first_route + group.experiment].first_group + group.version
      none => outside
    })
  }

  for i, group in groups { @members[group].push(entrants[i].member) }
  @members[outside].clear()
}
