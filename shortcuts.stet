// Tables that answer nearly every question about a visitor from the top bits of their hashes.
//
// The hashes that share their top bits are a cell. Most cells lie wholly within one experiment or
// one version, and hold that answer. One that straddles a boundary is marked as unsure, and its few
// visitors are left to the layer's Router. So is a cell that has a pinned visitor, which spares
// everyone in the other cells from looking for a pin.

part proofs/shortcuts

import ./directory { Directory }
import ./layout {
  Assignment, Experiment, Layer, Location, Pin, Span, has_experiment, is_pinned, slot_count,
}
import ./mixer { Stirred }
import ./product
import ./router { Group, assignment_for, belongs, draw, draws, version_for }

// With more bits, fewer visitors are unsure, but less of the tables stays in the cache.
pub const lane_bits = 11
pub const route_bits = 8
const lane_cells = 1 << lane_bits
const route_cells = 1 << route_bits

// `assign` takes this many layers at a time.
pub const bank_size = 32

// What a lane's cell holds. Below `unsure` it's the number of a route. An unsure cell adds its
// layer's position in its bank. A cell is closed if nobody enters it, whether its slots are vacant
// or a stopped experiment holds them.
pub type Mark = u16

pub const closed: Mark = 0xffff
const unsure: Mark = closed - bank_size

pub const unsure_version: u8 = 0xff

// There's a lane for each layer, and a route for each experiment, numbered through the whole plan.
pub type Shortcuts {
  pub readonly lanes: List<Lane>,
  routes: List<Route>,
  addresses: Directory<Address>,
}

// Where an experiment's lane and route are. The lane's key is repeated to save waiting for it.
pub type Address { key: Stirred, lane: Size, route: Size }

pub type Lane {
  key: Stirred,
  pub readonly first_route: Size,
  pub readonly marks: [Mark; lane_cells],
}

// The names are copied here so that `assign` needn't look in the plan's layers. Only the versions
// that a cell can name are listed, so looking one up also tests whether its cell is sure.
pub type Route {
  key: Stirred,
  location: Location,
  name: Text,
  version_names: List<Text>,
  pub readonly versions: [u8; route_cells],
}

// The layers must have been accepted by `Router.new`.
pub fn Shortcuts.new(layers: [Layer]) -> Shortcuts {
  claim result.describes(layers)

  var lanes = List<Lane>(), routes = List<Route>(), addresses = List<(Str, Address)>()
  lanes.reserve_exact(layers.size)
  routes.reserve_exact(layers.sum(layer => layer.experiments.size))
  for position, layer in layers {
    invariant describe(lanes, routes, layers[..position])
    invariant routes.size == routes_before(lanes, layers, position)
    invariant every (name, address) in addresses { is_address(address, name, lanes, layers) }

    lanes.push(Lane.new(layer, position, routes.size))
    for index, experiment in layer.experiments {
      invariant describe(lanes[..position], routes, layers[..position])
      invariant has_routes(
        routes,
        lanes[position].first_route,
        position,
        layer.experiments[..index],
      )
      invariant every done in layers[..position] { are_listed(done.experiments, addresses) }
      invariant are_listed(layer.experiments[..index], addresses)

      address = Address { key: lanes[position].key, lane: position, route: routes.size }
      addresses.push((experiment.name[..], address))
      routes.push(Route.new(experiment, Location { layer: position, experiment: index }))
    }
  }

  nowhere = Address { key: mixer.stir(0), lane: 0, route: 0 }
  Shortcuts { lanes, routes, addresses: Directory.new(addresses, nowhere) }
}

// Follows a change to the traffic, states or pins of a layer's experiments. Nothing else about the
// layer may have changed.
pub fn Shortcuts.rebuild_lane(edit self, position: Int, layer: Layer) {
  claim @has_rebuilt_lane(old self, position, layer)

  @lanes[position] = Lane.new(layer, position, @lanes[position].first_route)
}

// What the tables say about a visitor, in a layer or in one experiment.
pub type Answer<T> = outside | inside(T) | unsure

pub inline fn Shortcuts.group(self, layer: Int, visitor: u64) -> Answer<Group> {
  stirred = mixer.stir(visitor)
  mark = @lanes[layer].mark(stirred)
  if mark == closed { return :outside }
  route = @marked_routes().get(mark) else return :unsure
  version = route.version(stirred)
  if version == unsure_version { return :unsure }
  :inside(Group { experiment: route.location.experiment, version })
}

pub inline fn Shortcuts.find(self, experiment: Str) -> Address? { @addresses.get(experiment) }

pub fn Shortcuts.location(self, address: Address) -> Location { @routes[address.route].location }

// Answers with the name of a visitor's version of one experiment.
pub inline fn Shortcuts.version(self, address: Address, visitor: u64) -> Answer<Str> {
  stirred = mixer.stir(visitor)
  mark = @lanes[address.lane].marks[lane_cell(stirred, address.key)]
  if unsure <= mark < closed { return :unsure }
  if mark != address.route or mark == closed { return :outside }
  :inside(@routes[mark].version_name(stirred) else return :unsure)
}

// Lists a visitor's marks that aren't closed, in the bank that begins at layer `start`, and returns
// how many there are. Whether one is closed is a coin toss, and a branch on it would cost more than
// the hashes do.
pub inline fn Shortcuts.list_marks(
  self,
  edit marks: [Mark; bank_size],
  start: Size,
  visitor: Stirred,
) -> Size {
  require start <= @lanes.size
  spec end = min(start + bank_size, @lanes.size)
  claim result <= end - start and @lists(marks[..result], start, end, visitor)
  claim product.count() == 2 * (end - start)
  claim never panics

  bank = @lanes[start..].first_items(bank_size)
  var count = 0
  for first in 0..bank.size by 8 {  // The compiler unrolls each full eight.
    for at, lane in bank[first..].first_items(8) {
      // A closed mark is written too, but the next one goes over it.
      invariant 0 <= count <= first + at
        and @lists(marks[..count], start, start + first + at, visitor)
      invariant product.count() == 2 * (first + at)

      mark = lane.mark(visitor)
      marks[count] = mark
      count += Int(mark < closed)
    }
  }

  count
}

// Returns the names that a visitor's mark stands for, or none if the tables are unsure.
pub inline fn Shortcuts.assignment(self, mark: Mark, visitor: Stirred) -> Assignment? {
  route = try @marked_routes().get(mark)
  Assignment { experiment: route.name, version: try route.version_name(visitor) }
}

// Returns the layer that a mark came from, in the bank that begins at layer `start`.
pub inline fn Shortcuts.layer(self, mark: Mark, start: Size) -> Int {
  @marked_routes().get(mark)?.location.layer else start + (mark - unsure)
}

// The routes that a mark can name. In a plan with more, the cells of the rest are unsure.
pub inline fn Shortcuts.marked_routes(self) -> [Route] { @routes.first_items(unsure) }

fn Lane.new(layer: Layer, position: Size, first_route: Size) -> Lane {
  claim result.describes(layer, position) and result.first_route == first_route

  doubt = unsure + Mark(position % bank_size)
  var marks = [closed; lane_cells]
  for index, experiment in layer.experiments {
    invariant every cell in 0..lane_cells {
      is_true_mark(marks[cell], cell, first_route, position, layer.experiments)
        and if marks[cell] == closed {
          every done in layer.experiments[..index] { is_absent(done, cell) }
        }
    }

    if experiment.state != :running { continue }
    spec before = marks
    mark = if first_route + index < unsure { Mark(first_route + index) } else { doubt }
    for at, span in experiment.traffic {
      invariant every cell in 0..lane_cells {
        is_true_mark(marks[cell], cell, first_route, position, layer.experiments)
          and if marks[cell] == closed {
            before[cell] == closed and avoids(experiment.traffic[..at], cell)
          }
      }

      paint(edit marks, span.from.units, span.to.units, slot_count, mark, doubt)
    }
  }

  key = mixer.stir(mixer.layer_key(layer.salt))
  for index, experiment in layer.experiments {
    invariant every done in layer.experiments[..index] {
      doubts_pins(marks, key, position, done.pins)
    }

    spec before = marks
    for at, pin in experiment.pins {
      invariant every cell in 0..lane_cells { marks[cell] == before[cell] or marks[cell] == doubt }
      invariant doubts_pins(marks, key, position, experiment.pins[..at])

      marks[lane_cell(mixer.stir(pin.visitor), key)] = doubt
    }
  }

  Lane { key, first_route, marks }
}

inline fn Lane.mark(self, visitor: Stirred) -> Mark { @marks[lane_cell(visitor, @key)] }

inline fn lane_cell(visitor: Stirred, key: Stirred) -> Int {
  Int(mixer.top_bits(visitor, key, lane_bits))
}

fn Route.new(experiment: Experiment, location: Location) -> Route {
  claim result.describes(experiment) and result.location == location

  total = experiment.versions.sum(version => Int(version.weight))
  named = experiment.versions.first_items(unsure_version)
  var versions = [unsure_version; route_cells], from = 0
  for index, version in named {
    // Painting a version writes it only where it's the whole answer, whatever was there before.
    invariant from == experiment.weight_before(index)
    invariant every cell in 0..route_cells { is_true_version(versions[cell], cell, experiment) }

    paint(edit versions, from, from + version.weight, total, u8(index), unsure_version)
    from += version.weight
  }

  Route {
    key: mixer.stir(mixer.experiment_key(experiment.salt)),
    location,
    name: experiment.name,
    version_names: named.map(version => version.name),
    versions,
  }
}

inline fn Route.version(self, visitor: Stirred) -> u8 {
  @versions[Int(mixer.top_bits(visitor, @key, route_bits))]
}

// Returns none if the visitor's cell is unsure.
inline fn Route.version_name(self, visitor: Stirred) -> Str? {
  @version_names.get(@version(visitor))
}

// Of `total` tickets, those in `from..to` have `answer`. It's written in each cell that has only
// such tickets, and `doubt` in each that has some.
fn paint<T: Plain>(edit cells: [T], from: Int, to: Int, total: Int, answer: T, doubt: T) {
  require 0 <= from <= to <= total
  claim every cell in 0..cells.size {
    identical(cells[cell], doubt)
      or (identical(cells[cell], answer)
        and from < to
        and lies_in(cell, cells.size, from, to, total))
      or (identical(cells[cell], (old cells)[cell])
        and lies_outside(cell, cells.size, from, to, total))
  }

  if from == to { return }
  (low, high) = (from * cells.size, to * cells.size)
  cells[low / total..high.ceil_div(total)].fill(doubt)
  if low.ceil_div(total) < high / total { cells[low.ceil_div(total)..high / total].fill(answer) }
}

// Whether every ticket that a cell's hashes can draw is in `from..to`.
spec fn lies_in(cell: Int, cells: Int, from: Int, to: Int, total: Int) -> Bool {
  from * cells <= cell * total and (cell + 1) * total <= to * cells
}

// Whether none is.
spec fn lies_outside(cell: Int, cells: Int, from: Int, to: Int, total: Int) -> Bool {
  from == to or to * cells <= cell * total or (cell + 1) * total <= from * cells
}

// Whether each answer in the tables is right for all of its cell.
pub spec fn Shortcuts.describes(self, layers: [Layer]) -> Bool {
  describe(@lanes, @routes, layers)
    and (every layer in layers {
      every experiment in layer.experiments { @addresses.has(experiment.name) }
    })
    and every name: Str {
      every address: Address {
        not @addresses.maps(name, address) or is_address(address, name, @lanes, layers)
      }
    }
}

// Whether the lane at `position` is right for this layer, and nothing else has changed.
pub spec fn Shortcuts.has_rebuilt_lane(
  self,
  earlier: Shortcuts,
  position: Int,
  layer: Layer,
) -> Bool {
  @routes == earlier.routes
    and identical(@addresses, earlier.addresses)
    and @lanes.size == earlier.lanes.size
    and 0 <= position < @lanes.size
    and @lanes[position].describes(layer, position)
    and every i, lane in @lanes {
      lane.first_route == earlier.lanes[i].first_route
        and (i == position or lane == earlier.lanes[i])
    }
}

spec fn describe(lanes: [Lane], routes: [Route], layers: [Layer]) -> Bool {
  lanes.size == layers.size and every i, lane in lanes {
    lane.first_route == routes_before(lanes, layers, i)
      and lane.describes(layers[i], i)
      and has_routes(routes, lane.first_route, i, layers[i].experiments)
  }
}

// Each layer's routes follow those of the one before.
spec fn routes_before(lanes: [Lane], layers: [Layer], layer: Int) -> Int {
  require 0 <= layer <= min(lanes.size, layers.size)

  if layer == 0 {
    0
  } else {
    lanes[layer - 1].first_route + layers[layer - 1].experiments.size
  }
}

spec fn has_routes(routes: [Route], first: Int, layer: Int, experiments: [Experiment]) -> Bool {
  0 <= first <= routes.size - experiments.size and every index, experiment in experiments {
    routes[first + index].location.layer == layer
      and routes[first + index].location.experiment == index
      and routes[first + index].describes(experiment)
  }
}

// Whether an address leads to an experiment that has this name.
spec fn is_address(address: Address, name: Str, lanes: [Lane], layers: [Layer]) -> Bool {
  address.lane < lanes.size <= layers.size
    and address.key == lanes[address.lane].key
    and layers[address.lane].experiments.get(address.route - lanes[address.lane].first_route)
      is some(experiment)
    and experiment.name == name
}

spec fn are_listed(experiments: [Experiment], addresses: [(Str, Address)]) -> Bool {
  every experiment in experiments {
    any pair in addresses { pair.0 == experiment.name }
  }
}

spec fn Lane.describes(self, layer: Layer, position: Int) -> Bool {
  @key == mixer.stir(mixer.layer_key(layer.salt))
    and (every experiment in layer.experiments {
      doubts_pins(@marks, @key, position, experiment.pins)
    })
    and every cell in 0..lane_cells {
      is_true_mark(@marks[cell], cell, @first_route, position, layer.experiments)
        and if @marks[cell] == closed {
          every experiment in layer.experiments { is_absent(experiment, cell) }
        }
    }
}

spec fn doubts_pins(marks: [Mark; lane_cells], key: Stirred, position: Int, pins: [Pin]) -> Bool {
  every pin in pins {
    marks[lane_cell(mixer.stir(pin.visitor), key)] == unsure + position % bank_size
  }
}

spec fn is_true_mark(
  mark: Mark,
  cell: Int,
  first_route: Int,
  position: Int,
  experiments: [Experiment],
) -> Bool {
  mark == closed
    or mark == unsure + position % bank_size
    or (mark < unsure
      and 0 <= mark - first_route < experiments.size
      and experiments[mark - first_route].state == :running
      and any span in experiments[mark - first_route].traffic {
        lies_in(cell, lane_cells, span.from.units, span.to.units, slot_count)
      })
}

spec fn is_absent(experiment: Experiment, cell: Int) -> Bool {
  experiment.state != :running or avoids(experiment.traffic, cell)
}

spec fn avoids(traffic: [Span], cell: Int) -> Bool {
  every span in traffic {
    lies_outside(cell, lane_cells, span.from.units, span.to.units, slot_count)
  }
}

spec fn Route.describes(self, experiment: Experiment) -> Bool {
  @key == mixer.stir(mixer.experiment_key(experiment.salt))
    and @name == experiment.name
    and @version_names.size == min(experiment.versions.size, unsure_version)
    and (every i, name in @version_names { name == experiment.versions[i].name })
    and every cell in 0..route_cells { is_true_version(@versions[cell], cell, experiment) }
}

spec fn is_true_version(version: u8, cell: Int, experiment: Experiment) -> Bool {
  (from, to) = (experiment.weight_before(version), experiment.weight_before(version + 1))
  total = experiment.weight_before(experiment.versions.size)
  version == unsure_version
    or (version < experiment.versions.size
      and from < to <= total
      and lies_in(cell, route_cells, from, to, total))
}

// Whether a visitor is left to a layer's Router.
pub spec fn Shortcuts.doubts(self, layer: Int, visitor: u64) -> Bool {
  require 0 <= layer < @lanes.size

  @group(layer, visitor) is :unsure
}

pub spec fn Shortcuts.doubts_version(self, experiment: Str, visitor: u64) -> Bool {
  @find(experiment) is some(address)
    and address.lane < @lanes.size
    and @doubts(address.lane, visitor)
}

pub spec fn Shortcuts.is_sure_of(self, visitor: u64) -> Bool {
  every layer in 0..@lanes.size { not @doubts(layer, visitor) }
}

// The layers in `from..to` whose mark for a visitor isn't closed.
pub spec fn Shortcuts.open_layers(self, from: Int, to: Int, visitor: Stirred) -> List<Int> {
  require 0 <= from <= to <= @lanes.size
  decreases to - from
  claim every layer in result { from <= layer < to and @lanes[layer].mark(visitor) != closed }

  if to == from { return [] }
  earlier = @open_layers(from, to - 1, visitor)
  if @lanes[to - 1].mark(visitor) == closed { earlier } else { earlier + [to - 1] }
}

// Whether these are the marks of those layers.
pub spec fn Shortcuts.lists(self, marks: [Mark], from: Int, to: Int, visitor: Stirred) -> Bool {
  require 0 <= from <= to <= @lanes.size

  layers = @open_layers(from, to, visitor)
  marks.size == layers.size and every i, mark in marks { mark == @lanes[layers[i]].mark(visitor) }
}
