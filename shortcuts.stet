// Tables that answer nearly every question about a visitor from the top bits of their hashes.
//
// The hashes that share their top bits are a cell. Most cells lie wholly within one experiment or
// one version, and hold that answer. One that straddles a boundary is marked as unsure, and its few
// visitors are left to the layer's Router.

import hint
import ./directory { Directory }
import ./layout { Assignment, Experiment, Layer, Place }
import ./mixer { Stirred }
import ./router { Group }
import ./slots { slot_count }

// With more bits, fewer visitors are unsure, but less of the tables stays in the cache.
pub const lane_bits = 11
pub const route_bits = 8
const lane_cells = 1 << lane_bits
const route_cells = 1 << route_bits

// `assign` takes this many layers at a time.
const bank_size = 32

// What a lane's cell holds. Below `unsure` it's the number of a route. An unsure cell adds its
// layer's position in its bank.
pub type Mark = u16

pub const vacant: Mark = 0xffff
const unsure: Mark = vacant - bank_size

pub const unsure_version: u8 = 0xff

// There's a lane for each layer, and a route for each experiment, numbered through the whole plan.
pub type Shortcuts {
  pub readonly lanes: List<Lane>,
  routes: List<Route>,
  addresses: Directory<Address>,
}

// Where an experiment's lane and route are. The lane's key is repeated to save waiting for it.
pub type Address { key: Stirred, lane: Size, route: Size }

pub type Lane {
  key: Stirred,
  pub readonly first_route: Size,
  pub readonly marks: [Mark; lane_cells],
}

// The names are copied here so that `assign` needn't look in the plan's layers. Only the versions
// that a cell can name are listed, so looking one up also tests whether its cell is sure.
pub type Route {
  key: Stirred,
  place: Place,
  name: Text,
  version_names: List<Text>,
  pub readonly versions: [u8; route_cells],
}

// The layers must have been accepted by `Router.new`.
pub fn Shortcuts.new(layers: [Layer]) -> Shortcuts {
  var lanes = List<Lane>(), routes = List<Route>(), addresses = List<(Str, Address)>()
  lanes.reserve_exact(layers.size)
  routes.reserve_exact(layers.sum(layer => layer.experiments.size))
  for position, layer in layers {
    lanes.push(Lane.new(layer, position, routes.size))
    for index, experiment in layer.experiments {
      address = Address { key: lanes[position].key, lane: position, route: routes.size }
      addresses.push((experiment.name[..], address))
      routes.push(Route.new(experiment, Place { layer: position, experiment: index }))
    }
  }

  nowhere = Address { key: mixer.stir(0), lane: 0, route: 0 }
  Shortcuts { lanes, routes, addresses: Directory.new(addresses, nowhere) }
}

// Follows a change to a layer's traffic. Nothing else about the layer may have changed.
pub fn Shortcuts.update_traffic(edit self, position: Int, layer: Layer) {
  @lanes[position] = Lane.new(layer, position, @lanes[position].first_route)
}

// Returns a visitor's group in a layer, or what `exactly` does if the tables are unsure.
pub inline fn Shortcuts.group(self, layer: Int, visitor: u64, exactly: fn() -> Group?) -> Group? {
  stirred = mixer.stir(visitor)
  mark = @lanes[layer].mark(stirred)
  if mark == vacant { return none }
  if @marked_routes().get(mark) is some(route) {
    version = route.version(stirred)
    if version != unsure_version { return Group { experiment: route.place.experiment, version } }
  }

  hint.cold_path()
  exactly()
}

pub inline fn Shortcuts.find(self, experiment: Str) -> Address? { @addresses.get(experiment) }

pub fn Shortcuts.place(self, address: Address) -> Place { @routes[address.route].place }

// Returns a visitor's version of one experiment, or what `exactly` does if the tables are unsure.
pub inline fn Shortcuts.version(
  self,
  address: Address,
  visitor: u64,
  exactly: fn(Place) -> Str?,
) -> Str? {
  stirred = mixer.stir(visitor)
  mark = @lanes[address.lane].marks[lane_cell(stirred, address.key)]
  if not unsure <= mark < vacant {
    if mark != address.route or mark == vacant { return none }
    if @routes[mark].version_name(stirred) is some(name) { return name }
  }

  hint.cold_path()
  exactly(@place(address))
}

// Returns each experiment that a visitor is in. `exactly` is asked about the unsure layers.
pub inline fn Shortcuts.assign(
  self,
  visitor: u64,
  exactly: fn(Int) -> Assignment?,
) -> List<Assignment> {
  (stirred, routes) = (mixer.stir(visitor), @marked_routes())
  var assignments = List<Assignment>(), marks = [vacant; bank_size]

  // This size doesn't depend on the hashes, so the allocation needn't wait for them.
  assignments.reserve_exact(min(@lanes.size, bank_size))
  for start in 0..@lanes.size by bank_size {
    count = list_marks(edit marks, @lanes[start..].first_items(bank_size), stirred)
    for mark in marks[..count] {
      if routes.get(mark) is some(route) and route.version_name(stirred) is some(version) {
        assignments.push(Assignment { experiment: route.name, version })
      } else {
        hint.cold_path()
        layer = routes.get(mark)?.place.layer else start + (mark - unsure)
        if exactly(layer) is some(assignment) { assignments.push(assignment) }
      }
    }
  }

  assignments
}

// Lists a visitor's marks that aren't vacant, and returns how many there are. Whether one is vacant
// is a coin toss, and a branch on it would cost more than the hashes do.
inline fn list_marks(edit marks: [Mark; bank_size], bank: [Lane], visitor: Stirred) -> Size {
  require bank.size <= bank_size

  var count = 0
  for start in 0..bank.size by 8 {  // The compiler unrolls each full eight.
    for lane in bank[start..].first_items(8) {
      mark = lane.mark(visitor)
      marks[count] = mark
      count += Int(mark < vacant)
    }
  }

  count
}

// The routes that a mark can name. In a plan with more, the cells of the rest are unsure.
pub inline fn Shortcuts.marked_routes(self) -> [Route] { @routes.first_items(unsure) }

fn Lane.new(layer: Layer, position: Size, first_route: Size) -> Lane {
  doubt = unsure + Mark(position % bank_size)
  var marks = [vacant; lane_cells]
  for index, experiment in layer.experiments {
    mark = if first_route + index < unsure { Mark(first_route + index) } else { doubt }
    for span in experiment.traffic {
      paint(edit marks, span.from.units, span.to.units, slot_count, mark, doubt)
    }
  }

  Lane { key: mixer.stir(mixer.layer_key(layer.salt)), first_route, marks }
}

inline fn Lane.mark(self, visitor: Stirred) -> Mark { @marks[lane_cell(visitor, @key)] }

inline fn lane_cell(visitor: Stirred, key: Stirred) -> Int {
  Int(mixer.top_bits(visitor, key, lane_bits))
}

fn Route.new(experiment: Experiment, place: Place) -> Route {
  total = experiment.versions.sum(version => Int(version.weight))
  named = experiment.versions.first_items(unsure_version)
  var versions = [unsure_version; route_cells], from = 0
  for index, version in named {
    paint(edit versions, from, from + version.weight, total, u8(index), unsure_version)
    from += version.weight
  }

  Route {
    key: mixer.stir(mixer.experiment_key(experiment.salt)),
    place,
    name: experiment.name,
    version_names: named.map(version => version.name),
    versions,
  }
}

inline fn Route.version(self, visitor: Stirred) -> u8 {
  @versions[Int(mixer.top_bits(visitor, @key, route_bits))]
}

// Returns none if the visitor's cell is unsure.
inline fn Route.version_name(self, visitor: Stirred) -> Str? {
  @version_names.get(@version(visitor))
}

// Of `total` tickets, those in `from..to` have `answer`. It's written in each cell that has only
// such tickets, and `doubt` in each that has some.
fn paint<T: Plain>(edit cells: [T], from: Int, to: Int, total: Int, answer: T, doubt: T) {
  require 0 <= from <= to <= total

  if from == to { return }
  (low, high) = (from * cells.size, to * cells.size)
  cells[low / total..high.ceil_div(total)].fill(doubt)
  if low.ceil_div(total) < high / total { cells[low.ceil_div(total)..high / total].fill(answer) }
}
