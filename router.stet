// A layer, worked out into the tables that assignment reads.

import ./layout { Experiment, Layer, Refusal }
import ./mixer
import ./slots { Slot, SlotTable, slot_count }
import ./split { Split }

// The position of an experiment in its layer, and of a version in that experiment.
pub data Group { experiment: Int, version: Int }

pub type Router { key: u64, pub readonly slots: SlotTable, routes: List<Route> }

type Route { key: u64, split: Split }

pub fn Router.new(layer: Layer) -> Router fails Refusal {
  claim succeeds == layer.is_sound()
  claim if succeeds { result.describes(layer) }

  slots = SlotTable.new(layer)
  var routes = List<Route>()
  for position, experiment in layer.experiments {
    invariant routes.size == position

    routes.push(Route { key: mixer.experiment_key(experiment.salt), split: Split.new(experiment) })
  }

  Router { key: mixer.layer_key(layer.salt), slots, routes }
}

// One hash decides the experiment, and a second decides the version. The second doesn't depend on
// the experiment's traffic, which is why widening it moves nobody.
pub inline fn Router.group(self, visitor: u64, mix: pure fn(u64, u64) -> u64) -> Group? {
  slot = Slot(mixer.ticket(mix(visitor, @key), slot_count))
  experiment = try @slots.owner(slot)
  route = @routes[experiment]
  Group { experiment, version: route.split.version(mix(visitor, route.key)) }
}

// Whether a visitor belongs in a group, going only by the layer as it was written.
pub spec fn belongs(layer: Layer, visitor: u64, group: Group) -> Bool {
  layer.experiments.get(group.experiment) is some(experiment)
    and experiment.covers(draw(visitor, mixer.layer_key(layer.salt), slot_count))
    and shows(experiment, visitor, group.version)
}

pub spec fn shows(experiment: Experiment, visitor: u64, version: Int) -> Bool {
  total = experiment.weight_before(experiment.versions.size)
  ticket = draw(visitor, mixer.experiment_key(experiment.salt), total)
  0 <= version < experiment.versions.size
    and experiment.weight_before(version) <= ticket < experiment.weight_before(version + 1)
}

pub spec fn draw(visitor: u64, key: u64, count: Int) -> Int {
  Int(mixer.mix(visitor, key)) * count / (1 << 64)
}

pub spec fn Router.describes(self, layer: Layer) -> Bool {
  @key == mixer.layer_key(layer.salt)
    and @slots.describes(layer)
    and @routes.size == layer.experiments.size
    and every i, route in @routes { route.describes(layer.experiments[i]) }
}

spec fn Route.describes(self, experiment: Experiment) -> Bool {
  @key == mixer.experiment_key(experiment.salt) and @split.describes(experiment)
}
