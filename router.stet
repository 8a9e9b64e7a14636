// A layer, worked out into the tables that assignment reads.

import ./layout { Layer, Refusal }
import ./mixer
import ./slots { Slot, SlotTable, slot_count }
import ./split { Split }

// The position of an experiment in its layer, and of a version in that experiment.
pub data Group { experiment: Int, version: Int }

pub type Router { key: u64, pub readonly slots: SlotTable, routes: List<Route> }

type Route { key: u64, split: Split }

pub fn Router.new(layer: Layer) -> Router fails Refusal {
  slots = SlotTable.new(layer)
  var routes = List<Route>()
  for experiment in layer.experiments {
    routes.push(Route { key: mixer.experiment_key(experiment.salt), split: Split.new(experiment) })
  }

  Router { key: mixer.layer_key(layer.salt), slots, routes }
}

// One hash decides the experiment, and a second decides the version. The second doesn't depend on
// the experiment's traffic, which is why widening it moves nobody.
pub inline fn Router.group(self, visitor: u64, mix: pure fn(u64, u64) -> u64) -> Group? {
  slot = Slot(mixer.ticket(mix(visitor, @key), slot_count))
  experiment = try @slots.owner(slot)
  route = @routes[experiment]
  Group { experiment, version: route.split.version(mix(visitor, route.key)) }
}
