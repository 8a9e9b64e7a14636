// A layer, worked out into the tables that assignment reads.

part proofs/router

import ./layout {
  Assignment, Experiment, Layer, Refusal, has_pin, is_pinned, pinned_version, slot_count,
}
import ./mixer
import ./pins { PinTable }
import ./slots { Slot, SlotTable }
import ./split { Split }

// The position of an experiment in its layer, and of a version in that experiment.
pub data Group { experiment: Int, version: Int }

pub type Router {
  key: u64,
  pub readonly slots: SlotTable,
  pub readonly pins: PinTable,
  pickers: List<Picker>,
}

// What it takes to pick a visitor's version of one experiment.
type Picker { key: u64, split: Split, is_running: Bool }

pub fn Router.new(layer: Layer) -> Router fails Refusal {
  claim succeeds == layer.is_sound()
  claim if succeeds { result.describes(layer) }

  slots = SlotTable.new(layer)
  var pickers = List<Picker>()
  for position, experiment in layer.experiments {
    invariant pickers.size == position

    pickers.push(Picker {
      key: mixer.experiment_key(experiment.salt),
      split: Split.new(experiment),
      is_running: experiment.state == :running,
    })
  }

  Router { key: mixer.layer_key(layer.salt), slots, pins: PinTable.new(layer), pickers }
}

// One hash decides the experiment, and a second decides the version. The second doesn't depend on
// the experiment's traffic, which is why widening it moves nobody. A pin overrides both.
pub inline fn Router.group(self, visitor: u64, mix: pure fn(u64, u64) -> u64) -> Group? {
  pinned = @pins.group(visitor)
  experiment = try (pinned?.experiment else @place_owner(visitor, mix))
  picker = @pickers[experiment]
  if not picker.is_running { return none }
  if pinned is not none { return pinned }
  Group { experiment, version: picker.split.version(mix(visitor, picker.key)) }
}

// Returns the experiment whose spans include a visitor's place, whatever its state and their pins.
inline fn Router.place_owner(self, visitor: u64, mix: pure fn(u64, u64) -> u64) -> Int? {
  @slots.owner(Slot(mixer.ticket(mix(visitor, @key), slot_count)))
}

// Whether a visitor belongs in a group, going only by the layer as it was written.
pub spec fn belongs(layer: Layer, visitor: u64, group: Group) -> Bool {
  layer.experiments.get(group.experiment) is some(experiment)
    and enters(layer, experiment, visitor)
    and shows(experiment, visitor, group.version)
}

pub spec fn enters(layer: Layer, experiment: Experiment, visitor: u64) -> Bool {
  experiment.state == :running and owns(layer, experiment, visitor)
}

// Whether a visitor is one of an experiment's own, even if it's stopped.
pub spec fn owns(layer: Layer, experiment: Experiment, visitor: u64) -> Bool {
  has_pin(experiment.pins, visitor)
    or (not is_pinned(layer.experiments, visitor) and experiment.covers(place_in(layer, visitor)))
}

// A visitor's place in a layer is the slot that they draw there.
pub spec fn place_in(layer: Layer, visitor: u64) -> Int {
  draw(visitor, mixer.layer_key(layer.salt), slot_count)
}

// Whether `found` is a group that the visitor belongs in, or is none and there's no such group.
pub spec fn is_group_of(layer: Layer, visitor: u64, found: Group?) -> Bool {
  match found {
    some(group) => belongs(layer, visitor, group)
    none => every group: Group { not belongs(layer, visitor, group) }
  }
}

pub spec fn shows(experiment: Experiment, visitor: u64, version: Int) -> Bool {
  match pinned_version(experiment.pins, visitor) {
    some(name) => experiment.versions.find_where(tried => tried.name == name) == version
    none => draws(experiment, visitor, version)
  }
}

// Whether a visitor's draw falls in a version's weight.
pub spec fn draws(experiment: Experiment, visitor: u64, version: Int) -> Bool {
  total = experiment.weight_before(experiment.versions.size)
  ticket = draw(visitor, mixer.experiment_key(experiment.salt), total)
  0 <= version < experiment.versions.size
    and experiment.weight_before(version) <= ticket < experiment.weight_before(version + 1)
}

// The name of the version that a visitor should see, if they're in this experiment of the layer.
pub spec fn version_for(layer: Layer, experiment: Experiment, visitor: u64) -> Str? {
  opaque
  if not enters(layer, experiment, visitor) { return none }
  version =
    try range_list(0, experiment.versions.size).find_where(at => shows(experiment, visitor, at))
  experiment.versions[version].name
}

// The names of the experiment in a layer that a visitor is in, and of their version.
pub spec fn assignment_for(layer: Layer, visitor: u64) -> Assignment? {
  opaque
  experiment =
    try layer.experiments.first_where(tried => version_for(layer, tried, visitor) is not none)
  Assignment { experiment: experiment.name, version: try version_for(layer, experiment, visitor) }
}

pub spec fn assignments_for(layers: [Layer], visitor: u64) -> List<Assignment> {
  layers.filter_map(layer => assignment_for(layer, visitor))
}

pub spec fn assignment_at(layers: [Layer], at: Int, visitor: u64) -> Assignment? {
  assignment_for(try layers.get(at), visitor)
}

pub spec fn draw(visitor: u64, key: u64, count: Int) -> Int {
  Int(mixer.mix(visitor, key)) * count / (1 << 64)
}

pub spec fn Router.describes(self, layer: Layer) -> Bool {
  @key == mixer.layer_key(layer.salt)
    and @slots.describes(layer)
    and @pins.describes(layer)
    and @pickers.size == layer.experiments.size
    and every i, picker in @pickers { picker.describes(layer.experiments[i]) }
}

spec fn Picker.describes(self, experiment: Experiment) -> Bool {
  @key == mixer.experiment_key(experiment.salt)
    and @split.describes(experiment)
    and @is_running == (experiment.state == :running)
}
