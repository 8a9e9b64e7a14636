// Finds a pinned visitor's group in a layer.

import hint
import sorted { SortedMap }
import ./layout { Experiment, Layer, Refusal, Tie, has_pin, have_sound_pins, is_pinned }
import ./router { Group, shows }

// A Map would hash the visitor, and assignment has no multiplications to spare for that.
pub type PinTable { groups: SortedMap<u64, Group> }
  claim @groups.is_valid()

pub fn PinTable.new(layer: Layer) -> PinTable fails Refusal {
  claim succeeds == have_sound_pins(layer.experiments)
  claim if succeeds { result.describes(layer) }

  var groups = SortedMap<u64, Group>.new()
  for position, experiment in layer.experiments {
    for pin in experiment.pins {
      if experiment.state == :retired { fail :retired_with_pins(experiment.name) }
      version = experiment.versions.find_where(tried => tried.name == pin.version)
        else fail :unknown_version(pin.version)

      // Pins in two experiments are refused too, since nobody may enter both.
      if groups.put(pin.visitor, Group { experiment: position, version }) is some(first) {
        owner = layer.experiments[first.experiment].name
        fail :already_pinned(Tie { visitor: pin.visitor, experiment: owner })
      }
    }
  }

  PinTable { groups }
}

// The group's experiment may be stopped.
pub fn PinTable.group(self, visitor: u64) -> Group? {
  hint.no_inline()  // A copy of the search would slow the audit's inner loop.
  @groups.get(visitor)
}

pub spec fn PinTable.describes(self, layer: Layer) -> Bool {
  every visitor: u64 {
    match @group(visitor) {
      some(group) => layer.experiments.get(group.experiment) is some(experiment)
        and has_pin(experiment.pins, visitor)
        and shows(experiment, visitor, group.version)
      none => not is_pinned(layer.experiments, visitor)
    }
  }
}
