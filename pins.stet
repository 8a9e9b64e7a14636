// Finds a pinned visitor's group in a layer.

part proofs/pins

import sorted { SortedMap }
import ./layout {
  Experiment, Layer, Pin, Refusal, Tie, has_pin, have_sound_pins, is_pinned, pinned_version,
}
import ./router { Group, shows }

// A Map would hash the visitor, and assignment has no multiplications to spare for that.
pub type PinTable { groups: SortedMap<u64, Group> }
  claim @groups.is_valid()

pub fn PinTable.new(layer: Layer) -> PinTable fails Refusal {
  claim succeeds == have_sound_pins(layer.experiments)
  claim if succeeds { result.describes(layer) }

  var groups = SortedMap<u64, Group>.new()
  for position, experiment in layer.experiments {
    invariant every visitor: u64 {
      is_entry(groups.get(visitor), visitor, layer.experiments[..position])
    }

    spec before = groups
    for index, pin in experiment.pins {
      invariant groups.is_valid()
      invariant every m in 0..index {
        experiment.state != :retired
          and experiment.has_version(experiment.pins[m].version)
          and not has_pin(experiment.pins[..m], experiment.pins[m].visitor)
          and not is_pinned(layer.experiments[..position], experiment.pins[m].visitor)
      }

      invariant every visitor: u64 {
        if has_pin(experiment.pins[..index], visitor) {
          groups.get(visitor) is some(group)
            and group.experiment == position
            and shows(experiment, visitor, group.version)
        } else {
          groups.get(visitor) == before.get(visitor)
        }
      }

      if experiment.state == :retired { fail :retired_with_pins(experiment.name) }
      version = experiment.versions.find_where(tried => tried.name == pin.version)
        else fail :unknown_version(pin.version)

      // Pins in two experiments are refused too, since nobody may enter both.
      if groups.put(pin.visitor, Group { experiment: position, version }) is some(first) {
        owner = layer.experiments[first.experiment].name
        fail :already_pinned(Tie { visitor: pin.visitor, experiment: owner })
      }
    }
  }

  PinTable { groups }
}

// The group's experiment may be stopped.
pub fn PinTable.group(self, visitor: u64) -> Group? {
  if @groups.is_empty() { return none }  // This makes the audit's inner loop a little faster.
  @groups.get(visitor)
}

pub spec fn PinTable.describes(self, layer: Layer) -> Bool {
  every visitor: u64 { is_entry(@groups.get(visitor), visitor, layer.experiments) }
}

spec fn is_entry(found: Group?, visitor: u64, experiments: [Experiment]) -> Bool {
  match found {
    some(group) => experiments.get(group.experiment) is some(experiment)
      and has_pin(experiment.pins, visitor)
      and shows(experiment, visitor, group.version)
    none => not is_pinned(experiments, visitor)
  }
}
