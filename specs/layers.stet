// The terms in which claims describe layers: what they hold, and what makes them sound.

part of layout

// Whether an experiment's traffic includes a slot.
pub spec fn Experiment.covers(self, slot: Int) -> Bool {
  any span in @traffic { span.from.units <= slot < span.to.units }
}

// Whether a layer's experiments all lie within 100%, and ask for no more than that between them.
// A retired one may ask for nothing.
pub spec fn Layer.fits(self) -> Bool {
  @slots() <= slot_count and every experiment in @experiments {
    (every span in experiment.traffic { 0 <= span.from.units <= span.to.units <= slot_count })
      and (experiment.state != :retired or experiment.slots() == 0)
  }
}

// Whether no two of a layer's spans have any traffic in common, even two of one experiment.
pub spec fn Layer.is_exclusive(self) -> Bool {
  every slot in 0..slot_count { is_taken_at_most_once(@experiments, slot) }
}

pub spec fn is_taken_at_most_once(experiments: [Experiment], slot: Int) -> Bool {
  every i, experiment in experiments {
    (every j in 0..i {
      not (experiment.covers(slot) and experiments[j].covers(slot))
    })
      and every m, span in experiment.traffic {
        every n in 0..m {
          not (span.covers(slot) and experiment.traffic[n].covers(slot))
        }
      }
  }
}

pub spec fn Span.covers(self, slot: Int) -> Bool { @from.units <= slot < @to.units }

pub spec fn Experiment.has_weight(self) -> Bool {
  any version in @versions { version.weight > 0 }
}

pub spec fn Experiment.has_version(self, name: Str) -> Bool {
  any version in @versions { version.name == name }
}

pub spec fn has_pin(pins: [Pin], visitor: u64) -> Bool {
  any pin in pins { pin.visitor == visitor }
}

// The name of the version that a visitor is pinned to.
pub spec fn pinned_version(pins: [Pin], visitor: u64) -> Str? {
  claim (result is not none) == has_pin(pins, visitor)

  pins[try pins.find_where(pin => pin.visitor == visitor)].version
}

pub spec fn is_pinned(experiments: [Experiment], visitor: u64) -> Bool {
  any experiment in experiments { has_pin(experiment.pins, visitor) }
}

// Whether each pin names a version of an experiment that isn't retired, and no visitor has two.
pub spec fn have_sound_pins(experiments: [Experiment]) -> Bool {
  every i, experiment in experiments {
    every m, pin in experiment.pins {
      experiment.state != :retired
        and experiment.has_version(pin.version)
        and not has_pin(experiment.pins[..m], pin.visitor)
        and not is_pinned(experiments[..i], pin.visitor)
    }
  }
}

// Whether a layer has no fault, apart from any in its names.
pub spec fn Layer.is_sound(self) -> Bool {
  @fits()
    and @is_exclusive()
    and have_sound_pins(@experiments)
    and every experiment in @experiments { experiment.has_weight() }
}

pub spec fn Layer.slots(self) -> Int { @experiments.sum(experiment => experiment.slots()) }
pub spec fn Experiment.slots(self) -> Int { total_slots(@traffic) }
pub spec fn total_slots(spans: [Span]) -> Int { spans.sum(span => span.to.units - span.from.units) }

pub spec fn Layer.slots_in(self, state: State) -> Int {
  @experiments.sum(experiment => if experiment.state == state { experiment.slots() } else { 0 })
}

// Whether no two layers share a name, nor two experiments anywhere, nor two versions of one.
pub spec fn are_named_apart(layers: [Layer]) -> Bool {
  every i, layer in layers {
    (every j in 0..i { layers[j].name != layer.name })
      and every m, experiment in layer.experiments {
        experiment.has_versions_named_apart()
          and not has_name(layer.experiments[..m], experiment.name)
          and not has_experiment(layers[..i], experiment.name)
      }
  }
}

pub spec fn Experiment.has_versions_named_apart(self) -> Bool {
  every i, version in @versions {
    every j in 0..i { @versions[j].name != version.name }
  }
}

pub spec fn has_layer(layers: [Layer], name: Str) -> Bool {
  any layer in layers { layer.name == name }
}

pub spec fn has_experiment(layers: [Layer], name: Str) -> Bool {
  any layer in layers { has_name(layer.experiments, name) }
}

pub spec fn has_location(layers: [Layer], location: Location) -> Bool {
  0 <= location.layer < layers.size
    and 0 <= location.experiment < layers[location.layer].experiments.size
}

pub spec fn has_name(experiments: [Experiment], name: Str) -> Bool {
  any experiment in experiments { experiment.name == name }
}

pub spec fn is_in_state(layers: [Layer], name: Str, state: State) -> Bool {
  any layer in layers {
    any experiment in layer.experiments { experiment.name == name and experiment.state == state }
  }
}

pub spec fn has_salt(layers: [Layer], salt: Str) -> Bool {
  any layer in layers {
    any experiment in layer.experiments { experiment.salt == salt }
  }
}

// Whether two layers share a salt, or an experiment that isn't retired shares one with another.
// It tells them apart by name, as a plan does.
pub spec fn has_copied_salt(layers: [Layer]) -> Bool {
  any layer in layers {
    any other in layers {
      (other.name != layer.name and other.salt == layer.salt) or any live in layer.experiments {
        live.state != :retired
          and any twin in other.experiments { twin.name != live.name and twin.salt == live.salt }
      }
    }
  }
}

// The total weight of an experiment's first `count` versions.
pub spec fn Experiment.weight_before(self, count: Int) -> Int {
  @versions.first_items(max(count, 0)).sum(version => version.weight)
}
