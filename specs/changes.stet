// The terms in which claims compare layers before and after a change.

part of layout

// Whether nothing has changed but the traffic, states and pins of the layer's experiments.
internal spec fn Layer.keeps_experiments(self, earlier: Layer) -> Bool {
  @name == earlier.name
    and @salt == earlier.salt
    and @experiments.size == earlier.experiments.size
    and every i, experiment in @experiments {
      was = earlier.experiments[i]
      experiment.name == was.name
        and experiment.salt == was.salt
        and experiment.versions == was.versions
    }
}

// Whether an experiment is the same as an earlier one, apart from any traffic that it has gained.
pub spec fn Experiment.includes(self, earlier: Experiment) -> Bool {
  @salt == earlier.salt
    and @versions == earlier.versions
    and @state == earlier.state
    and @pins == earlier.pins
    and every slot in 0..slot_count { not earlier.covers(slot) or @covers(slot) }
}

pub spec fn Layer.includes(self, earlier: Layer) -> Bool {
  @salt == earlier.salt
    and @experiments.size == earlier.experiments.size
    and every i, experiment in @experiments { experiment.includes(earlier.experiments[i]) }
}

// Whether the experiment called `name`, if it's in this layer, now has `share` of it, and nothing
// but that experiment's traffic has changed.
pub spec fn Layer.is_widened(self, earlier: Layer, name: Str, share: Percent) -> Bool {
  @name == earlier.name
    and @salt == earlier.salt
    and @experiments.size == earlier.experiments.size
    and every i, experiment in @experiments {
      was = earlier.experiments[i]
      experiment.name == was.name
        and experiment.salt == was.salt
        and experiment.versions == was.versions
        and experiment.state == was.state
        and experiment.pins == was.pins
        and if was.name == name {
          experiment.slots() == share.units
        } else {
          experiment.traffic == was.traffic
        }
    }
}

// Whether the layer has one more experiment, which is last and is as `launch` asked, and nothing
// else has changed.
pub spec fn Layer.has_launched(self, earlier: Layer, launch: Launch) -> Bool {
  @name == earlier.name
    and @salt == earlier.salt
    and @experiments.last() is some(added)
    and @experiments == earlier.experiments + [added]
    and added.name == launch.name
    and added.salt == launch.salt
    and added.versions == launch.versions
    and added.state == :running
    and added.pins.size == 0
    and added.slots() == launch.share.units
}

// Whether the experiment called `name` is now in `state`, and nothing else has changed, except that
// it has lost its traffic and pins if it was just retired.
pub spec fn only_state_changed(layers: [Layer], earlier: [Layer], name: Str, state: State) -> Bool {
  layers.size == earlier.size
    and every i, layer in layers { layer.has_changed_state(earlier[i], name, state) }
}

pub spec fn Layer.has_changed_state(self, earlier: Layer, name: Str, state: State) -> Bool {
  @name == earlier.name
    and @salt == earlier.salt
    and @experiments.size == earlier.experiments.size
    and every i, experiment in @experiments {
      was = earlier.experiments[i]
      if was.name != name or was.state == state {
        experiment == was
      } else if state == :retired {
        experiment == Experiment { ..was, state, traffic: [], pins: [] }
      } else {
        experiment == Experiment { ..was, state }
      }
    }
}

// Whether the experiment called `name` now pins a visitor to `version`, or doesn't pin them if
// that's none, and nothing else has changed.
pub spec fn only_pin_changed(
  layers: [Layer],
  earlier: [Layer],
  name: Str,
  visitor: u64,
  version: Str?,
) -> Bool {
  layers.size == earlier.size
    and every i, layer in layers { layer.has_changed_pin(earlier[i], name, visitor, version) }
}

pub spec fn Layer.has_changed_pin(
  self,
  earlier: Layer,
  name: Str,
  visitor: u64,
  version: Str?,
) -> Bool {
  @name == earlier.name
    and @salt == earlier.salt
    and @experiments.size == earlier.experiments.size
    and every i, experiment in @experiments {
      was = earlier.experiments[i]
      if was.name != name {
        experiment == was
      } else {
        experiment == Experiment { ..was, pins: experiment.pins }
          and pinned_version(experiment.pins, visitor) == version
          and every other: u64 {
            other == visitor
              or pinned_version(experiment.pins, other) == pinned_version(was.pins, other)
          }
      }
    }
}
