// What a plan is made from, and the reasons that one may be refused.

// A share of a layer's visitors, or a place among them, in steps of 0.01%.
pub type Percent = Decimal(2)

// The part of a layer that starts at `from` and ends just before `to`.
pub data Span { from: Percent, to: Percent }

// One version of a page, which is shown to `weight` parts of its experiment's visitors.
pub data Version { name: Text, weight: u32 = 1 }

// A visitor who gets the named version, whatever their hashes say.
pub data Pin { visitor: u64, version: Text }

// Many JSON tools round a long number, which would move a pin to someone else. So a pin is saved in
// this form, whose visitor is written in quotes.
pub data SavedPin { visitor: SavedVisitor, version: Text }

pub Pin is StandIn {
  fn stand_in(self) -> SavedPin {
    SavedPin { visitor: SavedVisitor { number: @visitor }, version: @version }
  }

  fn from_stand_in(take saved: SavedPin) -> Pin? {
    Pin { visitor: saved.visitor.number, version: saved.version }
  }
}

// A json.QuotedInt can't hold every visitor.
pub data SavedVisitor { number: u64 }

pub SavedVisitor is Shown, FromText {
  is_number = true  // JSON reads it without quotes too.
  misfit = "must be a whole number from 0 to 18446744073709551615"

  fn text(self) -> Text { "{@number}" }
  fn read(text: Str) -> SavedVisitor? { SavedVisitor { number: try text.to_u64() } }
}

// Bytes rounds nothing, so there it stays a number.
pub SavedVisitor is StandIn {
  fn stand_in(self) -> u64 { @number }
  fn from_stand_in(take number: u64) -> SavedVisitor? { SavedVisitor { number } }
}

// Only a running experiment has visitors. A stopped one holds its spans and pins, so that it can
// have the same visitors back. A retired one has neither, and only keeps its name and salt in use.
pub type State = running | stopped | retired

// An experiment says which parts of its layer it takes, and not just how much, so that changing or
// removing one never moves another. Its salt decides who gets which version.
pub data Experiment {
  name: Text,
  salt: Text,
  traffic: List<Span>,
  versions: List<Version>,
  state: State = :running,
  pins: List<Pin> = [],
}

// A new experiment, which asks for a share of its layer and leaves the plan to choose the spans.
pub data Launch { name: Text, salt: Text, versions: List<Version>, share: Percent }

// Returns the experiment as it is before it has any traffic.
internal fn Launch.experiment(self) -> Experiment {
  Experiment { name: @name, salt: @salt, traffic: [], versions: @versions }
}

// Experiments that exclude each other. The salt decides where in the layer each visitor falls.
pub data Layer { name: Text, salt: Text, experiments: List<Experiment> }

// Where an experiment is: the position of its layer in the plan, and its own in that layer.
pub data Location { layer: Int, experiment: Int }

// The names of an experiment that a visitor is in, and of the version to show them.
pub data Assignment { experiment: Str, version: Str }

// Returns how much of its layer the experiment takes, or holds if it's stopped.
pub fn Experiment.share(self) -> Percent {
  claim result.units == @slots()

  Percent.units(@traffic.sum(span => span.to.units - span.from.units))
}

// Returns how much of the layer its experiments take or hold.
pub fn Layer.share(self) -> Percent {
  Percent.units(@experiments.sum(experiment => experiment.share().units))
}

// How a layer is divided. Stopped experiments have the `held` share, and the three add up to 100%.
pub data Room { running: Percent, held: Percent, vacant: Percent }

// Returns how much of the layer its experiments in one state have.
internal fn Layer.share_in(self, state: State) -> Percent {
  claim result.units == @slots_in(state)

  Percent.units(@experiments.sum(experiment => if experiment.state == state {
    experiment.share().units
  } else {
    0
  }))
}

// The two experiments are the same one if it overlaps itself.
pub data Overlap { first: Text, second: Text, at: Percent }

// An experiment, and the state that rules out what was asked of it.
pub data WrongState { experiment: Text, state: State }

// A visitor, and the experiment that has their pin.
pub data Tie { visitor: u64, experiment: Text }

// Each Text is the name of the layer, experiment or version that's at fault.
pub type Refusal =
  | overfilled(Text)
  | overlap(Overlap)
  | bad_span(Text)
  | no_weight(Text)
  | repeated_name(Text)
  | unknown_experiment(Text)
  | narrowed(Text)
  | wrong_state(WrongState)
  | retired_with_traffic(Text)
  | unknown_layer(Text)
  | room_held(Text)
  | repeated_salt(Text)  // This names the experiment that already has the salt.
  | negative_share(Text)
  | unknown_version(Text)
  | already_pinned(Tie)
  | retired_with_pins(Text)

pub Refusal is Shown {
  fn text(self) -> Text {
    match self {
      :overfilled(layer) => "layer {layer} is filled past 100%"
      :overlap(clash) => "{clash.first} and {clash.second} both take the traffic at {clash.at}%"
      :bad_span(experiment) => "{experiment} has a span that starts below 0% or runs backward"
      :no_weight(experiment) => "{experiment} has no version with a weight above 0"
      :repeated_name(name) => "the name {name} is used twice"
      :unknown_experiment(name) => "the plan has no experiment named {name}"
      :narrowed(experiment) => "{experiment} already has more traffic than that"
      :wrong_state(found) => "that can't be done to {found.experiment}, which is {found.state.name}"
      :retired_with_traffic(experiment) => "{experiment} is retired, but still has traffic"
      :unknown_layer(name) => "the plan has no layer named {name}"
      :room_held(layer) => "stopped experiments hold the room in layer {layer}"
      :repeated_salt(experiment) => "{experiment} already has that salt"
      :negative_share(experiment) => "{experiment} asks for a share below 0%"
      :unknown_version(name) => "the experiment has no version named {name}"
      :already_pinned(tie) => "visitor {tie.visitor} is already pinned in {tie.experiment}"
      :retired_with_pins(experiment) => "{experiment} is retired, but still has pins"
    }
  }
}

// Whether an experiment's traffic includes a slot.
pub spec fn Experiment.covers(self, slot: Int) -> Bool {
  any span in @traffic { span.from.units <= slot < span.to.units }
}

// Whether a layer's experiments all lie within 100%, and ask for no more than that between them.
// A retired one may ask for nothing.
pub spec fn Layer.fits(self) -> Bool {
  @slots() <= 10_000 and every experiment in @experiments {
    (every span in experiment.traffic { 0 <= span.from.units <= span.to.units <= 10_000 })
      and (experiment.state != :retired or experiment.slots() == 0)
  }
}

// Whether no two of a layer's spans have any traffic in common, even two of one experiment.
pub spec fn Layer.is_exclusive(self) -> Bool {
  every slot in 0..10_000 { is_taken_at_most_once(@experiments, slot) }
}

pub spec fn is_taken_at_most_once(experiments: [Experiment], slot: Int) -> Bool {
  every i, experiment in experiments {
    (every j in 0..i {
      not (experiment.covers(slot) and experiments[j].covers(slot))
    })
      and every m, span in experiment.traffic {
        every n in 0..m {
          not (span.covers(slot) and experiment.traffic[n].covers(slot))
        }
      }
  }
}

pub spec fn Span.covers(self, slot: Int) -> Bool { @from.units <= slot < @to.units }

pub spec fn Experiment.has_weight(self) -> Bool {
  any version in @versions { version.weight > 0 }
}

pub spec fn Experiment.has_version(self, name: Str) -> Bool {
  any version in @versions { version.name == name }
}

pub spec fn has_pin(pins: [Pin], visitor: u64) -> Bool {
  any pin in pins { pin.visitor == visitor }
}

// The name of the version that a visitor is pinned to.
pub spec fn pinned_version(pins: [Pin], visitor: u64) -> Str? {
  claim (result is not none) == has_pin(pins, visitor)

  pins[try pins.find_where(pin => pin.visitor == visitor)].version
}

pub spec fn is_pinned(experiments: [Experiment], visitor: u64) -> Bool {
  any experiment in experiments { has_pin(experiment.pins, visitor) }
}

// Whether each pin names a version of an experiment that isn't retired, and no visitor has two.
pub spec fn have_sound_pins(experiments: [Experiment]) -> Bool {
  every i, experiment in experiments {
    every m, pin in experiment.pins {
      experiment.state != :retired
        and experiment.has_version(pin.version)
        and not has_pin(experiment.pins[..m], pin.visitor)
        and not is_pinned(experiments[..i], pin.visitor)
    }
  }
}

// Whether a layer has no fault, apart from any in its names.
pub spec fn Layer.is_sound(self) -> Bool {
  @fits()
    and @is_exclusive()
    and have_sound_pins(@experiments)
    and every experiment in @experiments { experiment.has_weight() }
}

pub spec fn Layer.slots(self) -> Int { @experiments.sum(experiment => experiment.slots()) }
pub spec fn Experiment.slots(self) -> Int { total_slots(@traffic) }
pub spec fn total_slots(spans: [Span]) -> Int { spans.sum(span => span.to.units - span.from.units) }

pub spec fn Layer.slots_in(self, state: State) -> Int {
  @experiments.sum(experiment => if experiment.state == state { experiment.slots() } else { 0 })
}

// Whether no two layers share a name, nor two experiments anywhere, nor two versions of one.
pub spec fn are_named_apart(layers: [Layer]) -> Bool {
  every i, layer in layers {
    (every j in 0..i { layers[j].name != layer.name })
      and every m, experiment in layer.experiments {
        experiment.has_versions_named_apart()
          and not has_name(layer.experiments[..m], experiment.name)
          and not has_experiment(layers[..i], experiment.name)
      }
  }
}

pub spec fn Experiment.has_versions_named_apart(self) -> Bool {
  every i, version in @versions {
    every j in 0..i { @versions[j].name != version.name }
  }
}

pub spec fn has_layer(layers: [Layer], name: Str) -> Bool {
  any layer in layers { layer.name == name }
}

pub spec fn has_experiment(layers: [Layer], name: Str) -> Bool {
  any layer in layers { has_name(layer.experiments, name) }
}

pub spec fn has_name(experiments: [Experiment], name: Str) -> Bool {
  any experiment in experiments { experiment.name == name }
}

pub spec fn has_salt(layers: [Layer], salt: Str) -> Bool {
  any layer in layers {
    any experiment in layer.experiments { experiment.salt == salt }
  }
}

// Whether two layers share a salt, or an experiment that isn't retired shares one with another.
// It tells them apart by name, as a plan does.
pub spec fn has_copied_salt(layers: [Layer]) -> Bool {
  any layer in layers {
    any other in layers {
      (other.name != layer.name and other.salt == layer.salt) or any live in layer.experiments {
        live.state != :retired
          and any twin in other.experiments { twin.name != live.name and twin.salt == live.salt }
      }
    }
  }
}

// The total weight of an experiment's first `count` versions.
pub spec fn Experiment.weight_before(self, count: Int) -> Int {
  @versions.first_items(max(count, 0)).sum(version => version.weight)
}

// Whether an experiment is the same as an earlier one, apart from any traffic that it has gained.
pub spec fn Experiment.includes(self, earlier: Experiment) -> Bool {
  @salt == earlier.salt
    and @versions == earlier.versions
    and @state == earlier.state
    and @pins == earlier.pins
    and every slot in 0..10_000 { not earlier.covers(slot) or @covers(slot) }
}

pub spec fn Layer.includes(self, earlier: Layer) -> Bool {
  @salt == earlier.salt
    and @experiments.size == earlier.experiments.size
    and every i, experiment in @experiments { experiment.includes(earlier.experiments[i]) }
}

// Whether the experiment called `name`, if it's in this layer, now has `share` of it, and nothing
// but that experiment's traffic has changed.
pub spec fn Layer.is_widened(self, earlier: Layer, name: Str, share: Percent) -> Bool {
  @name == earlier.name
    and @salt == earlier.salt
    and @experiments.size == earlier.experiments.size
    and every i, experiment in @experiments {
      was = earlier.experiments[i]
      experiment.name == was.name
        and experiment.salt == was.salt
        and experiment.versions == was.versions
        and experiment.state == was.state
        and experiment.pins == was.pins
        and if was.name == name {
          experiment.slots() == share.units
        } else {
          experiment.traffic == was.traffic
        }
    }
}

// Whether the layer has one more experiment, which is last and is as `launch` asked, and nothing
// else has changed.
pub spec fn Layer.has_launched(self, earlier: Layer, launch: Launch) -> Bool {
  @name == earlier.name
    and @salt == earlier.salt
    and @experiments.last() is some(added)
    and @experiments == earlier.experiments + [added]
    and added.name == launch.name
    and added.salt == launch.salt
    and added.versions == launch.versions
    and added.state == :running
    and added.pins.size == 0
    and added.slots() == launch.share.units
}

pub spec fn is_in_state(layers: [Layer], name: Str, state: State) -> Bool {
  any layer in layers {
    any experiment in layer.experiments { experiment.name == name and experiment.state == state }
  }
}

// Whether the experiment called `name` is now in `state`, and nothing else has changed, except that
// it has lost its traffic and pins if it was just retired.
pub spec fn only_state_changed(layers: [Layer], earlier: [Layer], name: Str, state: State) -> Bool {
  layers.size == earlier.size
    and every i, layer in layers { layer.has_changed_state(earlier[i], name, state) }
}

pub spec fn Layer.has_changed_state(self, earlier: Layer, name: Str, state: State) -> Bool {
  @name == earlier.name
    and @salt == earlier.salt
    and @experiments.size == earlier.experiments.size
    and every i, experiment in @experiments {
      was = earlier.experiments[i]
      if was.name != name or was.state == state {
        experiment == was
      } else if state == :retired {
        experiment == Experiment { ..was, state, traffic: [], pins: [] }
      } else {
        experiment == Experiment { ..was, state }
      }
    }
}

// Whether the experiment called `name` now pins a visitor to `version`, or doesn't pin them if
// that's none, and nothing else has changed.
pub spec fn only_pin_changed(
  layers: [Layer],
  earlier: [Layer],
  name: Str,
  visitor: u64,
  version: Str?,
) -> Bool {
  layers.size == earlier.size
    and every i, layer in layers { layer.has_changed_pin(earlier[i], name, visitor, version) }
}

pub spec fn Layer.has_changed_pin(
  self,
  earlier: Layer,
  name: Str,
  visitor: u64,
  version: Str?,
) -> Bool {
  @name == earlier.name
    and @salt == earlier.salt
    and @experiments.size == earlier.experiments.size
    and every i, experiment in @experiments {
      was = earlier.experiments[i]
      if was.name != name {
        experiment == was
      } else {
        experiment == Experiment { ..was, pins: experiment.pins }
          and pinned_version(experiment.pins, visitor) == version
          and every other: u64 {
            other == visitor
              or pinned_version(experiment.pins, other) == pinned_version(was.pins, other)
          }
      }
    }
}

pub proof fn name_is_unique(layers: [Layer], location: Location) {
  require are_named_apart(layers), 0 <= location.layer < layers.size
  require 0 <= location.experiment < layers[location.layer].experiments.size

  spec name = layers[location.layer].experiments[location.experiment].name
  claim every i, layer in layers {
    every j, experiment in layer.experiments {
      experiment.name != name or (i == location.layer and j == location.experiment)
    }
  }
}
