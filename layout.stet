// What a plan is made from, and the reasons that one may be refused.

part saved_pin, specs/layers, specs/changes, proofs/layout

// A share of a layer's visitors, or a place among them, in steps of 0.01%.
pub type Percent = Decimal(2)

// Each of those steps is a slot, so a whole layer has this many.
pub const slot_count = 10_000

// The part of a layer that starts at `from` and ends just before `to`.
pub data Span { from: Percent, to: Percent }

// One version of a page, which is shown to `weight` parts of its experiment's visitors.
pub data Version { name: Text, weight: u32 = 1 }

// A visitor who gets the named version, whatever their hashes say.
pub data Pin { visitor: u64, version: Text }

// Only a running experiment has visitors. A stopped one holds its spans and pins, so that it can
// have the same visitors back. A retired one has neither, and only keeps its name and salt in use.
pub type State = running | stopped | retired

// An experiment says which parts of its layer it takes, and not just how much, so that changing or
// removing one never moves another. Its salt decides who gets which version.
pub data Experiment {
  name: Text,
  salt: Text,
  traffic: List<Span>,
  versions: List<Version>,
  state: State = :running,
  pins: List<Pin> = [],
}

// A new experiment, which asks for a share of its layer and leaves the plan to choose the spans.
pub data Launch { name: Text, salt: Text, versions: List<Version>, share: Percent }

// Returns the experiment as it is before it has any traffic.
internal fn Launch.experiment(self) -> Experiment {
  Experiment { name: @name, salt: @salt, traffic: [], versions: @versions }
}

// Experiments that exclude each other. The salt decides where in the layer each visitor falls.
pub data Layer { name: Text, salt: Text, experiments: List<Experiment> }

// Where an experiment is: the position of its layer in the plan, and its own in that layer.
pub data Location { layer: Int, experiment: Int }

// The names of an experiment that a visitor is in, and of the version to show them.
pub data Assignment { experiment: Str, version: Str }

// Returns how much of its layer the experiment takes, or holds if it's stopped.
pub fn Experiment.share(self) -> Percent {
  claim result.units == @slots()

  Percent.units(@traffic.sum(span => span.to.units - span.from.units))
}

// Returns how much of the layer its experiments take or hold.
pub fn Layer.share(self) -> Percent {
  Percent.units(@experiments.sum(experiment => experiment.share().units))
}

// How a layer is divided. Stopped experiments have the `held` share, and the three add up to 100%.
pub data Room { running: Percent, held: Percent, vacant: Percent }

// Returns how much of the layer its experiments in one state have.
internal fn Layer.share_in(self, state: State) -> Percent {
  claim result.units == @slots_in(state)

  Percent.units(@experiments.sum(experiment => if experiment.state == state {
    experiment.share().units
  } else {
    0
  }))
}

// The two experiments are the same one if it overlaps itself.
pub data Overlap { first: Text, second: Text, at: Percent }

// An experiment, and the state that rules out what was asked of it.
pub data WrongState { experiment: Text, state: State }

// A visitor, and the experiment that has their pin.
pub data Tie { visitor: u64, experiment: Text }

// Each Text is the name of the layer, experiment or version that's at fault.
pub type Refusal =
  | overfilled(Text)
  | overlap(Overlap)
  | bad_span(Text)
  | no_weight(Text)
  | repeated_name(Text)
  | unknown_experiment(Text)
  | narrowed(Text)
  | wrong_state(WrongState)
  | retired_with_traffic(Text)
  | unknown_layer(Text)
  | room_held(Text)
  | repeated_salt(Text)  // This names the experiment that already has the salt.
  | negative_share(Text)
  | unknown_version(Text)
  | already_pinned(Tie)
  | retired_with_pins(Text)

pub Refusal is Shown {
  fn text(self) -> Text {
    match self {
      :overfilled(layer) => "layer {layer} is filled past 100%"
      :overlap(clash) => "{clash.first} and {clash.second} both take the traffic at {clash.at}%"
      :bad_span(experiment) => "{experiment} has a span that starts below 0% or runs backward"
      :no_weight(experiment) => "{experiment} has no version with a weight above 0"
      :repeated_name(name) => "the name {name} is used twice"
      :unknown_experiment(name) => "the plan has no experiment named {name}"
      :narrowed(experiment) => "{experiment} already has more traffic than that"
      :wrong_state(found) => "that can't be done to {found.experiment}, which is {found.state.name}"
      :retired_with_traffic(experiment) => "{experiment} is retired, but still has traffic"
      :unknown_layer(name) => "the plan has no layer named {name}"
      :room_held(layer) => "stopped experiments hold the room in layer {layer}"
      :repeated_salt(experiment) => "{experiment} already has that salt"
      :negative_share(experiment) => "{experiment} asks for a share below 0%"
      :unknown_version(name) => "the experiment has no version named {name}"
      :already_pinned(tie) => "visitor {tie.visitor} is already pinned in {tie.experiment}"
      :retired_with_pins(experiment) => "{experiment} is retired, but still has pins"
    }
  }
}
