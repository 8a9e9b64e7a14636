// Any one of the calls that change a plan, for the laws that hold whichever are made. A new call
// needs a case here, or those laws won't cover it.

part of proved

// The Text is a layer's name for a launch, and else an experiment's.
pub type Call =
  | launch(Text, Launch)
  | widen(Text, Percent)
  | stop(Text)
  | resume(Text)
  | retire(Text)
  | pin(Text, u64, Text)
  | unpin(Text, u64)
  | save_and_load

data Saved is Json { layers: List<Layer> }

// Makes a call, which may be refused. `other` is where any one experiment is.
fn make(edit plan: Plan, call: Call, other: ProofOnly<Location>, visitor: u64) {
  proved require has_location(plan.layers, other)

  spec layer = (old plan).layers[other.layer]
  claim has_location(plan.layers, other) and plan.layers[other.layer].salt == layer.salt
  claim call.names(layer.experiments[other.experiment].name)
    or plan.layers[other.layer].experiments[other.experiment] == layer.experiments[other.experiment]
  claim call.may_repin(visitor) or is_pinned_alike(layer, plan.layers[other.layer], visitor)
  claim if call is :unpin(_, _) {
    was = layer.experiments[other.experiment]
    now = plan.layers[other.layer].experiments[other.experiment]
    only_pins_differ(was, now)
      and (call.repins(layer, plan.layers[other.layer], visitor)
        or pinned_version(now.pins, visitor) == pinned_version(was.pins, visitor))
  }

  {
    match call {
      :launch(layer_name, launch) => plan.launch(layer_name, launch)
      :widen(name, share) => plan.widen(name, share)
      :stop(name) => plan.stop(name)
      :resume(name) => plan.resume(name)
      :retire(name) => plan.retire(name)
      :pin(name, tester, version) => {
        plan.pin(name, tester, version)
        proof others_stay_pinned(layer, plan.layers[other.layer], name, tester, version, visitor)
      }
      :unpin(name, tester) => {
        plan.unpin(name, tester)
        proof others_stay_pinned(layer, plan.layers[other.layer], name, tester, none, visitor)
        spec was = layer.experiments[other.experiment]
        proof if was.name == name and has_pin(was.pins, tester) {
          last_pin_goes(layer, plan.layers[other.layer], name, tester, other.experiment)
        }
      }
      :save_and_load => {
        loaded = json.try_decode<Saved>(json.encode(Saved { layers: plan.layers }))
        prove loaded is not none  // So the laws never skip a load.
        if loaded is some(saved) { plan = Plan.new(saved.layers) }
      }
    }
  } catch _ {}
}

// A launch names no experiment that's already in the plan, unless it's refused.
spec fn Call.names(self, experiment: Str) -> Bool {
  match self {
    :widen(name, _) | :stop(name) | :resume(name) | :retire(name) => name == experiment
    :pin(name, _, _) | :unpin(name, _) => name == experiment
    :launch(_, _) | :save_and_load => false
  }
}

// Whether the call added or dropped a visitor's pin in a layer.
spec fn Call.repins(self, before: Layer, after: Layer, visitor: u64) -> Bool {
  @may_repin(visitor) and not is_pinned_alike(before, after, visitor)
}

// Retiring drops the experiment's own pins, as `Plan.retire` claims.
spec fn Call.may_repin(self, visitor: u64) -> Bool {
  match self {
    :pin(_, tester, _) | :unpin(_, tester) => tester == visitor
    :retire(_) => true
    :launch(_, _) | :widen(_, _) | :stop(_) | :resume(_) | :save_and_load => false
  }
}

spec fn is_pinned_alike(before: Layer, after: Layer, visitor: u64) -> Bool {
  is_pinned(after.experiments, visitor) == is_pinned(before.experiments, visitor)
}

spec fn only_pins_differ(before: Experiment, after: Experiment) -> Bool {
  after == Experiment { ..before, pins: after.pins }
}
