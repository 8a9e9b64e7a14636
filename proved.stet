// The package's laws, each of which is about several calls. This file is only here for its proofs.
// Its sections follow "What's proved" in README.md, which names the law behind each line.
//
// Some laws come in pairs. The one about groups speaks of the positions that `Plan.group` returns,
// and the one about names speaks of what `Plan.version` and `Plan.assign` return. Those calls take
// different paths through the tables, so neither law says all that the other does.

part specs/any_call, proofs/proved

import json { Json }
import ./auditing/numbering { has_group, is_member, number_of }
import ./auditing/patterns { Pattern }
import ./auditing/tally { Tally, overlap_is_counted, size_is_counted }
import ./buckets { Assignment, Group, Launch, Percent, Plan }
import ./layout {
  Experiment, Layer, Location, Pin, State, has_experiment, has_location, has_pin, have_sound_pins,
  is_pinned, only_state_changed, pinned_version,
}
import ./mixer
import ./router { assignment_for, assignments_for, belongs, owns, version_for }

// ---- Assignment ----

// Two plans that are made from the same layers give a visitor the same `group`.
pub proof fn same_plan_same_groups(a: Plan, b: Plan, layer: Int, visitor: u64) {
  require a.layers == b.layers, 0 <= layer < a.layers.size

  claim a.group(layer, visitor) == b.group(layer, visitor)
}

// They give the same answers to `assign` and `version` too.
pub proof fn same_plan_same_names(a: Plan, b: Plan, name: Str, visitor: u64) {
  require a.layers == b.layers
  claim a.assign(visitor) == b.assign(visitor)
  claim if has_experiment(a.layers, name) { a.version(name, visitor) == b.version(name, visitor) }
}

// A page that asks by name shows just what a record of `assign`'s answer says that it did.
pub proof fn version_agrees_with_assign(plan: Plan, name: Str, shown: Str, visitor: u64) {
  claim plan.assign(visitor).has(Assignment { experiment: name, version: shown })
    == (has_experiment(plan.layers, name) and plan.version(name, visitor) == shown)

  wanted = Assignment { experiment: name, version: shown }
  prove every layer in plan.layers {
    (assignment_for(layer, visitor) == wanted) == any experiment in layer.experiments {
      experiment.name == name and version_for(layer, experiment, visitor) == shown
    }
  } by {
    assignment_has_version(layer, wanted, visitor)
  }
}

// No visitor meets the conditions of two experiments in one layer, or of two of their versions, and
// `group` gives the one that they do meet.
pub proof fn one_group_in_a_layer(plan: Plan, layer: Int, visitor: u64, a: Group, b: Group) {
  require 0 <= layer < plan.layers.size
  require belongs(plan.layers[layer], visitor, a), belongs(plan.layers[layer], visitor, b)

  claim a == b and plan.group(layer, visitor) == a

  router.has_one_group(plan.layers[layer], visitor, a, b)
}

// `version` shows nobody two experiments in one layer.
pub proof fn one_version_in_a_layer(plan: Plan, a: Location, b: Location, visitor: u64) {
  require has_location(plan.layers, a), has_location(plan.layers, b), a.layer == b.layer, a != b

  spec layer = plan.layers[a.layer]
  claim plan.version(layer.experiments[a.experiment].name, visitor) is none
    or plan.version(layer.experiments[b.experiment].name, visitor) is none

  if version_for(layer, layer.experiments[a.experiment], visitor) is not none {
    router.is_in_no_other(layer, a.experiment, b.experiment, visitor)
  }
}

// ---- Plans and widening ----
//
// The first two laws are about a call of `widen`. The other two compare any two plans, so they
// cover widening by hand, but only speak of one experiment.

// A visitor who has a `group` in any layer has it after a call of `widen`, even one that's refused.
pub fn widen_keeps_groups(
  edit plan: Plan,
  name: Str,
  share: Percent,
  layer: Int,
  visitor: u64,
) -> Bool {
  require 0 <= layer < plan.layers.size
  claim result

  before = plan.group(layer, visitor) else return true
  spec old_plan = plan
  plan.widen(name, share) catch _ {}
  location = Location { layer, experiment: before.experiment }
  proof wider_plan_keeps_groups(old_plan, location, plan, location, visitor, before.version)
  plan.group(layer, visitor) == before
}

// Whatever `version` showed a visitor before a call of `widen`, it shows them after it.
pub fn widen_keeps_names(
  edit plan: Plan,
  widened: Str,
  share: Percent,
  asked: Str,
  visitor: u64,
) -> ProofOnly<Bool> {
  claim result

  spec before = plan
  plan.widen(widened, share) catch _ {}
  proof layers_keep_versions(before.layers, plan.layers, visitor)
  proof_only(
    if has_experiment(before.layers, asked) and before.version(asked, visitor) is some(shown) {
      plan.version(asked, visitor) == shown
    }
  )
}

// However else two plans differ, `group` keeps a visitor in their version of an experiment that has
// lost none of its traffic, unless they've gained a pin. `from` and `to` say where the experiment
// is in each.
pub proof fn wider_plan_keeps_groups(
  before: Plan,
  from: Location,
  after: Plan,
  to: Location,
  visitor: u64,
  version: Int,
) {
  require has_location(before.layers, from), has_location(after.layers, to)

  spec old_layer = before.layers[from.layer]
  spec new_layer = after.layers[to.layer]
  spec narrow = old_layer.experiments[from.experiment]
  spec wide = new_layer.experiments[to.experiment]

  require old_layer.salt == new_layer.salt, wide.includes(narrow)
  require gains_no_pin(old_layer, new_layer, visitor)
  require before.group(from.layer, visitor) == Group { experiment: from.experiment, version }

  claim after.group(to.layer, visitor) == Group { experiment: to.experiment, version }

  prove belongs(old_layer, visitor, Group { experiment: from.experiment, version })
  prove belongs(new_layer, visitor, Group { experiment: to.experiment, version })
}

// On the same terms, `version` shows them what it did.
pub proof fn wider_plan_keeps_names(
  before: Plan,
  from: Location,
  after: Plan,
  to: Location,
  visitor: u64,
) {
  require has_location(before.layers, from), has_location(after.layers, to)

  spec old_layer = before.layers[from.layer]
  spec new_layer = after.layers[to.layer]
  spec narrow = old_layer.experiments[from.experiment]
  spec wide = new_layer.experiments[to.experiment]

  require old_layer.salt == new_layer.salt, wide.includes(narrow)
  require gains_no_pin(old_layer, new_layer, visitor)

  claim if before.version(narrow.name, visitor) is some(shown) {
    after.version(wide.name, visitor) == shown
  }

  version_survives(old_layer, narrow, new_layer, wide, visitor)
}

spec fn gains_no_pin(before: Layer, after: Layer, visitor: u64) -> Bool {
  is_pinned(before.experiments, visitor) or not is_pinned(after.experiments, visitor)
}

// ---- Launching, stopping, resuming and retiring ----

// Nobody is shown an experiment that's stopped or retired.
pub proof fn only_running_is_shown(plan: Plan, location: Location, visitor: u64) {
  require has_location(plan.layers, location)

  spec idle = plan.layers[location.layer].experiments[location.experiment]

  require idle.state != :running

  claim plan.version(idle.name, visitor) is none
  claim plan.group(location.layer, visitor)?.experiment != location.experiment
}

// A stopped experiment's visitors enter nothing in its layer. They're those whom it pins, and those
// in its spans whom no other pins.
pub proof fn held_visitors_enter_nothing(plan: Plan, location: Location, visitor: u64) {
  require has_location(plan.layers, location)

  spec layer = plan.layers[location.layer]
  spec stopped = layer.experiments[location.experiment]

  require stopped.state == :stopped
  require owns(layer, stopped, visitor)

  claim plan.group(location.layer, visitor) is none
  claim every other in layer.experiments { plan.version(other.name, visitor) is none }

  prove every i, other in layer.experiments { version_for(layer, other, visitor) is none } by {
    if i != location.experiment {
      router.is_in_no_other(layer, location.experiment, i, visitor)
    }
  }
}

// No call changes who's in an experiment that it doesn't name, or their versions, apart from a
// visitor whose own pin in that layer it adds or drops.
pub fn calls_move_nobody_else(
  edit plan: Plan,
  call: Call,
  location: Location,
  visitor: u64,
) -> ProofOnly<Bool> {
  proved require has_location(plan.layers, location)
  claim result

  spec before = plan
  spec name = before.layers[location.layer].experiments[location.experiment].name
  make(edit plan, call, proof_only(location), visitor)
  spec may_move = call.names(name)
    or call.repins(before.layers[location.layer], plan.layers[location.layer], visitor)
  proof if not may_move { versions_follow_pins(before, plan, location, visitor) }
  proof_only(may_move or plan.version(name, visitor) == before.version(name, visitor))
}

// An experiment that's stopped and later resumed has just the visitors and versions that it had,
// whatever is done to the others meanwhile, and whoever is unpinned from it. Until then, its
// visitors enter nothing in its layer. That leaves out a visitor whose own pin in that layer is
// added or dropped meanwhile.
pub fn resuming_restores_visitors(
  edit plan: Plan,
  name: Str,
  location: Location,
  meanwhile: [Call],
  visitor: u64,
) -> ProofOnly<Bool> {
  proved require has_location(plan.layers, location)

  spec layer = (old plan).layers[location.layer]
  spec original = layer.experiments[location.experiment]

  proved require original.name == name and original.state == :running
  proved require every call in meanwhile { not call.names(name) or call is :unpin(_, _) }

  claim succeeds and result

  spec shown = plan.version(name, visitor)
  plan.stop(name)
  spec var is_repinned = false
  for call in meanwhile {
    // The stopped experiment stays where it is, and as it is but for the pins that it loses.
    invariant has_location(plan.layers, location) and plan.layers[location.layer].salt == layer.salt
    invariant only_pins_differ(
      Experiment { ..original, state: :stopped },
      plan.layers[location.layer].experiments[location.experiment],
    )
    invariant is_repinned
      or pinned_version(plan.layers[location.layer].experiments[location.experiment].pins, visitor)
        == pinned_version(original.pins, visitor)
    invariant is_repinned or is_pinned_alike(layer, plan.layers[location.layer], visitor)

    spec before = plan.layers[location.layer]
    make(edit plan, call, proof_only(location), visitor)
    spec is_repinned = is_repinned or call.repins(before, plan.layers[location.layer], visitor)
  }

  spec while_stopped = plan.group(location.layer, visitor)
  spec stopped = plan
  proof if not is_repinned and shown is not none {
    held_visitors_enter_nothing(stopped, location, visitor)
  }

  plan.resume(name)
  proof states_keep_pins(stopped.layers, plan.layers, name, :running, location, visitor)
  proof if not is_repinned { versions_follow_pins(old plan, plan, location, visitor) }
  proof_only(
    is_repinned
      or (plan.version(name, visitor) == shown and (shown is none or while_stopped is none))
  )
}

// Any experiment can be ended, whoever it pins and whatever the others have taken.
pub fn any_experiment_can_end(edit plan: Plan, name: Str, location: Location) {
  proved require has_location(plan.layers, location)

  spec ending = (old plan).layers[location.layer].experiments[location.experiment]

  proved require ending.name == name and ending.state != :retired

  claim succeeds and has_location(plan.layers, location)
  claim plan.layers[location.layer].experiments[location.experiment]
    == Experiment { ..ending, state: :retired, traffic: [], pins: [] }

  plan.stop(name)
  plan.retire(name)
}

// ---- Pins ----

// A running experiment shows each pinned visitor their version, whatever its spans and weights.
pub proof fn pins_are_shown(plan: Plan, location: Location, pin: Pin) {
  require has_location(plan.layers, location)

  spec layer = plan.layers[location.layer]
  spec pinner = layer.experiments[location.experiment]

  require pinner.state == :running, pinner.pins.has(pin)

  claim plan.version(pinner.name, pin.visitor) == pin.version
  claim plan.group(location.layer, pin.visitor) is some(group)
    and group.experiment == location.experiment
    and pinner.versions[group.version].name == pin.version

  prove pinner.has_version(pin.version)
  if pinner.versions.find_where(tried => tried.name == pin.version) is some(version) {
    found = Group { experiment: location.experiment, version }
    router.version_follows_group(layer, location.experiment, pin.visitor, found)
  }
}

// No pin is ever stuck, whatever state its experiment and the others are in.
pub fn any_pin_can_be_removed(edit plan: Plan, name: Str, location: Location, tester: u64) {
  proved require has_location(plan.layers, location)

  spec pinner = (old plan).layers[location.layer].experiments[location.experiment]

  proved require pinner.name == name and has_pin(pinner.pins, tester)

  claim succeeds and has_location(plan.layers, location)
  claim not is_pinned(plan.layers[location.layer].experiments, tester)

  plan.unpin(name, tester)
  proof last_pin_goes(
    (old plan).layers[location.layer],
    plan.layers[location.layer],
    name,
    tester,
    location.experiment,
  )
}

// A visitor who has no pin in a layer can preview any version of any experiment that runs there.
pub fn anyone_can_preview(
  edit plan: Plan,
  name: Str,
  location: Location,
  pin: Pin,
) -> ProofOnly<Bool> {
  proved require has_location(plan.layers, location)

  spec layer = (old plan).layers[location.layer]
  spec asked = layer.experiments[location.experiment]

  proved require asked.name == name and asked.state == :running and asked.has_version(pin.version)
  proved require not is_pinned(layer.experiments, pin.visitor)

  claim succeeds and result

  plan.pin(name, pin.visitor, pin.version)
  proof pins_are_shown(plan, location, pin)
  proof_only(plan.version(name, pin.visitor) == pin.version)
}

// Pinning one visitor, or unpinning them if `version` is none, changes nothing for any other.
pub fn pins_move_nobody_else(
  edit plan: Plan,
  name: Str,
  tester: u64,
  version: Str?,
  visitor: u64,
) -> ProofOnly<Bool> {
  proved require visitor != tester
  claim result

  spec before = plan
  {
    match version {
      some(chosen) => plan.pin(name, tester, chosen)
      none => plan.unpin(name, tester)
    }
  } catch _ {
    return proof_only(identical(plan, before))
  }

  prove every i, layer in plan.layers { gives_the_same(before.layers[i], layer, visitor) } by {
    others_keep_versions(before.layers[i], layer, name, tester, version, visitor)
  }

  proof plans_give_the_same(before, plan, visitor)
  proof_only(
    plan.assign(visitor) == before.assign(visitor) and every i,
    layer in before.layers {
      plan.group(i, visitor) == before.group(i, visitor) and every asked in layer.experiments {
        plan.version(asked.name, visitor) == before.version(asked.name, visitor)
      }
    },
  )
}

// A pin that's accepted is shown at once, after a call of `widen`, and once it's saved and loaded.
pub fn pins_last(
  edit plan: Plan,
  name: Str,
  location: Location,
  pin: Pin,
  widened: Str,
  share: Percent,
) -> ProofOnly<Bool> {
  proved require has_location(plan.layers, location)
  proved require plan.layers[location.layer].experiments[location.experiment].name == name
  claim result

  plan.pin(name, pin.visitor, pin.version) catch _ { return proof_only(true) }
  spec pinned = plan
  proof pins_are_shown(pinned, location, pin)
  plan.widen(widened, share) catch _ {}
  spec wide = plan
  proof pins_are_shown(wide, location, pin)
  make(edit plan, :save_and_load, proof_only(location), pin.visitor)
  proof pins_are_shown(plan, location, pin)
  proof_only(
    pinned.version(name, pin.visitor) == pin.version
      and wide.version(name, pin.visitor) == pin.version
      and plan.version(name, pin.visitor) == pin.version
  )
}

// ---- The audit ----

// The audit's count for a group is the number of its made-up visitors whom the plan puts there.
pub fn audit_counts_real_groups(
  plan: Plan,
  pattern: Pattern,
  count: u32,
  layer: Int,
  group: Group,
) -> Size {
  proved require has_group(plan.layers, layer, group)
  claim result == pattern.first(count).count(visitor => plan.group(layer, visitor) == group)

  counted = Tally.new(plan, pattern, count, mixer.mix)
  proof size_is_counted(counted, plan.layers, pattern.first(count), layer, group)
  proof members_are_real(plan, layer, group)
  counted.size(Location { layer, experiment: group.experiment }, group.version)
}

// Its count for two groups in different layers is the number whom the plan puts in both.
pub fn audit_counts_real_overlaps(
  plan: Plan,
  pattern: Pattern,
  count: u32,
  a_layer: Int,
  a: Group,
  b_layer: Int,
  b: Group,
) -> Size {
  proved require has_group(plan.layers, a_layer, a)
    and has_group(plan.layers, b_layer, b)
    and a_layer < b_layer
  claim result == pattern.first(count)
    .count(visitor => plan.group(a_layer, visitor) == a and plan.group(b_layer, visitor) == b)

  counted = Tally.new(plan, pattern, count, mixer.mix)
  proof {
    overlap_is_counted(counted, plan.layers, pattern.first(count), a_layer, a, b_layer, b)
    members_are_real(plan, a_layer, a)
    members_are_real(plan, b_layer, b)
  }

  a_location = Location { layer: a_layer, experiment: a.experiment }
  b_location = Location { layer: b_layer, experiment: b.experiment }
  counted.overlap(a_location, a.version, b_location, b.version)
}
