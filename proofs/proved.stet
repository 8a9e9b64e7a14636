// The lemmas that the laws' proofs use, in the order of the laws.

part of proved

proof fn assignment_has_version(layer: Layer, wanted: Assignment, visitor: u64) {
  require layer.is_sound()
  claim (assignment_for(layer, visitor) == wanted) == any experiment in layer.experiments {
    experiment.name == wanted.experiment
      and version_for(layer, experiment, visitor) == wanted.version
  }
}

proof fn version_survives(
  old_layer: Layer,
  narrow: Experiment,
  new_layer: Layer,
  wide: Experiment,
  visitor: u64,
) {
  require old_layer.salt == new_layer.salt, wide.includes(narrow)
  require gains_no_pin(old_layer, new_layer, visitor)
  claim if version_for(old_layer, narrow, visitor) is some(shown) {
    version_for(new_layer, wide, visitor) == shown
  }
}

proof fn layers_keep_versions(before: [Layer], after: [Layer], visitor: u64) {
  require after.size == before.size, every i, layer in after { layer.includes(before[i]) }
  claim every i, layer in before {
    every j, narrow in layer.experiments {
      if version_for(layer, narrow, visitor) is some(shown) {
        version_for(after[i], after[i].experiments[j], visitor) == shown
      }
    }
  }
}

proof fn states_keep_pins(
  before: [Layer],
  after: [Layer],
  name: Str,
  state: State,
  location: Location,
  visitor: u64,
) {
  require has_location(before, location), only_state_changed(after, before, name, state)
  require state != :retired

  claim is_pinned_alike(before[location.layer], after[location.layer], visitor)
}

proof fn others_stay_pinned(
  before: Layer,
  after: Layer,
  name: Str,
  tester: u64,
  version: Str?,
  visitor: u64,
) {
  require after.has_changed_pin(before, name, tester, version)

  claim visitor == tester or is_pinned_alike(before, after, visitor)

  if visitor != tester {
    prove every i, was in before.experiments {
      has_pin(after.experiments[i].pins, visitor) == has_pin(was.pins, visitor)
    }
  }
}

// A visitor has at most one pin in a layer, so without that one they have none.
proof fn last_pin_goes(before: Layer, after: Layer, name: Str, tester: u64, index: Int) {
  require have_sound_pins(before.experiments), after.has_changed_pin(before, name, tester, none)
  require 0 <= index < before.experiments.size, before.experiments[index].name == name
  require has_pin(before.experiments[index].pins, tester)

  claim not is_pinned(after.experiments, tester)
}

proof fn versions_follow_pins(before: Plan, after: Plan, location: Location, visitor: u64) {
  require has_location(before.layers, location), has_location(after.layers, location)

  spec layer = before.layers[location.layer]
  spec asked = layer.experiments[location.experiment]
  spec now = after.layers[location.layer].experiments[location.experiment]

  require after.layers[location.layer].salt == layer.salt and only_pins_differ(asked, now)
  require pinned_version(now.pins, visitor) == pinned_version(asked.pins, visitor)
  require is_pinned_alike(layer, after.layers[location.layer], visitor)

  claim after.version(asked.name, visitor) == before.version(asked.name, visitor)

  prove has_pin(now.pins, visitor) == has_pin(asked.pins, visitor)
  prove version_for(after.layers[location.layer], now, visitor)
    == version_for(layer, asked, visitor)
}

spec fn gives_the_same(before: Layer, after: Layer, visitor: u64) -> Bool {
  after.experiments.size == before.experiments.size
    and assignment_for(after, visitor) == assignment_for(before, visitor)
    and (every group: Group {
      belongs(after, visitor, group) == belongs(before, visitor, group)
    })
    and every i, asked in after.experiments {
      asked.name == before.experiments[i].name
        and version_for(after, asked, visitor)
          == version_for(before, before.experiments[i], visitor)
    }
}

proof fn others_keep_versions(
  before: Layer,
  after: Layer,
  name: Str,
  tester: u64,
  version: Str?,
  visitor: u64,
) {
  require after.has_changed_pin(before, name, tester, version), visitor != tester
  claim gives_the_same(before, after, visitor)

  prove every i, was in before.experiments {
    pinned_version(after.experiments[i].pins, visitor) == pinned_version(was.pins, visitor)
  }

  prove every i, was in before.experiments {
    has_pin(after.experiments[i].pins, visitor) == has_pin(was.pins, visitor)
  }

  prove is_pinned(after.experiments, visitor) == is_pinned(before.experiments, visitor)
  prove every i, was in before.experiments {
    version_for(after, after.experiments[i], visitor) == version_for(before, was, visitor)
  }
}

proof fn plans_give_the_same(before: Plan, after: Plan, visitor: u64) {
  require after.layers.size == before.layers.size
  require every i, layer in after.layers { gives_the_same(before.layers[i], layer, visitor) }
  claim after.assign(visitor) == before.assign(visitor)
  claim every i, layer in before.layers {
    after.group(i, visitor) == before.group(i, visitor) and every asked in layer.experiments {
      after.version(asked.name, visitor) == before.version(asked.name, visitor)
    }
  }

  lists_are_the_same(before.layers, after.layers, visitor)
}

proof fn lists_are_the_same(before: [Layer], after: [Layer], visitor: u64) {
  require after.size == before.size
  require every i, layer in after {
    assignment_for(layer, visitor) == assignment_for(before[i], visitor)
  }

  decreases before.size
  claim assignments_for(after, visitor) == assignments_for(before, visitor)

  if before.size > 0 {
    last = before.size - 1
    lists_are_the_same(before[..last], after[..last], visitor)
  }
}

proof fn members_are_real(plan: Plan, layer: Int, group: Group) {
  require has_group(plan.layers, layer, group)
  claim every visitor: u64 {
    is_member(plan.layers, visitor, number_of(plan.layers, layer, group))
      == (plan.group(layer, visitor) == group)
  } by {
    numbering.members_follow_group(plan.layers, layer, group, visitor, plan.group(layer, visitor))
  }
}
