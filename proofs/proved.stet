// Why a change to one experiment's state or pins moves nobody else.

part of proved

// Retiring drops pins, but only those whose visitors are then in no other experiment's spans.
proof fn states_keep_owners(
  before: [Layer],
  after: [Layer],
  name: Str,
  state: State,
  place: Place,
  visitor: u64,
) {
  require has_place(before, place), before[place.layer].is_sound()
  require only_state_changed(after, before, name, state)

  spec layer = before[place.layer]
  spec asked = layer.experiments[place.experiment]

  require state != :retired or (asked.name != name and not borrows_visitors(before, name))

  claim owns_at(after, place, visitor) == owns_at(before, place, visitor)

  prove after[place.layer].has_changed_state(layer, name, state)
  prove layout.is_taken_at_most_once(layer.experiments, place_in(layer, visitor))
  if layer.experiments.find_where(other => has_pin(other.pins, visitor)) is some(at) {
    pinner = layer.experiments[at]
    if state == :retired and pinner.name == name {
      prove not router.is_borrowed(layer, pinner, visitor)
    }
  }
}

// A pin only moves its own visitor, and neither from nor to a stopped experiment.
proof fn pins_keep_owners(
  before: Layer,
  after: Layer,
  name: Str,
  tester: u64,
  version: Str?,
  visitor: u64,
) {
  require after.has_changed_pin(before, name, tester, version)
  require every was in before.experiments {
    was.name != name
      or has_pin(was.pins, tester) == (version is not none)
      or not is_held(before, tester)
  }

  claim every asked in before.experiments {
    if visitor != tester or asked.state == :stopped {
      owns(after, asked, visitor) == owns(before, asked, visitor)
    }
  }

  if visitor != tester or is_held(before, tester) {
    prove every i, was in before.experiments {
      has_pin(after.experiments[i].pins, visitor) == has_pin(was.pins, visitor)
    }
  }
}

proof fn versions_follow_owners(before: Plan, after: Plan, place: Place, visitor: u64) {
  require has_place(before.layers, place), has_place(after.layers, place)

  spec asked = before.layers[place.layer].experiments[place.experiment]

  require after.layers[place.layer].experiments[place.experiment] == asked
  require owns_at(after.layers, place, visitor) == owns_at(before.layers, place, visitor)

  claim after.version(asked.name, visitor) == before.version(asked.name, visitor)
}

spec fn gives_the_same(before: Layer, after: Layer, visitor: u64) -> Bool {
  after.experiments.size == before.experiments.size
    and assignment_for(after, visitor) == assignment_for(before, visitor)
    and (every group: Group {
      belongs(after, visitor, group) == belongs(before, visitor, group)
    })
    and every i, asked in after.experiments {
      asked.name == before.experiments[i].name
        and version_for(after, asked, visitor)
          == version_for(before, before.experiments[i], visitor)
    }
}

proof fn others_keep_versions(
  before: Layer,
  after: Layer,
  name: Str,
  tester: u64,
  version: Str?,
  visitor: u64,
) {
  require after.has_changed_pin(before, name, tester, version), visitor != tester
  claim gives_the_same(before, after, visitor)

  prove every i, was in before.experiments {
    pinned_version(after.experiments[i].pins, visitor) == pinned_version(was.pins, visitor)
  }

  prove every i, was in before.experiments {
    has_pin(after.experiments[i].pins, visitor) == has_pin(was.pins, visitor)
  }

  prove is_pinned(after.experiments, visitor) == is_pinned(before.experiments, visitor)
  prove every i, was in before.experiments {
    version_for(after, after.experiments[i], visitor) == version_for(before, was, visitor)
  }
}

proof fn plans_give_the_same(before: Plan, after: Plan, visitor: u64) {
  require after.layers.size == before.layers.size
  require every i, layer in after.layers { gives_the_same(before.layers[i], layer, visitor) }
  claim after.assign(visitor) == before.assign(visitor)
  claim every i, layer in before.layers {
    after.group(i, visitor) == before.group(i, visitor) and every asked in layer.experiments {
      after.version(asked.name, visitor) == before.version(asked.name, visitor)
    }
  }

  lists_are_the_same(before.layers, after.layers, visitor)
}

proof fn lists_are_the_same(before: [Layer], after: [Layer], visitor: u64) {
  require after.size == before.size
  require every i, layer in after {
    assignment_for(layer, visitor) == assignment_for(before[i], visitor)
  }

  decreases before.size
  claim assignments_for(after, visitor) == assignments_for(before, visitor)

  if before.size > 0 {
    last = before.size - 1
    lists_are_the_same(before[..last], after[..last], visitor)
  }
}
