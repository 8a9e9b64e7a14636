// The calls that change a plan. Each edits a copy of one layer, and hands it to `replace_layer`
// once nothing can be refused.

part of buckets

// Adds a running experiment to the end of a layer, in its lowest vacant spans. A refusal changes
// nothing. As with `widen`, save `@layers` afterward.
pub fn Plan.launch(edit self, layer: Str, launch: Launch) fails Refusal {
  // It's refused for the first of these reasons that applies, and for no other.
  claim if not has_layer(old @layers, layer) {
    fails :unknown_layer(layer)
  } else if has_experiment(old @layers, launch.name) {
    fails :repeated_name(launch.name)
  } else if not launch.experiment().has_versions_named_apart() {
    fails :repeated_name(_)
  } else if not launch.experiment().has_weight() {
    fails :no_weight(launch.name)
  } else if has_salt(old @layers, launch.salt) {
    fails :repeated_salt(_)
  } else if launch.share < 0 {
    fails :negative_share(launch.name)
  } else {
    every asked in old @layers {
      if asked.name == layer {
        if asked.slots_in(:running) + launch.share.units > slot_count {
          fails :overfilled(layer)
        } else if asked.slots() + launch.share.units > slot_count {
          fails :room_held(layer)
        } else {
          succeeds
        }
      }
    }
  }

  claim if fails { identical(self, old self) }
  claim @layers.size == old @layers.size
  claim if succeeds {
    every i, was in old @layers {
      if was.name == layer { @layers[i].has_launched(was, launch) } else { @layers[i] == was }
    }
  }

  position = @layer_position(layer)
  var added = launch.experiment()
  @check_newcomer(added)
  if launch.share < 0 { fail :negative_share(launch.name) }
  added.traffic = @vacant_spans(position, launch.share)

  var grown = copy @layers[position]
  grown.experiments.push(added)
  @replace_layer(position, grown)
}

// Raises a running experiment's traffic to `share` of its layer, by adding the lowest vacant spans
// to those that it has. A refusal changes nothing.
//
// Which spans are vacant depends on the other experiments. So save `@layers` afterward, and start
// from that next time, or a later change to them would move this one's new visitors.
pub fn Plan.widen(edit self, experiment: Str, share: Percent) fails Refusal {
  // It's only refused for these reasons.
  claim if not has_experiment(old @layers, experiment) { fails :unknown_experiment(experiment) }
  claim every layer in old @layers {
    every asked in layer.experiments {
      if asked.name == experiment {
        if asked.state != :running {
          fails :wrong_state(WrongState { experiment, state: asked.state })
        } else if share.units < asked.slots() {
          fails :narrowed(experiment)
        } else if layer.slots_in(:running) - asked.slots() + share.units > slot_count {
          fails :overfilled(layer.name)
        } else if layer.slots() - asked.slots() + share.units > slot_count {
          fails :room_held(layer.name)
        } else {
          succeeds
        }
      }
    }
  }

  // Nobody who's in an experiment moves, and only the one that's named grows.
  claim if fails { identical(self, old self) }
  claim @layers.size == old @layers.size
  claim every i, layer in @layers { layer.includes((old @layers)[i]) }
  claim if succeeds {
    every i, layer in @layers { layer.is_widened((old @layers)[i], experiment, share) }
  }

  location = @locate_running(experiment)
  var layer = copy @layers[location.layer]
  edit widened = layer.experiments[location.experiment]
  if share < widened.share() { fail :narrowed(experiment) }

  spans = @vacant_spans(location.layer, share - widened.share())
  widened.traffic.extend(spans)
  spec slots = @routers[location.layer].slots

  // The layer has the room, so its running experiments alone have too.
  prove @layers[location.layer].slots_in(:running) <= @layers[location.layer].slots()
  proof vacant_spans_fit(slots, @layers[location.layer], layer, location.experiment, spans)
  @replace_layer(location.layer, layer)
}

// Takes an experiment away from its visitors, and holds its spans so that they enter no other in
// its layer. It may be stopped already.
pub fn Plan.stop(edit self, experiment: Str) fails Refusal {
  claim if not has_experiment(old @layers, experiment) {
    fails :unknown_experiment(experiment)
  } else if is_in_state(old @layers, experiment, :retired) {
    fails :wrong_state(WrongState { experiment, state: :retired })
  } else {
    succeeds and only_state_changed(@layers, old @layers, experiment, :stopped)
  }

  claim if fails { identical(self, old self) }

  @change_state(experiment, :stopped)
}

// Gives a stopped experiment the visitors and versions that it had. It may be running already.
pub fn Plan.resume(edit self, experiment: Str) fails Refusal {
  claim if not has_experiment(old @layers, experiment) {
    fails :unknown_experiment(experiment)
  } else if is_in_state(old @layers, experiment, :retired) {
    fails :wrong_state(WrongState { experiment, state: :retired })
  } else {
    succeeds and only_state_changed(@layers, old @layers, experiment, :running)
  }

  claim if fails { identical(self, old self) }

  @change_state(experiment, :running)
}

// Ends a stopped experiment for good, makes its spans vacant and drops its pins. It stays in the
// plan, so pages may still ask for it. Those whom it pinned get what they would with no pin. It
// may be retired already.
pub fn Plan.retire(edit self, experiment: Str) fails Refusal {
  claim if not has_experiment(old @layers, experiment) {
    fails :unknown_experiment(experiment)
  } else if is_in_state(old @layers, experiment, :running) {
    fails :wrong_state(WrongState { experiment, state: :running })
  } else {
    succeeds and only_state_changed(@layers, old @layers, experiment, :retired)
  }

  claim if fails { identical(self, old self) }

  @change_state(experiment, :retired)
}

// Gives a visitor one version of a running experiment, whatever their place and its weight, and
// replaces any pin that they have in it. They leave any other experiment in its layer. A refusal
// changes nothing.
pub fn Plan.pin(edit self, experiment: Str, visitor: u64, version: Str) fails Refusal {
  // It's refused for the first of these reasons that applies, and for no other.
  claim if not has_experiment(old @layers, experiment) { fails :unknown_experiment(experiment) }
  claim every layer in old @layers {
    every asked in layer.experiments {
      if asked.name == experiment {
        if asked.state != :running {
          fails :wrong_state(WrongState { experiment, state: asked.state })
        } else if not asked.has_version(version) {
          fails :unknown_version(version)
        } else if has_pin(asked.pins, visitor) {
          succeeds
        } else if is_pinned(layer.experiments, visitor) {
          fails :already_pinned(_)
        } else {
          succeeds
        }
      }
    }
  }

  claim if fails { identical(self, old self) }
  claim if succeeds {
    only_pin_changed(@layers, old @layers, experiment, visitor, version)
  }

  location = @locate_running(experiment)
  var layer = copy @layers[location.layer]
  edit changed = layer.experiments[location.experiment]
  if not changed.versions.any(tried => tried.name == version) { fail :unknown_version(version) }
  if changed.pins.find_where(pin => pin.visitor == visitor) is some(at) {
    changed.pins[at].version = version
  } else {
    @check_unpinned(location.layer, visitor)
    changed.pins.push(Pin { visitor, version })
  }

  proof pins.one_changes(@layers[location.layer], layer, location.experiment, visitor, version)
  @replace_layer(location.layer, layer)
}

// Removes a visitor's pin from a running or stopped experiment. They may have none there. A refusal
// changes nothing.
pub fn Plan.unpin(edit self, experiment: Str, visitor: u64) fails Refusal {
  claim if not has_experiment(old @layers, experiment) { fails :unknown_experiment(experiment) }
  claim every layer in old @layers {
    every asked in layer.experiments {
      if asked.name == experiment {
        if asked.state == :retired {
          fails :wrong_state(WrongState { experiment, state: :retired })
        } else if not has_pin(asked.pins, visitor) {
          succeeds and identical(self, old self)
        } else {
          succeeds
        }
      }
    }
  }

  claim if fails { identical(self, old self) }
  claim if succeeds {
    only_pin_changed(@layers, old @layers, experiment, visitor, none)
  }

  location = @locate(experiment)
  var layer = copy @layers[location.layer]
  edit changed = layer.experiments[location.experiment]
  if changed.state == :retired {
    fail :wrong_state(WrongState { experiment, state: :retired })
  }

  at = changed.pins.find_where(pin => pin.visitor == visitor) else return
  _ = changed.pins.remove(at)

  proof pins.one_changes(@layers[location.layer], layer, location.experiment, visitor, none)
  @replace_layer(location.layer, layer)
}

fn Plan.change_state(edit self, experiment: Str, state: State) fails Refusal {
  claim if not has_experiment(old @layers, experiment) { fails :unknown_experiment(experiment) }
  claim every layer in old @layers {
    every asked in layer.experiments {
      if asked.name == experiment {
        if can_become(asked.state, state) {
          succeeds
        } else {
          fails :wrong_state(WrongState { experiment, state: asked.state })
        }
      }
    }
  }

  claim if fails { identical(self, old self) }
  claim if succeeds { only_state_changed(@layers, old @layers, experiment, state) }

  location = @locate(experiment)
  var layer = copy @layers[location.layer]
  edit changed = layer.experiments[location.experiment]
  if not can_become(changed.state, state) {
    fail :wrong_state(WrongState { experiment, state: changed.state })
  }

  if changed.state == state { return }
  changed.state = state
  if state == :retired {
    changed.traffic.clear()
    changed.pins.clear()
  }

  proof layout.state_change_is_sound(@layers[location.layer], layer, location.experiment)
  @replace_layer(location.layer, layer)
}

table can_become(from: State, to: State) -> Bool {
  :running | :retired             => false
  :retired | :running or :stopped => false
  _        | _                    => true
}

// Every change to a plan ends here, which keeps its routers and shortcuts in step with its layers.
fn Plan.replace_layer(edit self, position: Int, take layer: Layer) fails Refusal {
  proved require 0 <= position < @layers.size
  proved require layer.keeps_experiments(@layers[position])
    or (layer.experiments.size != @layers[position].experiments.size
      and are_named_apart(@layers.with_item_at(position, layer)))
  claim succeeds == (old layer).is_sound()
  claim if fails { identical(self, old self) }
  claim if succeeds { @layers == (old @layers).with_item_at(position, old layer) }

  are_routes_kept = layer.experiments.size == @layers[position].experiments.size
  @routers[position] = Router.new(layer)
  @layers[position] = layer
  if are_routes_kept {
    @shortcuts.rebuild_lane(position, @layers[position])
    proof one_lane_is_enough(old @shortcuts, @shortcuts, old @layers, @layers, position)
  } else {
    @shortcuts = Shortcuts.new(@layers)  // The routes of all later layers have new numbers.
  }
}

// Returns the location of the one experiment that has this name.
fn Plan.locate(self, experiment: Str) -> Location fails Refusal {
  claim if has_experiment(@layers, experiment) {
    succeeds
  } else {
    fails :unknown_experiment(experiment)
  }

  claim if succeeds {
    has_location(@layers, result) and every i, layer in @layers {
      every j, asked in layer.experiments {
        (asked.name == experiment) == (i == result.layer and j == result.experiment)
      }
    }
  }

  proof names_are_found(@shortcuts, @layers, experiment)
  location = @shortcuts.location(@address(experiment))
  proof layout.name_is_unique(@layers, location)
  location
}

fn Plan.locate_running(self, experiment: Str) -> Location fails Refusal {
  claim if not has_experiment(@layers, experiment) { fails :unknown_experiment(experiment) }
  claim every i, layer in @layers {
    every j, asked in layer.experiments {
      if asked.name == experiment {
        if asked.state == :running {
          succeeds and result == Location { layer: i, experiment: j }
        } else {
          fails :wrong_state(WrongState { experiment, state: asked.state })
        }
      }
    }
  }

  location = @locate(experiment)
  state = @layers[location.layer].experiments[location.experiment].state
  if state != :running { fail :wrong_state(WrongState { experiment, state }) }
  location
}

// Stopped and retired experiments count too, since their names and salts stay in use.
fn Plan.check_newcomer(self, newcomer: Experiment) fails Refusal {
  claim if has_experiment(@layers, newcomer.name) {
    fails :repeated_name(newcomer.name)
  } else if not newcomer.has_versions_named_apart() {
    fails :repeated_name(_)
  } else if not newcomer.has_weight() {
    fails :no_weight(newcomer.name)
  } else if has_salt(@layers, newcomer.salt) {
    fails :repeated_salt(_)
  } else {
    succeeds
  }

  proof names_are_found(@shortcuts, @layers, newcomer.name)
  if @shortcuts.find(newcomer.name) is not none { fail :repeated_name(newcomer.name) }
  check_version_names(newcomer)
  if newcomer.versions.all(version => version.weight == 0) { fail :no_weight(newcomer.name) }
  for layer in @layers {
    for other in layer.experiments {
      if other.salt == newcomer.salt { fail :repeated_salt(other.name) }
    }
  }
}

// A pin in a stopped experiment counts too, since it may be resumed.
fn Plan.check_unpinned(self, layer: Int, visitor: u64) fails Refusal {
  require 0 <= layer < @layers.size
  claim if is_pinned(@layers[layer].experiments, visitor) {
    fails :already_pinned(_)
  } else {
    succeeds
  }

  group = @routers[layer].pins.group(visitor) else return
  experiment = @layers[layer].experiments[group.experiment].name
  fail :already_pinned(Tie { visitor, experiment })
}

// Returns a layer's lowest vacant spans that add up to `share`, or says why it lacks the room.
fn Plan.vacant_spans(self, position: Int, share: Percent) -> List<Span> fails Refusal {
  if @routers[position].slots.vacant_spans(share) is some(spans) { return spans }
  layer = @layers[position]
  if share <= 100 - layer.share_in(:running) { fail :room_held(layer.name) }
  fail :overfilled(layer.name)
}
