// Why the tables' answers are right, for each of the ways that they're read.

part of shortcuts

// A mark that isn't closed leads back to its layer, and any names that it gives are right.
pub proof fn marks_are_right(
  shortcuts: Shortcuts,
  layers: [Layer],
  start: Size,
  layer: Int,
  visitor: u64,
) {
  require shortcuts.describes(layers), 0 <= layer < layers.size, layers[layer].is_sound()
  require start % bank_size == 0, start <= layer < start + bank_size

  spec mark = shortcuts.lanes[layer].mark(mixer.stir(visitor))

  require mark != closed

  claim shortcuts.layer(mark, start) == layer
  claim (shortcuts.assignment(mark, mixer.stir(visitor)) is none)
    == shortcuts.doubts(layer, visitor)
  claim if shortcuts.assignment(mark, mixer.stir(visitor)) is some(assignment) {
    assignment_for(layers[layer], visitor) == assignment
  }

  answers_are_right(shortcuts, layers, layer, visitor)
  if shortcuts.group(layer, visitor) is :inside(group) {
    router.assignment_follows_group(layers[layer], visitor, group)
  }
}

// Nothing is lost by passing over the closed marks.
pub proof fn closed_marks_are_right(
  shortcuts: Shortcuts,
  layers: [Layer],
  from: Int,
  to: Int,
  visitor: u64,
) {
  require shortcuts.describes(layers), 0 <= from <= to <= layers.size
  require every layer in layers { layer.is_sound() }
  decreases to - from
  claim router.assignments_for(layers[..to], visitor)
    == router.assignments_for(layers[..from], visitor)
      + shortcuts.open_layers(from, to, mixer.stir(visitor))
        .filter_map(at => router.assignment_at(layers, at, visitor))

  if from < to {
    closed_marks_are_right(shortcuts, layers, from, to - 1, visitor)
    prove layers[..to] == layers[..to - 1] + [layers[to - 1]]
    if shortcuts.lanes[to - 1].mark(mixer.stir(visitor)) == closed {
      answers_are_right(shortcuts, layers, to - 1, visitor)
      router.assignment_follows_group(layers[to - 1], visitor, none)
    }
  }
}

// When the tables are sure of a visitor, they're right.
pub proof fn answers_are_right(shortcuts: Shortcuts, layers: [Layer], layer: Int, visitor: u64) {
  require shortcuts.describes(layers), 0 <= layer < layers.size
  claim match shortcuts.group(layer, visitor) {
    :outside => every group: Group { not belongs(layers[layer], visitor, group) }
    :inside(group) => belongs(layers[layer], visitor, group)
    :unsure => true
  }

  key = mixer.layer_key(layers[layer].salt)
  mixer.top_bits_match(visitor, key, lane_bits)
  lane = shortcuts.lanes[layer]
  mark = lane.mark(mixer.stir(visitor))
  prove unsure <= mark < closed or not is_pinned(layers[layer].experiments, visitor)
  if mark < unsure {
    experiment = layers[layer].experiments[mark - lane.first_route]
    prove experiment.covers(draw(visitor, key, slot_count))
    version_is_right(shortcuts.routes[mark], experiment, visitor)
  }
}

// The same goes for the audit, which looks up whole hashes.
pub proof fn cells_are_right(shortcuts: Shortcuts, layers: [Layer], layer: Int, visitor: u64) {
  require shortcuts.describes(layers), 0 <= layer < layers.size

  spec hash = mixer.mix(visitor, mixer.layer_key(layers[layer].salt))
  spec mark = shortcuts.lanes[layer].marks[Int(hash >> (64 - lane_bits))]
  spec index = mark - shortcuts.lanes[layer].first_route
  claim if mark == closed {
    every group: Group { not belongs(layers[layer], visitor, group) }
  }

  claim if mark < shortcuts.marked_routes().size {
    0 <= index < layers[layer].experiments.size
      and shortcuts.marked_routes()[mark].is_right(layers[layer], index, visitor)
  }

  answers_are_right(shortcuts, layers, layer, visitor)
  mixer.top_bits_match(visitor, mixer.layer_key(layers[layer].salt), lane_bits)
  if mark < unsure {
    mixer.top_bits_match(
      visitor,
      mixer.experiment_key(layers[layer].experiments[index].salt),
      route_bits,
    )
  }
}

pub spec fn Route.is_right(self, layer: Layer, index: Int, visitor: u64) -> Bool {
  require 0 <= index < layer.experiments.size

  hash = mixer.mix(visitor, mixer.experiment_key(layer.experiments[index].salt))
  version = @versions[Int(hash >> (64 - route_bits))]
  version == unsure_version or belongs(layer, visitor, Group { experiment: index, version })
}

// Routes are numbered through the whole plan.
pub proof fn routes_are_in_order(shortcuts: Shortcuts, layers: [Layer], layer: Int) {
  require shortcuts.describes(layers), 0 <= layer < layers.size
  decreases layer
  claim layer < shortcuts.lanes.size
  claim shortcuts.lanes[layer].first_route
    == layers[..layer].sum(earlier => earlier.experiments.size)

  if layer > 0 { routes_are_in_order(shortcuts, layers, layer - 1) }
}

// A name is found just when an experiment has it, and leads to that experiment.
pub proof fn names_are_found(shortcuts: Shortcuts, layers: [Layer], name: Str) {
  require shortcuts.describes(layers)
  claim (shortcuts.find(name) is not none) == has_experiment(layers, name)
  claim if shortcuts.find(name) is some(address) {
    location = shortcuts.location(address)
    layers.get(location.layer) is some(layer)
      and layer.experiments.get(location.experiment) is some(experiment)
      and experiment.name == name
  }
}

pub proof fn versions_are_right(
  shortcuts: Shortcuts,
  layers: [Layer],
  name: Str,
  address: Address,
  visitor: u64,
) {
  require shortcuts.describes(layers), shortcuts.find(name) == address
  require every layer in layers { layer.is_sound() }

  spec location = shortcuts.location(address)
  spec expected = version_for(
    layers[location.layer],
    layers[location.layer].experiments[location.experiment],
    visitor,
  )
  claim match shortcuts.version(address, visitor) {
    :outside => expected is none
    :inside(version) => expected == version
    :unsure => shortcuts.doubts_version(name, visitor)
  }

  answers_are_right(shortcuts, layers, address.lane, visitor)
  prove is_address(address, name, shortcuts.lanes, layers)
  lane = shortcuts.lanes[address.lane]
  layer = layers[address.lane]
  prove location.layer == address.lane and location.experiment == address.route - lane.first_route
  mark = lane.mark(mixer.stir(visitor))
  if mark == closed {
    router.version_follows_group(layer, location.experiment, visitor, none)
  } else if mark < unsure {
    slot = draw(visitor, mixer.layer_key(layer.salt), slot_count)
    mixer.top_bits_match(visitor, mixer.layer_key(layer.salt), lane_bits)
    prove layer.experiments[mark - lane.first_route].covers(slot)
    prove not is_pinned(layer.experiments, visitor)
    if mark != address.route {
      router.is_in_no_other(layer, mark - lane.first_route, location.experiment, visitor)
    } else if shortcuts.group(address.lane, visitor) is :inside(group) {
      router.version_follows_group(layer, location.experiment, visitor, group)
    }
  }
}

proof fn version_is_right(route: Route, experiment: Experiment, visitor: u64) {
  require route.describes(experiment)
  claim route.version(mixer.stir(visitor)) == unsure_version
    or draws(experiment, visitor, route.version(mixer.stir(visitor)))

  key = mixer.experiment_key(experiment.salt)
  mixer.top_bits_match(visitor, key, route_bits)
  version = route.version(mixer.stir(visitor))
  if version != unsure_version {
    (from, to) = (experiment.weight_before(version), experiment.weight_before(version + 1))
    total = experiment.weight_before(experiment.versions.size)
    ticket_lies_in(mixer.mix(visitor, key), from, to, total)
  }
}

proof fn ticket_lies_in(hash: u64, from: Int, to: Int, total: Int) {
  require total > 0, lies_in(Int(hash >> (64 - route_bits)), route_cells, from, to, total)
  claim from <= Int(hash) * total / (1 << 64) < to
}

// Routes and addresses don't depend on traffic, states or pins.
pub proof fn one_lane_is_enough(
  before: Shortcuts,
  after: Shortcuts,
  earlier: [Layer],
  layers: [Layer],
  position: Int,
) {
  require before.describes(earlier), 0 <= position < earlier.size, layers.size == earlier.size
  require layers == earlier.with_item_at(position, layers[position])
  require layers[position].keeps_experiments(earlier[position])
  require after.has_rebuilt_lane(before, position, layers[position])

  claim after.describes(layers)

  prove every i, lane in after.lanes {
    has_routes(after.routes, lane.first_route, i, layers[i].experiments)
  } by {
    if i == position {
      routes_are_kept(after.routes, lane.first_route, i, earlier[i], layers[i])
    }
  }
}

proof fn routes_are_kept(routes: [Route], first: Int, position: Int, before: Layer, after: Layer) {
  require has_routes(routes, first, position, before.experiments), after.keeps_experiments(before)
  claim has_routes(routes, first, position, after.experiments)
}
