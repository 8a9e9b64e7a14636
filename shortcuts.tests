import ./buckets { Percent, Pin, Plan, Span, State }
import ./plain
import ./samples { Owner, Sketch, experiment, in_states, layer, layers_of, shop, shown, weighted }

// Whether `assign`, `group` and `version` all give the plain version's answer.
fn agrees(plan: Plan, visitor: u64) -> Bool {
  var by_group = List<Text>(), by_name = List<Text>()
  for position, contents in plan.layers {
    if plan.group(position, visitor) is some(group) {
      entered = contents.experiments[group.experiment]
      by_group.push("{entered.name}={entered.versions[group.version].name}")
    }

    for asked in contents.experiments {
      if plan.version(asked.name, visitor) is some(name) { by_name.push("{asked.name}={name}") }
    }
  }

  expected = plain.assign(plan.layers, visitor)
  shown(plan, visitor) == expected and by_group == expected and by_name == expected
}

// Returns the visitors on each side of every boundary between spans or between versions.
fn borderline_visitors(contents: Layer) -> List<u64> {
  var visitors = List<u64>()
  for tested in contents.experiments {
    for edge in tested.traffic.flat_map(span => [span.from.units, span.to.units].list()) {
      visitors.extend(plain.visitors_around(edge, slot_count, mixer.layer_key(contents.salt)))
    }

    total = tested.versions.sum(version => Int(version.weight))
    var end = 0
    for version in tested.versions {
      end += version.weight
      visitors.extend(plain.visitors_around(end, total, mixer.experiment_key(tested.salt)))
    }
  }

  visitors
}

test "visitors on each side of a boundary get the plain version's answer" (sketch: Sketch) {
  plan = Plan.new(shop() + layers_of([sketch]))
  for visitor in borderline_visitors(plan.layers[2]) { expect agrees(plan, visitor) }
}

test "visitors beside a stopped or retired experiment get the plain version's answer" (
  sketch: Sketch,
  states: [State; 4],
) {
  layers = layers_of([sketch]) + shop()
  plan = Plan.new(in_states(layers, states))
  for visitor in layers.flat_map(borderline_visitors) { expect agrees(plan, visitor) }
}

test "pinned visitors, and those who share their cells, get the plain version's answer" (
  sketch: Sketch,
  states: [State; 4],
  pins: List<(Owner, u64)>,
) {
  var layers = in_states(layers_of([sketch]) + shop(), states), visitors = List<u64>()
  for (position, visitor) in pins {
    if visitors.has(visitor) { continue }
    visitors.push(visitor)
    for edit contents in layers {
      edit owner = contents.experiments.get(position) else continue
      version = owner.versions[visitors.size % owner.versions.size].name
      if owner.state != :retired { owner.pins.push(Pin { visitor, version }) }
    }
  }

  plan = Plan.new(layers)
  for visitor in visitors {
    expect agrees(plan, visitor)
    for contents in layers {
      key = mixer.layer_key(contents.salt)
      cell = lane_cell(mixer.stir(visitor), mixer.stir(key))
      for near in plain.visitors_around(cell, lane_cells, key) { expect agrees(plan, near) }
    }
  }
}

test "a boundary may fall between two cells, or inside one" {
  edge: Percent = each(0.01, 6.25, 50, 50.01, 99.99)
  weights: List<u32> = each([1, 1], [1, 255], [1, 0, 1, 1], [1, u32.max_value()])
  experiments: List<Experiment> = [
    weighted(experiment("a", 0, edge), weights),
    weighted(experiment("b", edge, 100), weights),
  ]
  plan = Plan.new([layer("page", experiments)])
  for visitor in borderline_visitors(plan.layers[0]) { expect agrees(plan, visitor) }
}

test "an unsure visitor is found in the right layer, however many there are" {
  count = each(7, 8, 9, bank_size, bank_size + 1, 2 * bank_size + 3)
  plan = Plan.new(List.filled_by(count, i => layer("{i}", [experiment("{i}", 10.01, 90.01)])))
  for contents in plan.layers {
    for visitor in plain.visitors_around(1001, slot_count, mixer.layer_key(contents.salt)) {
      expect agrees(plan, visitor)
    }
  }
}

test "an experiment may have more versions than a cell can name" {
  weights = List.filled_by(300, i => if 253 <= i <= 257 { u32(200) } else { 1 })
  plan = Plan.new([layer("page", [weighted(experiment("a", 0, 100), weights)])])
  for visitor in u64(0)..300 { expect agrees(plan, visitor) }
}

test "an experiment that a mark can't name is unsure" {
  crowded = layer("page", [experiment("a", 0, 50), experiment("b", 50, 75)])
  marks = Lane.new(crowded, bank_size + 3, unsure - 1).marks
  expect marks[0] == unsure - 1 and marks[lane_cells / 2] == unsure + 3
  expect marks[lane_cells - 1] == closed
}

test "spans may be narrower than a cell" {
  traffic =
    List.filled_by(500, i => Span { from: Percent.units(20 * i), to: Percent.units(20 * i + 3) })
  plan = Plan.new([layer("page", [Experiment { ..experiment("a", 0, 0), traffic }])])
  for visitor in u64(0)..300 { expect agrees(plan, visitor) }
}

test "the tables answer for nearly every visitor" {
  shortcuts = Shortcuts.new(shop())
  var asked = 0
  for visitor in u64(0)..10_000 {
    for position in 0..shortcuts.lanes.size {
      if shortcuts.group(position, visitor) is :unsure { asked += 1 }
    }
  }

  expect 0 < asked < 50
}
