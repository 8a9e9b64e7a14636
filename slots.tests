import ./layout { Experiment, Span, State }
import ./samples { Sketch, experiment, layer, layers_of }

test "a span owns its first slot and not the one at its end" {
  slots = SlotTable.new(layer("page", [experiment("a", 10, 20), experiment("b", 20, 20.01)]))
  expect slots.owner(999) is none
  expect slots.owner(1000) == 0 and slots.owner(1999) == 0
  expect slots.owner(2000) == 1
  expect slots.owner(2001) is none
}

test "a layer may be exactly full, or empty" {
  full = SlotTable.new(layer("page", [experiment("a", 0, 60), experiment("b", 60, 100)]))
  expect full.owner(0) == 0 and full.owner(9999) == 1
  expect SlotTable.new(layer("page", [])).owner(0) is none
}

test "a layer that's overfilled by one slot is refused" {
  second = each(experiment("b", 60, 100.01), experiment("b", 59.99, 100))
  expect SlotTable.new(layer("page", [experiment("a", 0, 60), second])) fails :overfilled("page")
}

test "an overlap is refused even where the layer has room" {
  crowded = layer("page", [experiment("a", 0, 10), experiment("b", 9.99, 20)])
  expect SlotTable.new(crowded) fails :overlap(Overlap { first: "a", second: "b", at: 9.99 })
}

test "a span that's backward or negative is refused" {
  bad = each(experiment("a", 20, 10), experiment("a", -0.01, 10))
  expect SlotTable.new(layer("page", [bad])) fails :bad_span("a")
}

test "a stopped experiment's spans count toward 100%, and nothing may overlap them" {
  held = Experiment { ..experiment("a", 0, 60), state: :stopped }
  state: State = each(:running, :stopped)
  expect SlotTable.new(layer("page", [
    held,
    Experiment { ..experiment("b", 59.99, 100), state },
  ])) fails :overfilled("page")
  expect SlotTable.new(layer("page", [
    held,
    Experiment { ..experiment("b", 59.99, 70), state },
  ])) fails :overlap(Overlap { first: "a", second: "b", at: 59.99 })
}

test "a retired experiment may have no traffic" {
  ended = Experiment { ..experiment("a", 10, 10), state: :retired }
  expect SlotTable.new(layer("page", [ended])).owner(1000) is none
  expect SlotTable.new(layer("page", [
    Experiment { ..experiment("a", 10, 10.01), state: :retired },
  ])) fails :retired_with_traffic("a")
}

test "any span is accepted or refused without a panic" (from: Percent, to: Percent) {
  var is_accepted = true
  _ = SlotTable.new(layer("page", [experiment("a", from, to)])) catch _ { is_accepted = false }
  expect is_accepted == (0 <= from <= to <= 100)
}

type Tenths = Int where 0 <= it <= 10

test "a layer is accepted just when no slot is taken twice" (bounds: List<List<(Tenths, Tenths)>>) {
  experiments = bounds.map(pairs => {
    traffic =
      pairs.map(((a, b)) => Span { from: Percent(10 * min(a, b)), to: Percent(10 * max(a, b)) })
    Experiment { ..experiment("a", 0, 0), traffic }
  })

  // For each tenth of the layer, these are the experiments that ask for it.
  var takers = List.filled(10, List<Int>())
  for position, pairs in bounds {
    for (a, b) in pairs {
      for tenth in min(a, b)..max(a, b) { takers[tenth].push(position) }
    }
  }

  if takers.any(asking => asking.size > 1) {
    expect SlotTable.new(layer("page", experiments)) fails _
    return
  }

  slots = SlotTable.new(layer("page", experiments))
  for slot in 0..slot_count { expect slots.owner(slot) == takers[slot / 1000].first() }
}

test "each slot is owned by the experiment whose spans include it" (sketch: Sketch) {
  sketched = layers_of([sketch])[0]
  slots = SlotTable.new(sketched)
  for slot in 0..slot_count {
    expect slots.owner(slot) == sketched.experiments.find_where(candidate => {
      candidate.traffic.any(span => span.from.units <= slot < span.to.units)
    })
  }
}
