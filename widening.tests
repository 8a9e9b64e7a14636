// Widens experiments, by calls and by hand.

import ./buckets { Percent, Plan, Span, State, WrongState }
import ./plain
import ./samples {
  Owner, Sketch, Width, counts, experiment, in_states, layer, layers_of, shop, shown, span,
  with_price,
}

test "an experiment grows around its neighbors" {
  var plan = Plan.new([layer("page", [experiment("a", 5, 10), experiment("b", 10, 30)])])
  plan.widen("a", 25)
  expect plan.layers[0].experiments[0].traffic
    == [Span { from: 5, to: 10 }, Span { from: 0, to: 5 }, Span { from: 30, to: 45 }]
  expect plan.layers[0].experiments[1] == experiment("b", 10, 30)
}

test "widening by one slot adds a span of its own, and just the visitors who are there" {
  var narrow = with_price()
  narrow.experiments[0].traffic = [span(0, 15.85)]
  var plan = Plan.new([narrow])
  expect shown(plan, 3) == ["button=blue"] and shown(plan, 6) == []
  expect counts(plan).get("blue") == 1175 and counts(plan).get("green") == 358

  plan.widen("button", 15.86)
  expect plan.layers[0].experiments[0].traffic == [span(0, 15.85), span(15.85, 15.86)]
  expect shown(plan, 6) == ["button=green"]
  expect counts(plan).get("blue") == 1175 and counts(plan).get("green") == 359
}

test "an experiment can stay as it is, or take all that's left" {
  var plan = Plan.new(shop())
  plan.widen("button", 40)
  expect plan.layers == shop()
  plan.widen("button", 70)
  expect plan.layers[0].share() == 100
}

test "a refused widening changes nothing" {
  var plan = Plan.new(shop())
  expect plan.widen("button", 70.01) fails :overfilled("checkout")
  expect plan.widen("button", Percent.units(Int.max_value())) fails :overfilled("checkout")
  expect plan.widen("button", 39.99) fails :narrowed("button")
  expect plan.widen("button", Percent.units(Int.min_value())) fails :narrowed("button")
  expect plan.widen("buton", 50) fails :unknown_experiment("buton")
  expect plan.layers == shop()
}

test "only a running experiment is widened, whatever the share" {
  state: State = each(:stopped, :retired)
  var plan = Plan.new(in_states(shop(), [state]))
  expect plan.widen("button", each(-1, 0, 40, 50, 101)) fails :wrong_state(WrongState {
    experiment: "button",
    state,
  })

  expect plan.layers == in_states(shop(), [state])
}

test "widening moves nobody who's in any experiment" (sketch: Sketch, steps: List<(Owner, Width)>) {
  var plan = Plan.new(layers_of([sketch]) + shop())
  for (position, slots) in steps {
    before = copy plan
    target = before.layers[0].experiments.get(position) else continue
    extra = Percent.units(slots)
    if before.layers[0].share() + extra > 100 {
      expect plan.widen(target.name, target.share() + extra) fails :overfilled("layer 0")
      continue
    }

    plan.widen(target.name, target.share() + extra)
    expect plan.layers[0].experiments[position].share() == target.share() + extra
    for visitor in u64(0)..50 {
      now = shown(plan, visitor)
      expect shown(before, visitor).all(group => now.has(group))
      expect now == plain.assign(plan.layers, visitor)
    }
  }
}

test "widening by hand moves nobody who's in any experiment" (visitor: u64) {
  var layers = shop()
  layers[0].experiments[0].traffic.insert(0, Span { from: 80, to: 100 })
  layers[1].experiments[0].traffic[0].to = 90
  now = shown(Plan.new(layers), visitor)
  expect shown(Plan.new(shop()), visitor).all(group => now.has(group))
}
