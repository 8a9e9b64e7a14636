// Pins testers to versions in the checkout that lifecycle.tests follows. Without pins, visitor 6
// gets button's green, and visitors 2 and 7 get nothing.

import ./buckets { Assignment, Group, Layer, Pin, Plan, State, Tie }
import ./lifecycle { banner_counts, button_counts, checkout, counts, load }

fn with_pins(button: [Pin], banner: [Pin] = []) -> List<Layer> {
  var layer = checkout()
  layer.experiments[0].pins.extend(button)
  layer.experiments[1].pins.extend(banner)
  [layer]
}

fn pin(visitor: u64, version: Str) -> Pin { Pin { visitor, version } }
fn tie(visitor: u64, experiment: Str) -> Tie { Tie { visitor, experiment } }

test "a visitor who's pinned in another experiment's spans is only in the pin's" {
  plan = Plan.new(with_pins([], [pin(6, "photo")]))
  expect plan.assign(6) == [Assignment { experiment: "banner", version: "photo" }]
  expect plan.version("banner", 6) == "photo" and plan.version("button", 6) is none
  expect plan.group(0, 6) == Group { experiment: 1, version: 1 }
}

test "layers are refused for a pin to a version that its experiment lacks" {
  name = each("red", "photo", "")
  expect Plan.new(with_pins([pin(7, name)])) fails :unknown_version(name)
}

test "layers are refused for two pins of a visitor in one experiment, or in one layer" {
  var layers = each(
    with_pins([pin(7, "blue"), pin(2, "blue"), pin(7, "blue")]),
    with_pins([pin(7, "blue"), pin(7, "green")]),
    with_pins([pin(7, "blue")], [pin(7, "text")]),
  )

  layers[0].experiments[0].state = each(State.running, State.stopped)
  expect Plan.new(layers) fails :already_pinned(tie(7, "button"))
}

test "layers are refused for a retired experiment with pins" {
  var layers = with_pins([pin(7, "blue")])
  layers[0].experiments[0].state = :retired
  layers[0].experiments[0].traffic.clear()
  expect Plan.new(layers) fails :retired_with_pins("button")
}

// The package wrote this before experiments had pins.
const saved_without_pins = `{"layers":[{"name":"checkout","salt":"checkout-2027","experiments":[`
  + `{"name":"button","salt":"button-2027-01","traffic":[{"from":0.00,"to":20.00}],`
  + `"versions":[{"name":"blue","weight":3},{"name":"green","weight":1}],"state":"running"},`
  + `{"name":"banner","salt":"banner-2027-01","traffic":[{"from":20.00,"to":50.00}],`
  + `"versions":[{"name":"text","weight":1},{"name":"photo","weight":1}],"state":"running"}]}]}`

test "layers that were saved without pins have none" {
  plan = Plan.new(load(saved_without_pins))
  expect plan.layers == [checkout()] and counts(plan) == Map.of_pairs(button_counts + banner_counts)
}
