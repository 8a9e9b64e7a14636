// Pins testers to versions in the sample checkout.

import ./buckets { Assignment, Group, Launch, Layer, Pin, Plan, Room, State, Tie }
import ./samples {
  banner_counts, button_counts, button_is, checkout, counts, even, font, search_with_filter,
  search_with_ranking, shown, with_draft, with_price,
}

fn with_pins(button: [Pin], banner: [Pin] = []) -> List<Layer> {
  var layer = checkout()
  layer.experiments[0].pins.extend(button)
  layer.experiments[1].pins.extend(banner)
  [layer]
}

fn pin(visitor: u64, version: Str) -> Pin { Pin { visitor, version } }
fn tie(visitor: u64, experiment: Str) -> Tie { Tie { visitor, experiment } }

test "a pinned visitor gets their version by every way of asking, until they're unpinned" {
  var plan = Plan.new([checkout()])
  plan.pin("button", 6, "blue")
  expect plan.version("button", 6) == "blue" and shown(plan, 6) == ["button=blue"]
  expect plan.group(0, 6) == Group { experiment: 0, version: 0 }
  pinned_counts: List<(Text, Int)> = [("blue", 1477), ("green", 468)]
  expect counts(plan) == Map.of_pairs(pinned_counts + banner_counts)

  plan.unpin("button", 6)
  plan.unpin("button", 6)
  expect plan.version("button", 6) == "green" and plan.layers == [checkout()]
}

test "a pin outside the spans takes no room, and pinning again replaces it" {
  var plan = Plan.new([checkout()])
  plan.pin("banner", 7, "photo")
  expect counts(plan).get("photo") == 1487
  plan.pin("banner", 7, "text")
  pinned_counts: List<(Text, Int)> = [("text", 1577), ("photo", 1486)]
  expect counts(plan) == Map.of_pairs(button_counts + pinned_counts)
  expect plan.layers == with_pins([], [pin(7, "text")])
  expect plan.room("checkout") == Room { running: 50, held: 0, vacant: 50 }

  plan.unpin("banner", 7)
  expect shown(plan, 7) == []
}

test "testers preview an experiment at 0%, and keep their versions when it's widened" {
  var plan = Plan.new([checkout()])
  versions = with_draft("low", "high")
  plan.launch("checkout", Launch { name: "price", salt: "price-2027-02", versions, share: 0 })
  plan.pin("price", 2, "low")
  plan.pin("price", 7, "draft")
  preview_counts: List<(Text, Int)> = [("low", 1), ("draft", 1)]
  expect counts(plan) == Map.of_pairs(button_counts + banner_counts + preview_counts)

  plan.widen("price", 25)
  expect plan.version("price", 2) == "low"
  wide_counts: List<(Text, Int)> = [("low", 1289), ("high", 1244), ("draft", 1)]
  expect counts(plan) == Map.of_pairs(button_counts + banner_counts + wide_counts)

  plan.unpin("price", 2)
  expect plan.version("price", 2) == "high"
}

test "a stopped experiment keeps its pins and shows nobody, and retiring drops them" {
  var plan = Plan.new([checkout()])
  plan.pin("button", 7, "blue")
  plan.stop("button")
  expect shown(plan, 7) == [] and plan.version("button", 7) is none and plan.group(0, 7) is none
  plan.resume("button")
  expect shown(plan, 7) == ["button=blue"]

  plan.stop("button")
  plan.retire("button")
  expect plan.layers[0].experiments[0].pins == [] and shown(plan, 7) == []
  expect plan.pin("button", 7, "blue") fails :wrong_state(button_is(:retired))
  expect plan.unpin("button", 7) fails :wrong_state(button_is(:retired))
}

test "a pin is refused for an unknown experiment, then its state, and then the version" {
  var plan = Plan.new([checkout()])
  expect plan.pin("buton", 7, "blue") fails :unknown_experiment("buton")
  expect plan.unpin("buton", 7) fails :unknown_experiment("buton")
  expect plan.pin("button", 7, "photo") fails :unknown_version("photo")
  expect plan.layers == [checkout()]

  plan.stop("button")
  before = copy plan.layers
  expect plan.pin("button", 7, "photo") fails :wrong_state(button_is(:stopped))
  expect plan.layers == before
}

test "a visitor may be pinned in each layer" {
  var plan = Plan.new([checkout(), search_with_filter()])
  expect shown(plan, 7) == ["filter=on"]
  plan.pin("button", 7, "blue")
  plan.pin("filter", 7, "draft")
  expect shown(plan, 7) == ["button=blue", "filter=draft"]
}

test "a pin in a later layer is still shown after a launch in an earlier one" {
  var plan = Plan.new([with_price(), search_with_ranking()])
  expect counts(plan).get("old") == 2011 and counts(plan).get("new") == 2002
  plan.pin("ranking", 7, "new")
  plan.launch("checkout", font(50))
  expect shown(plan, 7) == ["font=serif", "ranking=new"]
  expect shown(plan, 2) == ["font=sans", "ranking=old"]
  added: List<(Text, Int)> = [("serif", 2489), ("sans", 2504), ("old", 2011), ("new", 2003)]
  expect counts(plan) == Map.of_pairs(button_counts + banner_counts + added)
}

test "a second pin in a layer is refused, even if the first is in a stopped experiment" {
  var plan = Plan.new(with_pins([pin(7, "blue")]))
  if each(false, true) { plan.stop("button") }
  before = copy plan.layers
  expect plan.pin("banner", 7, "text") fails :already_pinned(tie(7, "button"))
  plan.unpin("banner", 7)
  expect plan.layers == before
}

test "a pinned visitor stays where they are when another experiment takes their place" {
  var plan = Plan.new(with_pins([pin(7, "blue")]))
  if each(false, true) {
    plan.widen("banner", 80)
  } else {
    versions = even("low", "high")
    plan.launch("checkout", Launch { name: "price", salt: "price", versions, share: 50 })
  }

  expect shown(plan, 7) == ["button=blue"]
  plan.stop("button")
  expect shown(plan, 7) == []
}

test "a visitor whose place is held may gain a pin, change its version and lose it" {
  var plan = Plan.new([checkout()])
  plan.stop("button")
  plan.unpin("banner", 6)
  plan.pin("banner", 6, "text")
  plan.pin("banner", 6, "photo")
  expect shown(plan, 6) == ["banner=photo"]

  plan.unpin("banner", 6)
  plan.resume("button")
  expect shown(plan, 6) == ["button=green"]
}

test "a stopped experiment resumes without the pins that it lost, and with the others" {
  var plan = Plan.new(with_pins([pin(5, "blue"), pin(6, "blue"), pin(7, "blue")]))
  plan.stop("button")
  plan.unpin("button", 5)
  plan.unpin("button", 6)
  expect shown(plan, 5) == ["banner=photo"] and shown(plan, 6) == [] and shown(plan, 7) == []
  plan.resume("button")
  expect shown(plan, 6) == ["button=green"] and shown(plan, 7) == ["button=blue"]
}

test "a visitor whose place is in a stopped experiment is pinned to its neighbor, and unpinned" {
  var plan = Plan.new([with_price()])
  plan.stop("button")
  plan.pin("price", 6, "draft")
  expect shown(plan, 6) == ["price=draft"]
  plan.resume("button")
  expect shown(plan, 6) == ["price=draft"]
  expect counts(plan).get("blue") == 1476 and counts(plan).get("green") == 468

  plan.stop("button")
  plan.unpin("price", 6)
  expect shown(plan, 6) == []
  plan.resume("button")
  expect shown(plan, 6) == ["button=green"] and counts(plan).get("green") == 469
}

test "a tester is unpinned from a stopped experiment, and can then be pinned to another" {
  var plan = Plan.new([with_price()])
  plan.pin("button", 7, "blue")
  plan.stop("button")
  expect plan.pin("price", 7, "draft") fails :already_pinned(tie(7, "button"))
  expect plan.pin("button", 7, "green") fails :wrong_state(button_is(:stopped))

  plan.unpin("button", 7)
  plan.unpin("button", 7)
  expect plan.layers[0].experiments[0].state == :stopped
  plan.pin("price", 7, "draft")
  expect shown(plan, 7) == ["price=draft"]

  plan.retire("button")
  expect plan.unpin("button", 7) fails :wrong_state(button_is(:retired))
}

test "a retired experiment's tester goes back to a neighbor, whether it's running or stopped" {
  var plan = Plan.new(with_pins([], [pin(7, "text"), pin(6, "text")]))
  if each(false, true) { plan.stop("button") }
  plan.stop("banner")
  plan.retire("banner")
  plan.resume("button")
  expect counts(plan) == Map.of_pairs(button_counts)
}

test "a previewed experiment is retired, and its testers get what they would with no pin" {
  var plan = Plan.new([with_price()])
  for visitor in u64(5)..=7 { plan.pin("price", visitor, "draft") }
  plan.stop("price")
  for visitor in u64(5)..=7 { expect shown(plan, visitor) == [] }
  expect counts(plan)
    == Map.of_pairs([("blue", 1476), ("green", 468), ("text", 1576), ("photo", 1485)])

  plan.retire("price")
  expect plan.layers[0].experiments[2].pins == []
  expect shown(plan, 5) == ["banner=photo"] and shown(plan, 6) == ["button=green"]
  expect shown(plan, 7) == [] and counts(plan) == Map.of_pairs(button_counts + banner_counts)
}

test "a retired experiment's tester enters a stopped one that has their place, once it's resumed" {
  var plan = Plan.new([with_price()])
  plan.pin("price", 7, "draft")
  plan.stop("price")
  plan.widen("banner", 80)
  expect counts(plan).get("text") == 4092 and counts(plan).get("photo") == 3962

  plan.stop("banner")
  plan.retire("price")
  expect shown(plan, 7) == []
  plan.resume("banner")
  expect shown(plan, 7) == ["banner=text"]
  expect counts(plan).get("text") == 4093 and counts(plan).get("photo") == 3962
}

test "an experiment is retired with pins in its own spans, and leaves others' pins there" {
  // Visitor 5's place is in banner's spans.
  var plan = Plan.new(with_pins([], [pin(5, "text"), pin(6, "text")]))
  plan.stop("button")
  plan.retire("button")
  expect shown(plan, 6) == ["banner=text"]

  plan.stop("banner")
  plan.retire("banner")
  expect counts(plan).is_empty()
}

test "pins stay in the order that they were made" {
  var plan = Plan.new([checkout()])
  for visitor in [u64(9), 2, 7, 6] { plan.pin("button", visitor, "blue") }
  plan.pin("button", 2, "green")
  plan.unpin("button", 9)
  expect plan.layers == with_pins([pin(2, "green"), pin(7, "blue"), pin(6, "blue")])
}

test "a visitor who's pinned in another experiment's spans is only in the pin's" {
  plan = Plan.new(with_pins([], [pin(6, "photo")]))
  expect plan.assign(6) == [Assignment { experiment: "banner", version: "photo" }]
  expect plan.version("banner", 6) == "photo" and plan.version("button", 6) is none
  expect plan.group(0, 6) == Group { experiment: 1, version: 1 }
}

test "layers are refused for a pin to a version that its experiment lacks" {
  name = each("red", "photo", "")
  expect Plan.new(with_pins([pin(7, name)])) fails :unknown_version(name)
}

test "layers are refused for two pins of a visitor in one experiment, or in one layer" {
  var layers = each(
    with_pins([pin(7, "blue"), pin(2, "blue"), pin(7, "blue")]),
    with_pins([pin(7, "blue"), pin(7, "green")]),
    with_pins([pin(7, "blue")], [pin(7, "text")]),
  )

  layers[0].experiments[0].state = each(State.running, State.stopped)
  expect Plan.new(layers) fails :already_pinned(tie(7, "button"))
}

test "layers are refused for a retired experiment with pins" {
  var layers = with_pins([pin(7, "blue")])
  layers[0].experiments[0].state = :retired
  layers[0].experiments[0].traffic.clear()
  expect Plan.new(layers) fails :retired_with_pins("button")
}
