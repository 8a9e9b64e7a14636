// Follows two experiments in a checkout through launches, stops, resumptions and retirements.

import ./buckets { Experiment, Group, Launch, Layer, Percent, Plan, Room, Version }
import ./samples {
  banner_counts, button_counts, button_is, checkout, counts, even, font, span, with_price,
}

fn price(share: Percent) -> Launch {
  Launch { name: "price", salt: "price-2027-02", versions: even("low", "high"), share }
}

test "a launch takes the lowest vacant spans, and moves nobody" {
  var plan = Plan.new([checkout()])
  expect plan.version("button", 6) == "green" and plan.version("banner", 5) == "photo"
  plan.launch("checkout", price(25))
  expect plan.layers[0].experiments[2].traffic == [span(50, 75)]
  price_counts: List<(Text, Int)> = [("low", 1288), ("high", 1245)]
  expect counts(plan) == Map.of_pairs(button_counts + banner_counts + price_counts)
  expect plan.version("price", 2) == "high"
  expect plan.room("checkout") == Room { running: 75, held: 0, vacant: 25 }
}

test "a launch and then a widening fill the vacant spans between others, from the lowest up" {
  var layer = with_price()
  layer.experiments[0].traffic = [span(5, 20)]
  layer.experiments[1].traffic = [span(30, 45), span(22.5, 25)]
  var plan = Plan.new([layer])
  plan.launch("checkout", font(10))
  expect plan.layers[0].experiments[3].traffic == [span(0, 5), span(20, 22.5), span(25, 27.5)]
  expect counts(plan).get("serif") == 486 and counts(plan).get("sans") == 511

  plan.widen("price", 3.01)
  expect plan.layers[0].experiments[2].traffic == [span(27.5, 30), span(45, 45.51)]
  expect counts(plan).get("low") == 158 and counts(plan).get("high") == 133
  expect plan.room("checkout") == Room { running: 45.51, held: 0, vacant: 54.49 }
}

test "a launch may have no traffic, even in a full layer" {
  var plan = Plan.new([checkout()])
  plan.widen("banner", 80)
  plan.launch("checkout", price(0))
  expect plan.layers[0].experiments[2].traffic == [] and plan.version("price", 2) is none
}

test "a launch is told when stopped experiments hold the room that it needs" {
  var plan = Plan.new([checkout()])
  plan.stop("button")
  before = copy plan.layers
  expect plan.launch("checkout", price(each(50.01, 70))) fails :room_held("checkout")
  expect plan.launch(
    "checkout",
    price(each(70.01, Percent.units(Int.max_value()))),
  ) fails :overfilled("checkout")
  expect plan.layers == before

  plan.launch("checkout", price(50))
  expect plan.layers[0].experiments[2].traffic == [span(50, 100)]
}

test "a launch takes the spans that a retired experiment left" {
  var plan = Plan.new([checkout()])
  plan.stop("button")
  plan.retire("button")
  plan.launch("checkout", price(25))
  expect plan.layers[0].experiments[2].traffic == [span(0, 20), span(50, 55)]
  price_counts: List<(Text, Int)> = [("low", 1236), ("high", 1210)]
  expect counts(plan) == Map.of_pairs(banner_counts + price_counts)
  expect plan.group(0, 6) == Group { experiment: 2, version: 1 }
  expect plan.version("price", 6) == "high" and plan.version("button", 6) is none
  expect plan.room("checkout") == Room { running: 55, held: 0, vacant: 45 }
}

test "a retired experiment's name and salt stay in use" {
  var plan = Plan.new([checkout()])
  plan.stop("button")
  plan.retire("button")
  again = Launch { ..price(90), name: "button", salt: "button-2027-01" }
  expect plan.launch("cart", again) fails :unknown_layer("cart")
  expect plan.launch("checkout", again) fails :repeated_name("button")
  expect plan.launch("checkout", Launch { ..again, name: "button2" }) fails :repeated_salt("button")
}

test "a launch with every fault is refused for each in turn" {
  twin = Experiment { ..checkout().experiments[1], name: "twin" }
  layers: List<Layer> = [checkout(), Layer { name: "home", salt: "home", experiments: [twin] }]
  var plan = Plan.new(layers)
  unused = Version { name: "low", weight: 0 }
  var launch = Launch {
    name: "button",
    salt: twin.salt,
    versions: [unused, unused],
    share: each(-0.01, Percent.units(Int.min_value())),
  }

  expect plan.launch("cart", launch) fails :unknown_layer("cart")
  expect plan.launch("home", launch) fails :repeated_name("button")
  launch.name = "price"
  expect plan.launch("home", launch) fails :repeated_name("low")
  launch.versions.truncate(each(0, 1))
  expect plan.launch("home", launch) fails :no_weight("price")
  launch.versions = even("low", "high")
  expect plan.launch("home", launch) fails :repeated_salt("banner")
  launch.salt = "home"  // A layer's salt isn't an experiment's.
  expect plan.launch("home", launch) fails :negative_share("price")
  launch.share = 70.01
  expect plan.launch("home", launch) fails :overfilled("home")
  expect plan.layers == layers
  launch.share = 70
  plan.launch("home", launch)
}

test "a stopped experiment has nobody, and gets its visitors back after a neighbor widens" {
  var plan = Plan.new([checkout()])
  plan.stop("button")
  plan.stop("button")
  expect plan.assign(6) == [] and plan.group(0, 6) is none and plan.version("button", 6) is none
  expect plan.group(0, 5) == Group { experiment: 1, version: 1 }
  expect plan.room("checkout") == Room { running: 30, held: 20, vacant: 50 }

  plan.widen("banner", 60)
  wide_counts: List<(Text, Int)> = [("text", 3094), ("photo", 2972)]
  expect plan.layers[0].experiments[1].traffic == [span(20, 50), span(50, 80)]
  expect counts(plan) == Map.of_pairs(wide_counts)

  plan.resume("button")
  expect counts(plan) == Map.of_pairs(button_counts + wide_counts)
  expect plan.version("button", 6) == "green"
}

test "a widening is told when stopped experiments hold the room that it needs" {
  var plan = Plan.new([checkout()])
  plan.stop("button")
  before = copy plan.layers
  expect plan.widen("banner", each(80.01, 100)) fails :room_held("checkout")
  expect plan.widen("banner", 100.01) fails :overfilled("checkout")
  expect plan.widen("button", 20) fails :wrong_state(button_is(:stopped))
  expect plan.layers == before

  plan.widen("banner", 80)
  expect plan.room("checkout") == Room { running: 80, held: 20, vacant: 0 }
}

test "each layer has its own room, and an unknown one has none" {
  plan = Plan.new([Layer { name: "cart", salt: "cart", experiments: [] }, checkout()])
  expect plan.room("cart") == Room { running: 0, held: 0, vacant: 100 }
  expect plan.room("checkout") == Room { running: 50, held: 0, vacant: 50 }
  expect plan.room("button") fails :unknown_layer("button")
}

test "a running experiment can't be retired, and resuming it changes nothing" {
  var plan = Plan.new([checkout()])
  expect plan.retire("button") fails :wrong_state(button_is(:running))
  plan.resume("button")
  expect plan.layers == [checkout()]
}

test "a retired experiment stays in the plan, and never runs again" {
  var plan = Plan.new([checkout()])
  plan.stop("button")
  plan.retire("button")
  var expected = checkout()
  expected.experiments[0] = Experiment { ..expected.experiments[0], traffic: [], state: :retired }
  expect plan.layers == [expected] and plan.version("button", 6) is none

  expect plan.resume("button") fails :wrong_state(button_is(:retired))
  expect plan.stop("button") fails :wrong_state(button_is(:retired))
  expect plan.widen("button", 20) fails :wrong_state(button_is(:retired))
  plan.retire("button")
  expect plan.layers == [expected] and counts(plan) == Map.of_pairs(banner_counts)
}

test "an unknown experiment can't be stopped, resumed or retired" {
  var plan = Plan.new([checkout()])
  expect plan.stop("buton") fails :unknown_experiment("buton")
  expect plan.resume("buton") fails :unknown_experiment("buton")
  expect plan.retire("buton") fails :unknown_experiment("buton")
  expect plan.layers == [checkout()]
}
