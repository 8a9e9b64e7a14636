// Audits plans in which someone has copied a salt.

import ./audit
import ./buckets { Experiment, Layer, Plan }
import ./lifecycle { checkout }
import ./pinning { with_price }

const fair = "fair, after 10 patterns of 1000000 visitors"
const flawed = "flawed, after 10 patterns of 1000000 visitors"

fn lines(plan: Plan) -> List<Text> { "{audit.run(plan)}".lines().map(line => Text(line)) }

fn with_search(salt: Str) -> Plan {
  price = with_price().experiments[2]
  Plan.new([checkout(), Layer { name: "search", salt, experiments: [price] }])
}

test "a layer with a copied salt is reported before its experiment goes live, and after" {
  var plan = with_search("checkout-2027")
  shared = "- these layers share a salt: checkout, search"
  expect lines(plan) == [flawed, shared]

  plan.widen("price", 20)
  wide = lines(plan)
  expect wide.size == 4 and wide[..2] == [flawed, shared]
  expect wide[2].starts_with("- button and price are linked: 200504 visitors")
  expect wide[3].starts_with("- banner and price are linked: 0 visitors")
}

test "a layer with a salt of its own is fair at both shares" {
  var plan = with_search("search-2027")
  expect lines(plan) == [fair]
  plan.widen("price", 20)
  expect lines(plan) == [fair]
}

test "a copy of a retired experiment is reported until it's retired too" {
  var layer = checkout()
  button = copy layer.experiments[0]
  layer.experiments[0] = Experiment { ..button, state: :retired, traffic: [] }
  layer.experiments.push(Experiment { ..button, name: "button2" })
  var plan = Plan.new([layer])
  shared = "- these experiments share a salt: button, button2"
  expect lines(plan) == [flawed, shared]
  plan.stop("button2")
  expect lines(plan) == [flawed, shared]
  plan.retire("button2")
  expect lines(plan) == [fair]
}
