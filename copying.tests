// Audits plans in which someone has copied a salt.

import ./audit
import ./buckets { Experiment, Layer, Percent, Plan, State, Version }
import ./mixer
import ./samples { checkout, even, experiment, span, with_price }

const fair = "fair, after 10 patterns of 1000000 visitors"
const flawed = "flawed, after 10 patterns of 1000000 visitors"

fn lines(plan: Plan) -> List<Text> { "{audit.run(plan)}".lines().map(line => Text(line)) }

fn with_search(salt: Str) -> Plan {
  price = with_price().experiments[2]
  Plan.new([checkout(), Layer { name: "search", salt, experiments: [price] }])
}

test "a layer with a copied salt is reported before its experiment goes live, and after" {
  var plan = with_search("checkout-2027")
  shared = "- these layers share a salt: checkout, search"
  expect lines(plan) == [flawed, shared]

  plan.widen("price", 20)
  wide = lines(plan)
  expect wide.size == 4 and wide[..2] == [flawed, shared]
  expect wide[2].starts_with("- button and price are linked: 200504 visitors")
  expect wide[3].starts_with("- banner and price are linked: 0 visitors")
}

test "a layer with a salt of its own is fair at both shares" {
  var plan = with_search("search-2027")
  expect lines(plan) == [fair]
  plan.widen("price", 20)
  expect lines(plan) == [fair]
}

test "a copy of a retired experiment is reported until it's retired too" {
  var layer = checkout()
  button = copy layer.experiments[0]
  layer.experiments[0] = Experiment { ..button, state: :retired, traffic: [] }
  layer.experiments.push(Experiment { ..button, name: "button2" })
  var plan = Plan.new([layer])
  shared = "- these experiments share a salt: button, button2"
  expect lines(plan) == [flawed, shared]
  plan.stop("button2")
  expect lines(plan) == [flawed, shared]
  plan.retire("button2")
  expect lines(plan) == [fair]
}

test "a link is reported only while both experiments run, but their shared salt still is" {
  filter = Experiment {
    name: "filter",
    salt: "button-2027-01",
    traffic: [span(0, 50)],
    versions: even("off", "on"),
  }

  var plan =
    Plan.new([checkout(), Layer { name: "search", salt: "search-2027", experiments: [filter] }])
  first = audit.run(plan)
  expect first.verdict() == :flawed
  expect first.findings is [:experiment_salt(_), :miscount(link)]
    and link.topic == :link("button", "filter")

  plan.stop("filter")
  expect "{audit.run(plan)}" == """
    flawed, after 10 patterns of 1000000 visitors
    - these experiments share a salt: button, filter
    """

  plan.resume("filter")
  expect audit.run(plan) == first
}

fn salted(name: Str, salt: Str, state: State = :running) -> Experiment {
  Experiment { name, salt, traffic: [], versions: [Version { name: "only" }], state }
}

test "shared salts are listed in the order of their first use, unless all sharers are retired" {
  plan = Plan.new([
    Layer { name: "w", salt: "s2", experiments: [salted("a", "t2"), salted("b", "t1", :retired)] },
    Layer {
      name: "x",
      salt: "s1",
      experiments: [salted("c", "t3", :retired), salted("d", "t1", :stopped)],
    },
    Layer { name: "y", salt: "s1", experiments: [salted("e", "t3", :retired), salted("f", "t2")] },
    Layer { name: "z", salt: "s2", experiments: [salted("g", "s1"), salted("h", "t2", :retired)] },
  ])

  expect "{audit.run(plan, audit.Options { visitors: 0 })}" == """
    flawed, after 10 patterns of 0 visitors
    - these layers share a salt: w, z
    - these layers share a salt: x, y
    - these experiments share a salt: a, f, h
    - these experiments share a salt: b, d
    """
}

// There are few salts, so that they often meet, and layers and experiments draw from the same ones.
type Salt = red | green | blue | gray | pink
data LayerOutline { salt: Salt, experiments: List<Outline> } where experiments.size <= 4
data Outline { salt: Salt, state: State, has_traffic: Bool }
type FewLayers = List<LayerOutline> where it.size <= 5

// The names count down, so that the plan's order isn't that of the alphabet.
fn outlined_layers(outlines: [LayerOutline]) -> List<Layer> {
  List.filled_by(outlines.size, i => {
    experiments = List.filled_by(outlines[i].experiments.size, j => {
      Outline { salt, state, has_traffic } = outlines[i].experiments[j]
      share = if has_traffic and state != :retired { 25 } else { 0 }
      base = experiment("test {9 - i}.{9 - j}", Percent(25 * j), Percent(25 * j + share))
      Experiment { ..base, salt: salt.name, state }
    })

    Layer { name: "layer {9 - i}", salt: outlines[i].salt.name, experiments }
  })
}

// Returns the lines that a report should have about salts.
fn plain_lines(layers: [Layer]) -> List<Text> {
  var expected = List<Text>()
  for layer in layers {
    names = layers.filter(other => other.salt == layer.salt).map(other => other.name)
    if names.size > 1 and names[0] == layer.name {
      expected.push("- these layers share a salt: {names.join(", ")}")
    }
  }

  experiments = layers.flat_map(layer => layer.experiments)
  for first in experiments {
    twins = experiments.filter(other => other.salt == first.salt)
    if twins.size > 1
        and twins[0].name == first.name
        and twins.any(twin => twin.state != :retired) {
      expected.push("- these experiments share a salt: {twins.map(twin => twin.name).join(", ")}")
    }
  }

  expected
}

test "any report begins with just its plan's shared salts, whatever the sample and the mixer" (
  outlines: FewLayers,
  visitors: u8,
  lost_bits: u64,
) {
  plan = Plan.new(outlined_layers(outlines))
  options = audit.Options { visitors }
  found =
    audit.run_with_mixer(plan, options, (visitor, key) => mixer.mix(visitor, key) & ~lost_bits)
  printed = "{found}".lines().map(line => Text(line))
  expected = plain_lines(plan.layers)
  expect printed.filter(line => line.contains("salt")) == expected
  expect printed[1..1 + expected.size] == expected
  expect expected.is_empty() or found.verdict() == :flawed
}
