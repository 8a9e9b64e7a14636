import ./plain
import ./samples {
  Sketch, banner_counts, button_counts, counts, experiment, layer, layers_of, shop, shown, weighted,
  with_price,
}

// These answers came from a separate program in Python. If one changes, so do users' experiments.
test "known visitors keep their versions from release to release" {
  plan = Plan.new(shop())
  expect shown(plan, 0) == ["banner=new"]
  expect shown(plan, 1) == ["button=new"]
  expect shown(plan, 2) == ["button=old", "banner=new"]
  expect shown(plan, 3) == ["button=new", "banner=old"]
  expect shown(plan, 4) == ["shipping=v2"]
  expect shown(plan, 1_000_000_000_000) == ["shipping=v1", "banner=new"]
  expect shown(plan, u64.max_value()) == ["shipping=v1"]
}

test "assignment agrees with the plain version" (sketches: List<Sketch>, first: u64) {
  layers = layers_of(sketches)
  plan = Plan.new(layers)
  for step in u64(0)..50 {
    expect shown(plan, first +% step) == plain.assign(layers, first +% step)
  }
}

test "asking by name agrees with assign, and finds one experiment at most in a layer" (
  sketches: List<Sketch>,
  visitor: u64,
) {
  plan = Plan.new(layers_of(sketches))
  var found = List<Text>()
  for each_layer in plan.layers {
    before = found.size
    for asked in each_layer.experiments {
      if plan.version(asked.name, visitor) is some(name) { found.push("{asked.name}={name}") }
    }

    expect found.size <= before + 1
  }

  expect found == shown(plan, visitor)
}

test "reordering or removing experiments moves nobody in the others" (visitor: u64) {
  var layers = shop()
  layers[0].experiments.remove_range(0, 1)
  layers.reverse()
  name = each("shipping", "banner")
  (before, after) = (Plan.new(shop()), Plan.new(layers))
  expect after.version(name, visitor) == before.version(name, visitor)
}

test "other names, and larger weights in the same ratio, move nobody" {
  long_name = "the colour of the button on the last page ✓"
  var basket = Layer { ..with_price(), name: "basket" }
  basket.experiments[0].name = long_name
  basket.experiments[0].versions[0].weight = 4_294_967_295
  basket.experiments[0].versions[1].weight = 1_431_655_765
  plan = Plan.new([basket])
  expect counts(plan) == Map.of_pairs(button_counts + banner_counts)
  expect plan.version(long_name, 6) == "green"
}

test "sequential visitors are divided by traffic and by weight" {
  plan = Plan.new(shop())
  var counts = Map<Text, Int>()
  for visitor in u64(0)..100_000 {
    for group in shown(plan, visitor) { counts.increment(group) }
  }

  for (group, expected) in [
    ("button=old", 20_000),
    ("shipping=v0", 5000),
    ("shipping=v2", 15_000),
  ] {
    expect counts.get(group) is some(count) and (count - expected).abs() < 400
  }
}

test "a misspelled experiment is a failure" {
  expect Plan.new(shop()).version("buton", 1) fails :unknown_experiment("buton")
}

test "a fault in any layer refuses the plan" {
  crowded = layer("search", [experiment("a", 0, 60), experiment("b", 60, 110)])
  expect Plan.new(shop() + [crowded]) fails :overfilled("search")
  blank = layer("search", [weighted(experiment("a", 0, 60), [0])])
  expect Plan.new(shop() + [blank]) fails :no_weight("a")
}

test "a repeated name is refused" {
  expect Plan.new(shop() + [layer("home", [])]) fails :repeated_name("home")
  again = layer("search", [experiment("button", 0, 1)])
  expect Plan.new(shop() + [again]) fails :repeated_name("button")

  var layers = shop()
  layers[1].experiments[0].versions[1].name = "old"
  expect Plan.new(layers) fails :repeated_name("old")
}

test "a refusal says what's wrong" {
  overlap = Refusal.overlap(Overlap { first: "a", second: "b", at: 9.5 })
  expect "{overlap}" == "a and b both take the traffic at 9.50%"
  expect "{Refusal.overfilled("home")}" == "layer home is filled past 100%"
  expect "{Refusal.wrong_state(WrongState { experiment: "a", state: :retired })}"
    == "that can't be done to a, which is retired"
  expect "{Refusal.retired_with_traffic("a")}" == "a is retired, but still has traffic"
  expect "{Refusal.unknown_layer("cart")}" == "the plan has no layer named cart"
  expect "{Refusal.room_held("home")}" == "stopped experiments hold the room in layer home"
  expect "{Refusal.repeated_salt("a")}" == "a already has that salt"
  expect "{Refusal.negative_share("a")}" == "a asks for a share below 0%"
  expect "{Refusal.unknown_version("red")}" == "the experiment has no version named red"
  tie = Tie { visitor: 7, experiment: "a" }
  expect "{Refusal.already_pinned(tie)}" == "visitor 7 is already pinned in a"
  expect "{Refusal.retired_with_pins("a")}" == "a is retired, but still has pins"
}
