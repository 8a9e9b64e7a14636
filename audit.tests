import json { Json }
import ./layout { Layer, Percent, Pin, State }
import ./samples {
  Sketch, checkout, experiment, in_states, layer, layers_of, miscounts, search_with_filter, shop,
  weighted,
}

const quick = Options { visitors: 10_000 }

fn topics(found: Report) -> Set<Topic> { Set.of(miscounts(found).map(miscount => miscount.topic)) }

// Audits with a mixer that takes one key for another. That gives the counts of a copied salt, and
// leaves the verdict to them.
fn run_with_twin_keys(plan: Plan, options: Options, twin: u64, original: u64) -> Report {
  run_with_mixer(
    plan,
    options,
    (visitor, key) => mixer.mix(visitor, if key == twin { original } else { key }),
  )
}

test "the package's own mixer is fair" { expect run(Plan.new(shop()), quick).verdict() == :fair }

test "a mixer that favors one version is reported" {
  skewed = mixer.experiment_key("shipping")
  found = run_with_mixer(Plan.new(shop()), quick, (visitor, key) => {
    hash = mixer.mix(visitor, key)
    if key == skewed and hash % 8 == 0 { 0 } else { hash }
  })

  [:miscount(finding)] = found.findings else panic("there should be one finding")
  expect finding.topic == :split("shipping") and finding.evidence.group == "shipping=v0"
  expect finding.evidence.seen > 750 and finding.evidence.expected.is_near(500.0, 30.0)
}

test "a mixer that starves an experiment is reported, and its versions aren't blamed" {
  skewed = mixer.layer_key("home")
  found = run_with_mixer(Plan.new(shop()), quick, (visitor, key) => {
    hash = mixer.mix(visitor, key)
    if key == skewed and hash % 8 == 0 { u64.max_value() } else { hash }
  })

  expect topics(found) == Set.of([Topic.traffic("banner")])
  expect miscounts(found)[0].evidence.expected == 5000.0
}

test "a mixer that's only bad for patterned numbers is reported" {
  plan = Plan.new([layer("home", [experiment("banner", 0, 100)])])
  found = run_with_mixer(plan, quick, (visitor, key) => mixer.mix(visitor & 0xffff_ffff, key))
  expect topics(found) == Set.of([Topic.split("banner")])
  expect miscounts(found)[0].evidence.pattern is :high_half | :reversed
}

test "experiments at 0%, unused versions and empty plans are fair" {
  unused = [experiment("a", 0, 0), weighted(experiment("b", 0, 100), [0, 1])]
  layers: List<Layer> = each([], [layer("home", [])], [layer("home", unused)])
  expect run(Plan.new(layers), quick).verdict() == :fair
}

test "two experiments that share a salt are linked" {
  var layers = shop()
  layers[1].experiments[0].salt = "button"
  expect topics(run(Plan.new(layers), quick)) == Set.of([Topic.link("button", "banner")])
}

test "two layers that share a salt link their experiments, whether they attract or repel" {
  from: Percent = each(0, 50)
  second = Layer { ..layer("second", [experiment("b", from, from + 20)]), salt: "first" }
  found =
    run(Plan.new([layer("first", [experiment("a", 0, 20)]), layer("spare", []), second]), quick)
  expect topics(found) == Set.of([Topic.link("a", "b")])
  evidence = miscounts(found)[0].evidence
  expect (F64(evidence.seen) > evidence.expected) == (from == 0)
}

test "experiments that leave out the same visitors are linked, even with many versions" {
  layers = ["a", "b"].map(name => {
    wide = weighted(experiment(name, 0, 90), List.filled(10, u32(1)))
    Layer { name, salt: "copied", experiments: [wide] }
  })

  found = run(Plan.new(layers), Options { visitors: 20_000 })
  expect found.verdict() == :flawed and topics(found) == Set.of([Topic.link("a", "b")])
}

test "a salt that's repeated in one layer, or by a layer and its experiment, links nothing" {
  var layers = shop()
  for edit repeated in layers[0].experiments { repeated.salt = "checkout" }
  expect run(Plan.new(layers), quick).findings == [Finding.experiment_salt(["button", "shipping"])]
}

test "a mixer that only adds its key has even splits, but links experiments" {
  layers = [layer("first", [experiment("a", 0, 100)]), layer("second", [experiment("b", 0, 100)])]
  found = run_with_mixer(Plan.new(layers), quick, (visitor, key) => mixer.mix(visitor, 0) +% key)
  expect topics(found) == Set.of([Topic.link("a", "b")])
}

test "fair plans are accused no more often than the options allow" {
  options = Options { visitors: 500, false_alarm_one_in: 5 }
  var accused = 0
  for round in 0..100 {
    layers = ["a {round}", "b {round}"].map(name => layer(name, [experiment(name, 0, 50)]))
    if not run(Plan.new(layers), options).findings.is_empty() { accused += 1 }
  }

  // With no accusations at all, the limit would be stricter than it needs to be.
  expect 1 <= accused <= 20
}

test "a link that's too thin to see isn't passed, and shows with the visitors that are asked for" {
  plan =
    Plan.new([layer("first", [experiment("a", 0, 5)]), layer("second", [experiment("b", 0, 5)])])
  (twin, original) = (mixer.experiment_key("b"), mixer.experiment_key("a"))
  early = run_with_twin_keys(plan, Options { visitors: 2000 }, twin, original)
  expect early.verdict() == :inconclusive
  expect early.gaps.map(gap => gap.topic) == [Topic.link("a", "b")]

  needed = early.gaps[0].visitors_needed.to_int() else panic("it's a whole number")
  later = run_with_twin_keys(plan, Options { visitors: u32(needed) }, twin, original)
  expect later.gaps == [] and topics(later) == Set.of([Topic.link("a", "b")])
}

test "a rare version leaves its split unchecked" {
  plan = Plan.new([layer("home", [weighted(experiment("a", 0, 100), [1, 9999])])])
  expect run(plan, quick).gaps.map(gap => gap.topic) == [Topic.split("a")]
}

test "a holdout that's too small to judge leaves the traffic unchecked" {
  plan = Plan.new([layer("home", [weighted(experiment("a", 0, 99), [1])])])
  nobody_held_out = run_with_mixer(plan, Options { visitors: 1000 }, (_, _) => 0)
  expect nobody_held_out.verdict() == :inconclusive
  expect nobody_held_out.gaps.map(gap => gap.topic) == [Topic.traffic("a")]
}

test "two small holdouts that can never meet aren't passed as independent" {
  plan =
    Plan.new([layer("first", [experiment("a", 0, 99)]), layer("second", [experiment("b", 1, 100)])])
  found = run_with_twin_keys(plan, quick, mixer.layer_key("second"), mixer.layer_key("first"))
  expect found.verdict() == :inconclusive
  expect found.gaps.map(gap => gap.topic) == [Topic.link("a", "b")]
}

test "a report says when a gap needs more visitors than an audit can have" {
  (share, needs): (Percent, Str) =
    each((0.01, "10089230203, which is more than an audit can have"), (0.03, "3363076735"))

  plan = Plan.new([layer("x", [experiment("a", 0, share)]), layer("y", [experiment("b", 0, 0.01)])])
  expect "{run(plan)}" == """
    inconclusive, after 10 patterns of 1000000 visitors
    - too few visitors for 1 check: the independence of a and b needs {needs}
    """
}

data Request is Json { options: Options }

test "the number that a report asks for fits in the options, or else it says so" (
  far: u64,
  near: i8,
) {
  needed = each(F64(far), F64((1 << 32) + Int(near)), 4294967295.0, 4294967296.0)
  gaps: List<Gap> = [
    Gap { topic: :split("a"), visitors_needed: needed },
    Gap { topic: :split("b"), visitors_needed: needed / 2.0 },
  ]

  printed = "{Report { visitors: 0, findings: [], gaps }}"
  (number, rest) = (printed.cut_text("a needs ").1 else panic("it prints the first gap")).cut(',')
  fits = json.try_decode<Request>(`{"options":{"visitors":` + number + "}}") is not none
  expect rest == if fits { none } else { " which is more than an audit can have" }
}

test "an audit of nobody is inconclusive" {
  expect run(Plan.new(shop()), Options { visitors: 0 }).verdict() == :inconclusive
}

test "any plan can be audited, and gets the same report each time" (
  sketches: [Sketch; 2],
  visitors: u8,
) {
  plan = Plan.new(layers_of(sketches))
  expect run(plan, Options { visitors }) == run(plan, Options { visitors })
}

test "patterns that are checked side by side give the findings of one after another" {
  var layers = shop()
  layers[1].experiments[0].salt = "button"
  plan = Plan.new(layers)
  lost_bits: u64 = each(0, 0xffff_ffff, u64.max_value())
  found = run_with_mixer(
    plan,
    Options { visitors: 2000 },
    (visitor, key) => mixer.mix(visitor & ~lost_bits, key),
  )

  var checker = checks.Checker.new(layers, 1000)
  for pattern in Pattern.all {
    checker.check(
      layers,
      Tally.new(plan, pattern, 2000, (visitor, key) => mixer.mix(visitor & ~lost_bits, key)),
    )
  }

  expect not miscounts(found).is_empty()
  expect found.findings == [Finding.experiment_salt(["button", "banner"])] + checker.findings()
}

test "with no salt shared, a report is as it would be without stopped and retired experiments" {
  layers = shop() + [layer("search", [experiment("sort", 0, 90)])]
  (twin, original) = (mixer.experiment_key("banner"), mixer.experiment_key("button"))
  (idle, state) = (each(0..4), each(State.stopped, State.retired))
  states = List.filled_by(4, i => if i == idle { state } else { State.running })
  var fewer = copy layers
  name = layers.flat_map(contents => contents.experiments)[idle].name
  for edit contents in fewer { contents.experiments.retain(kept => kept.name != name) }

  // With so few visitors there are gaps, whose sizes depend on how many checks there are.
  options = Options { visitors: 500 }
  found = run_with_twin_keys(Plan.new(in_states(layers, states)), options, twin, original)
  expect found == run_with_twin_keys(Plan.new(fewer), options, twin, original)
  expect not found.gaps.is_empty()
  expect found.findings.is_empty() == (name == "button" or name == "banner")
}

test "a shared salt adds its finding, and leaves the others and the gaps as they are" {
  var layers = shop()
  options = Options { visitors: each(0, 500, 2000) }
  counted = run_with_twin_keys(
    Plan.new(layers),
    options,
    mixer.experiment_key("banner"),
    mixer.experiment_key("button"),
  )
  layers[1].experiments[0].salt = "button"
  findings: List<Finding> = [:experiment_salt(["button", "banner"])]
  expect run(Plan.new(layers), options)
    == Report { ..counted, findings: findings + counted.findings }
}

test "a report is the one that it would be without the pins, even if they're of its visitors" {
  var layers = shop()
  layers[1].experiments[0].salt = each("banner", "button")
  options = Options { visitors: 2000 }
  expected = run(Plan.new(layers), options)
  layers[0].experiments[0].pins = List.filled_by(2000, n => Pin { visitor: u64(n), version: "new" })
  expect run(Plan.new(layers), options) == expected
}

test "a fair plan is still fair once a visitor is pinned in each layer" {
  var plan = Plan.new([checkout(), search_with_filter()])
  expect "{run(plan)}" == "fair, after 10 patterns of 1000000 visitors"
  plan.pin("button", 7, "blue")
  plan.pin("filter", 7, "draft")
  expect "{run(plan)}" == "fair, after 10 patterns of 1000000 visitors"
}
