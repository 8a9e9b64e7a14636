// Times a large shop's day: one plan of 25 layers, 10 million visitors, and an audit.
//
// The answers go to standard output, so that two builds can be compared, and the times to the log.

import buckets { Experiment, Layer, Percent, Plan, Span, Version }
import random
import buckets/audit

const layer_count = 25
const visitor_count: u64 = 10_000_000

const pages: List<Text> = ["home", "search", "product", "cart", "checkout"]

const subjects: List<Text> = [
  "button", "banner", "free-shipping", "reviews", "sort-order", "price", "photos", "upsell",
]

const version_names: List<Text> = ["control", "new", "bolder", "simplified"]

fn any_experiment(edit rng: random.Rng, name: Str, span: Span) -> Experiment {
  is_even = rng.below(2) == 0
  versions = List.filled_by(2 + rng.below(3), i => {
    Version { name: version_names[i], weight: if is_even { 1 } else { u32(1 + rng.below(90)) } }
  })

  Experiment { name, salt: "{name}-2027-01", traffic: [span], versions }
}

// Has two to eight experiments of 1% to 25%, and at least 5% left to widen into.
fn any_layer(edit rng: random.Rng, name: Str) -> Layer {
  count = 2 + rng.below(7)
  var experiments = List<Experiment>(), from = 0
  for index in 0..count {
    share = 1 + rng.below(min(25, 95 - from - (count - index - 1)))
    span = Span { from: Percent(from), to: Percent(from + share) }
    experiments.push(any_experiment(edit rng, "{name}-{subjects[index]}", span))
    from += share
  }

  Layer { name, salt: "{name}-2027", experiments }
}

fn shop_plan() -> Plan {
  var rng = random.new(3)
  var plan = Plan.new(List.filled_by(layer_count, i => {
    any_layer(edit rng, "{pages[i % pages.size]}{i / pages.size}")
  }))

  // In a few layers, two experiments take turns to grow, which leaves each in several spans.
  for layer in 0..layer_count by 6 {
    for turn in 0..4 {
      grown = copy plan.layers[layer].experiments[turn % 2]
      plan.widen(grown.name, min(grown.share() + 1.25, 25))
    }
  }

  plan
}

// Half of the visitors have numbers from a counter, and half have scattered ones.
fn visitor_at(index: u64) -> u64 {
  if index % 2 == 0 { 5_000_000 + index / 2 } else { index *% 0x9e37_79b9_7f4a_7c15 }
}

fn all_versions(plan: Plan) -> Int {
  var letters = 0
  for index in 0..visitor_count {
    for entry in plan.assign(visitor_at(index)) {
      letters += entry.experiment.size + entry.version.size
    }
  }

  letters
}

fn three_by_name(plan: Plan) -> Int {
  names: List<Text> = ["home0-button", "cart2-banner", "checkout4-banner"]
  var letters = 0
  for index in 0..visitor_count {
    visitor = visitor_at(index)
    for name in names { letters += plan.version(name, visitor)?.size else 0 }
  }

  letters
}

type Part = plan | assign | version | audit

fn timed<T, E>(part: Part, work: fn() -> T fails E) -> T fails E {
  start = Clock.monotonic()
  answer = work()
  Log.line("{part}: {(Clock.monotonic() - start).micros()} us")
  answer
}

fn main() {
  plan = timed(:plan, shop_plan)
  Console.print("{plan.layers.sum(layer => layer.experiments.size)} experiments")
  Console.print("{timed(:assign, () => all_versions(plan))} letters in all versions")
  Console.print("{timed(:version, () => three_by_name(plan))} letters by name")
  Console.print("{timed(:audit, () => audit.run(plan))}")
}
