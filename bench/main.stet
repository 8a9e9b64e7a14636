// Times assignment and the audit, on plans of several sizes.

import buckets { Experiment, Layer, Percent, Plan, Span, Version }
import buckets/audit

// Each layer has four experiments of 20%, with three versions each.
fn plan_of(layer_count: Size) -> Plan {
  versions = ["a", "b", "c"].map(name => Version { name })
  Plan.new(List.filled_by(layer_count, layer => {
    experiments = List.filled_by(4, index => {
      span = Span { from: Percent(20 * index), to: Percent(20 * index + 20) }
      Experiment {
        name: "test {layer}.{index}",
        salt: "{layer}.{index}",
        traffic: [span],
        versions,
      }
    })

    Layer { name: "layer {layer}", salt: "{layer}", experiments }
  }))
}

// The calls' results are added up and printed, so that the compiler can't drop them.
fn time<E>(label: Str, visitors: u64, call: fn(u64) -> Int fails E) fails E {
  start = Clock.monotonic()
  var total = 0
  for visitor in 0..visitors { total += call(visitor) }
  nanoseconds = (Clock.monotonic() - start).float_seconds() * 1e9 / F64(visitors)
  Console.print("  {label}: {nanoseconds.to_fixed(1)} ns a visitor (total {total})")
}

fn main() {
  for layer_count in [1, 10, 50] {
    Console.print("{layer_count.with_noun("layer", "layers")}")
    plan = plan_of(layer_count)
    time("group, in one layer", 50_000_000, visitor => plan.group(0, visitor)?.version else 0)
    time("version, by name", 20_000_000, visitor => plan.version("test 0.1", visitor)?.size else 0)
    time("assign, in all layers", 2_000_000, visitor => plan.assign(visitor).size)

    start = Clock.monotonic()
    verdict = audit.run(plan).verdict()
    Console.print("  audit: {verdict.name}, in {Clock.monotonic() - start}")
  }
}
