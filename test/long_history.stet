// Retired experiments stay in a plan for good. With more of them than the fast tables can number,
// the plan has to answer calls and audits just as it would without them.

import buckets { Experiment, Launch, Layer, Plan, Version }
import buckets/audit

const retired_count = 65_600
const versions: List<Version> = [Version { name: "old" }, Version { name: "new", weight: 2 }]

fn after_calls(take history: List<Experiment>) -> Plan {
  var plan = Plan.new([
    Layer { name: "cart", salt: "cart", experiments: history },
    Layer { name: "home", salt: "home", experiments: [] },
  ])

  for (layer, name) in [("home", "a"), ("cart", "b"), ("cart", "c"), ("cart", "d")] {
    plan.launch(layer, Launch { name, salt: name, versions: copy versions, share: 30 })
    plan.stop(name)
  }

  plan.resume("a")
  plan.resume("b")
  plan.retire("c")
  plan.widen("b", 50)
  plan
}

fn main() -> u8 {
  history = List.filled_by(retired_count, i => {
    Experiment { name: "retired {i}", salt: "retired {i}", traffic: [], versions, state: :retired }
  })

  (small, large) = (after_calls([]), after_calls(history))
  for visitor in u64(0)..20_000 {
    is_same = large.assign(visitor) == small.assign(visitor)
      and ["a", "b", "c", "d"].all(
        name => large.version(name, visitor) == small.version(name, visitor)
      )
    if not is_same {
      Log.line("visitor {visitor} gets another answer from the plan with a history")
      return 1
    }
  }

  if large.room("cart") != small.room("cart") or audit.run(large) != audit.run(small) {
    Log.line("the plan with a history has another room or report")
    return 1
  }

  0
}
