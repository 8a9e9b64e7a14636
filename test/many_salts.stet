// An audit has to find the shared salts in a plan with a long history, and name all who have them.

import buckets { Experiment, Layer, Plan, State, Version }
import buckets/audit { Finding }

const pair_count = 32_800

fn experiment(name: Str, salt: Str, state: State) -> Experiment {
  Experiment { name, salt, traffic: [], versions: [Version { name: "old" }], state }
}

fn main() -> u8 {
  // Every experiment has been run again with its salt, and the odd reruns aren't retired yet.
  firsts = List.filled_by(pair_count, i => experiment("first {i}", "{i}", :retired))
  reruns = List.filled_by(pair_count, i => {
    experiment("rerun {i}", "{i}", if i % 2 == 1 { :stopped } else { :retired })
  })

  plan = Plan.new([
    Layer { name: "cart", salt: "cart", experiments: firsts },
    Layer { name: "home", salt: "home", experiments: reruns.reversed() },
  ])

  expected = List.filled_by(pair_count / 2, i => {
    Finding.experiment_salt(["first {2 * i + 1}", "rerun {2 * i + 1}"])
  })

  if audit.run(plan).findings != expected {
    Log.line("the plan with many reruns has other findings")
    return 1
  }

  0
}
