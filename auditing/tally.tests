import ../buckets { Plan }
import ../mixer
import ../samples { shop }

test "a tally agrees with asking the plan about each visitor" {
  plan = Plan.new(shop())
  visitors: u32 = each(0, 1, batch_size, batch_size + 1)
  tally = Tally.new(plan.layers, plan.layers.map(Router.new), :round, visitors, mixer.mix)
  for layer, contents in plan.layers {
    for index, experiment in contents.experiments {
      for position, version in experiment.versions {
        members = members(plan, visitors, experiment.name, version.name)
        expect tally.size(Place { layer, experiment: index }, position) == members.size
      }
    }
  }
}

fn members(plan: Plan, visitors: u32, experiment: Str, version: Str) -> Set<u64> {
  var found = Set<u64>()
  for n in 0..u64(visitors) {
    if plan.version(experiment, 10_000 * n) == version { found.add(10_000 * n) }
  }

  found
}
