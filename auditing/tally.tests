import ../buckets { Plan }
import ../mixer
import ../samples { shop }

test "a tally agrees with asking the plan about each visitor" {
  plan = Plan.new(shop())
  visitors: u32 = each(0, 1, batch_size, batch_size + 1)
  tally = Tally.new(plan.layers, plan.layers.map(Router.new), :round, visitors, mixer.mix)
  for layer, contents in plan.layers {
    for index, experiment in contents.experiments {
      for position, version in experiment.versions {
        members = members(plan, visitors, experiment.name, version.name)
        expect tally.size(Place { layer, experiment: index }, position) == members.size
      }
    }
  }
}

test "overlaps agree with asking the plan about each visitor" {
  plan = Plan.new(shop())
  tally = Tally.new(plan.layers, plan.layers.map(Router.new), :round, 5000, mixer.mix)
  (shipping, banner) = (Place { layer: 0, experiment: 1 }, Place { layer: 1, experiment: 0 })
  for a, a_name in ["v0", "v1", "v2"] {
    for b, b_name in ["old", "new"] {
      in_a = members(plan, 5000, "shipping", a_name)
      in_both = in_a.intersection(members(plan, 5000, "banner", b_name))
      expect tally.overlap(shipping, a, banner, b) == in_both.size
    }
  }
}

fn members(plan: Plan, visitors: u32, experiment: Str, version: Str) -> Set<u64> {
  var found = Set<u64>()
  for n in 0..u64(visitors) {
    if plan.version(experiment, 10_000 * n) == version { found.add(10_000 * n) }
  }

  found
}
