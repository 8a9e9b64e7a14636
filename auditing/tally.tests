import ../mixer
import ./overlaps { batch_size }
import ../router { Router }
import ../samples { Sketch, experiment, layer, layers_of, shop, weighted }

test "a tally agrees with asking the plan about each visitor" {
  plan = Plan.new(shop())
  visitors: u32 = each(0, 1, batch_size, batch_size + 1)
  tally = Tally.new(plan, :round, visitors, mixer.mix)
  for at, contents in plan.layers {
    for index, tested in contents.experiments {
      for position, version in tested.versions {
        members = members(plan, visitors, tested.name, version.name)
        expect tally.size(Location { layer: at, experiment: index }, position) == members.size
      }
    }
  }
}

test "overlaps agree with asking the plan about each visitor" {
  plan = Plan.new(shop())
  tally = Tally.new(plan, :round, 5000, mixer.mix)
  (shipping, banner) = (Location { layer: 0, experiment: 1 }, Location { layer: 1, experiment: 0 })
  for a, a_name in ["v0", "v1", "v2"] {
    for b, b_name in ["old", "new"] {
      in_a = members(plan, 5000, "shipping", a_name)
      in_both = in_a.intersection(members(plan, 5000, "banner", b_name))
      expect tally.overlap(shipping, a, banner, b) == in_both.size
    }
  }
}

fn members(plan: Plan, visitors: u32, name: Str, version: Str) -> Set<u64> {
  var found = Set<u64>()
  for n in 0..u64(visitors) {
    if plan.version(name, 10_000 * n) == version { found.add(10_000 * n) }
  }

  found
}

type Key = (Int, Int, Int)  // The positions of a layer, an experiment and a version.

// Whether a tally has the counts that come from taking one visitor, and one pair, at a time.
fn matches_plain_count(
  layers: [Layer],
  pattern: Pattern,
  visitors: u32,
  mix: pure fn(u64, u64) -> u64,
) -> Bool {
  routers = layers.map(Router.new)
  var pairs = Map<(Key, Key), Int>()
  for index in 0..visitors {
    var entered = List<Key>()
    for at, router in routers {
      group = router.group(pattern.visitor(index), mix) else continue
      key = (at, group.experiment, group.version)
      entered.push(key)
      for earlier in entered { pairs.increment((earlier, key)) }
    }
  }

  tally = Tally.new(Plan.new(layers), pattern, visitors, mix)
  keys = all_keys(layers)
  keys.all(b => {
    b_location = Location { layer: b.0, experiment: b.1 }
    tally.size(b_location, b.2) == (pairs.get((b, b)) else 0) and keys.all(a => {
      a_location = Location { layer: a.0, experiment: a.1 }
      a.0 >= b.0 or tally.overlap(a_location, a.2, b_location, b.2) == (pairs.get((a, b)) else 0)
    })
  })
}

fn all_keys(layers: [Layer]) -> List<Key> {
  var keys = List<Key>()
  for at, contents in layers {
    for index, tested in contents.experiments {
      for version in 0..tested.versions.size { keys.push((at, index, version)) }
    }
  }

  keys
}

test "any plan's tally matches a plain count" (
  sketches: [Sketch; 3],
  pattern: Pattern,
  visitors: u8,
) {
  expect matches_plain_count(layers_of(sketches), pattern, visitors, mixer.mix)
}

test "a tally with more groups than a row has bits matches a plain count" {
  many = List.filled(each(256, 300), u32(1))
  layers = ["a", "b"].map(name => layer(name, [weighted(experiment(name, 0, 90), many)]))
  expect matches_plain_count(layers + shop(), :sequential, 3000, mixer.mix)
}

test "a tally whose visitors all land together, over several batches, matches a plain count" {
  hash: u64 = each(0, u64.max_value() / 5 * 2, u64.max_value() / 5 * 2 + 9, u64.max_value())
  expect matches_plain_count(shop(), :even, 2 * batch_size + 9, (_, _) => hash)
}

test "an overlap may outgrow its cell" {
  visitors: u32 = each(65_535, 65_536, 140_000)
  tally = Tally.new(Plan.new(shop()), :sequential, visitors, (_, _) => 0)
  (button, banner) = (Location { layer: 0, experiment: 0 }, Location { layer: 1, experiment: 0 })
  expect tally.overlap(button, 0, banner, 0) == visitors
    and tally.overlap(button, 1, banner, 0) == 0
}

test "a tally counts the experiments that a mark can't name" {
  var crowd = List.filled_by(65_510, i => weighted(experiment("empty {i}", 0, 0), [1]))
  crowd.push(experiment("late", 0, 50))
  plan = Plan.new([layer("crowd", crowd)])
  tally = Tally.new(plan, :round, 100, mixer.mix)
  for version, name in ["old", "new"] {
    expect tally.size(Location { layer: 0, experiment: 65_510 }, version)
      == members(plan, 100, "late", name).size
  }
}
