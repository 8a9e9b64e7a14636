// Assignment written the slow and obvious way, for tests to compare with. It uses none of the
// package's code.

import xxh
import ./layout { Experiment, Layer, Percent }

// Returns "experiment=version" for every running experiment that pins the visitor, and in a layer
// where none pins them, for every one whose traffic includes them.
pub fn assign(layers: [Layer], visitor: u64) -> List<Text> {
  var shown = List<Text>()
  for layer in layers {
    at = place(layer.salt, visitor)
    is_pinned = layer.experiments.any(other => other.pins.any(pin => pin.visitor == visitor))
    for experiment in layer.experiments {
      if experiment.state != :running { continue }
      for pin in experiment.pins {
        if pin.visitor == visitor { shown.push("{experiment.name}={pin.version}") }
      }

      if not is_pinned and experiment.traffic.any(span => span.from <= at < span.to) {
        shown.push("{experiment.name}={version(experiment, visitor)}")
      }
    }
  }

  shown
}

pub fn place(salt: Str, visitor: u64) -> Percent {
  Percent.units(draw(visitor, xxh.xxh64(salt, 1), 10_000))
}

fn version(experiment: Experiment, visitor: u64) -> Text {
  total = experiment.versions.sum(choice => Int(choice.weight))
  var left = draw(visitor, xxh.xxh64(experiment.salt, 2), total)
  for choice in experiment.versions {
    if left < choice.weight { return choice.name }
    left -= choice.weight
  }

  panic("the draw is less than the total weight")
}

fn draw(visitor: u64, key: u64, count: Int) -> Int {
  var hash = visitor ^ key
  hash = (hash ^ (hash >> 30)) *% 0xbf58_476d_1ce4_e5b9
  hash = (hash ^ (hash >> 27)) *% 0x94d0_49bb_1331_11eb
  hash ^= hash >> 31
  Int((i128(hash) * i128(count)) >> 64)
}

// Returns the visitors who draw the first hash of a ticket, and the hash just before it.
pub fn visitors_around(ticket: Int, count: Int, key: u64) -> [u64; 2] {
  first = u64.wrap(((i128(ticket) << 64) + count - 1) / count)
  [unmix(first) ^ key, unmix(first -% 1) ^ key]
}

fn unmix(hash: u64) -> u64 {
  var n = (hash ^ (hash >> 31) ^ (hash >> 62)) *% 0x3196_42b2_d24d_8ec3
  n = (n ^ (n >> 27) ^ (n >> 54)) *% 0x96de_1b17_3f11_9089
  n ^ (n >> 30) ^ (n >> 60)
}

test "the visitors around a ticket draw it and the one before" (key: u64) {
  expect visitors_around(1234, 10_000, key).map(visitor => draw(visitor, key, 10_000))
    == [1234, 1233]
}
