// How the audit numbers a plan's groups. This file is only here for claims and proofs.

import ../layout { Experiment, Layer }
import ../mixer
import ../router { Group, belongs, enters, is_group_of, place_in, shows }

// Whether a mixer is the one that assigns real visitors.
pub spec fn is_own_mixer(mix: pure fn(u64, u64) -> u64) -> Bool {
  every visitor: u64 {
    every key: u64 { mix(visitor, key) == mixer.mix(visitor, key) }
  }
}

pub spec fn group_count(experiments: [Experiment]) -> Int {
  claim result >= 0

  experiments.sum(experiment => experiment.versions.size)
}

// The position of a visitor's group among all of a layer's, or -1 if they're in none.
pub spec fn number_in(layer: Layer, visitor: u64) -> Int {
  opaque

  claim -1 <= result < group_count(layer.experiments)

  index = layer.experiments.find_where(tried => enters(layer, tried, visitor)) else return -1
  experiment = layer.experiments[index]
  version = range_list(0, experiment.versions.size).find_where(at => shows(experiment, visitor, at))
    else return -1
  proof groups_are_in_order(layer.experiments, index, layer.experiments.size)
  group_count(layer.experiments[..index]) + version
}

// The number of a layer's first group, when they're numbered through the whole plan.
pub spec fn first_group(layers: [Layer], layer: Int) -> Int {
  require 0 <= layer <= layers.size
  claim result >= 0

  if layer == 0 {
    0
  } else {
    first_group(layers, layer - 1) + group_count(layers[layer - 1].experiments)
  }
}

// Whether a visitor is in the group that has this number in the whole plan.
pub spec fn is_member(layers: [Layer], visitor: u64, group: Int) -> Bool {
  opaque

  any i, layer in layers {
    number_in(layer, visitor) >= 0 and first_group(layers, i) + number_in(layer, visitor) == group
  }
}

// How many visitors are in both of two groups, which may be the same one.
pub spec fn in_both(layers: [Layer], visitors: [u64], a: Int, b: Int) -> Int {
  visitors.count(visitor => is_member(layers, visitor, a) and is_member(layers, visitor, b))
}

pub proof fn layers_are_in_order(layers: [Layer], layer: Int, later: Int) {
  require 0 <= layer <= later <= layers.size
  claim first_group(layers, layer) <= first_group(layers, later)
}

// Only its own layer decides who's in a group.
pub proof fn members_follow_numbers(layers: [Layer], layer: Int, group: Int, visitor: u64) {
  require 0 <= layer < layers.size,
    first_group(layers, layer) <= group < first_group(layers, layer + 1)
  claim is_member(layers, visitor, group)
    == (number_in(layers[layer], visitor) == group - first_group(layers, layer))
}

// The number of a group in the whole plan.
pub spec fn number_of(layers: [Layer], layer: Int, group: Group) -> Int {
  require has_group(layers, layer, group)

  first_group(layers, layer)
    + group_count(layers[layer].experiments[..group.experiment])
    + group.version
}

pub spec fn has_group(layers: [Layer], layer: Int, group: Group) -> Bool {
  layers.get(layer) is some(contents)
    and contents.experiments.get(group.experiment) is some(experiment)
    and 0 <= group.version < experiment.versions.size
}

// No two groups have the same number, so a number's members are just those of its group.
pub proof fn members_follow_group(
  layers: [Layer],
  layer: Int,
  group: Group,
  visitor: u64,
  found: Group?,
) {
  require has_group(layers, layer, group), layers[layer].is_sound()
  require is_group_of(layers[layer], visitor, found)

  claim is_member(layers, visitor, number_of(layers, layer, group)) == (found == group)

  members_follow_numbers(layers, layer, number_of(layers, layer, group), visitor)
  number_follows_group(layers[layer], visitor, found)
}

pub proof fn number_follows_group(layer: Layer, visitor: u64, found: Group?) {
  require layer.is_sound()
  require is_group_of(layer, visitor, found)

  claim match found {
    some(group) => number_in(layer, visitor)
        == group_count(layer.experiments[..group.experiment]) + group.version
      and 0 <= number_in(layer, visitor) < group_count(layer.experiments)
    none => number_in(layer, visitor) == -1
  }

  prove layout.is_taken_at_most_once(layer.experiments, place_in(layer, visitor))

  if layer.experiments.find_where(tried => enters(layer, tried, visitor)) is some(index) {
    experiment = layer.experiments[index]
    first = range_list(0, experiment.versions.size).find_where(at => shows(experiment, visitor, at))
    if found is some(group) {
      prove range_list(0, experiment.versions.size)[group.version] == group.version
      if first is some(version) {
        router.shows_one_version(experiment, visitor, version, group.version)
      }
    } else if first is some(version) {
      prove not belongs(layer, visitor, Group { experiment: index, version })
    }
  }
}

proof fn groups_are_in_order(experiments: [Experiment], index: Int, later: Int) {
  require 0 <= index < later <= experiments.size
  claim 0 <= group_count(experiments[..index])
  claim group_count(experiments[..index]) + experiments[index].versions.size
    <= group_count(experiments[..later])
}

pub proof fn number_is_in_layer(layers: [Layer], layer: Int, group: Group) {
  require has_group(layers, layer, group)
  claim first_group(layers, layer)
    <= number_of(layers, layer, group)
    < first_group(layers, layer + 1)
    <= first_group(layers, layers.size)
}
