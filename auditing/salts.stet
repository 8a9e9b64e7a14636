// Finds copied salts by reading the plan, since counts can't show one in an experiment that has no
// visitors.

import ../layout { Layer, has_copied_salt }
import ./report { Finding }

// A layer or an experiment.
data Owner { name: Str, salt: Str, is_retired: Bool }

// Returns a finding for each salt that layers share, and then for each that experiments do.
pub fn findings(layers: [Layer]) -> List<Finding> {
  claim if has_copied_salt(layers) { result.size > 0 }

  layer_owners =
    layers.map(layer => Owner { name: layer.name, salt: layer.salt, is_retired: false })
  experiment_owners = layers.flat_map(layer => layer.experiments.map(tested => {
    Owner { name: tested.name, salt: tested.salt, is_retired: tested.state == :retired }
  }))

  sharers(layer_owners).map(names => Finding.layer_salt(names))
    + sharers(experiment_owners).map(names => Finding.experiment_salt(names))
}

// Returns the names of those who share each salt, in the order of its first use, unless all of them
// are retired.
fn sharers(owners: [Owner]) -> List<List<Text>> {
  claim every a in owners {
    every b in owners {
      if a.name != b.name and a.salt == b.salt and not a.is_retired { result.size > 0 }
    }
  }

  groups = owners.group_by(owner => owner.salt).values()
  groups
    .filter(twins => twins.size > 1 and twins.any(twin => not twin.is_retired))
    .map(twins => twins.map(twin => Text(twin.name)))
}
