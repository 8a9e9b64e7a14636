// Finds copied salts by reading the plan, since counts can't show one in an experiment that has no
// visitors.

import ../layout { Experiment, Layer, has_copied_salt }
import ./report { Finding }

// A layer or an experiment.
data Owner { name: Str, salt: Str, is_retired: Bool }

// Returns a finding for each salt that layers share, and then for each that experiments do.
pub fn findings(layers: [Layer]) -> List<Finding> {
  claim if has_copied_salt(layers) { result.size > 0 }

  layer_owners = layers.map(layer => layer_owner(layer))
  experiment_owners =
    layers.flat_map(layer => layer.experiments.map(tested => experiment_owner(tested)))
  prove every layer in layers { layer_owners.has(layer_owner(layer)) }
  prove every layer in layers {
    every tested in layer.experiments { experiment_owners.has(experiment_owner(tested)) }
  }

  sharers(layer_owners).map(names => Finding.layer_salt(names))
    + sharers(experiment_owners).map(names => Finding.experiment_salt(names))
}

fn layer_owner(layer: Layer) -> Owner {
  Owner { name: layer.name, salt: layer.salt, is_retired: false }
}

fn experiment_owner(experiment: Experiment) -> Owner {
  Owner { name: experiment.name, salt: experiment.salt, is_retired: experiment.state == :retired }
}

// Returns the names of those who share each salt, in the order of its first use, unless all of them
// are retired.
fn sharers(owners: [Owner]) -> List<List<Text>> {
  claim every a in owners {
    every b in owners {
      if a.name != b.name and a.salt == b.salt and not a.is_retired { result.size > 0 }
    }
  }

  groups = owners.group_by(owner => owner.salt).values()
  prove every a in owners {
    any twins in groups {
      every b in owners { a.salt != b.salt or twins.has(b) }
    }
  }

  groups
    .filter(twins => twins.size > 1 and twins.any(twin => not twin.is_retired))
    .map(twins => twins.map(twin => Text(twin.name)))
}
