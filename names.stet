// Refuses repeated names. Callers and reports tell things apart by name, so a repeated one would
// merge two groups.

import ./layout { Experiment, Layer, Refusal, are_named_apart, has_experiment, has_name }

pub fn check_names(layers: [Layer]) fails Refusal {
  claim succeeds == are_named_apart(layers)

  var layer_names = Set<Text>(), experiment_names = Set<Text>()
  for i, layer in layers {
    // No name has been repeated so far, and the sets hold just those that have been seen.
    invariant are_named_apart(layers[..i])
    invariant every name: Text {
      layer_names.has(name) == any done in layers[..i] { done.name == name }
    }

    add_name(edit layer_names, layer.name)
    for m, experiment in layer.experiments {
      invariant every name: Text {
        experiment_names.has(name)
          == (has_experiment(layers[..i], name) or has_name(layer.experiments[..m], name))
      }

      invariant every n in 0..m {
        layer.experiments[n].has_versions_named_apart()
          and not has_name(layer.experiments[..n], layer.experiments[n].name)
          and not has_experiment(layers[..i], layer.experiments[n].name)
      }

      add_name(edit experiment_names, experiment.name)
      check_version_names(experiment)
    }
  }
}

pub fn check_version_names(experiment: Experiment) fails Refusal {
  claim if experiment.has_versions_named_apart() { succeeds } else { fails :repeated_name(_) }

  var names = Set<Text>()
  for i, version in experiment.versions {
    invariant every name: Text {
      names.has(name) == any done in experiment.versions[..i] { done.name == name }
    }

    add_name(edit names, version.name)
  }
}

fn add_name(edit names: Set<Text>, name: Str) fails Refusal {
  if names.has(name) { fail :repeated_name(name) }
  names.add(name)
}
