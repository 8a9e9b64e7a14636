// Short ways to write the plans that tests use.

import ./layout { Experiment, Layer, Percent, Span, Version }

// Returns an experiment with two equal versions, whose salt is its name.
pub fn experiment(name: Str, from: Percent, to: Percent) -> Experiment {
  versions: List<Version> = [Version { name: "old" }, Version { name: "new" }]
  Experiment { name, salt: name, traffic: [Span { from, to }], versions }
}

// Returns a layer whose salt is its name.
pub fn layer(name: Str, take experiments: List<Experiment>) -> Layer {
  Layer { name, salt: name, experiments }
}

// Returns the experiment with a version for each weight, named "v0", "v1" and so on.
pub fn weighted(base: Experiment, weights: [u32]) -> Experiment {
  versions = List.filled_by(weights.size, i => Version { name: "v{i}", weight: weights[i] })
  Experiment { ..base, versions }
}
