// Short ways to write the plans that tests use, and to read their audits.

import ./auditing/report { Miscount, Report }
import ./layout { Experiment, Layer, Percent, Span, State, Version }

// Returns an experiment with two equal versions, whose salt is its name.
pub fn experiment(name: Str, from: Percent, to: Percent) -> Experiment {
  versions: List<Version> = [Version { name: "old" }, Version { name: "new" }]
  Experiment { name, salt: name, traffic: [Span { from, to }], versions }
}

// Returns a layer whose salt is its name.
pub fn layer(name: Str, take experiments: List<Experiment>) -> Layer {
  Layer { name, salt: name, experiments }
}

// Returns the experiment with a version for each weight, named "v0", "v1" and so on.
pub fn weighted(base: Experiment, weights: [u32]) -> Experiment {
  versions = List.filled_by(weights.size, i => Version { name: "v{i}", weight: weights[i] })
  Experiment { ..base, versions }
}

// Returns the layers with their first experiments in these states.
pub fn in_states(take layers: List<Layer>, states: [State]) -> List<Layer> {
  var position = 0
  for edit contents in layers {
    for edit changed in contents.experiments {
      changed.state = states.get(position) else changed.state
      if changed.state == :retired { changed.traffic.clear() }
      position += 1
    }
  }

  layers
}

pub fn shop() -> List<Layer> {
  shipping = weighted(experiment("shipping", 40, 70), [1, 2, 3])
  checkout = layer("checkout", [experiment("button", 0, 40), shipping])
  [checkout, layer("home", [experiment("banner", 0, 50)])]
}

// Tests generate sketches, since a generated Layer would almost always be refused. Each of a
// layer's pieces follows the one before, and is left vacant if its owner doesn't exist.
pub data Sketch { salt: Text, experiments: List<ExperimentSketch>, pieces: List<Piece> }
pub data ExperimentSketch { salt: Text, first_weights: List<u32>, last_weight: Positive }
pub data Piece { owner: Owner, slots: Width }
pub type Positive = u32 where it > 0
pub type Owner = Int where 0 <= it <= 3
pub type Width = Int where 0 <= it <= 5000

pub fn layers_of(sketches: [Sketch]) -> List<Layer> {
  List.filled_by(sketches.size, i => layer_of("layer {i}", sketches[i]))
}

fn layer_of(name: Str, sketch: Sketch) -> Layer {
  var experiments = List<Experiment>()
  for i, outline in sketch.experiments {
    empty = Experiment { name: "{name}, test {i}", salt: outline.salt, traffic: [], versions: [] }
    experiments.push(weighted(empty, outline.first_weights + [u32(outline.last_weight)]))
  }

  var from: Percent = 0
  for piece in sketch.pieces {
    to = min(from + Percent.units(piece.slots), 100)
    if edit experiments.get(piece.owner) is some(owner) { owner.traffic.push(Span { from, to }) }
    from = to
  }

  Layer { name, salt: sketch.salt, experiments }
}

// Returns a report's findings about counts, without those about salts.
pub fn miscounts(found: Report) -> List<Miscount> {
  found.findings.filter_map(finding => if finding is :miscount(miscount) { miscount } else { none })
}
