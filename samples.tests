// What the test files share: short ways to write plans, some sample plans, and ways to read their
// answers. It has no tests of its own.

import bytes { Bytes }
import json { Json }
import ./auditing/report { Miscount, Report }
import ./buckets { Experiment, Launch, Layer, Percent, Plan, Span, State, Version, WrongState }

pub fn span(from: Percent, to: Percent) -> Span { Span { from, to } }
pub fn even(a: Str, b: Str) -> List<Version> { [Version { name: a }, Version { name: b }] }

pub fn with_draft(a: Str, b: Str) -> List<Version> {
  even(a, b) + [Version { name: "draft", weight: 0 }]
}

// Returns an experiment with two equal versions, whose salt is its name.
pub fn experiment(name: Str, from: Percent, to: Percent) -> Experiment {
  versions: List<Version> = [Version { name: "old" }, Version { name: "new" }]
  Experiment { name, salt: name, traffic: [Span { from, to }], versions }
}

// Returns a layer whose salt is its name.
pub fn layer(name: Str, take experiments: List<Experiment>) -> Layer {
  Layer { name, salt: name, experiments }
}

// Returns the experiment with a version for each weight, named "v0", "v1" and so on.
pub fn weighted(base: Experiment, weights: [u32]) -> Experiment {
  versions = List.filled_by(weights.size, i => Version { name: "v{i}", weight: weights[i] })
  Experiment { ..base, versions }
}

// Returns the layers with their first experiments in these states.
pub fn in_states(take layers: List<Layer>, states: [State]) -> List<Layer> {
  var position = 0
  for edit contents in layers {
    for edit changed in contents.experiments {
      changed.state = states.get(position) else changed.state
      if changed.state == :retired { changed.traffic.clear() }
      position += 1
    }
  }

  layers
}

pub fn shop() -> List<Layer> {
  shipping = weighted(experiment("shipping", 40, 70), [1, 2, 3])
  checkout = layer("checkout", [experiment("button", 0, 40), shipping])
  [checkout, layer("home", [experiment("banner", 0, 50)])]
}

// Without pins, visitor 6 gets button's green, 5 gets banner's photo, and 2 and 7 get nothing.
pub fn checkout() -> Layer {
  button = Experiment {
    name: "button",
    salt: "button-2027-01",
    traffic: [span(0, 20)],
    versions: [Version { name: "blue", weight: 3 }, Version { name: "green", weight: 1 }],
  }

  banner = Experiment {
    name: "banner",
    salt: "banner-2027-01",
    traffic: [span(20, 50)],
    versions: even("text", "photo"),
  }

  Layer { name: "checkout", salt: "checkout-2027", experiments: [button, banner] }
}

// What `counts` gives for the checkout's experiments.
pub const button_counts: List<(Text, Int)> = [("blue", 1476), ("green", 469)]
pub const banner_counts: List<(Text, Int)> = [("text", 1576), ("photo", 1486)]

pub fn button_is(state: State) -> WrongState { WrongState { experiment: "button", state } }

// Returns the checkout with a third experiment, price, which has no traffic.
pub fn with_price() -> Layer {
  versions = with_draft("low", "high")
  var layer = checkout()
  layer.experiments.push(Experiment { name: "price", salt: "price-2027-02", traffic: [], versions })
  layer
}

// Returns a layer to go beside the checkout. Visitor 7 gets its filter's "on".
pub fn search_with_filter() -> Layer {
  filter = Experiment {
    name: "filter",
    salt: "filter-2027-01",
    traffic: [span(0, 50)],
    versions: with_draft("off", "on"),
  }

  Layer { name: "search", salt: "search-2027", experiments: [filter] }
}

// Returns another, whose ranking has 2,011 visitors in "old" and 2,002 in "new".
pub fn search_with_ranking() -> Layer {
  ranking = Experiment {
    name: "ranking",
    salt: "ranking-2027-01",
    traffic: [span(0, 40)],
    versions: even("old", "new"),
  }

  Layer { name: "search", salt: "search-2027", experiments: [ranking] }
}

pub fn font(share: Percent) -> Launch {
  Launch { name: "font", salt: "font-2027-03", versions: even("serif", "sans"), share }
}

// Tests generate sketches, since a generated Layer would almost always be refused. Each of a
// layer's pieces follows the one before, and is left vacant if its owner doesn't exist.
pub data Sketch { salt: Text, experiments: List<ExperimentSketch>, pieces: List<Piece> }
pub data ExperimentSketch { salt: Text, first_weights: List<u32>, last_weight: Positive }
pub data Piece { owner: Owner, slots: Width }
pub type Positive = u32 where it > 0
pub type Owner = Int where 0 <= it <= 3
pub type Width = Int where 0 <= it <= 5000

pub fn layers_of(sketches: [Sketch]) -> List<Layer> {
  List.filled_by(sketches.size, i => layer_of("layer {i}", sketches[i]))
}

fn layer_of(name: Str, sketch: Sketch) -> Layer {
  var experiments = List<Experiment>()
  for i, outline in sketch.experiments {
    empty = Experiment { name: "{name}, test {i}", salt: outline.salt, traffic: [], versions: [] }
    experiments.push(weighted(empty, outline.first_weights + [u32(outline.last_weight)]))
  }

  var from: Percent = 0
  for piece in sketch.pieces {
    to = min(from + Percent.units(piece.slots), 100)
    if edit experiments.get(piece.owner) is some(owner) { owner.traffic.push(Span { from, to }) }
    from = to
  }

  Layer { name, salt: sketch.salt, experiments }
}

// Returns "experiment=version" for each experiment that a visitor is in.
pub fn shown(plan: Plan, visitor: u64) -> List<Text> {
  plan.assign(visitor).map(entry => "{entry.experiment}={entry.version}")
}

// Returns how many of visitors 0 to 9,999 get each version.
pub fn counts(plan: Plan) -> Map<Text, Int> {
  var found = Map<Text, Int>()
  for visitor in u64(0)..10_000 {
    for entry in plan.assign(visitor) { found.increment(entry.version) }
  }

  found
}

// Returns a report's findings about counts, without those about salts.
pub fn miscounts(found: Report) -> List<Miscount> {
  found.findings.filter_map(finding => if finding is :miscount(miscount) { miscount } else { none })
}

pub data Saved { layers: List<Layer> }

pub Saved is Json, Bytes

pub fn save(layers: [Layer]) -> Text { json.encode(Saved { layers }) }
pub fn load(saved: Str) -> List<Layer> { json.decode_strict<Saved>(saved).layers }
