// Why a name leads to just one experiment.

part of layout

pub proof fn name_is_unique(layers: [Layer], location: Location) {
  require are_named_apart(layers), 0 <= location.layer < layers.size
  require 0 <= location.experiment < layers[location.layer].experiments.size

  spec name = layers[location.layer].experiments[location.experiment].name
  claim every i, layer in layers {
    every j, experiment in layer.experiments {
      experiment.name != name or (i == location.layer and j == location.experiment)
    }
  }
}
