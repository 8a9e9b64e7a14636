// Why a name leads to just one experiment, and a change of state leaves a layer sound.

part of layout

pub proof fn name_is_unique(layers: [Layer], location: Location) {
  require are_named_apart(layers), has_location(layers, location)

  spec name = layers[location.layer].experiments[location.experiment].name
  claim every i, layer in layers {
    every j, experiment in layer.experiments {
      experiment.name != name or (i == location.layer and j == location.experiment)
    }
  }
}

pub proof fn state_change_is_sound(before: Layer, after: Layer, index: Int) {
  require before.is_sound(), 0 <= index < before.experiments.size
  require after.experiments.size == before.experiments.size

  spec was = before.experiments[index]
  spec changed = after.experiments[index]

  require after.experiments == before.experiments.with_item_at(index, changed)
  require changed
    == if changed.state == :retired {
      Experiment { ..was, state: :retired, traffic: [], pins: [] }
    } else {
      Experiment { ..was, state: changed.state }
    }

  claim after.is_sound()

  prove after.fits()
}
