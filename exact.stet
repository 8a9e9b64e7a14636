// The slow path, which asks a layer's Router about the few whom the shortcuts are unsure of.

part of buckets

fn Plan.exact_group(self, layer: Int, visitor: u64) -> Group? {
  require 0 <= layer < @layers.size
  claim every group: Group {
    (result == group) == router.belongs(@layers[layer], visitor, group)
  }

  claim product.count() <= 6
  claim never panics

  proof router.router_is_exact(@routers[layer], @layers[layer], visitor)
  @routers[layer].group(visitor, mixer.mix)
}

fn Plan.exact_version(self, location: Location, visitor: u64) -> Str? {
  require 0 <= location.layer < @layers.size
  require 0 <= location.experiment < @layers[location.layer].experiments.size
  claim result == version_for(
    @layers[location.layer],
    @layers[location.layer].experiments[location.experiment],
    visitor,
  )

  claim product.count() <= 6

  found = @exact_group(location.layer, visitor)
  proof router.version_follows_group(@layers[location.layer], location.experiment, visitor, found)
  group = try found
  if group.experiment != location.experiment { return none }
  @assignment(location.layer, group).version
}

fn Plan.exact_assignment(self, layer: Int, visitor: u64) -> Assignment? {
  require 0 <= layer < @layers.size
  claim result == router.assignment_for(@layers[layer], visitor)
  claim product.count() <= 6
  claim never panics

  found = @exact_group(layer, visitor)
  proof router.assignment_follows_group(@layers[layer], visitor, found)
  @assignment(layer, try found)
}

fn Plan.assignment(self, layer: Int, group: Group) -> Assignment {
  experiment = @layers[layer].experiments[group.experiment]
  Assignment { experiment: experiment.name, version: experiment.versions[group.version].name }
}
