// Changes to the master's layers, which only some of its versions get.
import json { Json }
import ./change { Change, Draft }
import ./layer { Layer }

// Without a list of channels, crops or cuts, a layout includes all that there are.
pub data Layout {
  name: Text,
  channels: List<Text>? = none,
  crops: List<Text>? = none,
  cuts: List<Text>? = none,
  layers: List<Change>,
}

pub Layout is Json

// The names of a version's channel, crop and cut.
pub data VersionName { channel: Text, crop: Text, cut: Text }

internal fn Layout.includes(self, version: VersionName) -> Bool {
  is_listed(@channels, version.channel)
    and is_listed(@crops, version.crop)
    and is_listed(@cuts, version.cut)
}

pub fn is_listed(names: List<Text>?, name: Str) -> Bool { names?.has(name) else true }

// The layouts' changes in order, under the name of the layer that each is for.
pub fn changes_by_layer(layouts: [Layout]) -> Map<Text, List<Change>> {
  layouts.flat_map(layout => layout.layers).group_by(change => change.name)
}

// Returns the layers as the layouts leave them. None may be left ending before it begins.
pub fn lay_out(layers: [Layer], layouts: [Layout]) -> List<Layer> {
  changes = changes_by_layer(layouts)
  layers.map(layer => Draft(layer, changes.get(layer.name) else []).into_layer())
}
