// Changes to the master's layers, which only some of its versions get.
import json { Json }
import ./change { Change, Draft, draft_of }
import ./layer { Layer }

// Without a list of channels, crops or cuts, a layout includes all that there are.
pub data Layout {
  name: Text,
  channels: List<Text>? = none,
  crops: List<Text>? = none,
  cuts: List<Text>? = none,
  layers: List<Change>,
}

pub Layout is Json

// The layouts' changes to one layer, in order.
pub spec fn changes_to(name: Text, layouts: [Layout]) -> List<Change> {
  layouts.flat_map(layout => layout.layers).filter(change => change.name == name)
}

// The layer that a designer would write by hand, in place of these layouts.
pub spec fn by_hand(layer: Layer, layouts: [Layout]) -> Layer {
  opaque

  claim result.name == layer.name

  // A layer that no layout changes is just as it is in the master.
  claim if changes_to(layer.name, layouts).is_empty() { result == layer }

  draft_of(layer, changes_to(layer.name, layouts)).as_written()
}

// The layouts' changes in order, under the name of the layer that each is for.
pub fn changes_by_layer(layouts: [Layout]) -> Map<Text, List<Change>> {
  claim every name: Text {
    if result.get(name) is some(own) {
      own == changes_to(name, layouts) and not own.is_empty()
    } else {
      changes_to(name, layouts).is_empty()
    }
  }

  layouts.flat_map(layout => layout.layers).group_by(change => change.name)
}

// Returns the layers as the layouts leave them. None may be left ending before it begins.
pub fn lay_out(layers: [Layer], layouts: [Layout]) -> List<Layer> {
  claim result == layers.map(layer => by_hand(layer, layouts))

  changes = changes_by_layer(layouts)
  layers.map(layer => Draft(layer, changes.get(layer.name) else []).into_layer())
}
