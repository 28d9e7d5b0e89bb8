import json
import ./layer { Lettering }
import ./samples { terms }
import ./track { Keyframe }

fn parse_change(fields: Str) -> Change {
  json.decode_strict<Change>(`{"name":"terms",` + fields + "}")
}

fn changed(layer: Layer, changes: [Str]) -> Layer {
  Draft(layer, changes.map(parse_change)).into_layer()
}

const before = [Keyframe { frame: 0, value: 1 }]
const after = [Keyframe { frame: 5, value: 2 }]
const after_json = `[{"frame":5,"value":2}]`

const animated = Layer {
  ..terms,
  keyframes: Keyframes { x: before, y: before, width: before, height: before, opacity: before },
}

type Property = x | y | width | height | opacity

// The animated layer, with another plain value or other keyframes for one property.
fn rewritten(property: Property, plain: Percent?, track: PercentTrack) -> Layer {
  var layer = animated
  match property {
    :x => {
      layer.x = plain else layer.x
      layer.keyframes.x = track
    }
    :y => {
      layer.y = plain else layer.y
      layer.keyframes.y = track
    }
    :width => {
      layer.width = plain else layer.width
      layer.keyframes.width = track
    }
    :height => {
      layer.height = plain else layer.height
      layer.keyframes.height = track
    }
    :opacity => {
      layer.opacity = plain else layer.opacity
      layer.keyframes.opacity = track
    }
  }

  layer
}

test "a plain value drops its own property's earlier keyframes, but not those beside it" {
  property = each(Property.all)
  plain = "\"{property.name}\":7"
  keyed = "\"keyframes\":\{\"{property.name}\":{after_json}}"
  expect changed(animated, [plain]) == rewritten(property, 7, [])
  expect changed(animated, [keyed, plain]) == rewritten(property, 7, [])
  expect changed(animated, [plain, keyed]) == rewritten(property, 7, after)
  expect changed(animated, ["{keyed},{plain}"]) == rewritten(property, 7, after)
}

test "keyframes replace only the property that they list, and an empty list drops them" {
  property = each(Property.all)
  (source, track) = each((after_json, after[..]), ("[]", after[..0]))
  keyed = "\"keyframes\":\{\"{property.name}\":{source}}"
  expect changed(animated, [keyed]) == rewritten(property, none, track)
}

test "a change that gives nothing changes nothing" {
  expect changed(animated, [each(`"text":{}`, `"keyframes":{}`, `"hidden":false`)]) == animated
}

test "a text's content and height are changed separately, and the later change wins" {
  changes = [`"text":{"content":"A","height":3}`, `"text":{"content":"B"}`, `"text":{"height":4}`]
  expect changed(terms, changes[..2]).text == Lettering { content: "B", height: 3 }
  expect changed(terms, changes).text == Lettering { content: "B", height: 4 }
}

test "a layer may end before it begins, until its last change" {
  expect changed(terms, [`"first":9,"last":3`, `"first":2`]) == Layer { ..terms, first: 2, last: 3 }
}

test "a hidden layer draws nothing, whatever its opacity is changed to" {
  opacity = each(`"opacity":100`, `"keyframes":{"opacity":[{"frame":0,"value":100}]}`)
  expect changed(animated, [`"hidden":true`, opacity]).pose_at(0) is none
}

test "a layer that's shown again has its keyframes, and what changed while it was hidden" {
  expect changed(animated, [`"hidden":true`, `"x":7`, `"hidden":false`]) == rewritten(:x, 7, [])
}

test "a change keeps to the master's ranges, and has no unknown field or null" {
  fields = each(
    `"width":0`,
    `"opacity":101`,
    `"first":-1`,
    `"x":1000000.001`,
    `"text":{"height":0}`,
    `"keyframes":{"opacity":[{"frame":0,"value":101}]}`,
    `"keyframes":{"width":[{"frame":0,"value":-1}]}`,
    `"keyframes":{"y":[{"frame":1,"value":1},{"frame":0,"value":1}]}`,
    `"hiden":true`,
    `"text":{"size":3}`,
    `"keyframes":{"rotation":[]}`,
    `"last":null`,
    `"text":null`,
    `"text":{"content":null}`,
    `"keyframes":{"y":null}`,
  )
  expect parse_change(fields) fails json.Error { .. }
}
