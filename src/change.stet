// What a layout changes in one of the master's layers, and the layer that its changes leave.
import json { Json }
import ./layer { Keyframes, Layer, LengthTrack, PercentTrack }
import ./track { Track }
import ./units { Coordinate, Frame, Percent, PositiveLength }

// Whatever is none stays as it was. A plain value also drops its property's earlier keyframes.
pub data Change {
  name: Text,  // The layer's.
  x: Coordinate? = none,
  y: Coordinate? = none,
  width: PositiveLength? = none,
  height: PositiveLength? = none,
  opacity: Percent? = none,
  first: Frame? = none,
  last: Frame? = none,
  text: TextChange? = none,
  keyframes: KeyframesChange = KeyframesChange {},
  hidden: Bool? = none,
}

pub data TextChange { content: Text? = none, height: PositiveLength? = none }

// An empty list drops a property's keyframes.
pub data KeyframesChange {
  x: Track? = none,
  y: Track? = none,
  width: LengthTrack? = none,
  height: LengthTrack? = none,
  opacity: PercentTrack? = none,
}

// A null is refused, since it could mean either "keep" or "drop".
pub Change is Json { null_is_none = false }
pub TextChange is Json { null_is_none = false }
pub KeyframesChange is Json { null_is_none = false }

// A layer partway through its changes. Its frames are kept apart from it, since one change may put
// `last` before `first` and the next may mend that. Hiding is too, so that it can be undone.
pub data Draft { layer: Layer, first: Frame, last: Frame, is_hidden: Bool }

// Applies the changes in order, so the later one wins.
pub fn Draft.new(take layer: Layer, changes: [Change]) -> Draft {
  var draft = Draft { first: layer.first, last: layer.last, is_hidden: false, layer }
  for change in changes { draft.apply(change) }
  draft
}

fn Draft.apply(edit self, change: Change) {
  @first = change.first else @first
  @last = change.last else @last
  @is_hidden = change.hidden else @is_hidden

  @layer.x = change.x else @layer.x
  @layer.y = change.y else @layer.y
  @layer.width = change.width else @layer.width
  @layer.height = change.height else @layer.height
  @layer.opacity = change.opacity else @layer.opacity

  edit tracks = @layer.keyframes
  if change.x is not none { tracks.x = [] }
  if change.y is not none { tracks.y = [] }
  if change.width is not none { tracks.width = [] }
  if change.height is not none { tracks.height = [] }
  if change.opacity is not none { tracks.opacity = [] }

  if change.keyframes.x is some(track) { tracks.x = track }
  if change.keyframes.y is some(track) { tracks.y = track }
  if change.keyframes.width is some(track) { tracks.width = track }
  if change.keyframes.height is some(track) { tracks.height = track }
  if change.keyframes.opacity is some(track) { tracks.opacity = track }

  if change.text is some(given) and edit @layer.text is some(text) {
    if given.content is some(content) { text.content = content }
    text.height = given.height else text.height
  }
}

// The layer as a designer would write it by hand, where one that's hidden has no opacity.
pub fn Draft.into_layer(take self) -> Layer {
  require @first <= @last

  var layer = Layer { ..@layer, first: @first, last: @last }
  if @is_hidden {
    layer.opacity = 0
    layer.keyframes.opacity = []
  }

  layer
}
