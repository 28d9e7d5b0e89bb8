// What a layout changes in one of the master's layers, and the layer that its changes leave.
import json { Json }
import ./layer { Keyframes, Layer, LengthTrack, Lettering, PercentTrack }
import ./track { Track }
import ./units { Coordinate, Frame, Percent, PositiveLength }

// Whatever is none stays as it was. A plain value also drops its property's earlier keyframes.
pub data Change {
  name: Text,  // The layer's.
  x: Coordinate? = none,
  y: Coordinate? = none,
  width: PositiveLength? = none,
  height: PositiveLength? = none,
  opacity: Percent? = none,
  first: Frame? = none,
  last: Frame? = none,
  text: TextChange? = none,
  keyframes: KeyframesChange = KeyframesChange {},
  hidden: Bool? = none,
}

pub data TextChange { content: Text? = none, height: PositiveLength? = none }

// An empty list drops a property's keyframes.
pub data KeyframesChange {
  x: Track? = none,
  y: Track? = none,
  width: LengthTrack? = none,
  height: LengthTrack? = none,
  opacity: PercentTrack? = none,
}

// A null is refused, since it could mean either "keep" or "drop".
pub Change is Json { null_is_none = false }
pub TextChange is Json { null_is_none = false }
pub KeyframesChange is Json { null_is_none = false }

// A layer partway through its changes. Its frames are kept apart from it, since one change may put
// `last` before `first` and the next may mend that. Hiding is too, so that it can be undone.
pub data Draft { layer: Layer, first: Frame, last: Frame, is_hidden: Bool }

// The value from the last of the changes that gives one.
spec fn latest<T: Exact>(changes: [Change], given: fn(Change) -> T?, original: T) -> T {
  final = changes.last() else return original
  given(final) else latest(changes[..changes.size - 1], given, original)
}

// The keyframes that a change leaves a property with, or none if it doesn't mention the property.
spec fn track_from<T: Exact>(plain: Coordinate?, keyframes: T?, empty: T) -> T? {
  if keyframes is none and plain is not none { empty } else { keyframes }
}

pub spec fn is_hidden_by(changes: [Change]) -> Bool { latest(changes, c => c.hidden, false) }

// What the changes leave, worked out for each field by itself.
pub spec fn draft_of(layer: Layer, changes: [Change]) -> Draft {
  opaque
  tracks = layer.keyframes
  empty = Keyframes {}
  keyframes = Keyframes {
    x: latest(changes, c => track_from(c.x, c.keyframes.x, empty.x), tracks.x),
    y: latest(changes, c => track_from(c.y, c.keyframes.y, empty.y), tracks.y),
    width: latest(changes, c => track_from(c.width, c.keyframes.width, empty.width), tracks.width),
    height: latest(
      changes,
      c => track_from(c.height, c.keyframes.height, empty.height),
      tracks.height,
    ),
    opacity: latest(
      changes,
      c => track_from(c.opacity, c.keyframes.opacity, empty.opacity),
      tracks.opacity,
    ),
  }

  text: Lettering? = if layer.text is some(original) {
    Lettering {
      content: latest(changes, c => c.text?.content, original.content),
      height: latest(changes, c => c.text?.height, original.height),
    }
  } else {
    none
  }

  Draft {
    layer: Layer {
      ..layer,
      x: latest(changes, c => c.x, layer.x),
      y: latest(changes, c => c.y, layer.y),
      width: latest(changes, c => c.width, layer.width),
      height: latest(changes, c => c.height, layer.height),
      opacity: latest(changes, c => c.opacity, layer.opacity),
      text,
      keyframes,
    },
    first: latest(changes, c => c.first, layer.first),
    last: latest(changes, c => c.last, layer.last),
    is_hidden: is_hidden_by(changes),
  }
}

// A draft that ends before it begins is refused, so its `last` here doesn't matter.
pub spec fn Draft.as_written(self) -> Layer {
  layer = Layer { ..@layer, first: @first, last: max(@first, @last) }
  if not @is_hidden { return layer }
  Layer { ..layer, opacity: 0, keyframes: Keyframes { ..layer.keyframes, opacity: [] } }
}

// Applies the changes in order, so the later one wins.
pub fn Draft.new(take layer: Layer, changes: [Change]) -> Draft {
  claim result == draft_of(old layer, changes)

  var draft = Draft { first: layer.first, last: layer.last, is_hidden: false, layer }
  for change in changes { draft.apply(change) }
  draft
}

fn Draft.apply(edit self, change: Change) {
  @first = change.first else @first
  @last = change.last else @last
  @is_hidden = change.hidden else @is_hidden

  @layer.x = change.x else @layer.x
  @layer.y = change.y else @layer.y
  @layer.width = change.width else @layer.width
  @layer.height = change.height else @layer.height
  @layer.opacity = change.opacity else @layer.opacity

  edit tracks = @layer.keyframes
  if change.x is not none { tracks.x = [] }
  if change.y is not none { tracks.y = [] }
  if change.width is not none { tracks.width = [] }
  if change.height is not none { tracks.height = [] }
  if change.opacity is not none { tracks.opacity = [] }

  if change.keyframes.x is some(track) { tracks.x = track }
  if change.keyframes.y is some(track) { tracks.y = track }
  if change.keyframes.width is some(track) { tracks.width = track }
  if change.keyframes.height is some(track) { tracks.height = track }
  if change.keyframes.opacity is some(track) { tracks.opacity = track }

  if change.text is some(given) and edit @layer.text is some(text) {
    if given.content is some(content) { text.content = content }
    text.height = given.height else text.height
  }
}

// The layer as a designer would write it by hand, where one that's hidden has no opacity.
pub fn Draft.into_layer(take self) -> Layer {
  require @first <= @last
  claim result == (old self).as_written()

  // A hidden layer covers nothing and keeps no claim.
  claim if old @is_hidden {
    every frame: Frame { result.pose_at(frame) is none }
  }

  var layer = Layer { ..@layer, first: @first, last: @last }
  if @is_hidden {
    layer.opacity = 0
    layer.keyframes.opacity = []
  }

  layer
}
