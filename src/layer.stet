// A rectangular layer of the master, and where it is on each frame.
import json { Json }
import ./rect { Dot, Rect }
import ./track { Sample, Track, value_at }
import ./units { Coordinate, Frame, Percent, PositiveLength, max_frames }

// A property that has keyframes takes its values from them, and not from its field here.
pub data Layer {
  name: Text,
  x: Coordinate,
  y: Coordinate,
  width: PositiveLength,
  height: PositiveLength,
  opacity: Percent = 100,
  first: Frame = 0,
  last: Frame = max_frames - 1,
  text: Lettering? = none,
  keyframes: Keyframes = Keyframes {},
} where first <= last, "last is before first"

// `height` is that of the letters when the layer has its stated width and height.
pub data Lettering { content: Text, height: PositiveLength }

pub data Keyframes {
  x: Track = [],
  y: Track = [],
  width: LengthTrack = [],
  height: LengthTrack = [],
  opacity: PercentTrack = [],
}

pub type LengthTrack = Track where it.all(keyframe => keyframe.value >= 0), "can't be negative"

pub type PercentTrack = Track
  where it.all(keyframe => 0 <= keyframe.value <= 100), "must stay within 0 to 100"

pub Layer is Json

pub data Pose { box: Rect, opacity: Percent }

inline fn animated(track: Track, resting: Coordinate, frame: Frame) -> Sample {
  claim if track.is_empty() {
    result.rounded == resting and result.excess == 0
  } else {
    value_at(track, frame) == result
  }

  value_at(track, frame) else Sample { rounded: resting }
}

// Returns none if the layer draws nothing on this frame of the master.
internal fn Layer.pose_at(self, frame: Frame) -> Pose? {
  spec left = animated(@keyframes.x, @x, frame)
  spec top = animated(@keyframes.y, @y, frame)
  spec across = animated(@keyframes.width, @width, frame).length_from(left)
  spec down = animated(@keyframes.height, @height, frame).length_from(top)
  spec strength = animated(@keyframes.opacity, @opacity, frame).rounded
  claim (result is not none)
    == (@first <= frame <= @last and strength > 0 and across > 0 and down > 0)
  claim never panics
  claim if result is some(pose) { pose.box.has_area() }
  claim if result is some(pose) {
    pose.box.x == left.rounded
      and pose.box.y == top.rounded
      and pose.box.width == across
      and pose.box.height == down
      and pose.opacity == strength
  }

  if not @first <= frame <= @last { return none }
  opacity = animated(@keyframes.opacity, @opacity, frame).rounded
  if opacity == 0 { return none }

  x = animated(@keyframes.x, @x, frame)
  y = animated(@keyframes.y, @y, frame)
  width = animated(@keyframes.width, @width, frame).length_from(x)
  height = animated(@keyframes.height, @height, frame).length_from(y)
  if width == 0 or height == 0 { return none }
  Pose { box: Rect { x: x.rounded, y: y.rounded, width, height }, opacity }
}

// Whether the layer draws anything inside `area`, however faintly.
internal fn Layer.shows_in(self, area: Rect, frame: Frame) -> Bool {
  claim result
    == (@pose_at(frame) is some(drawn) and any dot: Dot { drawn.box.has(dot) and area.has(dot) })

  @pose_at(frame) is some(pose) and pose.box.overlaps(area)
}

// Whether the layer is opaque, and its box takes in all of `area`.
internal fn Layer.covers_all_of(self, area: Rect, frame: Frame) -> Bool {
  claim if area.has_area() {
    result
      == (@pose_at(frame) is some(drawn) and drawn.opacity == 100 and every dot: Dot {
        if area.has(dot) { drawn.box.has(dot) }
      })
  }

  @pose_at(frame) is some(pose) and pose.opacity == 100 and pose.box.contains(area)
}
