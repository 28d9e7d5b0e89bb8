// A rectangular layer of the master, and where it is on each frame.
import json { Json }
import ./rect { Dot, Rect }
import ./track { Track, value_at }
import ./units { Coordinate, Frame, Percent, PositiveLength, max_frames }

// A property that has keyframes takes its values from them, and not from its field here.
pub data Layer {
  name: Text,
  x: Coordinate,
  y: Coordinate,
  width: PositiveLength,
  height: PositiveLength,
  opacity: Percent = 100,
  first: Frame = 0,
  last: Frame = max_frames - 1,
  text: Lettering? = none,
  keyframes: Keyframes = Keyframes {},
} where first <= last, "last is before first"

// `height` is that of the letters when the layer has its stated width and height.
pub data Lettering { content: Text, height: PositiveLength }

pub data Keyframes {
  x: Track = [],
  y: Track = [],
  width: LengthTrack = [],
  height: LengthTrack = [],
  opacity: PercentTrack = [],
}

pub type LengthTrack = Track where it.all(keyframe => keyframe.value >= 0), "can't be negative"

pub type PercentTrack = Track
  where it.all(keyframe => 0 <= keyframe.value <= 100), "must stay within 0 to 100"

pub Layer is Json

pub data Pose { box: Rect, opacity: Percent }

spec fn animated(track: Track, resting: Coordinate, frame: Frame) -> Coordinate {
  value_at(track, frame) else resting
}

spec fn Layer.is_drawn(self, frame: Frame) -> Bool {
  @first <= frame <= @last
    and animated(@keyframes.opacity, @opacity, frame) > 0
    and animated(@keyframes.width, @width, frame) > 0
    and animated(@keyframes.height, @height, frame) > 0
}

// Returns none if the layer draws nothing on this frame of the master.
pub fn Layer.pose_at(self, frame: Frame) -> Pose? {
  claim (result is not none) == @is_drawn(frame)
  claim if result is some(pose) { pose.box.has_area() }
  claim if result is some(pose) {
    pose.box.x == animated(@keyframes.x, @x, frame)
      and pose.box.y == animated(@keyframes.y, @y, frame)
      and pose.box.width == animated(@keyframes.width, @width, frame)
      and pose.box.height == animated(@keyframes.height, @height, frame)
      and pose.opacity == animated(@keyframes.opacity, @opacity, frame)
  }

  if not @first <= frame <= @last { return none }
  opacity = value_at(@keyframes.opacity, frame) else @opacity
  width = value_at(@keyframes.width, frame) else @width
  height = value_at(@keyframes.height, frame) else @height
  if opacity == 0 or width == 0 or height == 0 { return none }

  x = value_at(@keyframes.x, frame) else @x
  y = value_at(@keyframes.y, frame) else @y
  Pose { box: Rect { x, y, width, height }, opacity }
}

// Whether the layer draws anything inside `area`, however faintly.
pub fn Layer.shows_in(self, area: Rect, frame: Frame) -> Bool {
  claim result
    == (@pose_at(frame) is some(drawn) and any dot: Dot { drawn.box.has(dot) and area.has(dot) })

  @pose_at(frame) is some(pose) and pose.box.overlaps(area)
}
