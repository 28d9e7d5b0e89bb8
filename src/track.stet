// One animated property of a layer, and its value between keyframes.
import json { Json }
import ./units { Coordinate, Frame, Thousandths }

// How a value travels from one keyframe to the next.
pub type Easing = linear | hold | ease_in | ease_out | ease_in_out

pub data Keyframe { frame: Frame, value: Coordinate, easing: Easing = :linear }

pub Keyframe is Json

pub type Track = List<Keyframe> where is_in_order(it), "must have rising frame numbers"

fn is_in_order(keyframes: [Keyframe]) -> Bool {
  claim result == every at in 1..keyframes.size { keyframes[at - 1].frame < keyframes[at].frame }

  for at in 1..keyframes.size {
    if keyframes[at - 1].frame >= keyframes[at].frame { return false }
  }

  true
}

// The share of the way that's done after `step` of `steps` frames, as a numerator and a
// denominator.
fn Easing.progress(self, step: Frame, steps: Frame) -> (Int, Int) {
  require step < steps
  claim 0 <= result.0 <= result.1 and result.1 > 0

  match self {
    :linear => (step, steps)
    :hold => (0, 1)
    :ease_in => (step * step, steps * steps)
    :ease_out => (step * (2 * steps - step), steps * steps)
    :ease_in_out => (step * step * (3 * steps - 2 * step), steps * steps * steps)
  }
}

// Rounds to the nearest thousandth, and a half upward.
fn interpolate(from: Keyframe, to: Keyframe, frame: Frame) -> Coordinate {
  require from.frame <= frame < to.frame

  // It's within half a thousandth of the easing's exact share of the way.
  spec share = from.easing.progress(frame - from.frame, to.frame - from.frame)
  spec exact = from.value.units * share.1 + (to.value.units - from.value.units) * share.0
  claim -share.1 < 2 * (result.units * share.1 - exact) <= share.1
  claim if frame == from.frame or from.easing is :hold { result == from.value }

  // A value never overshoots the keyframes on either side of it.
  claim min(from.value, to.value) <= result <= max(from.value, to.value)

  (done, whole) = from.easing.progress(frame - from.frame, to.frame - from.frame)
  distance = i128(to.value.units - from.value.units)
  moved = (2 * distance * done + whole).floor_div(2 * i128(whole))
  Thousandths.units(from.value.units + Int(moved))
}

// A track holds its first value before it starts, and its last after it ends. Returns none if it
// has no keyframes.
pub fn value_at(track: Track, frame: Frame) -> Coordinate? {
  claim (result is none) == track.is_empty()
  claim if track.first() is some(first) and frame < first.frame { result == first.value }
  claim if track.last() is some(last) and frame >= last.frame { result == last.value }
  claim every at in 1..track.size {
    if track[at - 1].frame <= frame < track[at].frame {
      result == interpolate(track[at - 1], track[at], frame)
    }
  }

  next = track.partition_point(keyframe => keyframe.frame <= frame)
  if next == 0 { return track.first()?.value }
  if next == track.size { return track[next - 1].value }
  interpolate(track[next - 1], track[next], frame)
}
