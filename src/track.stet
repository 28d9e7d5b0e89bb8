// One animated property of a layer, and its value between keyframes.
import json { Json }
import ./units { Coordinate, Frame, Thousandths, max_frames }

// How a value travels from one keyframe to the next.
pub type Easing = linear | hold | ease_in | ease_out | ease_in_out

pub data Keyframe { frame: Frame, value: Coordinate, easing: Easing = :linear }

pub Keyframe is Json

pub type Track = List<Keyframe> where is_in_order(it), "must have rising frame numbers"

fn is_in_order(keyframes: [Keyframe]) -> Bool {
  claim result == every at in 1..keyframes.size { keyframes[at - 1].frame < keyframes[at].frame }

  for at in 1..keyframes.size {
    if keyframes[at - 1].frame >= keyframes[at].frame { return false }
  }

  true
}

// The share of the way that's done after `step` of `steps` frames, as a numerator and a
// denominator.
fn Easing.progress(self, step: Frame, steps: Frame) -> (Int, Int) {
  require step < steps
  claim 0 <= result.0 <= result.1 and result.1 > 0

  match self {
    :linear => (step, steps)
    :hold => (0, 1)
    :ease_in => (step * step, steps * steps)
    :ease_out => (step * (2 * steps - step), steps * steps)
    :ease_in_out => (step * step * (3 * steps - 2 * step), steps * steps * steps)
  }
}

// A value's nearest thousandth, with a half going upward, and what that leaves out: the value is
// exactly `excess / whole` of a thousandth more than `rounded`.
pub data Sample { rounded: Coordinate, excess: Int = 0, whole: Denominator = 1 }
  where -whole <= 2 * i128(excess) < whole

pub type Denominator = Int where 1 <= it <= max_frames * max_frames * max_frames

// The exact value, in thousandths, is this divided by `whole`.
spec fn Sample.numerator(self) -> Int { @rounded.units * @whole + @excess }

spec fn Sample.is_within(self, low: Thousandths, high: Thousandths) -> Bool {
  (low < @rounded or (low == @rounded and @excess >= 0))
    and (@rounded < high or (@rounded == high and @excess <= 0))
}

// Rounds a length so that it ends at the nearest thousandth to its exact end. If it were rounded
// by itself, its error would add to the start's, and edges that only touch could cross.
pub inline fn Sample.length_from(self, start: Sample) -> Thousandths {
  spec scale = start.whole * @whole
  spec end = start.numerator() * @whole + @numerator() * start.whole
  claim -scale < 2 * ((start.rounded.units + result.units) * scale - end) <= scale
  claim if @is_within(0, 1_000_000) { 0 <= result <= 1_000_000 }

  if @excess == 0 { return @rounded }  // Most layers keep their size.
  excess = i128(start.excess) * @whole + i128(@excess) * start.whole
  whole = i128(start.whole) * @whole
  if 2 * excess >= whole { return @rounded + 0.001 }
  if 2 * excess < -whole { return @rounded - 0.001 }
  @rounded
}

fn interpolate(from: Keyframe, to: Keyframe, frame: Frame) -> Sample {
  require from.frame <= frame < to.frame

  // It's the easing's exact share of the way.
  spec share = from.easing.progress(frame - from.frame, to.frame - from.frame)
  spec exact = from.value.units * share.1 + (to.value.units - from.value.units) * share.0
  claim result.numerator() == exact and result.whole == share.1
  claim if frame == from.frame or from.easing is :hold {
    result.rounded == from.value and result.excess == 0
  }

  // A value never overshoots the keyframes on either side of it.
  claim result.is_within(min(from.value, to.value), max(from.value, to.value))

  (done, whole) = from.easing.progress(frame - from.frame, to.frame - from.frame)
  distance = i128(to.value.units - from.value.units)
  moved = (2 * distance * done + whole).floor_div(2 * i128(whole))
  Sample {
    rounded: Thousandths.units(from.value.units + Int(moved)),
    excess: Int(distance * done - moved * whole),
    whole,
  }
}

// A track holds its first value before it starts, and its last after it ends. Returns none if it
// has no keyframes.
pub inline fn value_at(track: Track, frame: Frame) -> Sample? {
  claim (result is none) == track.is_empty()
  claim if track.first() is some(first) and frame < first.frame {
    result == Sample { rounded: first.value }
  }

  claim if track.last() is some(last) and frame >= last.frame {
    result == Sample { rounded: last.value }
  }

  claim every at in 1..track.size {
    if track[at - 1].frame <= frame < track[at].frame {
      result == interpolate(track[at - 1], track[at], frame)
    }
  }

  if track.is_empty() { return none }
  next = track.partition_point(keyframe => keyframe.frame <= frame)
  if next == 0 { return Sample { rounded: track[0].value } }
  if next == track.size { return Sample { rounded: track[next - 1].value } }
  interpolate(track[next - 1], track[next], frame)
}
