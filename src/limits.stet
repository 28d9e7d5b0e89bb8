// A channel's limits on how a notice may look on one frame. Sizes and speeds are shares of the
// cropped picture, so they don't depend on the resolution that it's delivered in.
part proofs/limits

import json { Json }
import ./layer { Layer }
import ./rect { Dot, Rect }
import ./units { FrameRate, Length, Percent, Thousandths }

const hundred_percent = 100_000  // In a Percent's units.

pub type PercentPerSecond = Thousandths where 0 <= it <= 10_000

pub data Limits {
  min_text_height: Percent,         // Of the picture's height.
  max_speed: PercentPerSecond = 0,  // Of the picture's height, whatever the direction.
  min_opacity: Percent = 100,
  margins: Margins = Margins {},
}

// Strips along the picture's edges that a notice has to stay out of, as shares of its height or
// width.
pub data Margins { top: Percent = 0, right: Percent = 0, bottom: Percent = 0, left: Percent = 0 }
  where top + bottom < 100 and left + right < 100, "the margins leave no room"

pub Limits is Json

// The limits that a fraction, such as 0.025 for 2.5%, would all but turn off.
pub type LimitName = min_text_height | margins | min_opacity

// Returns a limit that seems to be written as a fraction, if there's any.
internal fn Limits.find_fraction(self) -> LimitName? {
  claim (result is none) == @are_in_percent()

  Margins { top, right, bottom, left } = @margins
  if is_sliver(@min_text_height) { return :min_text_height }
  if [top, right, bottom, left].any(is_sliver) { return :margins }
  if 0 < @min_opacity <= 1 { return :min_opacity }
  none
}

fn is_sliver(share: Percent) -> Bool { 0 < share < 0.5 }

// The exact rule for which limits are accepted.
pub spec fn Limits.are_in_percent(self) -> Bool {
  Margins { top, right, bottom, left } = @margins
  (@min_opacity == 0 or @min_opacity > 1)
    and every share in [@min_text_height, top, right, bottom, left] { share == 0 or share >= 0.5 }
}

// Whether each limit is off, or else rules out a notice that's plainly unreadable: one with an
// opacity of 1%, or with letters or a gap of 5 pixels in a picture of 1,080. That's the purpose of
// the rule above, so a claim of this fails if the rule and the code are loosened together. It takes
// 5 pixels because the least share that's accepted, 0.5%, is 5.4 pixels there.
pub spec fn Limits.are_off_or_in_force(self) -> Bool {
  Margins { top, right, bottom, left } = @margins
  (@min_opacity == 0 or @min_opacity > 1)
    and every share in [@min_text_height, top, right, bottom, left] {
      share == 0 or not reaches(5, share, 1080)
    }
}

// Whether a length, in thousandths of a pixel, is at least `share` percent of `whole`.
spec fn reaches(length: Int, share: Percent, whole: Int) -> Bool {
  length * 100 * 1000 >= share.units * whole
}

// Letters stretch with their layer's box, and the direction that's squeezed more decides their
// size.
internal fn Limits.is_large_enough(self, layer: Layer, box: Rect, picture: Rect) -> Bool {
  spec stated = layer.text?.height.units else 0
  spec whole = picture.height.units

  // In each direction, stated * box / layer reaches the limit. The fraction is cleared.
  claim result
    == (layer.text is not none
      and reaches(stated * box.height.units, @min_text_height, whole * layer.height.units)
      and reaches(stated * box.width.units, @min_text_height, whole * layer.width.units))

  // Letters that are too small can't pass unless their box has grown in both directions.
  claim if result and (box.width <= layer.width or box.height <= layer.height) {
    reaches(stated, @min_text_height, whole)
  }

  text = layer.text else return false
  letters = i128(text.height.units) * hundred_percent
  least = i128(@min_text_height.units) * picture.height.units
  letters * box.height.units >= least * layer.height.units
    and letters * box.width.units >= least * layer.width.units
}

// Whether a point that moves this many thousandths of a pixel in one frame keeps to the speed
// limit. That is, distance * rate <= max_speed / 100 * height, squared and with the fractions
// cleared.
spec fn Limits.allows_step(self, across: Int, down: Int, picture: Rect, rate: FrameRate) -> Bool {
  squared_speed(across, rate) + squared_speed(down, rate)
    <= squared(@max_speed.units * picture.height.units)
}

spec fn squared(number: Int) -> Int { number * number }
spec fn squared_speed(step: Int, rate: FrameRate) -> Int { squared(step * rate.units * 100) }

// Judges the corner that moves farthest between two frames, so growing counts as moving.
internal fn Limits.is_still_enough(
  self,
  before: Rect,
  box: Rect,
  picture: Rect,
  rate: FrameRate,
) -> Bool {
  spec left = box.x.units - before.x.units
  spec top = box.y.units - before.y.units
  spec right = left + box.width.units - before.width.units
  spec bottom = top + box.height.units - before.height.units

  // Each of the four corners keeps to the limit.
  claim result
    == (@allows_step(left, top, picture, rate)
      and @allows_step(right, top, picture, rate)
      and @allows_step(left, bottom, picture, rate)
      and @allows_step(right, bottom, picture, rate))

  // A notice at rest always passes, and no other does if the channel allows no movement.
  claim if box == before { result }
  claim if @max_speed == 0 and result { box == before }

  across = max((box.x - before.x).abs(), (box.right() - before.right()).abs())
  down = max((box.y - before.y).abs(), (box.bottom() - before.bottom()).abs())
  proof farther_edge_decides(left, right, across.units, rate)
  proof farther_edge_decides(top, bottom, down.units, rate)

  // All three speeds are in hundred-millionths of a pixel per second.
  speed_across = i128(across.units) * rate.units * 100
  speed_down = i128(down.units) * rate.units * 100
  fastest = i128(@max_speed.units) * picture.height.units
  speed_across * speed_across + speed_down * speed_down <= fastest * fastest
}

// Whether all of the dot is at least a margin away from each edge of the picture.
spec fn Margins.leave(self, dot: Dot, picture: Rect) -> Bool {
  reaches(dot.x - picture.first_dot().x, @left, picture.width.units)
    and reaches(dot.y - picture.first_dot().y, @top, picture.height.units)
    and reaches(picture.last_dot().x - dot.x, @right, picture.width.units)
    and reaches(picture.last_dot().y - dot.y, @bottom, picture.height.units)
}

internal fn Limits.is_clear_of_margins(self, box: Rect, picture: Rect) -> Bool {
  claim if box.has_area() {
    result == every dot: Dot {
      if box.has(dot) { @margins.leave(dot, picture) }
    }
  }

  prove if box.has_area() { box.has(box.first_dot()) and box.has(box.last_dot()) }
  is_at_least(box.x - picture.x, @margins.left, picture.width)
    and is_at_least(box.y - picture.y, @margins.top, picture.height)
    and is_at_least(picture.right() - box.right(), @margins.right, picture.width)
    and is_at_least(picture.bottom() - box.bottom(), @margins.bottom, picture.height)
}

fn is_at_least(gap: Thousandths, share: Percent, whole: Length) -> Bool {
  i128(gap.units) * hundred_percent >= share.units * whole.units
}
