// A channel's limits on how a notice may look on one frame. Sizes and speeds are shares of the
// cropped picture, so they don't depend on the resolution that it's delivered in.
import json { Json }
import ./layer { Layer }
import ./rect { Rect }
import ./units { FrameRate, Length, Percent, Thousandths }

const hundred_percent = 100_000  // In a Percent's units.

pub type PercentPerSecond = Thousandths where 0 <= it <= 10_000

pub data Limits {
  min_text_height: Percent,         // Of the picture's height.
  max_speed: PercentPerSecond = 0,  // Of the picture's height, whatever the direction.
  min_opacity: Percent = 100,
  margins: Margins = Margins {},
}

// Strips along the picture's edges that a notice has to stay out of, as shares of its height or
// width.
pub data Margins { top: Percent = 0, right: Percent = 0, bottom: Percent = 0, left: Percent = 0 }
  where top + bottom < 100 and left + right < 100, "the margins leave no room"

pub Limits is Json

// Letters stretch with their layer's box, and the direction that's squeezed more decides their
// size.
pub fn Limits.is_large_enough(self, layer: Layer, box: Rect, picture: Rect) -> Bool {
  text = layer.text else return false
  letters = i128(text.height.units) * hundred_percent
  least = i128(@min_text_height.units) * picture.height.units
  letters * box.height.units >= least * layer.height.units
    and letters * box.width.units >= least * layer.width.units
}

// Judges the corner that moves farthest between two frames, so growing counts as moving.
pub fn Limits.is_still_enough(
  self,
  before: Rect,
  box: Rect,
  picture: Rect,
  rate: FrameRate,
) -> Bool {
  across = max((box.x - before.x).abs(), (box.right() - before.right()).abs())
  down = max((box.y - before.y).abs(), (box.bottom() - before.bottom()).abs())

  // All three speeds are in hundred-millionths of a pixel per second.
  speed_across = i128(across.units) * rate.units * 100
  speed_down = i128(down.units) * rate.units * 100
  fastest = i128(@max_speed.units) * picture.height.units
  speed_across * speed_across + speed_down * speed_down <= fastest * fastest
}

pub fn Limits.is_clear_of_margins(self, box: Rect, picture: Rect) -> Bool {
  is_at_least(box.x - picture.x, @margins.left, picture.width)
    and is_at_least(box.y - picture.y, @margins.top, picture.height)
    and is_at_least(picture.right() - box.right(), @margins.right, picture.width)
    and is_at_least(picture.bottom() - box.bottom(), @margins.bottom, picture.height)
}

fn is_at_least(gap: Thousandths, share: Percent, whole: Length) -> Bool {
  i128(gap.units) * hundred_percent >= share.units * whole.units
}
