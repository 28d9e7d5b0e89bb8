// Upright rectangles, in the master's pixels.
import ./units { Coordinate, Length, Thousandths }

pub data Rect { x: Coordinate, y: Coordinate, width: Length, height: Length }

pub fn Rect.right(self) -> Thousandths { @x + @width }
pub fn Rect.bottom(self) -> Thousandths { @y + @height }

// Whether the two share some area. Touching along an edge doesn't count.
pub fn Rect.overlaps(self, other: Rect) -> Bool {
  max(@x, other.x) < min(@right(), other.right())
    and max(@y, other.y) < min(@bottom(), other.bottom())
}

pub fn Rect.contains(self, inner: Rect) -> Bool {
  @x <= inner.x and @y <= inner.y and inner.right() <= @right() and inner.bottom() <= @bottom()
}
