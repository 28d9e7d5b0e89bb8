// Upright rectangles, in the master's pixels.
import ./units { Coordinate, Length, Thousandths }

pub data Rect { x: Coordinate, y: Coordinate, width: Length, height: Length }

// A square that's a thousandth of a pixel wide, given by its top left corner in thousandths. Every
// rectangle is made of whole dots, so claims can treat it as the set of them.
pub spec data Dot { x: Int, y: Int }

pub spec fn Rect.has(self, dot: Dot) -> Bool {
  0 <= dot.x - @x.units < @width.units and 0 <= dot.y - @y.units < @height.units
}

pub spec fn Rect.has_area(self) -> Bool { @width > 0 and @height > 0 }
pub spec fn Rect.first_dot(self) -> Dot { Dot { x: @x.units, y: @y.units } }

pub spec fn Rect.last_dot(self) -> Dot {
  Dot { x: @x.units + @width.units - 1, y: @y.units + @height.units - 1 }
}

pub fn Rect.right(self) -> Thousandths { @x + @width }
pub fn Rect.bottom(self) -> Thousandths { @y + @height }

// Whether the two share some area. Touching along an edge doesn't count.
pub fn Rect.overlaps(self, other: Rect) -> Bool {
  claim result == any dot: Dot { @has(dot) and other.has(dot) }

  spec corner = Dot { x: max(@x, other.x).units, y: max(@y, other.y).units }
  prove (@has(corner) and other.has(corner)) == any dot: Dot { @has(dot) and other.has(dot) }
  max(@x, other.x) < min(@right(), other.right())
    and max(@y, other.y) < min(@bottom(), other.bottom())
}

// Returns the area that the two share, if there is any.
pub fn Rect.part_in(self, other: Rect) -> Rect? {
  claim (result is not none) == @overlaps(other)
  claim if result is some(part) {
    every dot: Dot { part.has(dot) == (@has(dot) and other.has(dot)) }
  }

  if not @overlaps(other) { return none }
  x = max(@x, other.x)
  y = max(@y, other.y)
  Rect { x, y, width: min(@right(), other.right()) - x, height: min(@bottom(), other.bottom()) - y }
}

pub fn Rect.contains(self, inner: Rect) -> Bool {
  claim if inner.has_area() {
    result == every dot: Dot {
      if inner.has(dot) { @has(dot) }
    }
  }

  prove if inner.has_area() { inner.has(inner.first_dot()) and inner.has(inner.last_dot()) }
  @x <= inner.x and @y <= inner.y and inner.right() <= @right() and inner.bottom() <= @bottom()
}
