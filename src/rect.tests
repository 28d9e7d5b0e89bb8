type Small = Int where 0 <= it <= 4
data Grid { x: Small, y: Small, width: Small, height: Small }

fn Grid.rect(self) -> Rect {
  Rect {
    x: Thousandths.units(@x),
    y: Thousandths.units(@y),
    width: Thousandths.units(@width),
    height: Thousandths.units(@height),
  }
}

fn Grid.cells(self) -> Set<(Int, Int)> {
  var cells = Set<(Int, Int)>()
  for x in @x..@x + @width {
    for y in @y..@y + @height { cells.add((x, y)) }
  }

  cells
}

test "rectangles behave as their sets of cells" (a: Grid, b: Grid) {
  expect a.rect().overlaps(b.rect()) == a.cells().has_any(b.cells())
  if not b.cells().is_empty() {
    expect a.rect().contains(b.rect()) == a.cells().has_all(b.cells())
  }
}
