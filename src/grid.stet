// A grid of cells, addressed as text is: x counts across from the left, and y down from the top.

pub data Point { x: Int, y: Int }

pub fn Point.plus(self, step: Point) -> Point { Point { x: @x + step.x, y: @y + step.y } }

pub fn Point.minus(self, step: Point) -> Point { Point { x: @x - step.x, y: @y - step.y } }

// Cells that only meet at a corner aren't neighbors, so a diagonal wall doesn't leak.
pub const neighbor_steps = [
  Point { x: 1, y: 0 },
  Point { x: -1, y: 0 },
  Point { x: 0, y: 1 },
  Point { x: 0, y: -1 },
]

// Each row is only as long as its line of text, so one long line doesn't widen all the others.
pub data Grid<T> { rows: List<List<T>> = [] }

// Returns none beyond the edge of what was typed.
pub fn Grid.get(self, point: Point) -> read T? { (try @rows.get(point.y)).get(point.x) }

test "a grid has nothing beyond the end of a short row" {
  grid = Grid<Int> { rows: [[1, 2], [3]] }
  expect grid.get(Point { x: 1, y: 0 }) == 2
  expect grid.get(Point { x: 1, y: 1 }) is none
  expect grid.get(Point { x: -1, y: 0 }) is none
  expect grid.get(Point { x: 0, y: 2 }) is none
}
