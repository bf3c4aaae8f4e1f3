// Splits a set of a grid's cells into regions whose cells share sides. The regions of a floor's
// spaces are its rooms and the outdoors, and those of its door slashes are its doors.
import ./grid { Grid, Point, neighbor_steps }

pub type CellSet { flags: Grid<Bool> }

pub fn CellSet.of<T>(cells: Grid<T>, is_member: fn(T) -> Bool) -> CellSet {
  claim every point: Point { result.is_on_grid(point) == (cells.get(point) is not none) }
  claim every point: Point {
    result.has(point) == (cells.get(point) is some(cell) and is_member(cell))
  }

  CellSet { flags: Grid { rows: cells.rows.map(row => row.map(cell => is_member(cell))) } }
}

pub fn CellSet.has(self, point: Point) -> Bool { @flags.get(point) == true }

pub spec fn CellSet.is_on_grid(self, point: Point) -> Bool {
  0 <= point.y < @flags.rows.size and 0 <= point.x < @flags.rows[point.y].size
}

pub fn CellSet.add_all(edit self, points: [Point]) {
  claim every point: Point { @has(point) == ((old self).has(point) or points.has(point)) }

  for point in points { @flags.rows[point.y][point.x] = true }
}

// A region is enclosed if no step from it leads off the grid.
pub data Region { points: List<Point>, is_enclosed: Bool }

// Takes out every cell that can be reached from `start` without leaving the set.
pub fn CellSet.remove_region(edit self, start: Point) -> Region {
  proved require @has(start)
  claim every point: Point { @is_on_grid(point) == (old self).is_on_grid(point) }
  claim every point: Point {
    @has(point) == ((old self).has(point) and not result.points.has(point))
  }

  claim result.points.has(start) and every point in result.points { (old self).has(point) }
  claim (old self).has_no_way_out(result.points) and (old self).connects(start, result.points)
  claim result.is_enclosed == every point in result.points { @surrounds(point) }

  var points: List<Point> = [start], is_enclosed = true, visited = 0
  @flags.rows[start.y][start.x] = false
  while visited < points.size {
    invariant every point: Point {
      @has(point) == ((old self).has(point) and not points.has(point))
    }

    invariant every point in points { (old self).has(point) }

    // Each point was reached from `start`, and those that were visited have no neighbors left.
    invariant (old self).connects(start, points)
    invariant every at in 0..visited {
      every to: Point {
        if share_a_side(points[at], to) { not @has(to) }
      }
    }

    here = points[visited]
    for step in neighbor_steps {
      if not @move_to(here.plus(step), edit points) { is_enclosed = false }
    }

    visited += 1
  }

  Region { points, is_enclosed }
}

// Moves the cell from the set to the list, if the set has it. Returns false if it's off the grid.
fn CellSet.move_to(edit self, next: Point, edit points: List<Point>) -> Bool {
  claim result == @is_on_grid(next)
  claim every point: Point { @is_on_grid(point) == (old self).is_on_grid(point) }
  claim every point: Point { @has(point) == ((old self).has(point) and point != next) }
  claim points == if (old self).has(next) { old points + [next] } else { old points }

  is_member = @flags.get(next) else return false
  if is_member {
    @flags.rows[next.y][next.x] = false
    points.push(next)
  }

  true
}

pub spec fn share_a_side(a: Point, b: Point) -> Bool { (a.x - b.x).abs() + (a.y - b.y).abs() == 1 }

// No step from one of the set's cells to another leads out of the area.
pub spec fn CellSet.has_no_way_out(self, area: [Point]) -> Bool {
  every from: Point, to: Point {
    if @has(from) and @has(to) and share_a_side(from, to) and area.has(from) { area.has(to) }
  }
}

// Each of the points can be reached from `start` by steps between the set's cells.
pub spec fn CellSet.connects(self, start: Point, points: [Point]) -> Bool {
  every area: [Point] {
    if @has_no_way_out(area) {
      every point in points { area.has(point) == area.has(start) }
    }
  }
}

// All four of the point's neighbors are on the grid.
pub spec fn CellSet.surrounds(self, point: Point) -> Bool {
  Point { x, y } = point
  @is_on_grid(Point { x: x - 1, y })
    and @is_on_grid(Point { x: x + 1, y })
    and @is_on_grid(Point { x, y: y - 1 })
    and @is_on_grid(Point { x, y: y + 1 })
}

test "a region has the cells that share sides, and not those that meet at a corner" {
  var cells = CellSet.of(Grid<Int> { rows: [[1, 1, 0], [0, 0, 1, 0], [0, 1, 0]] }, it => it == 1)
  (corner, middle) = (Point { x: 0, y: 0 }, Point { x: 2, y: 1 })
  expect cells.remove_region(corner)
    == Region { points: [corner, Point { x: 1, y: 0 }], is_enclosed: false }
  expect not cells.has(corner) and cells.has(middle)
  expect cells.remove_region(middle) == Region { points: [middle], is_enclosed: true }
}
