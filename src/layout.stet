// Finds the enclosed rooms of one floor.
import ./drawings { Drawing, Mark }
import ./grid { Grid, Point }

// Rooms are numbered through the whole building.
pub type Cell = wall | door | outdoors | room(Size)

// `corner` is the first cell in reading order, and `area` is the number of cells.
pub data Enclosure { corner: Point, area: Int }

pub data Layout { cells: Grid<Cell>, column: Point }

pub fn Layout.at(self, point: Point) -> Cell { @cells.get(point) else :outdoors }

// Returns the doors that nobody could walk through, such as one at the corner of a room, or one
// that only goes halfway through a thick wall.
pub fn Layout.blocked_doors(self) -> List<Point> {
  var blocked = List<Point>()
  for y, row in @cells.rows {
    for x, cell in row {
      if cell is not :door { continue }
      is_blocked_across = [x - 1, x + 1].any(beside => @at(Point { x: beside, y }) is :wall)
      is_blocked_down = [y - 1, y + 1].any(beside => @at(Point { x, y: beside }) is :wall)
      if is_blocked_across and is_blocked_down { blocked.push(Point { x, y }) }
    }
  }

  blocked
}

// Cells that only meet at a corner aren't neighbors, so a diagonal wall doesn't leak.
const neighbor_steps = [
  Point { x: 1, y: 0 },
  Point { x: -1, y: 0 },
  Point { x: 0, y: 1 },
  Point { x: 0, y: -1 },
]

// Returns the enclosures in reading order, and numbers their cells from `first_room` on.
pub fn find_rooms(drawing: Drawing, first_room: Size) -> (Layout, List<Enclosure>) {
  marks = drawing.marks
  var cells = Grid<Cell> { rows: marks.rows.map(row => row.map(mark => cell_for(mark))) }
  var is_seen = Grid<Bool> { rows: marks.rows.map(row => List.filled(row.size, false)) }
  var enclosures = List<Enclosure>()
  for y, row in marks.rows {
    for x, mark in row {
      if mark is not :space or is_seen.rows[y][x] { continue }
      corner = Point { x, y }
      region = flood(marks, corner, edit is_seen)
      if not region.is_enclosed { continue }

      room = first_room + enclosures.size
      for point in region.points { cells.rows[point.y][point.x] = :room(room) }
      enclosures.push(Enclosure { corner, area: region.points.size })
    }
  }

  (Layout { cells, column: drawing.column }, enclosures)
}

// A space is outdoors until it's found to be enclosed.
table cell_for(mark: Mark) -> Cell {
  :space           => :outdoors
  :wall or :column => :wall
  :door            => :door
}

data Region { points: List<Point>, is_enclosed: Bool }

// Visits every space that can be reached from `start` without crossing a wall or a door.
fn flood(marks: Grid<Mark>, start: Point, edit is_seen: Grid<Bool>) -> Region {
  var points: List<Point> = [start], is_enclosed = true, visited = 0
  is_seen.rows[start.y][start.x] = true
  while visited < points.size {
    for step in neighbor_steps {
      next = points[visited].plus(step)
      match marks.get(next) {
        none => is_enclosed = false
        some(:space) if not is_seen.rows[next.y][next.x] => {
          is_seen.rows[next.y][next.x] = true
          points.push(next)
        }
        else => {}
      }
    }

    visited += 1
  }

  Region { points, is_enclosed }
}
