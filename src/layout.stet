// Finds the enclosed rooms of one floor.
import ./doors
import ./drawings { Drawing, Mark }
import ./enclosures as rules {
  cell_of, is_layout_of, has_rooms, is_at_edge, is_open, is_sealed, is_step,
}
import ./grid { Grid, Point }

// Rooms are numbered through the whole building.
pub type Cell = wall | door | outdoors | room(Size)

// `corner` is the first cell in reading order, and `area` is the number of cells.
pub data Enclosure { corner: Point, area: Int }

pub data Layout { cells: Grid<Cell>, column: Point }

pub fn Layout.at(self, point: Point) -> Cell { @cells.get(point) else :outdoors }

pub type DoorFlaw = blocked | ambiguous

// Returns the doors that join no rooms because of how they're drawn.
pub fn Layout.flawed_doors(self) -> List<(Point, DoorFlaw)> {
  var flawed = List<(Point, DoorFlaw)>()
  for y, row in @cells.rows {
    for x, cell in row {
      door = Point { x, y }
      if cell is :door and @is_blocked(door) { flawed.push((door, :blocked)) }
    }
  }

  for first in doors.find_ambiguous(self).firsts { flawed.push((first, :ambiguous)) }
  flawed
}

// A slash is blocked if nobody could walk through it, as at the corner of a room, or halfway
// through a thick wall.
fn Layout.is_blocked(self, door: Point) -> Bool {
  Point { x, y } = door
  across = [x - 1, x + 1].map(beside => @at(Point { x: beside, y }))
  down = [y - 1, y + 1].map(beside => @at(Point { x, y: beside }))
  across.has(:wall) and down.has(:wall)
}

// Cells that only meet at a corner aren't neighbors, so a diagonal wall doesn't leak.
pub const neighbor_steps = [
  Point { x: 1, y: 0 },
  Point { x: -1, y: 0 },
  Point { x: 0, y: 1 },
  Point { x: 0, y: -1 },
]

// Returns the enclosures in reading order, and numbers their cells from `first_room` on.
pub fn find_rooms(drawing: Drawing, first_room: Size) -> (Layout, List<Enclosure>) {
  claim is_layout_of(result.0, drawing.marks) and result.0.column == drawing.column
  claim has_rooms(result.0, first_room, first_room + result.1.size)
  claim every at, enclosure in result.1 {
    cell_of(result.0, enclosure.corner) is :room(room) and room == first_room + at
  }

  marks = drawing.marks
  cells = Grid<Cell> { rows: marks.rows.map(row => row.map(mark => cell_for(mark))) }
  var floor = Layout { cells, column: drawing.column }
  var is_seen = Grid<Bool> { rows: marks.rows.map(row => List.filled(row.size, false)) }
  var enclosures = List<Enclosure>()

  for y, row in marks.rows {
    for x, mark in row {
      invariant is_right_so_far(floor, marks, is_seen) and floor.column == drawing.column
      invariant has_rooms(floor, first_room, first_room + enclosures.size)
      invariant every at, enclosure in enclosures {
        cell_of(floor, enclosure.corner) is :room(room) and room == first_room + at
      }

      invariant every point: Point {
        if is_open(marks, point) and (point.y < y or (point.y == y and point.x < x)) {
          has(is_seen, point)
        }
      }

      if mark is not :space or is_seen.rows[y][x] { continue }
      corner = Point { x, y }
      room = first_room + enclosures.size
      if floor.explore(marks, corner, room, edit is_seen) is some(area) {
        enclosures.push(Enclosure { corner, area })
      }
    }
  }

  (floor, enclosures)
}

// Makes a room of the region around `start` and returns its area, unless it's outdoors.
fn Layout.explore(
  edit self,
  marks: Grid<Mark>,
  start: Point,
  room: Size,
  edit is_seen: Grid<Bool>,
) -> Int? {
  proved require is_right_so_far(self, marks, is_seen),
    is_open(marks, start),
    not has(is_seen, start)
  proved require every point: Point { cell_of(self, point) != :room(room) }
  claim is_right_so_far(self, marks, is_seen) and @column == old @column
  claim has(is_seen, start) and every point: Point {
    if has(old is_seen, point) { has(is_seen, point) }
  }

  claim if result is not none { cell_of(self, start) == :room(room) }
  claim every point: Point {
    cell_of(self, point) == cell_of(old self, point)
      or (result is not none
        and cell_of(old self, point) is :outdoors
        and cell_of(self, point) == :room(room))
  }

  region = flood(marks, start, edit is_seen)
  prove every from: Point, to: Point {
    if is_step(marks, from, to) and region.points.has(from) { region.points.has(to) }
  }

  prove every point in region.points { cell_of(self, point) is :outdoors }
  if not region.is_enclosed { return none }
  @fill(region.points, room)
  prove rules.rooms_are_connected(self, marks)
  region.points.size
}

fn Layout.fill(edit self, points: [Point], room: Size) {
  claim @column == old @column
  claim every point: Point {
    cell_of(self, point)
      == if points.has(point) { Cell.room(room) } else { cell_of(old self, point) }
  }

  for point in points { @cells.rows[point.y][point.x] = :room(room) }
}

// The layout is right for the regions that have been seen, and has no rooms anywhere else.
spec fn is_right_so_far(floor: Layout, marks: Grid<Mark>, is_seen: Grid<Bool>) -> Bool {
  opaque
  fits(is_seen, marks)
    and is_finished(is_seen, marks)
    and rules.keeps_marks(floor, marks)
    and rules.rooms_are_closed(floor, marks)
    and rules.rooms_are_connected(floor, marks)
    and (every point: Point {
      if cell_of(floor, point) is :room(_) { has(is_seen, point) }
    })
    and every area: [Point], point: Point {
      if rules.is_indoors(marks, area) and area.has(point) and has(is_seen, point) {
        cell_of(floor, point) is not :outdoors
      }
    }
}

// A space is outdoors until it's found to be enclosed.
table cell_for(mark: Mark) -> Cell {
  :space           => :outdoors
  :wall or :column => :wall
  :door            => :door
}

pub data Region { points: List<Point>, is_enclosed: Bool }

// Visits every space that can be reached from `start` without crossing a wall or a door.
pub fn flood(marks: Grid<Mark>, start: Point, edit is_seen: Grid<Bool>) -> Region {
  proved require fits(is_seen, marks), is_open(marks, start), not has(is_seen, start)
  proved require is_finished(is_seen, marks)
  claim fits(is_seen, marks) and is_finished(is_seen, marks) and result.points.has(start)
  claim every point: Point {
    has(is_seen, point) == (has(old is_seen, point) or result.points.has(point))
  }

  claim every point in result.points { is_open(marks, point) and not has(old is_seen, point) }
  claim result.is_enclosed == every point in result.points { not is_at_edge(marks, point) }
  claim is_reached_from(marks, start, result.points)

  var points: List<Point> = [start], is_enclosed = true, visited = 0
  is_seen.rows[start.y][start.x] = true
  while visited < points.size {
    invariant every point: Point {
      has(is_seen, point) == (has(old is_seen, point) or points.has(point))
    }

    invariant every point in points { is_open(marks, point) and not has(old is_seen, point) }
    invariant is_reached_from(marks, start, points)
    invariant every at in 0..visited {
      every to: Point {
        if is_step(marks, points[at], to) { has(is_seen, to) }
      }
    }

    here = points[visited]
    for step in neighbor_steps {
      if not visit(marks, here.plus(step), edit is_seen, edit points) { is_enclosed = false }
    }

    visited += 1
  }

  Region { points, is_enclosed }
}

// Adds the point if it's a space that hasn't been seen. Returns false if it's beyond the edge.
fn visit(
  marks: Grid<Mark>,
  next: Point,
  edit is_seen: Grid<Bool>,
  edit points: List<Point>,
) -> Bool {
  proved require fits(is_seen, marks)
  claim fits(is_seen, marks) and result == rules.is_typed(marks, next.x, next.y)
  claim every point: Point {
    has(is_seen, point) == (has(old is_seen, point) or (point == next and is_open(marks, next)))
  }

  claim points
    == if is_open(marks, next) and not has(old is_seen, next) {
      old points + [next]
    } else {
      old points
    }

  mark = marks.get(next) else return false
  if mark is :space and not is_seen.rows[next.y][next.x] {
    is_seen.rows[next.y][next.x] = true
    points.push(next)
  }

  true
}

pub spec fn fits(grid: Grid<Bool>, marks: Grid<Mark>) -> Bool {
  grid.rows.size == marks.rows.size
    and every y in 0..marks.rows.size { grid.rows[y].size == marks.rows[y].size }
}

pub spec fn has(is_seen: Grid<Bool>, point: Point) -> Bool {
  0 <= point.y < is_seen.rows.size
    and 0 <= point.x < is_seen.rows[point.y].size
    and is_seen.rows[point.y][point.x]
}

// No region has been seen only in part.
pub spec fn is_finished(is_seen: Grid<Bool>, marks: Grid<Mark>) -> Bool {
  every from: Point, to: Point {
    if is_step(marks, from, to) and has(is_seen, from) { has(is_seen, to) }
  }
}

pub spec fn is_reached_from(marks: Grid<Mark>, start: Point, points: [Point]) -> Bool {
  every area: [Point] {
    if is_sealed(marks, area) {
      every point in points { area.has(point) == area.has(start) }
    }
  }
}
