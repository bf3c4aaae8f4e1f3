// Finds the doors that open onto more than two rooms. Slashes that touch, side by side or one above
// the other, are one door.
import ./drawings { Mark }
import ./enclosures { is_open }
import ./geometry { is_ambiguous, is_same_door, is_slash, opens_onto, touches }
import ./grid { Grid, Point }
import ./layout { Cell, Layout, fits, has, is_finished }

// `has_slash` marks all their slashes, and `firsts` has each door's first one in reading order.
pub data AmbiguousDoors { has_slash: Grid<Bool>, firsts: List<Point> }

pub fn find_ambiguous(floor: Layout) -> AmbiguousDoors {
  claim marks_ambiguous(result.has_slash, floor)

  marks = only_doors_open(floor)
  var is_seen = unmarked(marks), has_slash = unmarked(marks), firsts = List<Point>()
  for y, row in marks.rows {
    for x, mark in row {
      invariant fits(is_seen, marks) and is_finished(is_seen, marks)
      invariant every point: Point {
        has(has_slash, point) == (has(is_seen, point) and is_ambiguous(floor, point))
      }

      invariant every point: Point {
        if is_open(marks, point) and (point.y < y or (point.y == y and point.x < x)) {
          has(is_seen, point)
        }
      }

      if mark is not :space or is_seen.rows[y][x] { continue }
      first = Point { x, y }
      door = layout.flood(marks, first, edit is_seen).points
      proof a_region_is_a_door(floor, marks, first, door)
      if opens_onto_three_rooms(floor, door) {
        mark_all(edit has_slash, door)
        firsts.push(first)
      }
    }
  }

  AmbiguousDoors { has_slash, firsts }
}

pub spec fn marks_ambiguous(grid: Grid<Bool>, floor: Layout) -> Bool {
  every point: Point {
    if is_slash(floor, point) { has(grid, point) == is_ambiguous(floor, point) }
  }
}

// Redraws the floor so that each door is a region, which can be found just as a room is.
fn only_doors_open(floor: Layout) -> Grid<Mark> {
  claim has_only_doors_open(result, floor)

  Grid { rows: floor.cells.rows.map(row => row.map(cell => open_if_door(cell))) }
}

fn open_if_door(cell: Cell) -> Mark {
  if cell is :door { :space } else { :wall }
}

spec fn has_only_doors_open(marks: Grid<Mark>, floor: Layout) -> Bool {
  every point: Point { is_open(marks, point) == is_slash(floor, point) }
}

fn unmarked(marks: Grid<Mark>) -> Grid<Bool> {
  Grid { rows: marks.rows.map(row => List.filled(row.size, false)) }
}

fn mark_all(edit grid: Grid<Bool>, points: [Point]) {
  claim every point: Point {
    has(grid, point) == (has(old grid, point) or points.has(point))
  }

  for point in points { grid.rows[point.y][point.x] = true }
}

fn opens_onto_three_rooms(floor: Layout, door: [Point]) -> Bool {
  proved require is_whole_door(floor, door)
  claim every slash in door { result == is_ambiguous(floor, slash) }

  rooms = rooms_beside(floor, door).keys()
  prove every slash in door {
    if rooms.size > 2 {
      opens_onto(floor, slash, rooms[0])
        and opens_onto(floor, slash, rooms[1])
        and opens_onto(floor, slash, rooms[2])
    }
  }

  rooms.size > 2
}

fn rooms_beside(floor: Layout, door: [Point]) -> Set<Size> {
  claim every room: Size {
    result.has(room) == any slash in door { touches(floor, slash.x, slash.y, room) }
  }

  var rooms = Set<Size>()
  for slash in door {
    for step in layout.neighbor_steps {
      if floor.at(slash.plus(step)) is :room(room) { rooms.add(room) }
    }
  }

  rooms
}

spec fn is_whole_door(floor: Layout, door: [Point]) -> Bool {
  every slash in door {
    every other: Point { is_same_door(floor, slash, other) == door.has(other) }
  }
}

proof fn a_region_is_a_door(floor: Layout, marks: Grid<Mark>, first: Point, door: [Point]) {
  require has_only_doors_open(marks, floor), layout.is_reached_from(marks, first, door)
  require every from: Point, to: Point {
    if enclosures.is_step(marks, from, to) and door.has(from) { door.has(to) }
  }

  claim is_whole_door(floor, door)
}
