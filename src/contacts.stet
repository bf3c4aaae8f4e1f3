// Finds each grid unit at which two rooms meet.
import ./grid { Point }
import ./layout { Cell, Layout }

// Two different rooms, always in the same order, so that a boundary has only one name.
pub data Pair { first: Size, second: Size } where first < second

fn pair_of(a: Size, b: Size) -> Pair? {
  if a == b { none } else { Pair { first: min(a, b), second: max(a, b) } }
}

// One unit of a wall's length.
pub data WallContact { rooms: Pair, is_door: Bool }

// Walls are only crossed rightward and downward, so each unit is found from one side and not both.
type Direction = right | down

pub fn through_walls(floor: Layout) -> List<WallContact> {
  var contacts = List<WallContact>()
  for y, row in floor.cells.rows {
    for x in 0..row.size {
      for direction in Direction.all {
        if cross_wall(floor, Point { x, y }, direction) is some(contact) { contacts.push(contact) }
      }
    }
  }

  contacts
}

// Goes in a straight line from a room's cell through the wall beside it, if there is one. A line
// is never diagonal, so rooms that only touch at a corner don't meet.
fn cross_wall(floor: Layout, start: Point, direction: Direction) -> WallContact? {
  // The two rooms face each other along one row or one column, with only wall or door between.
  claim if result is some(contact) {
    any distance: Int { faces(floor, start, direction, distance, contact.rooms) }
  }

  // A wall that's one cell thick is never missed.
  claim every pair: Pair {
    if faces(floor, start, direction, 2, pair) { result is some(contact) and contact.rooms == pair }
  }

  :room(near) = floor.at(start) else return none
  var thickness = 0
  while floor.at(direction.ahead(start, thickness + 1)) is :wall | :door {
    invariant thickness >= 0 and every depth in 1..thickness + 1 {
      cell_ahead(floor, start, direction, depth) is :wall | :door
    }

    thickness += 1
  }

  :room(far) = floor.at(direction.ahead(start, thickness + 1)) else return none
  rooms = try pair_of(near, far)

  var is_door = true
  for depth in 1..thickness + 1 {
    if floor.at(direction.ahead(start, depth)) is :wall { is_door = false }

    // With anything else beside it, the line is running down the length of another wall.
    is_between_rooms = rooms.is_side_or_wall(floor.at(direction.aside(start, depth, 1)))
      and rooms.is_side_or_wall(floor.at(direction.aside(start, depth, -1)))
    if thickness > 1 and not is_between_rooms { return none }
  }

  WallContact { rooms, is_door }
}

spec fn faces(
  floor: Layout,
  start: Point,
  direction: Direction,
  distance: Int,
  rooms: Pair,
) -> Bool {
  distance >= 1
    and are_rooms(
      cell_at(floor, start.x, start.y),
      cell_ahead(floor, start, direction, distance),
      rooms,
    )
    and every depth in 1..distance { cell_ahead(floor, start, direction, depth) is :wall | :door }
}

spec fn are_rooms(a: Cell, b: Cell, rooms: Pair) -> Bool {
  (a == :room(rooms.first) and b == :room(rooms.second))
    or (a == :room(rooms.second) and b == :room(rooms.first))
}

spec fn cell_ahead(floor: Layout, start: Point, direction: Direction, distance: Int) -> Cell {
  if direction is :right {
    cell_at(floor, start.x + distance, start.y)
  } else {
    cell_at(floor, start.x, start.y + distance)
  }
}

spec fn cell_at(floor: Layout, x: Int, y: Int) -> Cell {
  rows = floor.cells.rows
  if 0 <= y < rows.size and 0 <= x < rows[y].size { rows[y][x] } else { :outdoors }
}

fn Direction.ahead(self, start: Point, distance: Int) -> Point { @aside(start, distance, 0) }

fn Direction.aside(self, start: Point, distance: Int, side: Int) -> Point {
  match self {
    :right => Point { x: start.x + distance, y: start.y + side }
    :down => Point { x: start.x + side, y: start.y + distance }
  }
}

fn Pair.is_side_or_wall(self, cell: Cell) -> Bool {
  match cell {
    :wall | :door => true
    :outdoors => false
    :room(room) => room == @first or room == @second
  }
}

// Returns the rooms that are on the two sides of a wall, one cell out of line with each other. They
// may have no cells face to face, yet their outlines share more than a corner:
//
//   +---+        +---+
//   | a +---+    | a |+---+
//   +---+ b |    +---+| b |
//       +---+         +---+
pub fn staggered(floor: Layout) -> Set<Pair> {
  var pairs = Set<Pair>()
  for y, row in floor.cells.rows {
    for x, cell in row {
      if cell is not :room(_) { continue }
      for direction in Direction.all {
        for side in [-1, 1] {
          if cross_stagger(floor, Point { x, y }, direction, side) is some(rooms) {
            pairs.add(rooms)
          }
        }
      }
    }
  }

  pairs
}

// Goes through the wall along two lines at once: the one that `start` is on, and the next one to
// `side`. The far room has to be on the second, and all the rest of both has to be wall.
fn cross_stagger(floor: Layout, start: Point, direction: Direction, side: Int) -> Pair? {
  :room(near) = floor.at(start) else return none
  var distance = 0
  while floor.at(direction.aside(start, distance, side)) is :wall | :door {
    distance += 1
    if floor.at(direction.ahead(start, distance)) is not (:wall | :door) { return none }
  }

  :room(far) = floor.at(direction.aside(start, distance, side)) else return none
  rooms = try pair_of(near, far)
  if distance < 2 { return none }  // With no wall between them, the cells only meet at a corner.

  for depth in 1..distance {
    // With something else on both sides, the lines are running down the length of a double wall.
    is_between_rooms = rooms.is_side_or_wall(floor.at(direction.aside(start, depth, -side)))
      or rooms.is_side_or_wall(floor.at(direction.aside(start, depth, 2 * side)))
    if distance > 2 and not is_between_rooms { return none }
  }

  rooms
}

// Returns a pair for each cell of a room that's directly under a cell of another, once the two
// floors' marked columns are lined up.
pub fn through_ceiling(lower: Layout, upper: Layout) -> List<Pair> {
  claim every pair: Pair {
    result.count(contact => contact == pair) == overlap(lower, upper, pair, lower.cells.rows.size)
  }

  var contacts = List<Pair>()
  for y, row in lower.cells.rows {
    for x in 0..row.size {
      invariant every pair: Pair {
        contacts.count(contact => contact == pair)
          == overlap(lower, upper, pair, y) + row_overlap(lower, upper, pair, y, x)
      }

      if cross_ceiling(lower, upper, Point { x, y }) is some(rooms) { contacts.push(rooms) }
    }
  }

  contacts
}

fn cross_ceiling(lower: Layout, upper: Layout, start: Point) -> Pair? {
  claim every pair: Pair {
    (result == pair) == are_stacked(lower, upper, pair, start.x, start.y)
  }

  :room(below) = lower.at(start) else return none
  :room(above) = upper.at(start.minus(lower.column).plus(upper.column)) else return none
  pair_of(below, above)
}

// The number of cells at which the rooms are stacked, in the first `height` rows of the lower
// floor.
spec fn overlap(lower: Layout, upper: Layout, rooms: Pair, height: Int) -> Int {
  if not 0 < height <= lower.cells.rows.size { return 0 }
  y = height - 1
  overlap(lower, upper, rooms, y) + row_overlap(lower, upper, rooms, y, lower.cells.rows[y].size)
}

spec fn row_overlap(lower: Layout, upper: Layout, rooms: Pair, y: Int, width: Int) -> Int {
  if width <= 0 { return 0 }
  x = width - 1
  row_overlap(lower, upper, rooms, y, x)
    + if are_stacked(lower, upper, rooms, x, y) { 1 } else { 0 }
}

// One room has the lower floor's cell, and the other has the cell that's at the same offset from
// the upper floor's column.
spec fn are_stacked(lower: Layout, upper: Layout, rooms: Pair, x: Int, y: Int) -> Bool {
  across = x - lower.column.x
  down = y - lower.column.y
  are_rooms(
    cell_at(lower, x, y),
    cell_at(upper, upper.column.x + across, upper.column.y + down),
    rooms,
  )
}
