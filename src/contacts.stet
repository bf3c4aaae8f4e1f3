// Finds each grid unit at which two rooms meet.
import ./grid { Point }
import ./layout { Cell, Layout }

// Two different rooms, always in the same order, so that a boundary has only one name.
pub data Pair { first: Size, second: Size } where first < second

fn pair_of(a: Size, b: Size) -> Pair? {
  if a == b { none } else { Pair { first: min(a, b), second: max(a, b) } }
}

// One unit of a wall's length.
pub data WallContact { rooms: Pair, is_door: Bool }

// Walls are only crossed rightward and downward, so each unit is found from one side and not both.
table Direction | sideways: Point {
  right         | Point { x: 0, y: 1 }
  down          | Point { x: 1, y: 0 }
}

pub fn through_walls(floor: Layout) -> List<WallContact> {
  var contacts = List<WallContact>()
  for y, row in floor.cells.rows {
    for x in 0..row.size {
      for direction in Direction.all {
        if cross_wall(floor, Point { x, y }, direction) is some(contact) { contacts.push(contact) }
      }
    }
  }

  contacts
}

// Goes in a straight line from a room's cell through the wall beside it, if there is one. A line
// is never diagonal, so rooms that only touch at a corner don't meet.
fn cross_wall(floor: Layout, start: Point, direction: Direction) -> WallContact? {
  :room(near) = floor.at(start) else return none
  var thickness = 0
  while floor.at(direction.ahead(start, thickness + 1)) is :wall | :door { thickness += 1 }
  :room(far) = floor.at(direction.ahead(start, thickness + 1)) else return none
  rooms = try pair_of(near, far)

  var is_door = true
  for depth in 1..thickness + 1 {
    point = direction.ahead(start, depth)
    if floor.at(point) is :wall { is_door = false }

    // With anything else beside it, the line is running down the length of another wall.
    is_between_rooms = rooms.is_side_or_wall(floor.at(point.plus(direction.sideways)))
      and rooms.is_side_or_wall(floor.at(point.minus(direction.sideways)))
    if thickness > 1 and not is_between_rooms { return none }
  }

  WallContact { rooms, is_door }
}

fn Direction.ahead(self, start: Point, distance: Int) -> Point {
  match self {
    :right => Point { x: start.x + distance, y: start.y }
    :down => Point { x: start.x, y: start.y + distance }
  }
}

fn Pair.is_side_or_wall(self, cell: Cell) -> Bool {
  match cell {
    :wall | :door => true
    :outdoors => false
    :room(room) => room == @first or room == @second
  }
}

// Returns a pair for each cell of a room that's directly under a cell of another, once the two
// floors' marked columns are lined up.
pub fn through_ceiling(lower: Layout, upper: Layout) -> List<Pair> {
  var contacts = List<Pair>()
  for y, row in lower.cells.rows {
    for x in 0..row.size {
      if cross_ceiling(lower, upper, Point { x, y }) is some(rooms) { contacts.push(rooms) }
    }
  }

  contacts
}

fn cross_ceiling(lower: Layout, upper: Layout, start: Point) -> Pair? {
  :room(below) = lower.at(start) else return none
  :room(above) = upper.at(start.minus(lower.column).plus(upper.column)) else return none
  pair_of(below, above)
}
