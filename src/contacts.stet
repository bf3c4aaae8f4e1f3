// Finds each grid unit at which two rooms meet.
import ./doors
import ./geometry {
  are_rooms, are_staggered, cell_at, cell_from, cell_over, door_at, faces, facing_units, floor_area,
  has_door, is_solid, is_stagger, overlap, row_overlap, row_strip, row_units, stagger_at, strip,
  strip_at, unit_at,
}
import ./grid { Point, neighbor_steps }
import ./layout { Cell, Layout }
import ./regions { CellSet }

// Two different rooms, always in the same order, so that a boundary has only one name.
pub data Pair { first: Size, second: Size } where first < second

fn pair_of(a: Size, b: Size) -> Pair? {
  if a == b { none } else { Pair { first: min(a, b), second: max(a, b) } }
}

// One unit of a wall's length.
pub data WallContact { rooms: Pair, is_door: Bool }

// Walls are only crossed rightward and downward, so each unit is found from one side and not both.
pub type Direction = right | down

pub fn through_walls(floor: Layout, ambiguous: CellSet) -> List<WallContact> {
  proved require doors.marks_ambiguous(ambiguous, floor)

  // Each unit of each wall is found exactly once.
  claim every pair: Pair {
    result.count(contact => contact.rooms == pair)
      == facing_units(floor, pair, floor.cells.rows.size)
  }

  // The doors are exactly those that were drawn.
  claim every pair: Pair { lists_door(result, pair) == has_door(floor, pair) }

  var contacts = List<WallContact>()
  for y, row in floor.cells.rows {
    for x in 0..row.size {
      invariant every pair: Pair {
        contacts.count(contact => contact.rooms == pair)
          == facing_units(floor, pair, y) + row_units(floor, pair, y, x)
      }

      invariant every pair: Pair {
        if lists_door(contacts, pair) { has_door(floor, pair) }
      }

      invariant every pair: Pair, across: Int, down: Int, direction: Direction {
        if (down < y or (down == y and across < x))
            and door_at(floor, across, down, direction, pair) {
          lists_door(contacts, pair)
        }
      }

      start = Point { x, y }
      if cross_wall(floor, ambiguous, start, :right) is some(contact) { contacts.push(contact) }
      if cross_wall(floor, ambiguous, start, :down) is some(contact) { contacts.push(contact) }
    }
  }

  contacts
}

pub spec fn lists_door(contacts: [WallContact], pair: Pair) -> Bool {
  any contact in contacts { contact.rooms == pair and contact.is_door }
}

// Goes in a straight line from a room's cell through the wall beside it, if there is one. A line
// is never diagonal, so rooms that only touch at a corner don't meet.
fn cross_wall(
  floor: Layout,
  ambiguous: CellSet,
  start: Point,
  direction: Direction,
) -> WallContact? {
  proved require doors.marks_ambiguous(ambiguous, floor)

  // It finds exactly the unit of wall that starts here, and says whether that's a door.
  claim every pair: Pair {
    (result is some(contact) and contact.rooms == pair)
      == unit_at(floor, start.x, start.y, direction, pair)
  }

  claim every pair: Pair {
    (result is some(contact) and contact.rooms == pair and contact.is_door)
      == door_at(floor, start.x, start.y, direction, pair)
  }

  // The last two claims follow from the first. They're here as checks on its `unit_at`, and would
  // catch a mistake that this code and that definition had in common.
  //
  // The two rooms face each other along one row or one column, with only wall or door between.
  claim if result is some(contact) {
    any distance: Int {
      faces(floor, start.x, start.y, direction, distance, contact.rooms)
    }
  }

  // A wall that's one or two cells thick is never missed.
  claim every pair: Pair {
    if faces(floor, start.x, start.y, direction, 2, pair)
        or faces(floor, start.x, start.y, direction, 3, pair) {
      result is some(contact) and contact.rooms == pair
    }
  }

  :room(near) = floor.at(start) else return none
  var distance = 1
  while is_wall_or_door(floor, direction.ahead(start, distance)) { distance += 1 }

  // The line ends at the first cell that isn't wall, so no other distance can be a unit.
  prove every pair: Pair, other: Int {
    if faces(floor, start.x, start.y, direction, other, pair) { other == distance }
  }

  if distance == 1 { return none }
  :room(far) = floor.at(direction.ahead(start, distance)) else return none
  rooms = try pair_of(near, far)

  var is_door = true
  for depth in 1..distance {
    invariant is_door == every done in 1..depth {
      geometry.is_passage(floor, start.x, start.y, direction, distance, done, rooms)
    }

    // With anything else beside its core, the line is running down the length of another wall.
    one_side = floor.at(direction.aside(start, depth, 1))
    other_side = floor.at(direction.aside(start, depth, -1))
    is_between_rooms = not rooms.is_foreign(one_side) and not rooms.is_foreign(other_side)
    prove is_between_rooms == geometry.is_flanked(floor, start.x, start.y, direction, depth, rooms)
    if is_core(depth, distance) and not is_between_rooms { return none }

    // A door that opens onto a third room may be that room's, and that may be the hallway. A thick
    // one with the outdoors beside it may be two front doors.
    here = direction.ahead(start, depth)
    if floor.at(here) is :wall or ambiguous.has(here) or (distance > 2 and not is_between_rooms) {
      is_door = false
    }
  }

  prove geometry.is_unit(floor, start.x, start.y, direction, distance, rooms)
  WallContact { rooms, is_door }
}

// A thick wall's core is what lies between the two rooms' own walls. Those are theirs whatever is
// beside them, since a rough plan may leave out the corners.
fn is_core(depth: Int, distance: Int) -> Bool { 1 < depth < distance - 1 }

fn Direction.ahead(self, start: Point, distance: Int) -> Point { @aside(start, distance, 0) }

fn Direction.aside(self, start: Point, distance: Int, side: Int) -> Point {
  match self {
    :right => Point { x: start.x + distance, y: start.y + side }
    :down => Point { x: start.x + side, y: start.y + distance }
  }
}

fn is_wall_or_door(floor: Layout, point: Point) -> Bool { floor.at(point) is :wall | :door }

fn Pair.has(self, cell: Cell) -> Bool {
  cell is :room(room) and (room == @first or room == @second)
}

// Whether the cell is the outdoors, or is in a room that's neither of these two.
fn Pair.is_foreign(self, cell: Cell) -> Bool { cell is :outdoors | :room(_) and not @has(cell) }

// Returns the rooms that are on the two sides of a wall, one cell out of line with each other. They
// may have no cells face to face, yet their outlines share more than a corner:
//
//   +---+        +---+         +---+
//   | a +---+    | a |+---+    | a | ---+
//   +---+ b |    +---+| b |    +--- | b |
//       +---+         +---+         +---+
pub fn staggered(floor: Layout) -> Set<Pair> {
  claim every pair: Pair { result.has(pair) == are_staggered(floor, pair) }

  var pairs = Set<Pair>()
  for y, row in floor.cells.rows {
    for x, cell in row {
      invariant every pair: Pair {
        if pairs.has(pair) { are_staggered(floor, pair) }
      }

      invariant every pair: Pair, across: Int, down: Int, direction: Direction, side: Int {
        if (down < y or (down == y and across < x))
            and stagger_at(floor, across, down, direction, side, pair) {
          pairs.has(pair)
        }
      }

      if cell is not :room(_) { continue }
      start = Point { x, y }
      if cross_stagger(floor, start, :right, -1) is some(rooms) { pairs.add(rooms) }
      if cross_stagger(floor, start, :right, 1) is some(rooms) { pairs.add(rooms) }
      if cross_stagger(floor, start, :down, -1) is some(rooms) { pairs.add(rooms) }
      if cross_stagger(floor, start, :down, 1) is some(rooms) { pairs.add(rooms) }
    }
  }

  pairs
}

// Goes through the wall along two lines at once: the one that `start` is on, and the next one to
// `side`. The far room has to be on the second, and all the rest of both has to be wall, apart from
// the corner of each room's own walls, which needn't be drawn.
fn cross_stagger(floor: Layout, start: Point, direction: Direction, side: Int) -> Pair? {
  proved require side == -1 or side == 1
  claim every pair: Pair {
    (result == pair) == stagger_at(floor, start.x, start.y, direction, side, pair)
  }

  :room(near) = floor.at(start) else return none
  if not is_wall_or_door(floor, direction.aside(start, 0, side))
      or not is_wall_or_door(floor, direction.ahead(start, 1)) {
    return none
  }

  var distance = 2
  while is_wall_or_door(floor, direction.aside(start, distance, side)) {
    invariant distance >= 2 and every depth in 2..distance {
      is_solid(cell_from(floor, start.x, start.y, direction, depth, side))
    }

    invariant every depth in 1..distance - 1 {
      is_solid(cell_from(floor, start.x, start.y, direction, depth, 0))
    }

    // The first line is checked a cell behind, so that this stops short of the far room's corner.
    if not is_wall_or_door(floor, direction.ahead(start, distance - 1)) { return none }
    distance += 1
  }

  :room(far) = floor.at(direction.aside(start, distance, side)) else return none
  rooms = try pair_of(near, far)
  if not is_wall_or_door(floor, direction.ahead(start, distance))
      or not is_wall_or_door(floor, direction.aside(start, distance - 1, side)) {
    return none
  }

  // If one of the two has a corner's cell, then they face each other there, or only touch.
  if rooms.has(floor.at(direction.aside(start, 1, side)))
      or rooms.has(floor.at(direction.ahead(start, distance - 1))) {
    return none
  }

  for depth in 1..distance {
    invariant every done in 2..min(depth, distance - 1) {
      not geometry.is_hemmed_in(floor, start.x, start.y, direction, side, done, rooms)
    }

    // With something else on both sides, the lines are running down the length of a double wall.
    is_between_rooms = not rooms.is_foreign(floor.at(direction.aside(start, depth, -side)))
      or not rooms.is_foreign(floor.at(direction.aside(start, depth, 2 * side)))
    if is_core(depth, distance) and not is_between_rooms { return none }
  }

  prove is_stagger(floor, start.x, start.y, direction, side, distance, rooms)
  rooms
}

// Returns a pair for each unit of area that two rooms share, once the two floors' marked columns
// are lined up.
pub fn through_ceiling(lower: Layout, upper: Layout) -> List<Pair> {
  claim every pair: Pair {
    result.count(contact => contact == pair) == floor_area(lower, upper, pair)
  }

  common = common_cells(lower, upper)
  stacked = Set.of(common)
  common + strips(lower, upper, stacked)
}

// Returns a pair for each cell of a room that's directly under a cell of another.
fn common_cells(lower: Layout, upper: Layout) -> List<Pair> {
  claim every pair: Pair {
    result.count(contact => contact == pair) == overlap(lower, upper, pair, lower.cells.rows.size)
  }

  var contacts = List<Pair>()
  for y, row in lower.cells.rows {
    for x in 0..row.size {
      // The list has the rows above this one, and this row's cells so far.
      invariant every pair: Pair {
        contacts.count(contact => contact == pair)
          == overlap(lower, upper, pair, y) + row_overlap(lower, upper, pair, y, x)
      }

      here = Point { x, y }
      if cross_ceiling(lower, upper, here, here) is some(rooms) { contacts.push(rooms) }
    }
  }

  contacts
}

// Returns a pair for each two cells that lie straight beside each other, one on each floor, unless
// their rooms are among the `stacked` ones.
fn strips(lower: Layout, upper: Layout, stacked: Set<Pair>) -> List<Pair> {
  claim every pair: Pair {
    result.count(contact => contact == pair)
      == if stacked.has(pair) { 0 } else { strip(lower, upper, pair, lower.cells.rows.size) }
  }

  var contacts = List<Pair>()
  for y, row in lower.cells.rows {
    for x in 0..row.size {
      invariant every pair: Pair {
        contacts.count(contact => contact == pair)
          == if stacked.has(pair) {
            0
          } else {
            strip(lower, upper, pair, y) + row_strip(lower, upper, pair, y, x)
          }
      }

      if row[x] is :room(_) {
        add_strips_at(lower, upper, stacked, Point { x, y }, edit contacts)
      }
    }
  }

  contacts
}

fn add_strips_at(
  lower: Layout,
  upper: Layout,
  stacked: Set<Pair>,
  start: Point,
  edit contacts: List<Pair>,
) {
  claim every pair: Pair {
    contacts.count(contact => contact == pair)
      == (old contacts).count(contact => contact == pair)
        + if stacked.has(pair) { 0 } else { strip_at(lower, upper, pair, start.x, start.y) }
  }

  for step in neighbor_steps {
    rooms = cross_ceiling(lower, upper, start, start.plus(step)) else continue
    if not stacked.has(rooms) { contacts.push(rooms) }
  }
}

// Goes from the lower floor's cell `start` to the upper floor's cell that's over `end`.
fn cross_ceiling(lower: Layout, upper: Layout, start: Point, end: Point) -> Pair? {
  claim every pair: Pair {
    (result == pair)
      == are_rooms(cell_at(lower, start.x, start.y), cell_over(lower, upper, end.x, end.y), pair)
  }

  :room(below) = lower.at(start) else return none
  :room(above) = upper.at(end.minus(lower.column).plus(upper.column)) else return none
  pair_of(below, above)
}
