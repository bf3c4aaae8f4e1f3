// What it means for two rooms to share something, in terms of the cells of their floors. Only
// claims use these definitions. They share no code with contacts.stet, which is proved against
// them.
import ./building { Floor }
import ./contacts { Direction, Pair }
import ./grid { Point }
import ./layout { Cell, Layout }

pub spec fn cell_at(floor: Layout, x: Int, y: Int) -> Cell {
  rows = floor.cells.rows
  if 0 <= y < rows.size and 0 <= x < rows[y].size { rows[y][x] } else { :outdoors }
}

// The cell that's `ahead` of (x, y) in that direction, and then `side` cells to one side.
pub spec fn cell_from(
  floor: Layout,
  x: Int,
  y: Int,
  direction: Direction,
  ahead: Int,
  side: Int,
) -> Cell {
  if direction is :right {
    cell_at(floor, x + ahead, y + side)
  } else {
    cell_at(floor, x + side, y + ahead)
  }
}

pub spec fn point_from(x: Int, y: Int, direction: Direction, ahead: Int) -> Point {
  if direction is :right { Point { x: x + ahead, y } } else { Point { x, y: y + ahead } }
}

pub spec fn is_solid(cell: Cell) -> Bool { cell is :wall | :door }

pub spec fn are_rooms(a: Cell, b: Cell, rooms: Pair) -> Bool {
  (a == :room(rooms.first) and b == :room(rooms.second))
    or (a == :room(rooms.second) and b == :room(rooms.first))
}

pub spec fn is_third_room(cell: Cell, rooms: Pair) -> Bool {
  cell is :room(room) and room != rooms.first and room != rooms.second
}

pub spec fn is_foreign(cell: Cell, rooms: Pair) -> Bool {
  cell is :outdoors or is_third_room(cell, rooms)
}

// One room has the cell (x, y), and the other is straight ahead of it, with only wall or door
// between.
pub spec fn faces(
  floor: Layout,
  x: Int,
  y: Int,
  direction: Direction,
  distance: Int,
  rooms: Pair,
) -> Bool {
  distance >= 2
    and are_rooms(cell_at(floor, x, y), cell_from(floor, x, y, direction, distance, 0), rooms)
    and every depth in 1..distance { is_solid(cell_from(floor, x, y, direction, depth, 0)) }
}

// The first and last cells that a line crosses are the rooms' own walls. Any others are the wall's
// core, where the line mustn't pass anything foreign.
pub spec fn is_unit(
  floor: Layout,
  x: Int,
  y: Int,
  direction: Direction,
  distance: Int,
  rooms: Pair,
) -> Bool {
  faces(floor, x, y, direction, distance, rooms)
    and every depth in 2..distance - 1 { is_flanked(floor, x, y, direction, depth, rooms) }
}

pub spec fn is_flanked(
  floor: Layout,
  x: Int,
  y: Int,
  direction: Direction,
  depth: Int,
  rooms: Pair,
) -> Bool {
  not is_foreign(cell_from(floor, x, y, direction, depth, -1), rooms)
    and not is_foreign(cell_from(floor, x, y, direction, depth, 1), rooms)
}

pub spec fn unit_at(floor: Layout, x: Int, y: Int, direction: Direction, rooms: Pair) -> Bool {
  opaque
  any distance: Int { is_unit(floor, x, y, direction, distance, rooms) }
}

// The number of units of wall between the rooms that start in the floor's first `height` rows.
pub spec fn facing_units(floor: Layout, rooms: Pair, height: Int) -> Int {
  if not 0 < height <= floor.cells.rows.size { return 0 }
  y = height - 1
  facing_units(floor, rooms, y) + row_units(floor, rooms, y, floor.cells.rows[y].size)
}

pub spec fn row_units(floor: Layout, rooms: Pair, y: Int, width: Int) -> Int {
  if width <= 0 { return 0 }
  x = width - 1
  row_units(floor, rooms, y, x)
    + Int(unit_at(floor, x, y, :right, rooms))
    + Int(unit_at(floor, x, y, :down, rooms))
}

pub spec fn touches(floor: Layout, x: Int, y: Int, room: Size) -> Bool {
  cell_at(floor, x - 1, y) == :room(room)
    or cell_at(floor, x + 1, y) == :room(room)
    or cell_at(floor, x, y - 1) == :room(room)
    or cell_at(floor, x, y + 1) == :room(room)
}

pub spec fn is_slash(floor: Layout, point: Point) -> Bool {
  cell_at(floor, point.x, point.y) is :door
}

// Both are a door's slashes, and they share a side.
pub spec fn are_linked(floor: Layout, a: Point, b: Point) -> Bool {
  is_slash(floor, a) and is_slash(floor, b) and (a.x - b.x).abs() + (a.y - b.y).abs() == 1
}

pub spec fn splits_no_door(floor: Layout, area: [Point]) -> Bool {
  every a: Point, b: Point {
    if are_linked(floor, a, b) and area.has(a) { area.has(b) }
  }
}

pub spec fn is_same_door(floor: Layout, a: Point, b: Point) -> Bool {
  every area: [Point] {
    if splits_no_door(floor, area) { area.has(a) == area.has(b) }
  }
}

pub spec fn opens_onto(floor: Layout, slash: Point, room: Size) -> Bool {
  any other: Point {
    is_same_door(floor, slash, other) and touches(floor, other.x, other.y, room)
  }
}

// The door that has this slash opens onto more than two rooms in all.
pub spec fn is_ambiguous(floor: Layout, slash: Point) -> Bool {
  opaque
  any a: Size, b: Size, c: Size {
    a != b
      and a != c
      and b != c
      and opens_onto(floor, slash, a)
      and opens_onto(floor, slash, b)
      and opens_onto(floor, slash, c)
  }
}

// This cell of the line is part of a door that opens onto no third room. If the wall is thick, the
// outdoors isn't beside the cell either.
pub spec fn is_passage(
  floor: Layout,
  x: Int,
  y: Int,
  direction: Direction,
  distance: Int,
  depth: Int,
  rooms: Pair,
) -> Bool {
  cell_from(floor, x, y, direction, depth, 0) is :door
    and not is_ambiguous(floor, point_from(x, y, direction, depth))
    and (distance == 2 or is_flanked(floor, x, y, direction, depth, rooms))
}

// A unit of wall that's drawn as a door all the way through.
pub spec fn door_at(floor: Layout, x: Int, y: Int, direction: Direction, rooms: Pair) -> Bool {
  opaque
  any distance: Int {
    is_unit(floor, x, y, direction, distance, rooms)
      and every depth in 1..distance { is_passage(floor, x, y, direction, distance, depth, rooms) }
  }
}

pub spec fn has_door(floor: Layout, rooms: Pair) -> Bool {
  any x: Int, y: Int, direction: Direction { door_at(floor, x, y, direction, rooms) }
}

// The rooms have the opposite corners of a strip that's two cells wide, and the rest of it is wall.
// Only the corners of their own walls, shown as +, may be left to something foreign:
//
//   a###+#
//   #+###b
pub spec fn is_stagger(
  floor: Layout,
  x: Int,
  y: Int,
  direction: Direction,
  side: Int,
  distance: Int,
  rooms: Pair,
) -> Bool {
  (side == -1 or side == 1)
    and distance >= 2
    and are_rooms(cell_at(floor, x, y), cell_from(floor, x, y, direction, distance, side), rooms)
    and is_solid(cell_from(floor, x, y, direction, 1, 0))
    and is_solid(cell_from(floor, x, y, direction, 0, side))
    and is_corner(cell_from(floor, x, y, direction, 1, side), rooms)
    and is_solid(cell_from(floor, x, y, direction, distance - 1, side))
    and is_solid(cell_from(floor, x, y, direction, distance, 0))
    and is_corner(cell_from(floor, x, y, direction, distance - 1, 0), rooms)
    and every depth in 2..distance - 1 {
      is_solid(cell_from(floor, x, y, direction, depth, 0))
        and is_solid(cell_from(floor, x, y, direction, depth, side))
        and not is_hemmed_in(floor, x, y, direction, side, depth, rooms)
    }
}

spec fn is_corner(cell: Cell, rooms: Pair) -> Bool { is_solid(cell) or is_foreign(cell, rooms) }

pub spec fn is_hemmed_in(
  floor: Layout,
  x: Int,
  y: Int,
  direction: Direction,
  side: Int,
  depth: Int,
  rooms: Pair,
) -> Bool {
  is_foreign(cell_from(floor, x, y, direction, depth, -side), rooms)
    and is_foreign(cell_from(floor, x, y, direction, depth, 2 * side), rooms)
}

pub spec fn stagger_at(
  floor: Layout,
  x: Int,
  y: Int,
  direction: Direction,
  side: Int,
  rooms: Pair,
) -> Bool {
  opaque
  any distance: Int { is_stagger(floor, x, y, direction, side, distance, rooms) }
}

pub spec fn are_staggered(floor: Layout, rooms: Pair) -> Bool {
  any x: Int, y: Int, direction: Direction, side: Int {
    stagger_at(floor, x, y, direction, side, rooms)
  }
}

// The number of cells at which the rooms are stacked, in the first `height` rows of the lower
// floor.
pub spec fn overlap(lower: Layout, upper: Layout, rooms: Pair, height: Int) -> Int {
  claim result >= 0

  if not 0 < height <= lower.cells.rows.size { return 0 }
  y = height - 1
  overlap(lower, upper, rooms, y) + row_overlap(lower, upper, rooms, y, lower.cells.rows[y].size)
}

pub spec fn row_overlap(lower: Layout, upper: Layout, rooms: Pair, y: Int, width: Int) -> Int {
  claim result >= 0

  if width <= 0 { return 0 }
  x = width - 1
  row_overlap(lower, upper, rooms, y, x)
    + if are_stacked(lower, upper, rooms, x, y) { 1 } else { 0 }
}

pub spec fn are_stacked(lower: Layout, upper: Layout, rooms: Pair, x: Int, y: Int) -> Bool {
  are_rooms(cell_at(lower, x, y), cell_over(lower, upper, x, y), rooms)
}

// The upper floor's cell that's at the same offset from its column as (x, y) is on the lower floor.
pub spec fn cell_over(lower: Layout, upper: Layout, x: Int, y: Int) -> Cell {
  cell_at(upper, upper.column.x + x - lower.column.x, upper.column.y + y - lower.column.y)
}

// The number of pairs of cells, one in each room, that lie straight beside each other, in the first
// `height` rows of the lower floor.
pub spec fn strip(lower: Layout, upper: Layout, rooms: Pair, height: Int) -> Int {
  claim result >= 0

  if not 0 < height <= lower.cells.rows.size { return 0 }
  y = height - 1
  strip(lower, upper, rooms, y) + row_strip(lower, upper, rooms, y, lower.cells.rows[y].size)
}

pub spec fn row_strip(lower: Layout, upper: Layout, rooms: Pair, y: Int, width: Int) -> Int {
  claim result >= 0

  if width <= 0 { return 0 }
  x = width - 1
  row_strip(lower, upper, rooms, y, x) + strip_at(lower, upper, rooms, x, y)
}

pub spec fn strip_at(lower: Layout, upper: Layout, rooms: Pair, x: Int, y: Int) -> Int {
  cell = cell_at(lower, x, y)
  Int(are_rooms(cell, cell_over(lower, upper, x - 1, y), rooms))
    + Int(are_rooms(cell, cell_over(lower, upper, x + 1, y), rooms))
    + Int(are_rooms(cell, cell_over(lower, upper, x, y - 1), rooms))
    + Int(are_rooms(cell, cell_over(lower, upper, x, y + 1), rooms))
}

// The cells that the rooms have in common, or else their strip if they have none.
pub spec fn floor_area(lower: Layout, upper: Layout, rooms: Pair) -> Int {
  height = lower.cells.rows.size
  common = overlap(lower, upper, rooms, height)
  if common > 0 { common } else { strip(lower, upper, rooms, height) }
}

// The cells over which the rooms face each other, or else 1 if they're staggered.
pub spec fn wall_length(floor: Layout, rooms: Pair) -> Int {
  max(facing_units(floor, rooms, floor.cells.rows.size), Int(are_staggered(floor, rooms)))
}

// The area between a floor and the next, which has to have the next number.
pub spec fn ceiling_area(floors: [Floor], index: Int, rooms: Pair) -> Int {
  if not 0 <= index < floors.size - 1 or floors[index].number + 1 != floors[index + 1].number {
    return 0
  }

  floor_area(floors[index].layout, floors[index + 1].layout, rooms)
}

// What the rooms share in the walls and ceilings of the lowest `count` floors.
pub spec fn units_below(floors: [Floor], rooms: Pair, count: Int) -> Int {
  if not 0 < count <= floors.size { return 0 }
  top = count - 1
  units_below(floors, rooms, top)
    + wall_length(floors[top].layout, rooms)
    + ceiling_area(floors, top, rooms)
}

pub spec fn shared_units(floors: [Floor], rooms: Pair) -> Int {
  units_below(floors, rooms, floors.size)
}

pub spec fn is_doorway(floors: [Floor], rooms: Pair) -> Bool {
  any floor in floors { has_door(floor.layout, rooms) }
}
