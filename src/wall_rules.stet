// The brief's rules about walls, in terms of where the rooms are and not of how walls are crossed.
// They would catch a mistake that the code and the definitions in geometry.stet had in common.
import ./contacts { Direction, Pair }
import ./geometry {
  are_rooms, cell_at, facing_units, is_solid, is_stagger, is_unit, row_units, stagger_at, unit_at,
  wall_length,
}
import ./layout { Layout }

// `right` and `bottom` are just past the last cells.
pub data Rectangle { left: Size, right: Size, top: Size, bottom: Size }
  where left < right, top < bottom

spec fn Rectangle.has(self, x: Int, y: Int) -> Bool { @left <= x < @right and @top <= y < @bottom }

// The room has all of these cells and no others.
spec fn fills(floor: Layout, room: Size, shape: Rectangle) -> Bool {
  every x: Int, y: Int { (cell_at(floor, x, y) == :room(room)) == shape.has(x, y) }
}

spec fn are_shaped(floor: Layout, rooms: Pair, a: Rectangle, b: Rectangle) -> Bool {
  (fills(floor, rooms.first, a) and fills(floor, rooms.second, b))
    or (fills(floor, rooms.first, b) and fills(floor, rooms.second, a))
}

spec fn is_all_wall(floor: Layout, left: Int, right: Int, top: Int, bottom: Int) -> Bool {
  every x in left..right {
    every y in top..bottom { is_solid(cell_at(floor, x, y)) }
  }
}

// Rooms of any shape share nothing if they're diagonally across a junction of walls, so that a
// whole row and a whole column lie between each cell of one and each cell of the other.
pub proof fn a_junction_is_not_shared(floor: Layout, rooms: Pair) {
  require every x: Int, y: Int, other_x: Int, other_y: Int {
    if are_rooms(cell_at(floor, x, y), cell_at(floor, other_x, other_y), rooms) {
      (x - other_x).abs() >= 2 and (y - other_y).abs() >= 2
    }
  }

  claim wall_length(floor, rooms) == 0

  no_units(floor, rooms, floor.cells.rows.size)
}

// Nor do rooms whose own corner cells touch, as they can in a diagonal wall.
pub proof fn a_corner_is_not_shared(floor: Layout, rooms: Pair, a: Rectangle, b: Rectangle) {
  require are_shaped(floor, rooms, a, b)
  require a.right == b.left, a.bottom == b.top or b.bottom == a.top
  claim wall_length(floor, rooms) == 0

  no_units(floor, rooms, floor.cells.rows.size)

  // A staggered strip would have to run through the two corner cells, which are the rooms' own.
  (row, other_row) = if a.top < b.top { (a.bottom - 1, b.top) } else { (a.top, b.bottom - 1) }
  prove are_rooms(cell_at(floor, a.right - 1, row), cell_at(floor, b.left, other_row), rooms)
  prove every x: Int, y: Int, side: Int, distance: Int {
    not is_stagger(floor, x, y, :right, side, distance, rooms)
  }

  prove every x: Int, y: Int, side: Int, distance: Int {
    not is_stagger(floor, x, y, :down, side, distance, rooms)
  }
}

// Rooms that are side by side share one unit for each row that both have, however thick the wall
// is. Its corners needn't be drawn: only the core between the two rooms' own walls, if it has one,
// has to reach past them.
pub proof fn a_wall_down_the_page_has_its_full_length(
  floor: Layout,
  rooms: Pair,
  a: Rectangle,
  b: Rectangle,
) {
  spec top = max(a.top, b.top)
  spec bottom = min(a.bottom, b.bottom)

  require are_shaped(floor, rooms, a, b), a.right < b.left, top < bottom
  require is_all_wall(floor, a.right, b.left, top, bottom)
  require is_all_wall(floor, a.right + 1, b.left - 1, top - 1, bottom + 1)

  claim wall_length(floor, rooms) == bottom - top

  prove every y in top..bottom {
    is_unit(floor, a.right - 1, y, :right, b.left - a.right + 1, rooms)
  }

  edge = Rectangle { left: a.right - 1, right: a.right, top, bottom }
  units_of_edge(floor, rooms, :right, edge, floor.cells.rows.size)
}

// The same, for the columns of a room that's further up the page than the other.
pub proof fn a_wall_across_the_page_has_its_full_length(
  floor: Layout,
  rooms: Pair,
  a: Rectangle,
  b: Rectangle,
) {
  spec left = max(a.left, b.left)
  spec right = min(a.right, b.right)

  require are_shaped(floor, rooms, a, b), a.bottom < b.top, left < right
  require is_all_wall(floor, left, right, a.bottom, b.top)
  require is_all_wall(floor, left - 1, right + 1, a.bottom + 1, b.top - 1)

  claim wall_length(floor, rooms) == right - left

  prove every x in left..right {
    is_unit(floor, x, a.bottom - 1, :down, b.top - a.bottom + 1, rooms)
  }

  edge = Rectangle { left, right, top: a.bottom - 1, bottom: a.bottom }
  units_of_edge(floor, rooms, :down, edge, floor.cells.rows.size)
}

// The room has a wall along each of its four sides. Anything may be in its corners.
spec fn is_walled_in(floor: Layout, room: Rectangle) -> Bool {
  is_all_wall(floor, room.left - 1, room.left, room.top, room.bottom)
    and is_all_wall(floor, room.right, room.right + 1, room.top, room.bottom)
    and is_all_wall(floor, room.left, room.right, room.top - 1, room.top)
    and is_all_wall(floor, room.left, room.right, room.bottom, room.bottom + 1)
}

// Rooms that are one row out of line share one unit, however thick the wall is, and whether or not
// their corners are drawn. Its core, if it has one, has to fill their two rows and one more.
pub proof fn a_row_out_of_line_is_one_unit(floor: Layout, rooms: Pair, a: Rectangle, b: Rectangle) {
  spec line = max(a.top, b.top)

  require are_shaped(floor, rooms, a, b)
  require a.right < b.left, line == min(a.bottom, b.bottom)
  require is_walled_in(floor, a), is_walled_in(floor, b)
  require is_all_wall(floor, a.right + 1, b.left - 1, line - 2, line + 1)
    or is_all_wall(floor, a.right + 1, b.left - 1, line - 1, line + 2)

  claim wall_length(floor, rooms) == 1

  no_units(floor, rooms, floor.cells.rows.size)
  (y, side) = if a.top < b.top { (line - 1, 1) } else { (line, -1) }
  prove is_stagger(floor, a.right - 1, y, :right, side, b.left - a.right + 1, rooms)
  prove stagger_at(floor, a.right - 1, y, :right, side, rooms)
}

// And so do rooms that are one column out of line.
pub proof fn a_column_out_of_line_is_one_unit(
  floor: Layout,
  rooms: Pair,
  a: Rectangle,
  b: Rectangle,
) {
  spec line = max(a.left, b.left)

  require are_shaped(floor, rooms, a, b)
  require a.bottom < b.top, line == min(a.right, b.right)
  require is_walled_in(floor, a), is_walled_in(floor, b)
  require is_all_wall(floor, line - 2, line + 1, a.bottom + 1, b.top - 1)
    or is_all_wall(floor, line - 1, line + 2, a.bottom + 1, b.top - 1)

  claim wall_length(floor, rooms) == 1

  no_units(floor, rooms, floor.cells.rows.size)
  (x, side) = if a.left < b.left { (line - 1, 1) } else { (line, -1) }
  prove is_stagger(floor, x, a.bottom - 1, :down, side, b.top - a.bottom + 1, rooms)
  prove stagger_at(floor, x, a.bottom - 1, :down, side, rooms)
}

proof fn no_units(floor: Layout, rooms: Pair, height: Int) {
  require every x: Int, y: Int, direction: Direction { not unit_at(floor, x, y, direction, rooms) }
  claim facing_units(floor, rooms, height) == 0

  if 0 < height <= floor.cells.rows.size { no_units(floor, rooms, height - 1) }
}

spec fn starts_only_in(floor: Layout, rooms: Pair, direction: Direction, edge: Rectangle) -> Bool {
  every x: Int, y: Int, way: Direction {
    unit_at(floor, x, y, way, rooms) == (way == direction and edge.has(x, y))
  }
}

proof fn units_of_edge(
  floor: Layout,
  rooms: Pair,
  direction: Direction,
  edge: Rectangle,
  height: Size,
) {
  require starts_only_in(floor, rooms, direction, edge), height <= floor.cells.rows.size
  claim facing_units(floor, rooms, height)
    == (edge.right - edge.left) * max(min(height, edge.bottom) - edge.top, 0)

  if height > 0 {
    y = height - 1
    units_of_edge(floor, rooms, direction, edge, y)
    prove if edge.top <= y < edge.bottom { unit_at(floor, edge.right - 1, y, direction, rooms) }
    units_of_edge_in_row(floor, rooms, direction, edge, y, floor.cells.rows[y].size)
  }
}

proof fn units_of_edge_in_row(
  floor: Layout,
  rooms: Pair,
  direction: Direction,
  edge: Rectangle,
  y: Size,
  width: Size,
) {
  require starts_only_in(floor, rooms, direction, edge)
  claim row_units(floor, rooms, y, width)
    == if edge.top <= y < edge.bottom { max(min(width, edge.right) - edge.left, 0) } else { 0 }
}
