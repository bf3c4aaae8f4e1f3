// The rules about floors, in terms of where the rooms are and not of how an area is added up. They
// would catch a mistake that the code and the definitions in geometry.stet had in common.
import ./contacts { Pair }
import ./geometry {
  are_rooms, are_stacked, cell_at, floor_area, overlap, row_overlap, row_strip, strip, strip_at,
}
import ./grid { Point }
import ./layout { Layout }

// Seen from above, the lower floor's cell (x, y) and the upper floor's other one are in the same
// place, or one straight step apart. A room's outline runs through the middle of its walls, so
// that's when the outlines around the two cells overlap by more than a corner.
spec fn are_close(
  lower: Layout,
  upper: Layout,
  x: Int,
  y: Int,
  other_x: Int,
  other_y: Int,
) -> Bool {
  across = (x - lower.column.x) - (other_x - upper.column.x)
  down = (y - lower.column.y) - (other_y - upper.column.y)
  across.abs() + down.abs() <= 1
}

// Rooms of any shape share some floor if their outlines overlap anywhere by more than a corner.
pub proof fn close_rooms_share_a_floor(
  lower: Layout,
  upper: Layout,
  rooms: Pair,
  below: Point,
  above: Point,
) {
  require are_rooms(cell_at(lower, below.x, below.y), cell_at(upper, above.x, above.y), rooms)
  require are_close(lower, upper, below.x, below.y, above.x, above.y)
  claim floor_area(lower, upper, rooms) > 0
}

// And they share none if their outlines are apart, or only overlap at corners.
pub proof fn distant_rooms_share_no_floor(lower: Layout, upper: Layout, rooms: Pair) {
  require every x: Int, y: Int, other_x: Int, other_y: Int {
    if are_rooms(cell_at(lower, x, y), cell_at(upper, other_x, other_y), rooms) {
      not are_close(lower, upper, x, y, other_x, other_y)
    }
  }

  claim floor_area(lower, upper, rooms) == 0

  no_cell_counts(lower, upper, rooms, lower.cells.rows.size)
}

spec fn counts(lower: Layout, upper: Layout, rooms: Pair, x: Int, y: Int) -> Bool {
  are_stacked(lower, upper, rooms, x, y) or strip_at(lower, upper, rooms, x, y) > 0
}

proof fn no_cell_counts(lower: Layout, upper: Layout, rooms: Pair, height: Size) {
  require every x: Int, y: Int { not counts(lower, upper, rooms, x, y) }
  claim overlap(lower, upper, rooms, height) == 0 and strip(lower, upper, rooms, height) == 0

  if 0 < height <= lower.cells.rows.size { no_cell_counts(lower, upper, rooms, height - 1) }
}
