// The brief's rule about doors, in terms of where the slashes are and not of how a door is found.
// It would catch a mistake that the code and the definitions in geometry.stet had in common.
import ./contacts { Direction, Pair }
import ./geometry {
  cell_at, cell_from, is_ambiguous, is_same_door, opens_onto, point_from, touches,
}
import ./grid { Point }
import ./layout { Layout }

// Each of the points is a door's slash, and is beside, above or below the one before it.
spec fn is_run_of_slashes(floor: Layout, run: [Point]) -> Bool {
  (every slash in run { cell_at(floor, slash.x, slash.y) is :door }) and every at in 1..run.size {
    (run[at].x - run[at - 1].x).abs() + (run[at].y - run[at - 1].y).abs() == 1
  }
}

spec fn leads_to(floor: Layout, x: Int, y: Int, room: Size) -> Bool {
  any run: [Point] {
    is_run_of_slashes(floor, run)
      and run.size > 0
      and run[0].x == x
      and run[0].y == y
      and touches(floor, run[run.size - 1].x, run[run.size - 1].y, room)
  }
}

// If all the doors of a room open onto the hallway, however wide or deep they are, then none of
// them joins it to another room.
pub proof fn a_door_to_the_hallway_leads_nowhere_else(
  floor: Layout,
  rooms: Pair,
  home: Size,
  hallway: Size,
) {
  require home == rooms.first or home == rooms.second
  require hallway != rooms.first, hallway != rooms.second
  require every x: Int, y: Int {
    if cell_at(floor, x, y) is :door and touches(floor, x, y, home) {
      leads_to(floor, x, y, hallway)
    }
  }

  claim not geometry.has_door(floor, rooms)

  prove every run: [Point] {
    if is_run_of_slashes(floor, run) and run.size > 0 {
      is_same_door(floor, run[0], run[run.size - 1])
    }
  } by {
    a_run_is_one_door(floor, run, run.size - 1)
  }

  prove every slash: Point {
    if leads_to(floor, slash.x, slash.y, hallway) { opens_onto(floor, slash, hallway) }
  }

  // A way through would begin or end at a slash that's beside `home`.
  prove every x: Int, y: Int, direction: Direction, distance: Int {
    if is_way_through(floor, x, y, direction, distance, rooms) {
      is_ambiguous(floor, point_from(x, y, direction, 1))
    }
  } by {
    (first, last) = (point_from(x, y, direction, 1), point_from(x, y, direction, distance - 1))
    a_line_is_one_door(floor, x, y, direction, distance - 1)
    prove opens_onto(floor, first, rooms.first) and opens_onto(floor, first, rooms.second)
    prove opens_onto(floor, first, hallway) or opens_onto(floor, last, hallway)
  }
}

spec fn is_way_through(
  floor: Layout,
  x: Int,
  y: Int,
  direction: Direction,
  distance: Int,
  rooms: Pair,
) -> Bool {
  geometry.faces(floor, x, y, direction, distance, rooms)
    and every depth in 1..distance { cell_from(floor, x, y, direction, depth, 0) is :door }
}

proof fn a_run_is_one_door(floor: Layout, run: [Point], last: Int) {
  require is_run_of_slashes(floor, run), 0 <= last < run.size
  claim is_same_door(floor, run[0], run[last])

  if last > 0 { a_run_is_one_door(floor, run, last - 1) }
}

proof fn a_line_is_one_door(floor: Layout, x: Int, y: Int, direction: Direction, last: Int) {
  require last >= 1,
    every depth in 1..last + 1 { cell_from(floor, x, y, direction, depth, 0) is :door }
  claim is_same_door(floor, point_from(x, y, direction, 1), point_from(x, y, direction, last))

  if last > 1 { a_line_is_one_door(floor, x, y, direction, last - 1) }
}
