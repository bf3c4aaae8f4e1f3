// Finds the doors that open onto more than two rooms. Slashes that touch, side by side or one above
// the other, are one door.
import ./geometry { is_ambiguous, is_same_door, is_slash, opens_onto, touches }
import ./grid { Point, neighbor_steps }
import ./layout { Layout }
import ./regions { CellSet }

// `has_slash` marks all their slashes, and `firsts` has each door's first one in reading order.
pub data AmbiguousDoors { has_slash: CellSet, firsts: List<Point> }

pub fn find_ambiguous(floor: Layout) -> AmbiguousDoors {
  claim marks_ambiguous(result.has_slash, floor)

  var unseen = CellSet.of(floor.cells, cell => cell is :door)
  var has_slash = CellSet.of(floor.cells, _ => false), firsts = List<Point>()
  for y, row in floor.cells.rows {
    for x, cell in row {
      invariant has_whole_doors(unseen, floor)
      invariant every point: Point {
        has_slash.has(point)
          == (is_slash(floor, point) and not unseen.has(point) and is_ambiguous(floor, point))
      }

      invariant every point: Point {
        if point.y < y or (point.y == y and point.x < x) { not unseen.has(point) }
      }

      first = Point { x, y }
      if cell is not :door or not unseen.has(first) { continue }
      spec before = unseen
      door = unseen.remove_region(first).points
      proof a_region_is_a_door(floor, before, first, door)
      if opens_onto_three_rooms(floor, door) {
        has_slash.add_all(door)
        firsts.push(first)
      }
    }
  }

  AmbiguousDoors { has_slash, firsts }
}

pub spec fn marks_ambiguous(slashes: CellSet, floor: Layout) -> Bool {
  every point: Point {
    if is_slash(floor, point) { slashes.has(point) == is_ambiguous(floor, point) }
  }
}

// The set has only slashes, and has all of a door's or none of them.
spec fn has_whole_doors(slashes: CellSet, floor: Layout) -> Bool {
  (every point: Point {
    if slashes.has(point) { is_slash(floor, point) }
  })
    and every a: Point, b: Point {
      if geometry.are_linked(floor, a, b) { slashes.has(a) == slashes.has(b) }
    }
}

fn opens_onto_three_rooms(floor: Layout, door: [Point]) -> Bool {
  proved require is_whole_door(floor, door)
  claim every slash in door { result == is_ambiguous(floor, slash) }

  rooms = rooms_beside(floor, door).keys()
  prove every slash in door {
    if rooms.size > 2 {
      opens_onto(floor, slash, rooms[0])
        and opens_onto(floor, slash, rooms[1])
        and opens_onto(floor, slash, rooms[2])
    }
  }

  rooms.size > 2
}

fn rooms_beside(floor: Layout, door: [Point]) -> Set<Size> {
  claim every room: Size {
    result.has(room) == any slash in door { touches(floor, slash.x, slash.y, room) }
  }

  var rooms = Set<Size>()
  for slash in door {
    for step in neighbor_steps {
      if floor.at(slash.plus(step)) is :room(room) { rooms.add(room) }
    }
  }

  rooms
}

spec fn is_whole_door(floor: Layout, door: [Point]) -> Bool {
  every slash in door {
    every other: Point { is_same_door(floor, slash, other) == door.has(other) }
  }
}

proof fn a_region_is_a_door(floor: Layout, slashes: CellSet, first: Point, door: [Point]) {
  require has_whole_doors(slashes, floor), every slash in door { slashes.has(slash) }
  require slashes.has_no_way_out(door), slashes.connects(first, door)
  claim is_whole_door(floor, door)

  prove geometry.splits_no_door(floor, door)
  prove every area: [Point] {
    if geometry.splits_no_door(floor, area) { slashes.has_no_way_out(area) }
  }
}
