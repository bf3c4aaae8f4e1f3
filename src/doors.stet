// Finds the doors of one floor that join no rooms because of how they're drawn. Slashes that touch,
// side by side or one above the other, are one door. The rooms that the other doors join are found
// in contacts.stet, as it crosses their walls.
import ./geometry { is_ambiguous, is_same_door, is_slash, opens_onto, touches }
import ./grid { Point, neighbor_steps }
import ./layout { Layout }
import ./regions { CellSet }

// A slash is blocked if it opens onto a wall, and a door is ambiguous if it opens onto more than
// two rooms.
pub type DoorFlaw = blocked | ambiguous

pub data FlawedDoors {
  flaws: List<(Point, DoorFlaw)>,  // Each blocked slash, and the first of each ambiguous door.
  ambiguous_slashes: CellSet,
}

pub fn find_flawed(floor: Layout) -> FlawedDoors {
  claim marks_ambiguous(result.ambiguous_slashes, floor)

  var unseen = CellSet.of(floor.cells, cell => cell is :door)
  var ambiguous_slashes = CellSet.of(floor.cells, _ => false), flaws = List<(Point, DoorFlaw)>()
  for y, row in floor.cells.rows {
    for x, cell in row {
      invariant has_whole_doors(unseen, floor)
      invariant every point: Point {
        ambiguous_slashes.has(point)
          == (is_slash(floor, point) and not unseen.has(point) and is_ambiguous(floor, point))
      }

      invariant every point: Point {
        if point.y < y or (point.y == y and point.x < x) { not unseen.has(point) }
      }

      if cell is not :door { continue }
      slash = Point { x, y }
      if is_blocked(floor, slash) { flaws.push((slash, :blocked)) }
      if not unseen.has(slash) { continue }

      spec before = unseen
      door = unseen.remove_region(slash).points
      proof a_region_is_a_door(floor, before, slash, door)
      if opens_onto_more_than_two_rooms(floor, door) {
        ambiguous_slashes.add_all(door)
        flaws.push((slash, :ambiguous))
      }
    }
  }

  FlawedDoors { flaws, ambiguous_slashes }
}

pub spec fn marks_ambiguous(slashes: CellSet, floor: Layout) -> Bool {
  every point: Point {
    if is_slash(floor, point) { slashes.has(point) == is_ambiguous(floor, point) }
  }
}

// Nobody could walk through it, as at the corner of a room, or halfway through a thick wall.
fn is_blocked(floor: Layout, slash: Point) -> Bool {
  Point { x, y } = slash
  across = [x - 1, x + 1].map(beside => floor.at(Point { x: beside, y }))
  down = [y - 1, y + 1].map(beside => floor.at(Point { x, y: beside }))
  across.has(:wall) and down.has(:wall)
}

fn opens_onto_more_than_two_rooms(floor: Layout, door: [Point]) -> Bool {
  proved require is_whole_door(floor, door)
  claim every slash in door { result == is_ambiguous(floor, slash) }

  rooms = rooms_beside(floor, door).keys()
  prove every slash in door {
    if rooms.size > 2 {
      opens_onto(floor, slash, rooms[0])
        and opens_onto(floor, slash, rooms[1])
        and opens_onto(floor, slash, rooms[2])
    }
  }

  rooms.size > 2
}

fn rooms_beside(floor: Layout, door: [Point]) -> Set<Size> {
  claim every room: Size {
    result.has(room) == any slash in door { touches(floor, slash.x, slash.y, room) }
  }

  var rooms = Set<Size>()
  for slash in door {
    for step in neighbor_steps {
      if floor.at(slash.plus(step)) is :room(room) { rooms.add(room) }
    }
  }

  rooms
}

spec fn is_whole_door(floor: Layout, door: [Point]) -> Bool {
  every slash in door {
    every other: Point { is_same_door(floor, slash, other) == door.has(other) }
  }
}

// The set has only slashes, and has all of a door's or none of them.
spec fn has_whole_doors(slashes: CellSet, floor: Layout) -> Bool {
  (every point: Point {
    if slashes.has(point) { is_slash(floor, point) }
  })
    and every a: Point, b: Point {
      if geometry.are_linked(floor, a, b) { slashes.has(a) == slashes.has(b) }
    }
}

proof fn a_region_is_a_door(floor: Layout, slashes: CellSet, first: Point, door: [Point]) {
  require has_whole_doors(slashes, floor), every slash in door { slashes.has(slash) }
  require slashes.has_no_way_out(door), slashes.connects(first, door)
  claim is_whole_door(floor, door)
}
