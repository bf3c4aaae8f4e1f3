// The brief's rule about a whole building's boundaries, which follows from the rules about one wall
// and one floor.
import ./building { Building, Floor }
import ./contacts { Pair }
import ./floor_rules { distant_rooms_share_no_floor }
import ./geometry { are_rooms, ceiling_area, cell_at, shared_units, units_below, wall_length }
import ./layout { Layout }
import ./wall_rules { a_junction_is_not_shared }

// Nothing is counted twice. Two rooms share just a wall if they're on one floor, and otherwise just
// the lower one's ceiling. `index` is the position of the lower one's floor.
pub proof fn a_boundary_is_one_wall_or_one_ceiling(building: Building, rooms: Pair, index: Size) {
  require building.is_stacked(), rooms.second < building.rooms.size, index < building.floors.size

  spec (a, b) = (Int(building.rooms[rooms.first].floor), Int(building.rooms[rooms.second].floor))

  require building.floors[index].number == min(a, b)

  claim shared_units(building.floors, rooms)
    == if a == b {
      wall_length(building.floors[index].layout, rooms)
    } else if (a - b).abs() == 1 {
      ceiling_area(building.floors, index, rooms)
    } else {
      0
    }

  floors = building.floors
  prove every at in 0..floors.size {
    (at == index and a == b) or wall_length(floors[at].layout, rooms) == 0
  } by {
    if at != index or a != b { no_wall_without_both(floors[at].layout, rooms) }
  }

  prove every at in 0..floors.size {
    (at == index and (a - b).abs() == 1) or ceiling_area(floors, at, rooms) == 0
  } by {
    if (at != index or (a - b).abs() != 1)
        and at + 1 < floors.size
        and floors[at].number + 1 == floors[at + 1].number {
      distant_rooms_share_no_floor(floors[at].layout, floors[at + 1].layout, rooms)
    }
  }

  only_one_floor_counts(floors, rooms, index, floors.size)
}

spec fn never_meet(lower: Layout, upper: Layout, rooms: Pair) -> Bool {
  every x: Int, y: Int, other_x: Int, other_y: Int {
    not are_rooms(cell_at(lower, x, y), cell_at(upper, other_x, other_y), rooms)
  }
}

proof fn no_wall_without_both(floor: Layout, rooms: Pair) {
  require never_meet(floor, floor, rooms)
  claim wall_length(floor, rooms) == 0

  a_junction_is_not_shared(floor, rooms)
}

proof fn only_one_floor_counts(floors: [Floor], rooms: Pair, index: Size, count: Size) {
  require index < floors.size, count <= floors.size
  require every at in 0..floors.size {
    at == index or wall_length(floors[at].layout, rooms) + ceiling_area(floors, at, rooms) == 0
  }

  claim units_below(floors, rooms, count)
    == if count <= index {
      0
    } else {
      wall_length(floors[index].layout, rooms) + ceiling_area(floors, index, rooms)
    }
}
