// Measures the boundaries that rooms share.
import ./building { Building, Floor, is_next_floor }
import ./contacts { Pair, WallContact }
import ./geometry { has_door, is_doorway, shared_units, units_below }

// Everything that two rooms share. `units` is a wall's length or a ceiling's area, in cells.
pub data Boundary { rooms: Pair, units: Int }

pub data Survey { boundaries: List<Boundary>, doors: List<Pair> }

pub fn measure(building: Building) -> Survey {
  claim are_boundaries_of(result.boundaries, building.floors)
  claim every pair: Pair { result.doors.has(pair) == is_doorway(building.floors, pair) }

  var units = List<Pair>(), doors = List<Pair>()
  for index, floor in building.floors {
    invariant every pair: Pair {
      units.count(unit => unit == pair) == units_below(building.floors, pair, index)
    }

    facing = contacts.through_walls(floor.layout, floor.ambiguous_slashes)
    units.append(wall_units(facing, contacts.staggered(floor.layout)))
    doors.append(doors_among(facing))
    if building.floors.get(index + 1) is some(above) and is_next_floor(floor.number, above.number) {
      units.append(contacts.through_ceiling(floor.layout, above.layout))
    }
  }

  Survey { boundaries: tally(units), doors }
}

// Every two rooms that share something are listed once, with all that they share, and no others
// are.
pub spec fn are_boundaries_of(boundaries: [Boundary], floors: [Floor]) -> Bool {
  (every i in 0..boundaries.size {
    every j in 0..i { boundaries[i].rooms != boundaries[j].rooms }
  })
    and (every boundary in boundaries {
      boundary.units > 0 and boundary.units == shared_units(floors, boundary.rooms)
    })
    and every pair: Pair {
      if shared_units(floors, pair) > 0 {
        any boundary in boundaries { boundary.rooms == pair }
      }
    }
}

// Rooms that are only staggered share the shortest wall that can be drawn, which is one unit.
fn wall_units(facing: [WallContact], take staggered: Set<Pair>) -> List<Pair> {
  claim every pair: Pair {
    result.count(unit => unit == pair)
      == max(facing.count(contact => contact.rooms == pair), Int((old staggered).has(pair)))
  }

  var units = List<Pair>()
  for at, contact in facing {
    invariant every pair: Pair {
      units.count(unit => unit == pair) == facing[..at].count(done => done.rooms == pair)
    }

    invariant every pair: Pair {
      staggered.has(pair) == ((old staggered).has(pair) and not units.has(pair))
    }

    units.push(contact.rooms)
    _ = staggered.swap_remove(contact.rooms)
  }

  units + staggered.keys()
}

fn doors_among(facing: [WallContact]) -> List<Pair> {
  claim every pair: Pair { result.has(pair) == contacts.lists_door(facing, pair) }

  facing.filter(contact => contact.is_door).map(contact => contact.rooms)
}

// Adds up the units of each pair of rooms, and lists the pairs in order.
fn tally(units: [Pair]) -> List<Boundary> {
  // No pair is listed twice or left out, and each has exactly its own units.
  claim every i in 0..result.size {
    every j in 0..i { result[i].rooms != result[j].rooms }
  }

  claim every unit in units { result.any(boundary => boundary.rooms == unit) }
  claim every boundary in result {
    boundary.units > 0 and boundary.units == units.count(unit => unit == boundary.rooms)
  }

  var counts = Map<Pair, Int>()
  for at, rooms in units {
    invariant every pair: Pair {
      (counts.get(pair) else 0) == units[..at].count(unit => unit == pair)
    }

    invariant every _, count in counts { count > 0 }

    counts.increment(rooms)
  }

  counts.entry_list()
    .map(entry => Boundary { rooms: entry.key, units: entry.value })
    .sorted_by(boundary => (boundary.rooms.first, boundary.rooms.second))
}
