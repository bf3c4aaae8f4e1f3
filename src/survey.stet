// Measures the boundaries that rooms share.
import ./building { Building, is_next_floor }
import ./contacts { Pair }

// Everything that two rooms share. `units` is a wall's length or a ceiling's area, in cells.
pub data Boundary { rooms: Pair, units: Int }

pub data Survey { boundaries: List<Boundary>, doors: List<Pair> }

pub fn measure(building: Building) -> Survey {
  var units = List<Pair>(), doors = List<Pair>()
  for index, floor in building.floors {
    var only_staggered = contacts.staggered(floor.layout)
    for contact in contacts.through_walls(floor.layout) {
      units.push(contact.rooms)
      if contact.is_door { doors.push(contact.rooms) }
      _ = only_staggered.swap_remove(contact.rooms)
    }

    // These share the shortest wall that can be drawn, which counts as one unit.
    units.extend(only_staggered.keys())

    if building.floors.get(index + 1) is some(above) and is_next_floor(floor.number, above.number) {
      units.append(contacts.through_ceiling(floor.layout, above.layout))
    }
  }

  Survey { boundaries: tally(units), doors }
}

// Adds up the units of each pair of rooms, and lists the pairs in order.
fn tally(units: [Pair]) -> List<Boundary> {
  // No pair is listed twice or left out, and each has exactly its own units.
  claim every i in 0..result.size {
    every j in 0..i { result[i].rooms != result[j].rooms }
  }

  claim every unit in units { result.any(boundary => boundary.rooms == unit) }
  claim every boundary in result {
    boundary.units > 0 and boundary.units == units.count(unit => unit == boundary.rooms)
  }

  var counts = Map<Pair, Int>()
  for at, rooms in units {
    invariant every pair: Pair {
      (counts.get(pair) else 0) == units[..at].count(unit => unit == pair)
    }

    invariant every _, count in counts { count > 0 }

    counts.increment(rooms)
  }

  counts.entry_list()
    .map(entry => Boundary { rooms: entry.key, units: entry.value })
    .sorted_by(boundary => (boundary.rooms.first, boundary.rooms.second))
}
