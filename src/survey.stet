// Measures the boundaries that rooms share.
import ./building { Building, is_next_floor }
import ./contacts { Pair }

// Everything that two rooms share. `units` is a wall's length or a ceiling's area, in cells.
pub data Boundary { rooms: Pair, units: Int }

pub data Survey { boundaries: List<Boundary>, doors: List<Pair> }

pub fn measure(building: Building) -> Survey {
  var units = List<Pair>(), doors = List<Pair>()
  for index, floor in building.floors {
    for contact in contacts.through_walls(floor.layout) {
      units.push(contact.rooms)
      if contact.is_door { doors.push(contact.rooms) }
    }

    if building.floors.get(index + 1) is some(above) and is_next_floor(floor.number, above.number) {
      units.append(contacts.through_ceiling(floor.layout, above.layout))
    }
  }

  Survey { boundaries: tally(units), doors }
}

// Adds up the units of each pair of rooms, and lists the pairs in order.
fn tally(units: [Pair]) -> List<Boundary> {
  var counts = Map<Pair, Int>()
  for rooms in units { counts.increment(rooms) }
  counts.entry_list()
    .map(entry => Boundary { rooms: entry.key, units: entry.value })
    .sorted_by(boundary => (boundary.rooms.first, boundary.rooms.second))
}
