// Groups rooms into apartments through their doors, and into shafts through their floors.
import graph { UnionFind }
import ./contacts { Pair }
import ./rooms { Room }
import ./survey { Boundary }

// For each room, gives the first room of its apartment. A room that isn't private is alone.
pub fn apartments(rooms: [Room], doors: [Pair]) -> List<Size> {
  join(
    rooms.size,
    doors.filter(door => rooms[door.first].is_private() and rooms[door.second].is_private()),
  )
}

// For each room, gives the lowest room of its shaft. A room that isn't in a shaft is alone.
pub fn shafts(rooms: [Room], boundaries: [Boundary]) -> List<Size> {
  pairs = boundaries.map(boundary => boundary.rooms)
  join(rooms.size, pairs.filter(pair => is_shaft_opening(rooms[pair.first], rooms[pair.second])))
}

fn is_shaft_opening(a: Room, b: Room) -> Bool {
  a.is_shaft() and b.is_shaft() and a.floor != b.floor
}

// For each room, gives the first room that it's connected to by a chain of links.
fn join(room_count: Size, links: [Pair]) -> List<Size> {
  var sets = UnionFind.new()
  for link in links { _ = sets.union(link.first, link.second) }
  sets.labels(room_count)
}
