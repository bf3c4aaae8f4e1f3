// Groups rooms into apartments through their doors.
import graph { UnionFind }
import ./contacts { Pair }
import ./rooms { Room }

// For each room, gives the first room of its apartment. A room that isn't private is alone.
pub fn apartments(rooms: [Room], doors: [Pair]) -> List<Size> {
  join(
    rooms.size,
    doors.filter(door => rooms[door.first].is_private() and rooms[door.second].is_private()),
  )
}

// For each room, gives the first room that it's connected to by a chain of links.
fn join(room_count: Size, links: [Pair]) -> List<Size> {
  var sets = UnionFind.new()
  for link in links { _ = sets.union(link.first, link.second) }
  sets.labels(room_count)
}
