// Groups rooms into apartments through their doors, and into shafts through their floors.
import graph { UnionFind }
import ./contacts { Pair }
import ./rooms { Room }
import ./survey { Boundary }

// The partly common rooms that have doors to two apartments, and would merge them if they were
// private. The apartments here are those that wholly private rooms make by themselves, and each
// partly common room is one of its own.
pub fn shared_hallways(rooms: [Room], doors: [Pair]) -> Set<Size> {
  require every door in doors { door.second < rooms.size }

  homes = join(
    rooms.size,
    doors.filter(
      door => rooms[door.first].is_wholly_private() and rooms[door.second].is_wholly_private()
    ),
  )

  var first_home = Map<Size, Size>(), hallways = Set<Size>()
  for door in doors {
    for (room, other) in [(door.first, door.second), (door.second, door.first)] {
      if not rooms[room].is_partly_common() or not rooms[other].is_private() { continue }
      if first_home.get_or_insert(room, homes[other]) != homes[other] { hallways.add(room) }
    }
  }

  hallways
}

// For each room, gives the first room of its apartment. A room that isn't private, or is one of the
// shared `hallways`, is alone.
pub fn apartments(rooms: [Room], doors: [Pair], hallways: Set<Size>) -> List<Size> {
  require every door in doors { door.second < rooms.size }
  claim result.size == rooms.size

  // A door between two private rooms puts them in one apartment.
  claim every door in doors {
    if is_home(rooms, hallways, door.first) and is_home(rooms, hallways, door.second) {
      result[door.first] == result[door.second]
    }
  }

  // Take any set of rooms whose every door to the rest has a hallway, or another room that isn't
  // private, on one side. No apartment is partly in that set and partly out of it.
  claim every side: Set<Int> {
    if (every door in doors {
      if is_home(rooms, hallways, door.first) and is_home(rooms, hallways, door.second) {
        side.has(door.first) == side.has(door.second)
      }
    }) {
      every room in 0..rooms.size { side.has(result[room]) == side.has(room) }
    }
  }

  // A hallway, or any other room that isn't private, is in nobody's apartment.
  claim every room in 0..rooms.size {
    every other in 0..rooms.size {
      if not is_home(rooms, hallways, room) and other != room { result[other] != result[room] }
    }
  }

  join(rooms.size, doors.filter(door => {
    rooms[door.first].is_private()
      and rooms[door.second].is_private()
      and not hallways.has(door.first)
      and not hallways.has(door.second)
  }))
}

pub spec fn is_home(rooms: [Room], hallways: Set<Size>, room: Size) -> Bool {
  room < rooms.size and rooms[room].is_used_as(:private) and not hallways.has(room)
}

// For each room, gives the lowest room of its shaft. A room that isn't in a shaft is alone.
pub fn shafts(rooms: [Room], boundaries: [Boundary]) -> List<Size> {
  claim result.size == rooms.size
  claim every boundary in boundaries {
    if opens_shaft(rooms, boundary.rooms) {
      result[boundary.rooms.first] == result[boundary.rooms.second]
    }
  }

  claim every side: Set<Int> {
    if (every boundary in boundaries {
      if opens_shaft(rooms, boundary.rooms) {
        side.has(boundary.rooms.first) == side.has(boundary.rooms.second)
      }
    }) {
      every room in 0..rooms.size { side.has(result[room]) == side.has(room) }
    }
  }

  // Any other kind of room is alone.
  claim every room in 0..rooms.size {
    every other in 0..rooms.size {
      if not rooms[room].is_used_as(:shaft) and other != room { result[other] != result[room] }
    }
  }

  pairs = boundaries.map(boundary => boundary.rooms)
  join(rooms.size, pairs.filter(pair => is_shaft_opening(rooms[pair.first], rooms[pair.second])))
}

pub spec fn opens_shaft(rooms: [Room], pair: Pair) -> Bool {
  pair.second < rooms.size
    and rooms[pair.first].is_used_as(:shaft)
    and rooms[pair.second].is_used_as(:shaft)
    and rooms[pair.first].floor != rooms[pair.second].floor
}

fn is_shaft_opening(a: Room, b: Room) -> Bool {
  a.is_shaft() and b.is_shaft() and a.floor != b.floor
}

// For each room, gives the first room that it's connected to by a chain of links.
fn join(room_count: Size, links: [Pair]) -> List<Size> {
  claim result.size == room_count
  claim every link in links {
    if link.second < room_count { result[link.first] == result[link.second] }
  }

  claim every side: Set<Int> {
    if never_leave(links, side) {
      every room in 0..room_count { side.has(result[room]) == side.has(room) }
    }
  }

  claim every room in 0..room_count {
    result[room] == room or (is_linked(links, room) and is_linked(links, result[room]))
  }

  var sets = UnionFind.new()
  for at, link in links {
    // Each link so far is joined, and the two invariants below say that nothing else is.
    invariant every done in links[..at] {
      sets.smallest_in_set(done.first) == sets.smallest_in_set(done.second)
    }

    invariant every side: Set<Int> {
      if never_leave(links, side) {
        every room: Int { side.has(sets.smallest_in_set(room)) == side.has(room) }
      }
    }

    invariant every room: Int {
      first = sets.smallest_in_set(room)
      first == room or (is_linked(links, room) and is_linked(links, first))
    }

    _ = sets.union(link.first, link.second)
  }

  sets.labels(room_count)
}

// `groups` joins the two rooms of each link, and nothing else: if no link leads out of a set of
// rooms, then no group is partly in that set and partly out of it.
pub spec fn follows(groups: [Size], is_link: fn(Pair) -> Bool) -> Bool {
  (every pair: Pair {
    if pair.second < groups.size and is_link(pair) { groups[pair.first] == groups[pair.second] }
  })
    and every side: Set<Int> {
      if (every pair: Pair {
        if is_link(pair) { side.has(pair.first) == side.has(pair.second) }
      }) {
        every room in 0..groups.size { side.has(groups[room]) == side.has(room) }
      }
    }
}

spec fn never_leave(links: [Pair], side: Set<Int>) -> Bool {
  every link in links { side.has(link.first) == side.has(link.second) }
}

spec fn is_linked(links: [Pair], room: Int) -> Bool {
  any link in links { link.first == room or link.second == room }
}
