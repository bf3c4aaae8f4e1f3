// Groups rooms into apartments through their doors, and into shafts through their floors.
import graph { UnionFind }
import ./contacts { Pair }
import ./rooms { Room }
import ./survey { Boundary }

// For each room, gives the first room of its suite, which is the apartment that wholly private
// rooms make by themselves. Any other room is alone.
pub fn suites(rooms: [Room], doors: [Pair]) -> List<Size> {
  require every door in doors { door.second < rooms.size }
  claim result.size == rooms.size
  claim follows(result, pair => doors.has(pair) and is_suite_door(rooms, pair))
  claim leaves_others_alone(result, room => is_suite_room(rooms, room))

  join(rooms.size, doors.filter(door => {
    rooms[door.first].is_wholly_private() and rooms[door.second].is_wholly_private()
  }))
}

spec fn is_suite_room(rooms: [Room], room: Size) -> Bool {
  room < rooms.size and rooms[room].is_wholly_private()
}

pub spec fn is_suite_door(rooms: [Room], pair: Pair) -> Bool {
  is_suite_room(rooms, pair.first) and is_suite_room(rooms, pair.second)
}

// A door from a partly common room, and the room that it leads to.
data Way { from: Size, to: Size }

// The partly common rooms that have doors to two apartments, and would merge them if they were
// private. It goes by suites, so each partly common room counts as an apartment of its own.
pub fn shared_hallways(rooms: [Room], doors: [Pair], suite_of: [Size]) -> Set<Size> {
  require suite_of.size == rooms.size, every door in doors { door.second < rooms.size }
  claim are_shared(result, rooms, doors, suite_of)

  ways = doors.filter_map(door => way(rooms, door.first, door.second))
    + doors.filter_map(door => way(rooms, door.second, door.first))
  prove every from: Size, to: Size { ways.has(Way { from, to }) == is_way(rooms, doors, from, to) }

  one_suite = Map.of(ways, found => (found.from, suite_of[found.to]))
  prove every found in ways {
    any other in ways {
      other.from == found.from and one_suite.get(found.from) == suite_of[other.to]
    }
  }

  prove every found in ways { is_way(rooms, doors, found.from, found.to) }
  hallways = Set.of(
    ways.filter(found => one_suite.get(found.from) != suite_of[found.to]).map(found => found.from)
  )
  prove every room: Size, other: Size {
    if is_way(rooms, doors, room, other) {
      hallways.has(room) or one_suite.get(room) == suite_of[other]
    }
  } by {
    prove ways.has(Way { from: room, to: other }) == is_way(rooms, doors, room, other)
  }

  prove every room: Size {
    if hallways.has(room) {
      any found in ways {
        found.from == room and one_suite.get(room) != suite_of[found.to]
      }
    }
  }

  hallways
}

fn way(rooms: [Room], from: Size, to: Size) -> Way? {
  if rooms[from].is_partly_common() and rooms[to].is_private() { Way { from, to } } else { none }
}

pub spec fn are_shared(
  hallways: Set<Size>,
  rooms: [Room],
  doors: [Pair],
  suite_of: [Size],
) -> Bool {
  every room: Size {
    hallways.has(room) == any a: Size, b: Size {
      a < suite_of.size
        and b < suite_of.size
        and is_way(rooms, doors, room, a)
        and is_way(rooms, doors, room, b)
        and suite_of[a] != suite_of[b]
    }
  }
}

// `room` is partly common, and has a door to `other`, which is private at least in part.
spec fn is_way(rooms: [Room], doors: [Pair], room: Int, other: Int) -> Bool {
  0 <= room < rooms.size
    and 0 <= other < rooms.size
    and rooms[room].is_partly_common()
    and rooms[other].is_used_as(:private)
    and any door in doors {
      (door.first == room and door.second == other) or (door.first == other and door.second == room)
    }
}

// The suite of `a` isn't joined to any other.
pub proof fn suites_stay_apart(
  rooms: [Room],
  doors: [Pair],
  suite_of: [Size],
  hallways: Set<Size>,
  joined: [Size],
  a: Size,
) {
  require suite_of.size == rooms.size, joined.size == rooms.size
  require a < rooms.size, rooms[a].is_wholly_private()
  require every door in doors { door.second < rooms.size }
  require every door in doors {
    if is_suite_door(rooms, door) { suite_of[door.first] == suite_of[door.second] }
  }

  require leaves_others_alone(suite_of, room => is_suite_room(rooms, room))
  require are_shared(hallways, rooms, doors, suite_of)
  require follows(joined, pair => doors.has(pair) and is_apartment_door(rooms, hallways, pair))

  claim every b in 0..rooms.size {
    if rooms[b].is_wholly_private() and joined[a] == joined[b] { suite_of[a] == suite_of[b] }
  }

  // No door that counts leads out of that suite and the partly common rooms that open onto it.
  spec side = range_list(0, rooms.size).filter(room => is_near(rooms, doors, suite_of, a, room))
  prove every room: Int { side.has(room) == is_near(rooms, doors, suite_of, a, room) }
  prove every door in doors {
    if is_apartment_door(rooms, hallways, door) { side.has(door.first) == side.has(door.second) }
  }
}

spec fn is_near(rooms: [Room], doors: [Pair], suite_of: [Size], a: Size, room: Int) -> Bool {
  0 <= room < suite_of.size
    and a < suite_of.size
    and (suite_of[room] == suite_of[a] or any other in 0..suite_of.size {
      is_way(rooms, doors, room, other) and suite_of[other] == suite_of[a]
    })
}

// For each room, gives the first room of its apartment. A room that isn't private, or is one of the
// shared `hallways`, is alone.
pub fn apartments(rooms: [Room], doors: [Pair], hallways: Set<Size>) -> List<Size> {
  require every door in doors { door.second < rooms.size }
  claim result.size == rooms.size
  claim follows(result, pair => doors.has(pair) and is_apartment_door(rooms, hallways, pair))
  claim leaves_others_alone(result, room => is_apartment_room(rooms, hallways, room))

  join(rooms.size, doors.filter(door => {
    rooms[door.first].is_private()
      and rooms[door.second].is_private()
      and not hallways.has(door.first)
      and not hallways.has(door.second)
  }))
}

pub spec fn is_apartment_room(rooms: [Room], hallways: Set<Size>, room: Size) -> Bool {
  room < rooms.size and rooms[room].is_used_as(:private) and not hallways.has(room)
}

pub spec fn is_apartment_door(rooms: [Room], hallways: Set<Size>, pair: Pair) -> Bool {
  is_apartment_room(rooms, hallways, pair.first) and is_apartment_room(rooms, hallways, pair.second)
}

// For each room, gives the lowest room of its shaft. A room that isn't in a shaft is alone.
pub fn shafts(rooms: [Room], boundaries: [Boundary]) -> List<Size> {
  claim result.size == rooms.size
  claim follows(
    result,
    pair => are_shafts_on_two_floors(rooms, pair)
      and any boundary in boundaries { boundary.rooms == pair },
  )

  claim leaves_others_alone(result, room => room < rooms.size and rooms[room].is_used_as(:shaft))

  pairs = boundaries.map(boundary => boundary.rooms)
  join(rooms.size, pairs.filter(pair => {
    (a, b) = (rooms[pair.first], rooms[pair.second])
    a.is_shaft() and b.is_shaft() and a.floor != b.floor
  }))
}

pub spec fn are_shafts_on_two_floors(rooms: [Room], pair: Pair) -> Bool {
  pair.second < rooms.size
    and rooms[pair.first].is_used_as(:shaft)
    and rooms[pair.second].is_used_as(:shaft)
    and rooms[pair.first].floor != rooms[pair.second].floor
}

// For each room, gives the first room that it's connected to by a chain of links.
fn join(room_count: Size, links: [Pair]) -> List<Size> {
  claim result.size == room_count
  claim follows(result, pair => links.has(pair))
  claim leaves_others_alone(result, room => is_linked(links, room))

  var sets = UnionFind.new()
  for at, link in links {
    // Each link so far is joined, and the two invariants below say that nothing else is.
    invariant every done in links[..at] {
      sets.smallest_in_set(done.first) == sets.smallest_in_set(done.second)
    }

    invariant every side: [Int] {
      if no_link_leaves(side, pair => links.has(pair)) {
        every room: Int { side.has(sets.smallest_in_set(room)) == side.has(room) }
      }
    }

    invariant every room: Int {
      first = sets.smallest_in_set(room)
      first == room or (is_linked(links, room) and is_linked(links, first))
    }

    _ = sets.union(link.first, link.second)
  }

  sets.labels(room_count)
}

// `groups` joins the two rooms of each link, and nothing else: if no link leads out of a set of
// rooms, then no group is partly in that set and partly out of it.
pub spec fn follows(groups: [Size], is_link: fn(Pair) -> Bool) -> Bool {
  (every pair: Pair {
    if pair.second < groups.size and is_link(pair) { groups[pair.first] == groups[pair.second] }
  })
    and every side: [Int] {
      if no_link_leaves(side, is_link) {
        every room in 0..groups.size { side.has(groups[room]) == side.has(room) }
      }
    }
}

pub spec fn no_link_leaves(side: [Int], is_link: fn(Pair) -> Bool) -> Bool {
  every pair: Pair {
    if is_link(pair) { side.has(pair.first) == side.has(pair.second) }
  }
}

// A room that can't join a group has one to itself.
pub spec fn leaves_others_alone(groups: [Size], can_join: fn(Size) -> Bool) -> Bool {
  every room in 0..groups.size {
    every other in 0..groups.size {
      if not can_join(room) and other != room { groups[other] != groups[room] }
    }
  }
}

spec fn is_linked(links: [Pair], room: Int) -> Bool {
  any link in links { link.first == room or link.second == room }
}
