// Decides which boundaries need attention.
import ./contacts { Pair }
import ./stacks { Stack, Touch }
import ./survey { Boundary }

// A shaft is named by its lowest room.
pub type Route = wall | floor | shaft(Size)

pub data Finding { boundary: Boundary, route: Route }

pub fn list(stack: Stack) -> List<Finding> {
  // The boundaries that need attention are listed once each, with their sizes, and no others are.
  claim result.map(finding => finding.boundary)
    == stack.boundaries.filter(boundary => needs_attention(stack, boundary.rooms))

  // Nobody is sent to soundproof a wall or a floor inside one apartment.
  claim every finding in result {
    pair = finding.boundary.rooms
    finding.route is :shaft(_) or stack.apartments[pair.first] != stack.apartments[pair.second]
  }

  // Each is filed under what it is: a wall, a floor, or a side of the shaft that it's named for.
  claim every finding in result { is_filed_right(stack, finding.boundary.rooms, finding.route) }

  exposure = exposure_of(stack)
  stack.boundaries.filter_map(boundary => Finding {
    boundary,
    route: try route_of(stack, boundary.rooms, exposure),
  })
}

pub spec fn needs_attention(stack: Stack, pair: Pair) -> Bool {
  Pair { first, second } = pair
  if second >= stack.rooms.size { return false }
  if stack.rooms[first].is_shaft() or stack.rooms[second].is_shaft() {
    clashes_through(stack, first, second) or clashes_through(stack, second, first)
  } else {
    clash(stack, first, second)
  }
}

spec fn is_filed_right(stack: Stack, pair: Pair, route: Route) -> Bool {
  if pair.second >= stack.rooms.size { return false }
  (a, b) = (stack.rooms[pair.first], stack.rooms[pair.second])
  match route {
    :wall => not a.is_shaft() and not b.is_shaft() and a.floor == b.floor
    :floor => not a.is_shaft() and not b.is_shaft() and a.floor != b.floor
    :shaft(shaft) => (shaft == stack.shafts[pair.first]
        and clashes_through(stack, pair.first, pair.second))
      or (shaft == stack.shafts[pair.second] and clashes_through(stack, pair.second, pair.first))
  }
}

// One room is noisy and the other is quiet, and they aren't in the same apartment.
spec fn clash(stack: Stack, a: Int, b: Int) -> Bool {
  0 <= a < stack.rooms.size
    and 0 <= b < stack.rooms.size
    and stack.apartments[a] != stack.apartments[b]
    and ((stack.rooms[a].is_noisy() and stack.rooms[b].is_quiet())
      or (stack.rooms[a].is_quiet() and stack.rooms[b].is_noisy()))
}

// `outside` clashes with some room that the shaft of `inside` reaches.
spec fn clashes_through(stack: Stack, inside: Int, outside: Int) -> Bool {
  0 <= inside < stack.rooms.size
    and 0 <= outside < stack.rooms.size
    and stack.rooms[inside].is_shaft()
    and stack.shafts[inside] != stack.shafts[outside]
    and any room in 0..stack.rooms.size {
      stack.reaches(stack.shafts[inside], room) and clash(stack, outside, room)
    }
}

// Returns none if the boundary needs no attention.
fn route_of(stack: Stack, pair: Pair, exposure: Exposure) -> Route? {
  proved require pair.second < stack.rooms.size, is_described_by(stack, exposure)
  claim (result is not none) == needs_attention(stack, pair)
  claim if result is some(route) { is_filed_right(stack, pair, route) }

  Pair { first, second } = pair
  if stack.rooms[first].is_shaft() or stack.rooms[second].is_shaft() {
    return shaft_route(stack, first, second, exposure)
      else shaft_route(stack, second, first, exposure)
  }

  if not stack.disturbs(first, second) and not stack.disturbs(second, first) { return none }
  if stack.is_wall(pair) { :wall } else { :floor }
}

// A shaft's side matters if noise gets in there and reaches someone else, or the other way around.
fn shaft_route(stack: Stack, inside: Size, outside: Size, exposure: Exposure) -> Route? {
  proved require inside < stack.rooms.size,
    outside < stack.rooms.size,
    is_described_by(stack, exposure)
  claim (result is not none) == clashes_through(stack, inside, outside)
  claim if result is some(route) { route == :shaft(stack.shafts[inside]) }

  shaft = stack.shafts[inside]
  if not stack.rooms[inside].is_shaft() or stack.shafts[outside] == shaft { return none }

  room = stack.rooms[outside]
  apartment = stack.apartments[outside]
  is_heard = room.is_noisy() and has_other(exposure.listeners, shaft, apartment)
  hears = room.is_quiet() and has_other(exposure.sources, shaft, apartment)
  if is_heard or hears { :shaft(shaft) } else { none }
}

// For each shaft, the apartments that have a noisy room on it, and those that have a quiet one.
// Keeping these saves comparing every two rooms along a tall shaft.
data Exposure { sources: Map<Size, Set<Size>>, listeners: Map<Size, Set<Size>> }

fn exposure_of(stack: Stack) -> Exposure {
  claim is_described_by(stack, result)

  touches = stack.touches()
  sources = apartments_by_shaft(stack, touches.filter(touch => stack.rooms[touch.room].is_noisy()))
  listeners =
    apartments_by_shaft(stack, touches.filter(touch => stack.rooms[touch.room].is_quiet()))
  Exposure { sources, listeners }
}

spec fn is_described_by(stack: Stack, exposure: Exposure) -> Bool {
  every shaft: Size, apartment: Size {
    holds(exposure.sources, shaft, apartment) == (any room in 0..stack.rooms.size {
      stack.reaches(shaft, room)
        and stack.apartments[room] == apartment
        and stack.rooms[room].is_noisy()
    })
      and holds(exposure.listeners, shaft, apartment) == (any room in 0..stack.rooms.size {
        stack.reaches(shaft, room)
          and stack.apartments[room] == apartment
          and stack.rooms[room].is_quiet()
      })
  }
}

fn apartments_by_shaft(stack: Stack, touches: [Touch]) -> Map<Size, Set<Size>> {
  proved require every touch in touches { touch.room < stack.rooms.size }
  claim every shaft: Size, apartment: Size {
    holds(result, shaft, apartment) == any touch in touches {
      touch.shaft == shaft and stack.apartments[touch.room] == apartment
    }
  }

  var by_shaft = Map<Size, Set<Size>>()
  for at, touch in touches {
    invariant every shaft: Size, apartment: Size {
      holds(by_shaft, shaft, apartment) == any done in touches[..at] {
        done.shaft == shaft and stack.apartments[done.room] == apartment
      }
    }

    by_shaft.get_or_insert(touch.shaft, Set()).add(stack.apartments[touch.room])
  }

  by_shaft
}

spec fn holds(by_shaft: Map<Size, Set<Size>>, shaft: Size, apartment: Size) -> Bool {
  by_shaft.get(shaft) is some(apartments) and apartments.has(apartment)
}

fn has_other(by_shaft: Map<Size, Set<Size>>, shaft: Size, apartment: Size) -> Bool {
  claim result == any other: Size { other != apartment and holds(by_shaft, shaft, other) }

  by_shaft.get(shaft) is some(apartments) and apartments.any(other => other != apartment)
}
