// Decides which boundaries need attention.
import ./contacts { Pair }
import ./shaft_reach { Reach }
import ./stacks { Stack }
import ./survey { Boundary }

// A shaft is named by its lowest room.
pub type Route = wall | floor | shaft(Size)

pub data Finding { boundary: Boundary, route: Route }

pub fn list(stack: Stack) -> List<Finding> {
  // The boundaries that need attention are listed once each, with their sizes, and no others are.
  claim result.map(finding => finding.boundary)
    == stack.boundaries.filter(boundary => needs_attention(stack, boundary.rooms))

  // Nobody is sent to soundproof a wall or a floor inside one apartment.
  claim every finding in result {
    pair = finding.boundary.rooms
    finding.route is :shaft(_) or stack.apartments[pair.first] != stack.apartments[pair.second]
  }

  // Each is filed under what it is: a wall, a floor, or a side of the shaft that it's named for.
  claim every finding in result { is_filed_right(stack, finding.boundary.rooms, finding.route) }

  reach = Reach.of(stack)
  stack.boundaries.filter_map(boundary => Finding {
    boundary,
    route: try route_of(stack, boundary.rooms, reach),
  })
}

pub spec fn needs_attention(stack: Stack, pair: Pair) -> Bool {
  Pair { first, second } = pair
  if second >= stack.rooms.size { return false }
  if stack.rooms[first].is_shaft() or stack.rooms[second].is_shaft() {
    clashes_through(stack, first, second) or clashes_through(stack, second, first)
  } else {
    clash(stack, first, second)
  }
}

spec fn is_filed_right(stack: Stack, pair: Pair, route: Route) -> Bool {
  if pair.second >= stack.rooms.size { return false }
  (a, b) = (stack.rooms[pair.first], stack.rooms[pair.second])
  match route {
    :wall => not a.is_shaft() and not b.is_shaft() and a.floor == b.floor
    :floor => not a.is_shaft() and not b.is_shaft() and a.floor != b.floor
    :shaft(shaft) => (shaft == stack.shafts[pair.first]
        and clashes_through(stack, pair.first, pair.second))
      or (shaft == stack.shafts[pair.second] and clashes_through(stack, pair.second, pair.first))
  }
}

// One room is noisy and the other is quiet, and they aren't in the same apartment.
spec fn clash(stack: Stack, a: Int, b: Int) -> Bool {
  0 <= a < stack.rooms.size
    and 0 <= b < stack.rooms.size
    and stack.apartments[a] != stack.apartments[b]
    and ((stack.rooms[a].is_noisy() and stack.rooms[b].is_quiet())
      or (stack.rooms[a].is_quiet() and stack.rooms[b].is_noisy()))
}

// `outside` clashes with some room that the shaft of `inside` reaches.
spec fn clashes_through(stack: Stack, inside: Int, outside: Int) -> Bool {
  0 <= inside < stack.rooms.size
    and 0 <= outside < stack.rooms.size
    and stack.rooms[inside].is_shaft()
    and stack.shafts[inside] != stack.shafts[outside]
    and any room in 0..stack.rooms.size {
      stack.reaches(stack.shafts[inside], room) and clash(stack, outside, room)
    }
}

// Returns none if the boundary needs no attention.
fn route_of(stack: Stack, pair: Pair, reach: Reach) -> Route? {
  proved require pair.second < stack.rooms.size, reach.describes(stack)
  claim (result is not none) == needs_attention(stack, pair)
  claim if result is some(route) { is_filed_right(stack, pair, route) }

  Pair { first, second } = pair
  if stack.rooms[first].is_shaft() or stack.rooms[second].is_shaft() {
    return shaft_route(stack, first, second, reach) else shaft_route(stack, second, first, reach)
  }

  if not stack.disturbs(first, second) and not stack.disturbs(second, first) { return none }
  if stack.is_wall(pair) { :wall } else { :floor }
}

// A shaft's side matters if noise gets in there and reaches someone else, or the other way around.
fn shaft_route(stack: Stack, inside: Size, outside: Size, reach: Reach) -> Route? {
  proved require inside < stack.rooms.size, outside < stack.rooms.size, reach.describes(stack)
  claim (result is not none) == clashes_through(stack, inside, outside)
  claim if result is some(route) { route == :shaft(stack.shafts[inside]) }

  side = try reach.side(stack, inside, outside)
  room = stack.rooms[outside]
  is_heard = room.is_noisy() and side.lowest_limit is not none
  hears = room.is_quiet() and side.highest_level is not none
  if is_heard or hears { :shaft(side.shaft) } else { none }
}
