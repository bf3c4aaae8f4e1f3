// Works out how many decibels a boundary has to stop.
import ./catalog { Surface }
import ./contacts { Pair }
import ./findings { Finding }
import ./room_types { Decibels }
import ./shaft_reach { Reach }
import ./stacks { Stack }

pub data Need { finding: Finding, surface: Surface, decibels: Decibels }

// Gives each finding its need, in the same order.
pub fn assess(stack: Stack, found: [Finding]) -> List<Need> {
  claim result.map(need => need.finding) == found
  claim every need in result { need.is_right_for(stack) }

  reach = Reach.of(stack)
  found.map(finding => Need {
    finding,
    surface: if stack.is_wall(finding.boundary.rooms) { :wall } else { :floor },
    decibels: boundary_need(stack, reach, finding.boundary.rooms),
  })
}

// It's the most that any two rooms ask, of a wall if its own two are on one floor.
pub spec fn Need.is_right_for(self, stack: Stack) -> Bool {
  pair = @finding.boundary.rooms
  pair.second < stack.rooms.size
    and (@surface is :wall) == (stack.rooms[pair.first].floor == stack.rooms[pair.second].floor)
    and is_most_asked(stack, pair, @decibels)
}

pub spec fn is_most_asked(stack: Stack, pair: Pair, decibels: Int) -> Bool {
  (every source: Size, listener: Size { asked(stack, source, listener, pair) <= decibels })
    and (decibels == 0
      or any source: Size, listener: Size { asked(stack, source, listener, pair) == decibels })
}

// What one pair of rooms asks of a boundary.
pub spec fn asked(stack: Stack, source: Size, listener: Size, pair: Pair) -> Int {
  Pair { first, second } = pair
  if min(source, listener) == first and max(source, listener) == second {
    return excess_between(stack, source, listener)
  }

  max(
    asked_of_side(stack, source, listener, first, second),
    asked_of_side(stack, source, listener, second, first),
  )
}

// What they ask of the side that `outside` has on the shaft of `inside`. A quiet room that a shaft
// reaches always borders it, since the table refuses a quiet shaft.
pub spec fn asked_of_side(
  stack: Stack,
  source: Size,
  listener: Size,
  inside: Size,
  outside: Size,
) -> Int {
  shaft = stack.shafts.get(inside) else return 0
  if not stack.is_part(shaft, inside) or stack.is_part(shaft, outside) { return 0 }

  whole = excess_between(stack, source, listener)
  if outside == listener and stack.is_part(shaft, source) { return whole }
  is_crossed = (outside == listener and stack.reaches(shaft, source))
    or (outside == source and stack.reaches(shaft, listener))
  if is_crossed { (whole + 1) / 2 } else { 0 }
}

pub spec fn excess_between(stack: Stack, source: Size, listener: Size) -> Int {
  if not would_bother(stack, source, listener) { return 0 }
  max(stack.rooms[source].level - stack.rooms[listener].limit, 0)
}

// One is a noisy room, and the other a quiet room of someone else's.
pub spec fn would_bother(stack: Stack, source: Size, listener: Size) -> Bool {
  source < stack.rooms.size
    and listener < stack.rooms.size
    and stack.rooms[source].is_noisy()
    and stack.rooms[listener].is_quiet()
    and stack.apartments[source] != stack.apartments[listener]
}

fn boundary_need(stack: Stack, reach: Reach, pair: Pair) -> Decibels {
  proved require reach.describes(stack)
  claim is_most_asked(stack, pair, result)

  Pair { first, second } = pair
  direct = max(direct_need(stack, first, second), direct_need(stack, second, first))
  as_side = max(side_need(stack, reach, first, second), side_need(stack, reach, second, first))
  max(direct, as_side)
}

fn direct_need(stack: Stack, source: Size, listener: Size) -> Int {
  if not stack.disturbs(source, listener) { return 0 }
  excess(stack.rooms[source].level, stack.rooms[listener].limit)
}

// What the boundary between two rooms needs as a side of the shaft of `inside`, if it is one.
fn side_need(stack: Stack, reach: Reach, inside: Size, outside: Size) -> Int {
  proved require reach.describes(stack)
  claim every source: Size, listener: Size {
    asked_of_side(stack, source, listener, inside, outside) <= result
  }

  claim result == 0 or any source: Size, listener: Size {
    asked_of_side(stack, source, listener, inside, outside) >= result
  }

  side = reach.side(stack, inside, outside) else return 0
  room = stack.rooms[outside]
  var most = 0
  if room.is_quiet() and side.highest_own_level is some(level) { most = excess(level, room.limit) }

  if room.is_quiet() and side.highest_level is some(level) {
    most = max(most, excess(level, room.limit).ceil_div(2))
  }

  if room.is_noisy() and side.lowest_limit is some(limit) {
    most = max(most, excess(room.level, limit).ceil_div(2))
  }

  most
}

fn excess(level: Int, limit: Int) -> Int { max(level - limit, 0) }
