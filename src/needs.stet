// Works out how many decibels a boundary has to stop.
import ./catalog { Surface }
import ./contacts { Pair }
import ./findings { Finding }
import ./peaks { Peaks, Reading }
import ./room_types { Decibels }
import ./rooms { Room }
import ./stacks { Stack, Touch }

pub data Need { finding: Finding, surface: Surface, decibels: Decibels }

// Gives each finding its need, in the same order.
pub fn assess(stack: Stack, found: [Finding]) -> List<Need> {
  claim result.map(need => need.finding) == found
  claim every need in result { need.is_right_for(stack) }

  shafts = Shafts.of(stack)
  found.map(finding => Need {
    finding,
    surface: if stack.is_wall(finding.boundary.rooms) { :wall } else { :floor },
    decibels: boundary_need(stack, shafts, finding.boundary.rooms),
  })
}

// It's the most that any two rooms ask, of a wall if its own two are on one floor.
pub spec fn Need.is_right_for(self, stack: Stack) -> Bool {
  pair = @finding.boundary.rooms
  pair.second < stack.rooms.size
    and (@surface is :wall) == (stack.rooms[pair.first].floor == stack.rooms[pair.second].floor)
    and is_most_asked(stack, pair, @decibels)
}

pub spec fn is_most_asked(stack: Stack, pair: Pair, decibels: Int) -> Bool {
  (every source: Size, listener: Size { asked(stack, source, listener, pair) <= decibels })
    and (decibels == 0
      or any source: Size, listener: Size { asked(stack, source, listener, pair) == decibels })
}

// What one pair of rooms asks of a boundary.
pub spec fn asked(stack: Stack, source: Size, listener: Size, pair: Pair) -> Int {
  Pair { first, second } = pair
  if min(source, listener) == first and max(source, listener) == second {
    return excess_between(stack, source, listener)
  }

  max(
    asked_of_side(stack, source, listener, first, second),
    asked_of_side(stack, source, listener, second, first),
  )
}

// What they ask of the side that `outside` has on the shaft of `inside`. A quiet room that a shaft
// reaches always borders it, since the table refuses a quiet shaft.
pub spec fn asked_of_side(
  stack: Stack,
  source: Size,
  listener: Size,
  inside: Size,
  outside: Size,
) -> Int {
  shaft = stack.shafts.get(inside) else return 0
  if not stack.is_part(shaft, inside) or stack.is_part(shaft, outside) { return 0 }

  whole = excess_between(stack, source, listener)
  if outside == listener and stack.is_part(shaft, source) { return whole }
  is_crossed = (outside == listener and stack.reaches(shaft, source))
    or (outside == source and stack.reaches(shaft, listener))
  if is_crossed { (whole + 1) / 2 } else { 0 }
}

pub spec fn excess_between(stack: Stack, source: Size, listener: Size) -> Int {
  if not would_bother(stack, source, listener) { return 0 }
  max(stack.rooms[source].level - stack.rooms[listener].limit, 0)
}

// One is a noisy room, and the other a quiet room of someone else's.
pub spec fn would_bother(stack: Stack, source: Size, listener: Size) -> Bool {
  source < stack.rooms.size
    and listener < stack.rooms.size
    and stack.rooms[source].is_noisy()
    and stack.rooms[listener].is_quiet()
    and stack.apartments[source] != stack.apartments[listener]
}

// For each shaft, the levels of its own rooms, and the levels and limits of all that it touches.
// Limits are negated, so that the highest is the strictest.
data Shafts { own_levels: Peaks, levels: Peaks, negated_limits: Peaks }

spec fn Shafts.describe(self, stack: Stack) -> Bool {
  ranks(@own_levels, stack, touch => is_own_source(stack, touch), room => room.level)
    and ranks(@levels, stack, touch => is_source(stack, touch), room => room.level)
    and ranks(@negated_limits, stack, touch => is_listener(stack, touch), room => -room.limit)
}

spec fn is_own_source(stack: Stack, touch: Touch) -> Bool {
  stack.is_part(touch.shaft, touch.room) and stack.rooms[touch.room].is_noisy()
}

spec fn is_source(stack: Stack, touch: Touch) -> Bool {
  stack.reaches(touch.shaft, touch.room) and stack.rooms[touch.room].is_noisy()
}

spec fn is_listener(stack: Stack, touch: Touch) -> Bool {
  stack.reaches(touch.shaft, touch.room) and stack.rooms[touch.room].is_quiet()
}

// `found` has the highest value of the rooms that count along each shaft, outside any apartment.
spec fn ranks(
  found: Peaks,
  stack: Stack,
  counts: fn(Touch) -> Bool,
  value: fn(Room) -> Int,
) -> Bool {
  (every touch: Touch, apartment: Size {
    if counts(touch) and is_outside(stack, touch.room, apartment) {
      found.highest_outside(touch.shaft, apartment) is some(highest)
        and highest >= value(stack.rooms[touch.room])
    }
  })
    and every shaft: Size, apartment: Size {
      if found.highest_outside(shaft, apartment) is some(highest) {
        any touch: Touch {
          counts(touch)
            and touch.shaft == shaft
            and is_outside(stack, touch.room, apartment)
            and highest == value(stack.rooms[touch.room])
        }
      }
    }
}

spec fn is_outside(stack: Stack, room: Size, apartment: Size) -> Bool {
  room < stack.rooms.size and stack.apartments[room] != apartment
}

fn Shafts.of(stack: Stack) -> Shafts {
  claim result.describe(stack)

  touches = stack.touches()
  noisy = touches.filter(touch => stack.rooms[touch.room].is_noisy())
  quiet = touches.filter(touch => stack.rooms[touch.room].is_quiet())
  own = noisy.filter(touch => stack.shafts[touch.room] == touch.shaft)
  prove every touch: Touch { noisy.has(touch) == is_source(stack, touch) }
  prove every touch: Touch { quiet.has(touch) == is_listener(stack, touch) }
  prove every touch: Touch { own.has(touch) == is_own_source(stack, touch) }
  Shafts {
    own_levels: peaks_of(stack, own, room => room.level),
    levels: peaks_of(stack, noisy, room => room.level),
    negated_limits: peaks_of(stack, quiet, room => -room.limit),
  }
}

fn peaks_of(stack: Stack, touches: [Touch], value: fn(Room) -> Int) -> Peaks {
  proved require every touch in touches { touch.room < stack.rooms.size }
  claim ranks(result, stack, touch => touches.has(touch), value)

  Peaks.of(touches.map(touch => Reading {
    shaft: touch.shaft,
    apartment: stack.apartments[touch.room],
    value: value(stack.rooms[touch.room]),
  }))
}

fn boundary_need(stack: Stack, shafts: Shafts, pair: Pair) -> Decibels {
  proved require shafts.describe(stack)
  claim is_most_asked(stack, pair, result)

  Pair { first, second } = pair
  direct = max(direct_need(stack, first, second), direct_need(stack, second, first))
  as_side = max(side_need(stack, shafts, first, second), side_need(stack, shafts, second, first))
  max(direct, as_side)
}

fn direct_need(stack: Stack, source: Size, listener: Size) -> Int {
  if not stack.disturbs(source, listener) { return 0 }
  excess(stack.rooms[source].level, stack.rooms[listener].limit)
}

// What the boundary between two rooms needs as a side of the shaft of `inside`, if it is one.
fn side_need(stack: Stack, shafts: Shafts, inside: Size, outside: Size) -> Int {
  proved require shafts.describe(stack)
  claim every source: Size, listener: Size {
    asked_of_side(stack, source, listener, inside, outside) <= result
  }

  claim result == 0 or any source: Size, listener: Size {
    asked_of_side(stack, source, listener, inside, outside) >= result
  }

  shaft = stack.shafts[inside]
  if not stack.rooms[inside].is_shaft() or stack.shafts[outside] == shaft { return 0 }

  room = stack.rooms[outside]
  apartment = stack.apartments[outside]
  var most = 0
  if room.is_quiet() and shafts.own_levels.highest_outside(shaft, apartment) is some(level) {
    most = excess(level, room.limit)
  }

  if room.is_quiet() and shafts.levels.highest_outside(shaft, apartment) is some(level) {
    most = max(most, excess(level, room.limit).ceil_div(2))
  }

  if room.is_noisy() and shafts.negated_limits.highest_outside(shaft, apartment) is some(negated) {
    most = max(most, excess(room.level, -negated).ceil_div(2))
  }

  most
}

fn excess(level: Int, limit: Int) -> Int { max(level - limit, 0) }
