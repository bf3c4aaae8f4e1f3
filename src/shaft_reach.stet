// Sums up the noisy and quiet rooms that each shaft reaches, so that a side of it can be judged
// without comparing every two rooms along a tall shaft.
import ./contacts { Pair }
import ./peaks { Peaks, Reading }
import ./rooms { Room }
import ./stacks { Stack }

// For each shaft, the levels of its own rooms, and the levels and limits of all that it reaches.
// Limits are negated, so that the highest is the strictest.
pub type Reach { own_levels: Peaks, levels: Peaks, negated_limits: Peaks }

pub fn Reach.of(stack: Stack) -> Reach {
  claim result.describes(stack)

  touches = touches_in(stack)
  noisy = touches.filter(touch => stack.rooms[touch.room].is_noisy())
  quiet = touches.filter(touch => stack.rooms[touch.room].is_quiet())
  own = noisy.filter(touch => stack.shafts[touch.room] == touch.shaft)
  prove every touch: Touch { noisy.has(touch) == is_source(stack, touch) }
  prove every touch: Touch { quiet.has(touch) == is_listener(stack, touch) }
  prove every touch: Touch { own.has(touch) == is_own_source(stack, touch) }
  Reach {
    own_levels: peaks_of(stack, own, room => room.level),
    levels: peaks_of(stack, noisy, room => room.level),
    negated_limits: peaks_of(stack, quiet, room => -room.limit),
  }
}

// What a shaft reaches beyond one of its sides, leaving out the apartment that's outside that side.
// A level is none if there's no such noisy room, and the limit if there's no such quiet one.
pub data Side {
  shaft: Size,
  highest_own_level: Int?,  // Of the rooms that are part of the shaft.
  highest_level: Int?,
  lowest_limit: Int?,
}

// The side between two rooms. Returns none unless `inside` is part of a shaft that `outside` isn't.
pub fn Reach.side(self, stack: Stack, inside: Size, outside: Size) -> Side? {
  shaft = stack.shafts[inside]
  if not stack.rooms[inside].is_shaft() or stack.shafts[outside] == shaft { return none }

  apartment = stack.apartments[outside]
  Side {
    shaft,
    highest_own_level: @own_levels.highest_outside(shaft, apartment),
    highest_level: @levels.highest_outside(shaft, apartment),
    lowest_limit: @negated_limits.highest_outside(shaft, apartment).map(negated => -negated),
  }
}

// A room that's part of a shaft, or shares a boundary with it.
data Touch { shaft: Size, room: Size }

fn touches_in(stack: Stack) -> List<Touch> {
  claim every touch: Touch { result.has(touch) == stack.reaches(touch.shaft, touch.room) }

  var touches = List<Touch>()
  for index, room in stack.rooms {
    // The list has the shafts' own rooms so far.
    invariant every touch: Touch {
      touches.has(touch) == (touch.room < index and stack.is_part(touch.shaft, touch.room))
    }

    if room.is_shaft() {
      touches.push(Touch { shaft: stack.shafts[index], room: index })
    }
  }

  for at, boundary in stack.boundaries {
    // The list has the shafts' own rooms, and their neighbors across the boundaries so far.
    invariant every touch: Touch {
      touches.has(touch)
        == (stack.is_part(touch.shaft, touch.room) or any done in stack.boundaries[..at] {
          stack.borders(touch.shaft, touch.room, done.rooms)
        })
    }

    Pair { first, second } = boundary.rooms
    if stack.rooms[first].is_shaft() {
      touches.push(Touch { shaft: stack.shafts[first], room: second })
    }

    if stack.rooms[second].is_shaft() {
      touches.push(Touch { shaft: stack.shafts[second], room: first })
    }
  }

  touches
}

fn peaks_of(stack: Stack, touches: [Touch], value: fn(Room) -> Int) -> Peaks {
  proved require every touch in touches { touch.room < stack.rooms.size }
  claim ranks(result, stack, touch => touches.has(touch), value)

  Peaks.of(touches.map(touch => Reading {
    shaft: touch.shaft,
    apartment: stack.apartments[touch.room],
    value: value(stack.rooms[touch.room]),
  }))
}

pub spec fn Reach.describes(self, stack: Stack) -> Bool {
  ranks(@own_levels, stack, touch => is_own_source(stack, touch), room => room.level)
    and ranks(@levels, stack, touch => is_source(stack, touch), room => room.level)
    and ranks(@negated_limits, stack, touch => is_listener(stack, touch), room => -room.limit)
}

spec fn is_own_source(stack: Stack, touch: Touch) -> Bool {
  stack.is_part(touch.shaft, touch.room) and stack.rooms[touch.room].is_noisy()
}

spec fn is_source(stack: Stack, touch: Touch) -> Bool {
  stack.reaches(touch.shaft, touch.room) and stack.rooms[touch.room].is_noisy()
}

spec fn is_listener(stack: Stack, touch: Touch) -> Bool {
  stack.reaches(touch.shaft, touch.room) and stack.rooms[touch.room].is_quiet()
}

// `found` has the highest value of the rooms that count along each shaft, outside any apartment.
spec fn ranks(
  found: Peaks,
  stack: Stack,
  counts: fn(Touch) -> Bool,
  value: fn(Room) -> Int,
) -> Bool {
  (every touch: Touch, apartment: Size {
    if counts(touch) and is_outside(stack, touch.room, apartment) {
      found.highest_outside(touch.shaft, apartment) is some(highest)
        and highest >= value(stack.rooms[touch.room])
    }
  })
    and every shaft: Size, apartment: Size {
      if found.highest_outside(shaft, apartment) is some(highest) {
        any touch: Touch {
          counts(touch)
            and touch.shaft == shaft
            and is_outside(stack, touch.room, apartment)
            and highest == value(stack.rooms[touch.room])
        }
      }
    }
}

spec fn is_outside(stack: Stack, room: Size, apartment: Size) -> Bool {
  room < stack.rooms.size and stack.apartments[room] != apartment
}
