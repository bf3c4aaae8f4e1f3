// Works out how many decibels a boundary has to stop.
import ./catalog { Surface }
import ./contacts { Pair }
import ./findings { Finding, Stack, Touch }
import ./peaks { Peaks, Reading }
import ./room_types { Decibels }

pub data Need { finding: Finding, surface: Surface, decibels: Decibels }

// Gives each finding its need, in the same order.
pub fn assess(stack: Stack, found: [Finding]) -> List<Need> {
  shafts = Shafts.of(stack)
  found.map(finding => Need {
    finding,
    surface: if stack.is_wall(finding.boundary.rooms) { :wall } else { :floor },
    decibels: need(stack, shafts, finding.boundary.rooms),
  })
}

// For each shaft, the levels of its own rooms, and the levels and limits of all that it touches.
// Limits are negated, so that the highest is the strictest.
data Shafts { own_levels: Peaks, levels: Peaks, negated_limits: Peaks }

fn Shafts.of(stack: Stack) -> Shafts {
  touches = stack.touches()
  noisy = touches.filter(touch => stack.rooms[touch.room].is_noisy())
  quiet = touches.filter(touch => stack.rooms[touch.room].is_quiet())
  own = noisy.filter(touch => stack.shafts[touch.room] == touch.shaft)
  Shafts {
    own_levels: Peaks.of(own.map(touch => reading(stack, touch, stack.rooms[touch.room].level))),
    levels: Peaks.of(noisy.map(touch => reading(stack, touch, stack.rooms[touch.room].level))),
    negated_limits: Peaks.of(
      quiet.map(touch => reading(stack, touch, -stack.rooms[touch.room].limit))
    ),
  }
}

fn reading(stack: Stack, touch: Touch, value: Int) -> Reading {
  Reading { shaft: touch.shaft, apartment: stack.apartments[touch.room], value }
}

fn need(stack: Stack, shafts: Shafts, pair: Pair) -> Decibels {
  Pair { first, second } = pair
  direct = max(direct_need(stack, first, second), direct_need(stack, second, first))
  as_side = max(side_need(stack, shafts, first, second), side_need(stack, shafts, second, first))
  max(direct, as_side)
}

fn direct_need(stack: Stack, source: Size, listener: Size) -> Int {
  if not stack.disturbs(source, listener) { return 0 }
  excess(stack.rooms[source].level, stack.rooms[listener].limit)
}

// What the boundary between two rooms needs as a side of the shaft of `inside`, if it is one.
fn side_need(stack: Stack, shafts: Shafts, inside: Size, outside: Size) -> Int {
  shaft = stack.shafts[inside]
  if not stack.rooms[inside].is_shaft() or stack.shafts[outside] == shaft { return 0 }

  room = stack.rooms[outside]
  apartment = stack.apartments[outside]
  var most = 0
  if room.is_quiet() and shafts.own_levels.highest_outside(shaft, apartment) is some(level) {
    most = excess(level, room.limit)
  }

  if room.is_quiet() and shafts.levels.highest_outside(shaft, apartment) is some(level) {
    most = max(most, excess(level, room.limit).ceil_div(2))
  }

  if room.is_noisy() and shafts.negated_limits.highest_outside(shaft, apartment) is some(negated) {
    most = max(most, excess(room.level, -negated).ceil_div(2))
  }

  most
}

fn excess(level: Int, limit: Int) -> Int { max(level - limit, 0) }
