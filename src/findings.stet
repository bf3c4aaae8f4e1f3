// Decides which boundaries need attention.
import ./building { Building }
import ./contacts { Pair }
import ./geometry { is_doorway, shared_units }
import ./groups
import ./room_types { Use }
import ./rooms { Room }
import ./survey { Boundary }

// The rooms and how they're related. For each room, `apartments` has the first room of its
// apartment, and `shafts` the lowest room of its shaft. Other modules can't make or change one, so
// the report gets what `Stack.of` worked out.
pub type Stack {
  pub readonly rooms: List<Room>,
  pub readonly boundaries: List<Boundary>,
  pub readonly apartments: List<Size>,
  pub readonly shafts: List<Size>,
  pub readonly shared_hallways: Set<Size>,
}
  where apartments.size == rooms.size,
    shafts.size == rooms.size,
    every boundary in boundaries { boundary.rooms.second < rooms.size }
  // No two rooms have more than one boundary.
  claim every i in 0..@boundaries.size {
    every j in 0..i { @boundaries[i].rooms != @boundaries[j].rooms }
  }

  // A shaft has no other kind of room in it.
  claim every a in 0..@rooms.size {
    every b in 0..@rooms.size {
      if @rooms[a].is_shaft() and @shafts[a] == @shafts[b] { @rooms[b].is_shaft() }
    }
  }

pub fn Stack.of(building: Building) -> Stack {
  claim result.rooms == building.rooms
  claim survey.are_boundaries_of(result.boundaries, building.floors)

  // Apartments are joined by the doors that were drawn between private rooms, and by nothing else.
  claim groups.follows(
    result.apartments,
    pair => is_inner_door(building, result.shared_hallways, pair),
  )

  // The rooms that are taken for shared hallways are the partly common ones with doors to two
  // apartments.
  spec doors = survey.measure(building).doors
  claim groups.are_shared(
    result.shared_hallways,
    building.rooms,
    doors,
    groups.cores(building.rooms, doors),
  )

  // No door to a hallway merges apartments, even if it's part of an open-plan room. Two wholly
  // private rooms are only in one apartment if doors between such rooms join them.
  claim every side: [Int] {
    if (every pair: Pair {
      if groups.is_core_door(building.rooms, pair) and is_doorway(building.floors, pair) {
        side.has(pair.first) == side.has(pair.second)
      }
    }) {
      every a, room in result.rooms {
        every b, other in result.rooms {
          if room.is_wholly_private()
              and other.is_wholly_private()
              and result.apartments[a] == result.apartments[b] {
            side.has(a) == side.has(b)
          }
        }
      }
    }
  }

  // A hallway, or any other room that isn't private, is in nobody's apartment.
  claim every at in 0..result.rooms.size {
    groups.is_home(result.rooms, result.shared_hallways, at)
      or every other, first in result.apartments { other == at or first != result.apartments[at] }
  }

  // A shaft is joined where its rooms share a floor, if only a strip of one, and nowhere else.
  claim groups.follows(result.shafts, pair => is_shaft_opening(building, pair))

  measured = survey.measure(building)
  cores = groups.cores(building.rooms, measured.doors)
  shared_hallways = groups.shared_hallways(building.rooms, measured.doors, cores)
  apartments = groups.apartments(building.rooms, measured.doors, shared_hallways)
  prove every a in 0..building.rooms.size {
    every b in 0..building.rooms.size {
      if building.rooms[a].is_wholly_private()
          and building.rooms[b].is_wholly_private()
          and apartments[a] == apartments[b] {
        cores[a] == cores[b]
      }
    }
  } by {
    if building.rooms[a].is_wholly_private() {
      groups.cores_stay_apart(building.rooms, measured.doors, cores, shared_hallways, apartments, a)
    }
  }

  Stack {
    rooms: building.rooms,
    boundaries: measured.boundaries,
    apartments,
    shafts: groups.shafts(building.rooms, measured.boundaries),
    shared_hallways,
  }
}

// An open-plan room that neighbors share as a hallway is common, even if a part of it is private.
pub fn Stack.use(self, room: Size) -> Use? {
  if @shared_hallways.has(room) { :common } else { @rooms[room].use() }
}

spec fn is_inner_door(building: Building, hallways: Set<Size>, pair: Pair) -> Bool {
  groups.is_home(building.rooms, hallways, pair.first)
    and groups.is_home(building.rooms, hallways, pair.second)
    and is_doorway(building.floors, pair)
}

spec fn is_shaft_opening(building: Building, pair: Pair) -> Bool {
  groups.opens_shaft(building.rooms, pair) and shared_units(building.floors, pair) > 0
}

// A shaft is named by its lowest room.
pub type Route = wall | floor | shaft(Size)

pub data Finding { boundary: Boundary, route: Route }

pub fn Stack.findings(self) -> List<Finding> {
  // The boundaries that need attention are listed once each, with their sizes, and no others are.
  claim result.map(finding => finding.boundary)
    == @boundaries.filter(boundary => @needs_attention(boundary.rooms))

  // Nobody is sent to soundproof a wall or a floor inside one apartment.
  claim every finding in result {
    pair = finding.boundary.rooms
    finding.route is :shaft(_) or @apartments[pair.first] != @apartments[pair.second]
  }

  // Each is filed under what it is: a wall, a floor, or a side of the shaft that it's named for.
  claim every finding in result { @is_filed_right(finding.boundary.rooms, finding.route) }

  exposure = @exposure()
  @boundaries.filter_map(boundary => Finding {
    boundary,
    route: try @route(boundary.rooms, exposure),
  })
}

pub spec fn Stack.needs_attention(self, pair: Pair) -> Bool {
  Pair { first, second } = pair
  if second >= @rooms.size { return false }
  if @rooms[first].is_shaft() or @rooms[second].is_shaft() {
    @clashes_through(first, second) or @clashes_through(second, first)
  } else {
    @clash(first, second)
  }
}

spec fn Stack.is_filed_right(self, pair: Pair, route: Route) -> Bool {
  if pair.second >= @rooms.size { return false }
  (a, b) = (@rooms[pair.first], @rooms[pair.second])
  match route {
    :wall => not a.is_shaft() and not b.is_shaft() and a.floor == b.floor
    :floor => not a.is_shaft() and not b.is_shaft() and a.floor != b.floor
    :shaft(shaft) => (shaft == @shafts[pair.first] and @clashes_through(pair.first, pair.second))
      or (shaft == @shafts[pair.second] and @clashes_through(pair.second, pair.first))
  }
}

// One room is noisy and the other is quiet, and they aren't in the same apartment.
spec fn Stack.clash(self, a: Int, b: Int) -> Bool {
  0 <= a < @rooms.size
    and 0 <= b < @rooms.size
    and @apartments[a] != @apartments[b]
    and ((@rooms[a].is_noisy() and @rooms[b].is_quiet())
      or (@rooms[a].is_quiet() and @rooms[b].is_noisy()))
}

// `outside` clashes with some room that the shaft of `inside` reaches.
spec fn Stack.clashes_through(self, inside: Int, outside: Int) -> Bool {
  0 <= inside < @rooms.size
    and 0 <= outside < @rooms.size
    and @rooms[inside].is_shaft()
    and @shafts[inside] != @shafts[outside]
    and any room in 0..@rooms.size { @reaches(@shafts[inside], room) and @clash(outside, room) }
}

pub spec fn Stack.reaches(self, shaft: Int, room: Int) -> Bool {
  @is_part(shaft, room) or any boundary in @boundaries { @borders(shaft, room, boundary.rooms) }
}

pub spec fn Stack.borders(self, shaft: Int, room: Int, pair: Pair) -> Bool {
  (@is_part(shaft, pair.first) and pair.second == room)
    or (@is_part(shaft, pair.second) and pair.first == room)
}

pub spec fn Stack.is_part(self, shaft: Int, room: Int) -> Bool {
  0 <= room < @rooms.size and @rooms[room].is_shaft() and @shafts[room] == shaft
}

// Returns none if the boundary needs no attention.
fn Stack.route(self, pair: Pair, exposure: Exposure) -> Route? {
  proved require pair.second < @rooms.size, @is_described_by(exposure)
  claim (result is not none) == @needs_attention(pair)
  claim if result is some(route) { @is_filed_right(pair, route) }

  Pair { first, second } = pair
  if @rooms[first].is_shaft() or @rooms[second].is_shaft() {
    return @shaft_route(first, second, exposure) else @shaft_route(second, first, exposure)
  }

  if not @disturbs(first, second) and not @disturbs(second, first) { return none }
  if @is_wall(pair) { :wall } else { :floor }
}

// A shaft's side matters if noise gets in there and reaches someone else, or the other way around.
fn Stack.shaft_route(self, inside: Size, outside: Size, exposure: Exposure) -> Route? {
  proved require inside < @rooms.size, outside < @rooms.size, @is_described_by(exposure)
  claim (result is not none) == @clashes_through(inside, outside)
  claim if result is some(route) { route == :shaft(@shafts[inside]) }

  shaft = @shafts[inside]
  if not @rooms[inside].is_shaft() or @shafts[outside] == shaft { return none }

  room = @rooms[outside]
  apartment = @apartments[outside]
  is_heard = room.is_noisy() and has_other(exposure.listeners, shaft, apartment)
  hears = room.is_quiet() and has_other(exposure.sources, shaft, apartment)
  if is_heard or hears { :shaft(shaft) } else { none }
}

// A room that's part of a shaft, or shares a boundary with it.
pub data Touch { shaft: Size, room: Size }

pub fn Stack.touches(self) -> List<Touch> {
  claim every touch: Touch { result.has(touch) == @reaches(touch.shaft, touch.room) }

  var touches = List<Touch>()
  for index, room in @rooms {
    // The list has the shafts' own rooms so far.
    invariant every touch: Touch {
      touches.has(touch) == (touch.room < index and @is_part(touch.shaft, touch.room))
    }

    if room.is_shaft() { touches.push(Touch { shaft: @shafts[index], room: index }) }
  }

  for at, boundary in @boundaries {
    // The list has the shafts' own rooms, and their neighbors across the boundaries so far.
    invariant every touch: Touch {
      touches.has(touch)
        == (@is_part(touch.shaft, touch.room)
          or any done in @boundaries[..at] { @borders(touch.shaft, touch.room, done.rooms) })
    }

    Pair { first, second } = boundary.rooms
    if @rooms[first].is_shaft() { touches.push(Touch { shaft: @shafts[first], room: second }) }
    if @rooms[second].is_shaft() { touches.push(Touch { shaft: @shafts[second], room: first }) }
  }

  touches
}

// For each shaft, the apartments that have a noisy room on it, and those that have a quiet one.
// Keeping these saves comparing every two rooms along a tall shaft.
data Exposure { sources: Map<Size, Set<Size>>, listeners: Map<Size, Set<Size>> }

fn Stack.exposure(self) -> Exposure {
  claim @is_described_by(result)

  touches = @touches()
  sources = @apartments_by_shaft(touches.filter(touch => @rooms[touch.room].is_noisy()))
  listeners = @apartments_by_shaft(touches.filter(touch => @rooms[touch.room].is_quiet()))
  Exposure { sources, listeners }
}

spec fn Stack.is_described_by(self, exposure: Exposure) -> Bool {
  every shaft: Size, apartment: Size {
    holds(exposure.sources, shaft, apartment) == (any room in 0..@rooms.size {
      @reaches(shaft, room) and @apartments[room] == apartment and @rooms[room].is_noisy()
    })
      and holds(exposure.listeners, shaft, apartment) == (any room in 0..@rooms.size {
        @reaches(shaft, room) and @apartments[room] == apartment and @rooms[room].is_quiet()
      })
  }
}

fn Stack.apartments_by_shaft(self, touches: [Touch]) -> Map<Size, Set<Size>> {
  proved require every touch in touches { touch.room < @rooms.size }
  claim every shaft: Size, apartment: Size {
    holds(result, shaft, apartment) == any touch in touches {
      touch.shaft == shaft and @apartments[touch.room] == apartment
    }
  }

  var by_shaft = Map<Size, Set<Size>>()
  for at, touch in touches {
    invariant every shaft: Size, apartment: Size {
      holds(by_shaft, shaft, apartment)
        == any done in touches[..at] { done.shaft == shaft and @apartments[done.room] == apartment }
    }

    by_shaft.get_or_insert(touch.shaft, Set()).add(@apartments[touch.room])
  }

  by_shaft
}

spec fn holds(by_shaft: Map<Size, Set<Size>>, shaft: Size, apartment: Size) -> Bool {
  by_shaft.get(shaft) is some(apartments) and apartments.has(apartment)
}

fn has_other(by_shaft: Map<Size, Set<Size>>, shaft: Size, apartment: Size) -> Bool {
  claim result == any other: Size { other != apartment and holds(by_shaft, shaft, other) }

  by_shaft.get(shaft) is some(apartments) and apartments.any(other => other != apartment)
}

pub fn Stack.is_wall(self, pair: Pair) -> Bool {
  @rooms[pair.first].floor == @rooms[pair.second].floor
}

// Whether noise from one room would bother someone else in the other, if it could get there.
pub fn Stack.disturbs(self, source: Size, listener: Size) -> Bool {
  @rooms[source].is_noisy()
    and @rooms[listener].is_quiet()
    and @apartments[source] != @apartments[listener]
}
