// Decides which boundaries need attention.
import ./building { Building }
import ./contacts { Pair }
import ./groups
import ./rooms { Room }
import ./survey { Boundary }

// The rooms and how they're related. For each room, `apartments` has the first room of its
// apartment, and `shafts` the lowest room of its shaft.
pub data Stack {
  rooms: List<Room>,
  boundaries: List<Boundary>,
  apartments: List<Size>,
  shafts: List<Size>,
}

pub fn Stack.of(building: Building) -> Stack {
  measured = survey.measure(building)
  Stack {
    rooms: building.rooms,
    boundaries: measured.boundaries,
    apartments: groups.apartments(building.rooms, measured.doors),
    shafts: groups.shafts(building.rooms, measured.boundaries),
  }
}

// A shaft is named by its lowest room.
pub type Route = wall | floor | shaft(Size)

pub data Finding { boundary: Boundary, route: Route }

pub fn Stack.findings(self) -> List<Finding> {
  touches = @touches()
  sources = @apartments_by_shaft(touches.filter(touch => @rooms[touch.room].is_noisy()))
  listeners = @apartments_by_shaft(touches.filter(touch => @rooms[touch.room].is_quiet()))
  exposure = Exposure { sources, listeners }
  @boundaries.filter_map(boundary => Finding {
    boundary,
    route: try @route(boundary.rooms, exposure),
  })
}

// Returns none if the boundary needs no attention.
fn Stack.route(self, pair: Pair, exposure: Exposure) -> Route? {
  Pair { first, second } = pair
  if @rooms[first].is_shaft() or @rooms[second].is_shaft() {
    return @shaft_route(first, second, exposure) else @shaft_route(second, first, exposure)
  }

  if not @disturbs(first, second) and not @disturbs(second, first) { return none }
  if @is_wall(pair) { :wall } else { :floor }
}

// A shaft's side matters if noise gets in there and reaches someone else, or the other way around.
fn Stack.shaft_route(self, inside: Size, outside: Size, exposure: Exposure) -> Route? {
  shaft = @shafts[inside]
  if not @rooms[inside].is_shaft() or @shafts[outside] == shaft { return none }

  room = @rooms[outside]
  apartment = @apartments[outside]
  is_heard = room.is_noisy() and has_other(exposure.listeners, shaft, apartment)
  hears = room.is_quiet() and has_other(exposure.sources, shaft, apartment)
  if is_heard or hears { :shaft(shaft) } else { none }
}

// A room that's part of a shaft, or shares a boundary with it.
data Touch { shaft: Size, room: Size }

fn Stack.touches(self) -> List<Touch> {
  var touches = List<Touch>()
  for index, room in @rooms {
    if room.is_shaft() { touches.push(Touch { shaft: @shafts[index], room: index }) }
  }

  for boundary in @boundaries {
    Pair { first, second } = boundary.rooms
    if @rooms[first].is_shaft() { touches.push(Touch { shaft: @shafts[first], room: second }) }
    if @rooms[second].is_shaft() { touches.push(Touch { shaft: @shafts[second], room: first }) }
  }

  touches
}

// For each shaft, the apartments that have a noisy room on it, and those that have a quiet one.
// Keeping these saves comparing every two rooms along a tall shaft.
data Exposure { sources: Map<Size, Set<Size>>, listeners: Map<Size, Set<Size>> }

fn Stack.apartments_by_shaft(self, touches: [Touch]) -> Map<Size, Set<Size>> {
  var by_shaft = Map<Size, Set<Size>>()
  for touch in touches {
    by_shaft.get_or_insert(touch.shaft, Set()).add(@apartments[touch.room])
  }

  by_shaft
}

fn has_other(by_shaft: Map<Size, Set<Size>>, shaft: Size, apartment: Size) -> Bool {
  by_shaft.get(shaft) is some(apartments) and apartments.any(other => other != apartment)
}

fn Stack.is_wall(self, pair: Pair) -> Bool { @rooms[pair.first].floor == @rooms[pair.second].floor }

// Whether noise from one room would bother someone else in the other, if it could get there.
pub fn Stack.disturbs(self, source: Size, listener: Size) -> Bool {
  @rooms[source].is_noisy()
    and @rooms[listener].is_quiet()
    and @apartments[source] != @apartments[listener]
}
