// Decides which boundaries need attention.
import ./building { Building }
import ./contacts { Pair }
import ./groups
import ./rooms { Room }
import ./survey { Boundary }

// The rooms and how they're related. `apartments` has the first room of each room's apartment.
pub data Stack { rooms: List<Room>, boundaries: List<Boundary>, apartments: List<Size> }

pub fn Stack.of(building: Building) -> Stack {
  measured = survey.measure(building)
  Stack {
    rooms: building.rooms,
    boundaries: measured.boundaries,
    apartments: groups.apartments(building.rooms, measured.doors),
  }
}

pub type Route = wall | floor

pub data Finding { boundary: Boundary, route: Route }

pub fn Stack.findings(self) -> List<Finding> {
  @boundaries.filter_map(boundary => Finding { boundary, route: try @route(boundary.rooms) })
}

// Returns none if the boundary needs no attention.
fn Stack.route(self, pair: Pair) -> Route? {
  if not @disturbs(pair.first, pair.second) and not @disturbs(pair.second, pair.first) {
    return none
  }

  if @is_wall(pair) { :wall } else { :floor }
}

pub fn Stack.is_wall(self, pair: Pair) -> Bool {
  @rooms[pair.first].floor == @rooms[pair.second].floor
}

// Whether noise from one room would bother someone else in the other, if it could get there.
pub fn Stack.disturbs(self, source: Size, listener: Size) -> Bool {
  @rooms[source].is_noisy()
    and @rooms[listener].is_quiet()
    and @apartments[source] != @apartments[listener]
}
