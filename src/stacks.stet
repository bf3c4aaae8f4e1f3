// Puts together what's known of a building: its rooms, their boundaries, and the apartments and
// shafts that they make.
import ./building { Building }
import ./contacts { Pair }
import ./geometry { is_doorway, shared_units }
import ./groups
import ./room_types { Use }
import ./rooms { Room }
import ./survey { Boundary }

// The rooms and how they're related. For each room, `apartments` has the first room of its
// apartment, and `shafts` the lowest room of its shaft. Other modules can't make or change one, so
// the report gets what `Stack.of` worked out.
pub type Stack {
  pub readonly rooms: List<Room>,
  pub readonly boundaries: List<Boundary>,
  pub readonly apartments: List<Size>,
  pub readonly shafts: List<Size>,
  pub readonly shared_hallways: Set<Size>,
}
  where apartments.size == rooms.size,
    shafts.size == rooms.size,
    every boundary in boundaries { boundary.rooms.second < rooms.size }
  // No two rooms have more than one boundary.
  claim every i in 0..@boundaries.size {
    every j in 0..i { @boundaries[i].rooms != @boundaries[j].rooms }
  }

  // A shaft has no other kind of room in it.
  claim every a in 0..@rooms.size {
    every b in 0..@rooms.size {
      if @rooms[a].is_shaft() and @shafts[a] == @shafts[b] { @rooms[b].is_shaft() }
    }
  }

pub fn Stack.of(building: Building) -> Stack {
  claim result.rooms == building.rooms
  claim survey.are_boundaries_of(result.boundaries, building.floors)

  // Apartments are joined by the doors that were drawn between private rooms, and by nothing else.
  claim groups.follows(
    result.apartments,
    pair => is_inner_door(building, result.shared_hallways, pair),
  )

  // The rooms that are taken for shared hallways are the partly common ones with doors to two
  // apartments.
  spec doors = survey.measure(building).doors
  claim groups.are_shared(
    result.shared_hallways,
    building.rooms,
    doors,
    groups.suites(building.rooms, doors),
  )

  // No door to a hallway merges apartments, even if it's part of an open-plan room. Two wholly
  // private rooms are only in one apartment if doors between such rooms join them.
  claim every side: [Int] {
    if groups.no_link_leaves(
      side,
      pair => groups.is_suite_door(building.rooms, pair) and is_doorway(building.floors, pair),
    ) {
      every a, room in result.rooms {
        every b, other in result.rooms {
          if room.is_wholly_private()
              and other.is_wholly_private()
              and result.apartments[a] == result.apartments[b] {
            side.has(a) == side.has(b)
          }
        }
      }
    }
  }

  // A hallway, or any other room that isn't private, is in nobody's apartment.
  claim groups.leaves_others_alone(
    result.apartments,
    room => groups.is_apartment_room(result.rooms, result.shared_hallways, room),
  )

  // A shaft is joined where its rooms share a floor, if only a strip of one, and nowhere else.
  claim groups.follows(result.shafts, pair => is_shaft_opening(building, pair))

  measured = survey.measure(building)
  suite_of = groups.suites(building.rooms, measured.doors)
  shared_hallways = groups.shared_hallways(building.rooms, measured.doors, suite_of)
  apartments = groups.apartments(building.rooms, measured.doors, shared_hallways)
  prove every a in 0..building.rooms.size {
    every b in 0..building.rooms.size {
      if building.rooms[a].is_wholly_private()
          and building.rooms[b].is_wholly_private()
          and apartments[a] == apartments[b] {
        suite_of[a] == suite_of[b]
      }
    }
  } by {
    if building.rooms[a].is_wholly_private() {
      groups.suites_stay_apart(
        building.rooms, measured.doors, suite_of, shared_hallways, apartments, a,
      )
    }
  }

  Stack {
    rooms: building.rooms,
    boundaries: measured.boundaries,
    apartments,
    shafts: groups.shafts(building.rooms, measured.boundaries),
    shared_hallways,
  }
}

// An open-plan room that neighbors share as a hallway is common, even if a part of it is private.
pub fn Stack.use(self, room: Size) -> Use? {
  if @shared_hallways.has(room) { :common } else { @rooms[room].use() }
}

spec fn is_inner_door(building: Building, hallways: Set<Size>, pair: Pair) -> Bool {
  groups.is_apartment_door(building.rooms, hallways, pair) and is_doorway(building.floors, pair)
}

spec fn is_shaft_opening(building: Building, pair: Pair) -> Bool {
  groups.are_shafts_on_two_floors(building.rooms, pair) and shared_units(building.floors, pair) > 0
}

pub fn Stack.is_wall(self, pair: Pair) -> Bool {
  @rooms[pair.first].floor == @rooms[pair.second].floor
}

// Whether noise from one room would bother someone else in the other, if it could get there.
pub fn Stack.disturbs(self, source: Size, listener: Size) -> Bool {
  @rooms[source].is_noisy()
    and @rooms[listener].is_quiet()
    and @apartments[source] != @apartments[listener]
}

// The room is part of the shaft, or shares a boundary with it.
pub spec fn Stack.reaches(self, shaft: Int, room: Int) -> Bool {
  @is_part(shaft, room) or any boundary in @boundaries { @borders(shaft, room, boundary.rooms) }
}

pub spec fn Stack.borders(self, shaft: Int, room: Int, pair: Pair) -> Bool {
  (@is_part(shaft, pair.first) and pair.second == room)
    or (@is_part(shaft, pair.second) and pair.first == room)
}

pub spec fn Stack.is_part(self, shaft: Int, room: Int) -> Bool {
  0 <= room < @rooms.size and @rooms[room].is_shaft() and @shafts[room] == shaft
}
