// What a schedule promises, in terms of the noise that gets through and not of how a need is worked
// out. They would catch a mistake that the code and the definitions in needs.stet had in common.
import ./contacts { Pair }
import ./findings
import ./needs { asked, excess_between }
import ./schedule { Schedule, Section }
import ./stacks { Stack }
import ./survey { Boundary }

// A noisy room, and a quiet room of someone else's.
pub data Neighbors { source: Size, listener: Size }

spec fn Neighbors.are_in(self, stack: Stack) -> Bool {
  @source < stack.rooms.size
    and @listener < stack.rooms.size
    and stack.rooms[@source].is_noisy()
    and stack.rooms[@listener].is_quiet()
    and stack.apartments[@source] != stack.apartments[@listener]
}

// The quiet room receives no more than its limit, if this many decibels are stopped on the way.
spec fn Neighbors.are_at_peace(self, stack: Stack, stopped: Int) -> Bool {
  @are_in(stack) and stack.rooms[@source].level - stopped <= stack.rooms[@listener].limit
}

spec fn joins(boundary: Boundary, a: Size, b: Size) -> Bool {
  Pair { first, second } = boundary.rooms
  (first == a and second == b) or (first == b and second == a)
}

spec fn covers(section: Section, boundary: Boundary) -> Bool {
  any row in section.rows { row.finding.boundary == boundary }
}

spec fn is_listed(planned: Schedule, boundary: Boundary) -> Bool {
  any section in planned.sections { covers(section, boundary) }
}

// The boundary is listed, either as untreated or with a treatment that's enough by itself.
spec fn is_enough(planned: Schedule, stack: Stack, rooms: Neighbors, boundary: Boundary) -> Bool {
  is_listed(planned, boundary) and every section in planned.sections {
    if covers(section, boundary) and section.treatment is some(built) {
      rooms.are_at_peace(stack, built.rating)
    }
  }
}

pub proof fn a_wall_or_floor_stops_enough(
  planned: Schedule,
  stack: Stack,
  rooms: Neighbors,
  between: Boundary,
) {
  require planned.is_for(stack), rooms.are_in(stack)
  require stack.boundaries.has(between), joins(between, rooms.source, rooms.listener)
  claim is_enough(planned, stack, rooms, between)
}

// The noisy room is part of a shaft, and the quiet one borders any part of it.
pub proof fn a_side_stops_its_shafts_noise(
  planned: Schedule,
  stack: Stack,
  rooms: Neighbors,
  shaft: Size,
  exit: Boundary,
) {
  require planned.is_for(stack), rooms.are_in(stack)
  require stack.is_part(shaft, rooms.source), is_side(stack, exit, rooms.listener, shaft)
  claim is_enough(planned, stack, rooms, exit)
}

// Noise gets into a shaft by one side and out by another, on any floors.
pub proof fn two_sides_stop_enough(
  planned: Schedule,
  stack: Stack,
  rooms: Neighbors,
  shaft: Size,
  entry: Boundary,
  exit: Boundary,
) {
  require planned.is_for(stack), rooms.are_in(stack), not stack.is_part(shaft, rooms.source)
  require is_side(stack, entry, rooms.source, shaft), is_side(stack, exit, rooms.listener, shaft)
  claim is_listed(planned, entry) and is_listed(planned, exit)
  claim every first in planned.sections {
    every second in planned.sections {
      if covers(first, entry)
          and covers(second, exit)
          and first.treatment is some(at_entry)
          and second.treatment is some(at_exit) {
        rooms.are_at_peace(stack, at_entry.rating + at_exit.rating)
      }
    }
  }

  spec half = (excess_between(stack, rooms.source, rooms.listener) + 1) / 2
  prove asked(stack, rooms.source, rooms.listener, entry.rooms) >= half
  prove asked(stack, rooms.source, rooms.listener, exit.rooms) >= half
  meets_what_is_asked(planned, stack, rooms, entry)
  meets_what_is_asked(planned, stack, rooms, exit)
}

proof fn meets_what_is_asked(
  planned: Schedule,
  stack: Stack,
  rooms: Neighbors,
  boundary: Boundary,
) {
  require planned.is_for(stack)
  claim every section in planned.sections {
    if covers(section, boundary) and section.treatment is some(built) {
      built.rating >= asked(stack, rooms.source, rooms.listener, boundary.rooms)
    }
  }
}

spec fn is_side(stack: Stack, boundary: Boundary, room: Size, shaft: Size) -> Bool {
  stack.boundaries.has(boundary) and stack.borders(shaft, room, boundary.rooms)
}
