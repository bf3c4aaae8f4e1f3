// Puts the floors in order, gives each room its labels, and gathers the warnings.
import ./doors { DoorFlaw, FlawedDoors }
import ./drawings { Drawing, Phrase }
import ./enclosures { is_layout_of }
import ./geometry { cell_at }
import ./grid { Point }
import ./labels { Label, StrayAmpersand }
import ./layout { Layout }
import ./regions { CellSet }
import ./room_types { RoomTypes }
import ./rooms { Flaw, Room }
import ./source { InputError, Place }

// `ambiguous_slashes` are found for their warnings, and kept so that the survey joins no rooms
// through them.
pub type Floor {
  pub readonly number: i32,
  pub readonly layout: Layout,
  pub readonly ambiguous_slashes: CellSet,
}
  claim doors.marks_ambiguous(@ambiguous_slashes, @layout)

// Something in the plans that may make the report wrong.
pub data Warning { place: Place, problem: Problem }

pub type Problem =
  | flawed_room(flaw: Flaw, name: Text)
  | label_outdoors(Text)
  | flawed_door(DoorFlaw)
  | no_rooms(floor: i32)
  | missing_floor(below: i32, above: i32)

// Floors and rooms are listed from the bottom up. Elsewhere, a room is its position in `rooms`.
pub data Building { floors: List<Floor> = [], rooms: List<Room> = [], warnings: List<Warning> = [] }

pub fn assemble(take drawings: List<Drawing>, types: RoomTypes) -> Building {
  // Every enclosure with two labels or more is reported as a possible missing wall.
  claim if succeeds {
    every room in result.rooms {
      if room.labels.size >= 2 { warns_of_missing_wall(result.warnings, room.place) }
    }
  }

  // The floors are the ones that were drawn, with their rooms, from the bottom up.
  claim if succeeds {
    result.is_stacked()
      and result.floors.size == (old drawings).size
      and (every drawing in old drawings {
        any floor in result.floors { floor.is_drawn_by(drawing) }
      })
      and every floor in result.floors {
        any drawing in old drawings { floor.is_drawn_by(drawing) }
      }
  }

  // The only plans that are refused are those that draw a floor twice, or have an & that doesn't
  // join two labels.
  claim if fails {
    any drawing in old drawings {
      (old drawings).count(other => other.number == drawing.number) > 1
        or has_stray_ampersand(drawing, types)
    }
  }

  drawings.sort_by(drawing => drawing.number)
  var building = Building {}
  for index, drawing in drawings {
    invariant building.floors.size == index and building.is_stacked()
    invariant every done in 0..index { building.floors[done].is_drawn_by(drawings[done]) }

    if index > 0 { building.check_order(drawings[index - 1], drawing) }
    building.add_floor(drawing, types)
  }

  building.warnings.extend(room_warnings(building.rooms))
  building.warnings.sort_by(w => (w.place.file[..], w.place.line, w.place.column))
  building
}

pub spec fn Floor.is_drawn_by(self, drawing: Drawing) -> Bool {
  @number == drawing.number
    and @layout.column == drawing.column
    and is_layout_of(@layout, drawing.marks)
}

// The floors are in order, and a room's cells are all on the floor that it says it's on.
pub spec fn Building.is_stacked(self) -> Bool {
  (every i in 0..@floors.size {
    every j in 0..i { @floors[j].number < @floors[i].number }
  }) and every floor in @floors { floor.holds_its_own(@rooms) }
}

pub spec fn Floor.holds_its_own(self, rooms: [Room]) -> Bool {
  every x: Int, y: Int {
    if cell_at(@layout, x, y) is :room(room) { room < rooms.size and rooms[room].floor == @number }
  }
}

spec fn warns_of_missing_wall(warnings: [Warning], place: Place) -> Bool {
  any warning in warnings {
    warning.place == place and warning.problem is :flawed_room(:missing_wall, _)
  }
}

fn Building.check_order(edit self, below: Drawing, above: Drawing) {
  if above.number == below.number {
    fail InputError {
      place: above.heading,
      message: "floor {above.number} is already drawn at {below.heading.text()}",
    }
  }

  if not is_next_floor(below.number, above.number) {
    @warn(above.heading, :missing_floor(below.number, above.number))
  }
}

fn labels_in(drawing: Drawing, phrase: Phrase, types: RoomTypes) -> List<Label> {
  labels.in_phrase(types, phrase.text) catch stray {
    fail InputError {
      place: drawing.place(phrase.at.plus(Point { x: stray.cells_before, y: 0 })),
      message: labels.misplaced_ampersand,
    }
  }
}

spec fn has_stray_ampersand(drawing: Drawing, types: RoomTypes) -> Bool {
  any phrase in drawing.phrases {
    phrase.text.has('&') and labels.in_phrase(types, phrase.text) fails StrayAmpersand
  }
}

pub fn is_next_floor(below: i32, above: i32) -> Bool { Int(below) + 1 == above }

fn Building.add_floor(edit self, drawing: Drawing, types: RoomTypes) {
  claim if fails { has_stray_ampersand(drawing, types) }
  claim if succeeds {
    @floors.size == (old @floors).size + 1
      and (old @floors).is_prefix_of(@floors)
      and @floors[@floors.size - 1].is_drawn_by(drawing)
      and @floors[@floors.size - 1].holds_its_own(@rooms)
  }

  claim @rooms.size >= (old @rooms).size
    and every at, room in old @rooms { @rooms[at].floor == room.floor }

  labels_by_phrase = drawing.phrases.map(phrase => labels_in(drawing, phrase, types))
  (floor_layout, found) = layout.find_rooms(drawing, @rooms.size)
  if found.is_empty() { @warn(drawing.heading, :no_rooms(drawing.number)) }
  for enclosure in found {
    @rooms.push(Room(drawing.number, drawing.place(enclosure.corner), enclosure.area))
  }

  for at, written in take labels_by_phrase {
    if written.is_empty() { continue }
    phrase = drawing.phrases[at]
    place = drawing.place(phrase.at)
    if floor_layout.at(phrase.at) is :room(index) {
      for label in take written { @rooms[index].add_label(label, place) }
    } else {
      @warn(place, :label_outdoors(phrase.text))
    }
  }

  FlawedDoors { flaws, ambiguous_slashes } = doors.find_flawed(floor_layout)
  for (slash, flaw) in flaws { @warn(drawing.place(slash), :flawed_door(flaw)) }
  @floors.push(Floor { number: drawing.number, layout: floor_layout, ambiguous_slashes })
}

fn Building.warn(edit self, place: Place, problem: Problem) {
  @warnings.push(Warning { place, problem })
}

fn room_warnings(rooms: [Room]) -> List<Warning> {
  claim every room in rooms {
    if room.labels.size >= 2 { warns_of_missing_wall(result, room.place) }
  }

  rooms.filter_map(room => {
    Warning { place: room.place, problem: :flawed_room(try room.flaw(), room.name()) }
  })
}
