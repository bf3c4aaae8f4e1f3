// Rooms and walls of any shape, which the rectangles in model.tests leave out. The model here works
// on the typed characters, and looks at every two cells.
import graph
import random
import ./doors { DoorFlaw }
import ./samples { building_of }
import ./survey

table Scribble | text: Str {
  space        | " "
  wall         | "#"
  slash        | "/"
  backslash    | "\\"
}

table mirrored(scribble: Scribble) -> Scribble {
  :space     => :space
  :wall      => :wall
  :slash     => :backslash
  :backslash => :slash
}

// Describes each boundary by the areas of its rooms, since their order depends on the view.
fn scribbled_boundaries(at: fn(Int, Int) -> Scribble) -> List<(Int, Int, Int, Bool)> {
  var plan = "floor 1\n@#######\n"
  for y in 0..6 {
    plan.add("#{[0, 1, 2, 3, 4, 5].map(x => at(x, y).text).join("")}#\n")
  }

  tower = building_of(plan + "########")
  measured = survey.measure(tower)
  measured.boundaries
    .map(boundary => {
      (a, b) = (tower.rooms[boundary.rooms.first].area, tower.rooms[boundary.rooms.second].area)
      (min(a, b), max(a, b), boundary.units, measured.doors.has(boundary.rooms))
    })
    .sorted()
}

test "turning or mirroring a plan changes no measurement" (cells: [[Scribble; 6]; 6]) {
  upright = scribbled_boundaries((x, y) => cells[y][x])
  expect scribbled_boundaries((x, y) => mirrored(cells[5 - x][y])) == upright
  expect scribbled_boundaries((x, y) => mirrored(cells[y][5 - x])) == upright
}

// The characters of a floor, and the room of each cell that's in one.
data Sheet { lines: List<Text>, rooms: Map<(Int, Int), Int> = Map(), areas: List<Int> = [] }

fn Sheet.typed(self, x: Int, y: Int) -> u8? { (try @lines.get(y)).get(x) }

fn Sheet.is_open(self, x: Int, y: Int) -> Bool { @typed(x, y) is some('.') }

fn Sheet.is_solid(self, x: Int, y: Int) -> Bool { @typed(x, y) is some('#' | '/' | '\\' | '@') }

fn neighbors(x: Int, y: Int) -> [(Int, Int); 4] { [(x - 1, y), (x + 1, y), (x, y - 1), (x, y + 1)] }

fn Sheet.of(lines: [Text]) -> Sheet {
  var sheet = Sheet { lines }

  // Each open cell takes the lowest number beside it until nothing changes. The outdoors is -1.
  var numbers = Map<(Int, Int), Int>(), has_changed = true
  for y, line in lines {
    for x in 0..line.size {
      if sheet.is_open(x, y) { numbers[(x, y)] = numbers.size }
    }
  }

  while has_changed {
    has_changed = false
    for cell in numbers.keys() {
      for (x, y) in neighbors(cell.0, cell.1) {
        beside = if sheet.typed(x, y) is none { -1 } else { numbers.get((x, y)) else continue }
        if numbers.get(cell) is some(number) and beside < number {
          numbers[cell] = beside
          has_changed = true
        }
      }
    }
  }

  var room_numbers = numbers.values().filter(number => number >= 0).sorted()
  room_numbers.dedup()
  for cell, number in numbers {
    if room_numbers.find(number) is some(room) { sheet.rooms[cell] = room }
  }

  sheet.areas = room_numbers.map(number => numbers.count((_, other) => other == number))
  sheet
}

// The same sheet with rows for columns, so that the model only has to look to the right.
fn Sheet.flipped(self) -> Sheet {
  width = @lines.map(line => line.size).max() else 0
  lines = List.filled_by(width, x => @lines.map(line => "{Char(line.get(x) else ' ')}").join(""))
  Sheet { ..self, lines, rooms: Map.of_pairs(@rooms.map((cell, room) => ((cell.1, cell.0), room))) }
}

fn Sheet.is_foreign(self, x: Int, y: Int, a: Int, b: Int) -> Bool {
  not @is_solid(x, y) and @rooms.get((x, y)) != a and @rooms.get((x, y)) != b
}

fn Sheet.is_slanting_wall(self, x: Int, y: Int) -> Bool {
  slope = match @typed(x, y) {
    some('/') => [(x + 1, y - 1), (x - 1, y + 1)]
    some('\\') => [(x - 1, y - 1), (x + 1, y + 1)]
    else => return false
  }

  slope.any(cell => @typed(cell.0, cell.1) == @typed(x, y))
    and not (@is_solid(x - 1, y) and @is_solid(x + 1, y))
    and not (@is_solid(x, y - 1) and @is_solid(x, y + 1))
}

fn Sheet.is_door(self, x: Int, y: Int) -> Bool {
  @typed(x, y) is some('/' | '\\') and not @is_slanting_wall(x, y)
}

// All the slashes of the door that has one at (x, y), in reading order.
fn Sheet.whole_door(self, x: Int, y: Int) -> List<(Int, Int)> {
  slashes = graph.reachable([(x, y)], slash => {
    neighbors(slash.0, slash.1).filter(cell => @is_door(cell.0, cell.1))
  })

  slashes.keys().sorted_by(slash => (slash.1, slash.0))
}

fn Sheet.is_ambiguous_door(self, x: Int, y: Int) -> Bool {
  if not @is_door(x, y) { return false }
  rooms = @whole_door(x, y).flat_map(slash => {
    neighbors(slash.0, slash.1).filter_map(cell => @rooms.get(cell))
  })

  Set.of(rooms).size > 2
}

fn Sheet.is_wall(self, x: Int, y: Int) -> Bool { @is_solid(x, y) and not @is_door(x, y) }

fn Sheet.door_warnings(self) -> List<(Int, Int, DoorFlaw)> {
  var warnings = List<(Int, Int, DoorFlaw)>()
  for y, line in @lines {
    for x in 0..line.size {
      if not @is_door(x, y) { continue }
      if (@is_wall(x - 1, y) or @is_wall(x + 1, y)) and (@is_wall(x, y - 1) or @is_wall(x, y + 1)) {
        warnings.push((x, y, :blocked))
      }

      if @whole_door(x, y)[0] == (x, y) and @is_ambiguous_door(x, y) {
        warnings.push((x, y, :ambiguous))
      }
    }
  }

  warnings
}

type Meeting = wall | door | stagger

// How room a's cell meets room b's, which is further to the right.
fn Sheet.meeting(self, a: Int, from: (Int, Int), b: Int, to: (Int, Int)) -> Meeting? {
  (top, bottom) = (min(from.1, to.1), max(from.1, to.1))
  if bottom - top > 1 or to.0 - from.0 < 2 { return none }
  for y in top..=bottom {
    for x in from.0..=to.0 {
      is_corner = top < bottom and [(from.0 + 1, to.1), (to.0 - 1, from.1)].has((x, y))
      if is_corner and @is_foreign(x, y, a, b) { continue }
      if (x, y) != from and (x, y) != to and not @is_solid(x, y) { return none }
    }
  }

  between = List.filled_by(to.0 - from.0 - 1, depth => from.0 + 1 + depth)
  foreign_sides = between.map(x => [top - 1, bottom + 1].count(y => @is_foreign(x, y, a, b)))
  if between.size > 2 and foreign_sides[1..between.size - 1].any(sides => sides > bottom - top) {
    return none
  }

  if top < bottom { return :stagger }
  if between.size > 1 and foreign_sides.sum() > 0 { return :wall }
  if between.all(x => @is_door(x, top) and not @is_ambiguous_door(x, top)) { :door } else { :wall }
}

// Lists each two rooms that share a wall, with its length and whether it has a door.
fn Sheet.walls(self) -> List<(Int, Int, Int, Bool)> {
  var meetings = Map<(Int, Int), List<Meeting>>()
  for view in [self, @flipped()] {
    for from, a in view.rooms {
      for to, b in view.rooms {
        if a != b and view.meeting(a, from, b, to) is some(meeting) {
          meetings.get_or_insert((min(a, b), max(a, b)), []).push(meeting)
        }
      }
    }
  }

  meetings
    .map((rooms, all) => {
      (rooms.0, rooms.1, max(all.count(meeting => meeting is not :stagger), 1), all.has(:door))
    })
    .sorted()
}

// Draws lines of different lengths. The more of them that's wall, the thicker the walls are.
fn scribble(edit rng: random.Rng) -> List<Text> {
  (open_share, slash_share) = (0.1 + 0.6 * rng.float(), rng.float())
  var lines: List<Text> = ["@#########"]
  for _ in 0..8 {
    var line = ""
    for _ in 0..rng.between(8, 10) {
      slash: u8 = if rng.chance(0.5) { '/' } else { '\\' }
      line.push(
        if rng.chance(open_share) { '.' } else if rng.chance(slash_share) { slash } else { '#' }
      )
    }

    lines.push(line)
  }

  lines
}

test "rooms, walls and doors of any shape agree with the model" (seed: u64) {
  var rng = random.new(seed)
  for _ in 0..20 {
    sheet = Sheet.of(scribble(edit rng))
    tower = building_of("floor 1\n{sheet.lines.join("\n")}")
    measured = survey.measure(tower)
    walls = measured.boundaries.map(boundary => {
      pair = boundary.rooms
      (Int(pair.first), Int(pair.second), boundary.units, measured.doors.has(pair))
    })

    // The lines are on both sides so that a failure shows them.
    expect (sheet.lines, tower.rooms.map(room => room.area)) == (sheet.lines, sheet.areas)
    expect (sheet.lines, walls) == (sheet.lines, sheet.walls())

    // The heading is line 1.
    door_warnings = tower.warnings.filter_map(warning => {
      :flawed_door(flaw) = warning.problem else return none
      (warning.place.column - 1, warning.place.line - 2, flaw)
    })

    expect (sheet.lines, door_warnings) == (sheet.lines, sheet.door_warnings())
  }
}

test "a plan has the same cells and warnings if its slanting walls are retyped with #" (seed: u64) {
  var rng = random.new(seed)
  for _ in 0..20 {
    sheet = Sheet { lines: scribble(edit rng) }
    var retyped = "floor 1"
    for y, line in sheet.lines {
      retyped.add("\n")
      for x, char in line.char_list() {
        retyped.push_char(if sheet.is_slanting_wall(x, y) { '#' } else { char })
      }
    }

    (tower, expected) = (building_of("floor 1\n{sheet.lines.join("\n")}"), building_of(retyped))
    expect (sheet.lines, tower.floors) == (sheet.lines, expected.floors)
    expect (sheet.lines, tower.warnings) == (sheet.lines, expected.warnings)
  }
}

// Lists each room and a room on the next floor that it shares an area with. Each cell of the upper
// sheet is `shift` from the one below it.
fn Sheet.ceilings(self, upper: Sheet, shift: (Int, Int)) -> List<(Int, Int, Int)> {
  var distances = Map<(Int, Int), List<Int>>()
  for from, a in @rooms {
    for to, b in upper.rooms {
      distance = (from.0 + shift.0 - to.0).abs() + (from.1 + shift.1 - to.1).abs()
      if distance <= 1 {
        distances.get_or_insert((a, @areas.size + b), []).push(distance)
      }
    }
  }

  distances
    .map((rooms, all) => {
      (rooms.0, rooms.1, if all.has(0) { Int(all.count(apart => apart == 0)) } else { all.size })
    })
    .sorted()
}

test "floors between rooms of any shape agree with the model" (seed: u64) {
  var rng = random.new(seed)
  for _ in 0..20 {
    // Each floor's column is moved along its first line, and either may have a blank line on top.
    (columns, drops) = ([0, 1].map(_ => rng.below(4)), [0, 1].map(_ => rng.below(2)))
    sheets = [0, 1].map(floor => {
      var lines = scribble(edit rng)
      lines[0] = ("#".repeat(columns[floor]) + "@").pad_end(10, '#')
      if drops[floor] == 1 { lines.insert(0, "") }
      Sheet.of(lines)
    })

    plan = [0, 1].map(floor => "floor {floor}\n{sheets[floor].lines.join("\n")}\n").join("")
    tower = building_of(plan)
    ceilings = survey.measure(tower).boundaries
      .map(boundary => (Int(boundary.rooms.first), Int(boundary.rooms.second), boundary.units))
      .filter(((a, b, _)) => tower.rooms[a].floor != tower.rooms[b].floor)
    shift = (columns[1] - columns[0], drops[1] - drops[0])
    expect (plan, ceilings) == (plan, sheets[0].ceilings(sheets[1], shift))
  }
}
