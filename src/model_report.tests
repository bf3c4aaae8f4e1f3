// Carries the model of model.tests on to what the command prints, and its exit code. Runs of spaces
// that only line up columns are left out.
import ./model { Block, FloorChoice, Kind, Model, Shared, Walls, blocks_of, typed_floor }

pub type LowestFloor = Int where -3 <= it <= 1

pub data Tower {
  floors: [FloorChoice; 3],
  walls: Walls,
  lowest: LowestFloor,
  skips_a_number: Bool,
  has_empty_roof: Bool,
}

// Nearly every generated tower has findings and warnings, so these two take them away.
pub fn Tower.silence(edit self) {
  @replace_kinds(kind => if kind.is_noisy { :hall } else { kind })
}

pub fn Tower.mend(edit self) {
  @replace_kinds(kind => if kind is :unlabeled | :misspelled | :two_labels { :duct } else { kind })
  @skips_a_number = false
  @has_empty_roof = false
  for edit floor in @floors {
    floor.has_stray_label = false
    floor.has_corner_door = false
  }
}

fn Tower.replace_kinds(edit self, replacement: fn(Kind) -> Kind) {
  for edit floor in @floors {
    for edit row in floor.rows {
      for edit room in row.rooms { room.kind = replacement(room.kind) }
    }
  }
}

fn Tower.numbers(self) -> List<Int> { [@lowest, @lowest + 1, @lowest + 2 + Int(@skips_a_number)] }

// Each floor is in a file of its own, and they're given out of order.
pub fn Tower.files(self) -> List<(Text, Text)> {
  numbers = @numbers()
  blocks = blocks_of(@floors, numbers, @walls)
  var files = [2, 0, 1].map(at => ("p{at}", typed_floor(blocks, numbers[at], @floors[at])))
  if @has_empty_roof { files.insert(1, ("roof", "floor {numbers[2] + 1}\n@")) }
  files
}

fn Tower.place(self, floor: Int, x: Int, y: Int) -> Text {
  at = @numbers().find(floor) else panic("no such floor")
  "p{at}:{2 + @floors[at].margin + y}:{1 + @floors[at].margin + x}"
}

fn Tower.warnings(self, blocks: [Block]) -> List<Text> {
  var lines = List<Text>()
  for at, floor in @numbers() {
    plan = @floors[at]
    if at == 2 and @skips_a_number {
      skipped = "between {floor - 2} and {floor}"
      lines.push("p2:1:1: floor {floor - 1} is missing, so nothing was checked {skipped}")
    }

    if plan.has_stray_label {
      place = @place(floor, 2, 0)
      lines.push("{place}: \"x\" isn't in an enclosed room: is there a gap in a wall?")
    }

    if plan.has_corner_door {
      place = @place(floor, 1 + plan.rows[0].indent, 1 + plan.drop)
      lines.push("{place}: this door opens onto a wall, so it joins no rooms")
    }

    for block in blocks.filter(block => block.floor == floor) {
      message = match block.choice.kind {
        :two_labels => "possible missing wall: one enclosure has the labels bed + kit"
        :unlabeled => "this room has no label, so it wasn't checked"
        :misspelled => "\"bde\" isn't in the table of room types, so this room wasn't checked"
        else => continue
      }

      lines.push("{@place(floor, block.left, block.top)}: {message}")
    }
  }

  if @has_empty_roof {
    lines.push("roof:1:1: floor {@numbers()[2] + 1} has no enclosed rooms")
  }

  lines
}

fn name(kind: Kind) -> Str {
  if kind is :unlabeled {
    "(no label)"
  } else if kind is :two_labels {
    "bed + kit"
  } else {
    kind.text
  }
}

fn sound(kind: Kind) -> Str {
  ["", " noisy", " quiet", " both"][Int(kind.is_noisy) + 2 * Int(kind.is_quiet)]
}

data Page { tower: Tower, model: Model }

fn Page.kind(self, room: Int) -> Kind { @model.blocks[room].choice.kind }

fn Page.floor(self, room: Int) -> Int { @model.blocks[room].floor }

fn Page.rooms(self) -> List<Int> { List.filled_by(@model.blocks.size, room => Int(room)) }

// The first room of each apartment.
fn Page.homes(self) -> List<Int> {
  @rooms().filter(room => @kind(room).is_private and @model.apartments[room] == room)
}

fn Page.describe(self, room: Int) -> Text {
  block = @model.blocks[room]
  on_floor = @homes().filter(home => @floor(home) == block.floor)
  owner = match on_floor.find(@model.apartments[room]) {
    some(at) => "{block.floor}{"ABCDEFGHI"[at..at + 1]}"
    none => "floor {block.floor}"
  }

  "{owner} {name(@kind(room))} ({@tower.place(block.floor, block.left, block.top)})"
}

fn Page.line(self, units: Int, room: Int, other: Int) -> Text {
  position = ["below", "beside", "above"][@floor(room) - @floor(other) + 1]
  "{units} {@describe(room)} {position} {@describe(other)}"
}

fn Page.direct_line(self, shared: Shared) -> Text {
  (a, b) = (@kind(shared.first), @kind(shared.second))
  if not (a.is_noisy and b.is_quiet) { return @line(shared.units, shared.second, shared.first) }
  @line(shared.units, shared.first, shared.second)
    + if b.is_noisy and a.is_quiet { " both ways" } else { "" }
}

fn Page.shaft_section(self, shaft: Int, boundaries: [Shared]) -> List<Text> {
  parts = @rooms().filter(room => @model.shafts[room] == shaft)
  top = parts.map(part => @floor(part)).max() else return []
  height = if top == @floor(shaft) { "floor {top}" } else { "floors {@floor(shaft)} to {top}" }
  noise = if parts.any(part => @kind(part) is :lift) { "makes and carries" } else { "carries" }
  lines = boundaries.filter(shared => shared.route == "shaft({shaft})").map(shared => {
    outside = if parts.has(shared.first) { shared.second } else { shared.first }
    @line(shared.units, outside, shared.first + shared.second - outside) + sound(@kind(outside))
  })

  section("Shaft: {name(@kind(shaft))} on {height}, which {noise} noise", lines)
}

fn Page.inventory(self, boundaries: [Shared]) -> List<Text> {
  rooms = @rooms().sorted_by(room => @model.apartments[room]).map(room => {
    block = @model.blocks[room]
    use = match @kind(room) {
      :bed | :kit | :den | :hall => "private"
      :way | :gym => "common"
      :lift | :duct => "shaft"
      :unlabeled | :misspelled | :two_labels => "unknown"
    }

    area = (block.right - block.left) * (block.bottom - block.top)
    "{area} {@describe(room)}{sound(@kind(room))} {use}"
  })

  section("All rooms, by area in grid cells", rooms)
    + section("All shared boundaries", boundaries.map(b => @line(b.units, b.first, b.second)))
}

fn section(title: Str, lines: List<Text>) -> List<Text> {
  var all = List<Text>()
  if lines.is_empty() { return all }
  all.push(title)
  all.extend(lines)
  all.push("")
  all
}

pub data Expected { lines: List<Text>, exit_code: Int }

pub fn Tower.expected(self, lists_all: Bool) -> Expected {
  blocks = blocks_of(@floors, @numbers(), @walls)
  page = Page { tower: self, model: Model.of(blocks) }
  boundaries = page.model.boundaries()
  warnings = @warnings(blocks)
  walls = boundaries.filter(shared => shared.route == "wall")
  floors = boundaries.filter(shared => shared.route == "floor")

  var lines = if lists_all { page.inventory(boundaries) } else { List<Text>() }
  lines += section("Walls, by length in grid units", walls.map(wall => page.direct_line(wall)))
  lines += section("Floors, by area in grid cells", floors.map(floor => page.direct_line(floor)))
  for shaft in page.rooms() { lines += page.shaft_section(shaft, boundaries) }
  lines += section("Warnings", warnings)

  listed = boundaries.count(shared => shared.route is not none)
  totals =
    "27 rooms, {page.homes().size.with_noun("apartment")}, {boundaries.size} shared boundaries"
  lines.push("{totals}: {listed} needing attention, {warnings.size.with_noun("warning")}")
  Expected { lines, exit_code: Int(listed + warnings.size > 0) }
}
