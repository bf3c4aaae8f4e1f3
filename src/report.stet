// Words the results.
import printf
import unicode
import ./building { Warning }
import ./contacts { Pair }
import ./findings { Finding }
import ./rooms { Room }
import ./schedule { Schedule, Section }
import ./stacks { Stack }

// The rooms, with the name of each one and of each apartment, which is keyed by its first room.
pub type Report { stack: Stack, room_names: List<Text>, apartment_names: Map<Size, Text> }

// Names each apartment by its floor and a letter, in reading order.
pub fn Report.new(take stack: Stack) -> Report {
  var apartment_names = Map<Size, Text>(), counts = Map<i32, Int>()
  for index, room in stack.rooms {
    if stack.use(index) != :private or stack.apartments[index] != index { continue }
    edit count = counts.get_or_insert(room.floor, 0)
    count += 1
    apartment_names[index] = "{room.floor}{letters(count)}"
  }

  room_names = stack.rooms.map(room => shortened(room.name()))
  Report { stack, room_names, apartment_names }
}

// A table repeats a room's name for each boundary, and pads every other line to match.
const max_name_chars = 60

fn shortened(name: Str) -> Text {
  if name.char_count() <= max_name_chars { return name }
  var start = ""
  for char in name.char_list().first_items(max_name_chars - 1) { start.push_char(char) }
  start + "…"
}

expect shortened("é".repeat(60)) == "é".repeat(60)
expect shortened("é".repeat(61)) == "é".repeat(59) + "…"

// Counts from A to Z and then from AA, as a spreadsheet's columns do.
fn letters(number: Int) -> Text {
  if number == 0 { return "" }
  "{letters((number - 1) / 26)}{Char(u8(Int('A') + (number - 1) % 26))}"
}

expect [1, 26, 27, 702, 703].map(number => letters(number)) == ["A", "Z", "AA", "ZZ", "AAA"]

pub fn Report.text(self, found: [Finding], warnings: [Warning]) -> Text {
  [
    @direct_section("Walls, by length in grid units", found.filter(f => f.route is :wall)),
    @direct_section("Floors, by area in grid cells", found.filter(f => f.route is :floor)),
    @shaft_sections(found),
    warnings_section(warnings),
    @summary(found.size, warnings.size),
  ].join("")
}

pub fn Report.schedule_text(
  self,
  planned: Schedule,
  found: [Finding],
  warnings: [Warning],
) -> Text {
  untreated = planned.untreated_count().with_noun("boundary", "boundaries")
  [
    planned.sections.map(work => @schedule_section(work)).join(""),
    warnings_section(warnings),
    @summary(found.size, warnings.size),
    "Total cost {planned.cost().with_commas()}, leaving {untreated} untreated\n",
  ].join("")
}

// Everything that was read and measured, so that it can be checked against the plans.
pub fn Report.inventory(self) -> Text {
  var order = List.filled_by(@stack.rooms.size, index => index)
  order.sort_by(index => @stack.apartments[index])
  rooms = order.map(index => @room_row(index))
  boundaries = @stack.boundaries.map(
    shared => @boundary_row(shared.rooms.first, shared.rooms.second, shared.units)
  )
  section("All rooms, by area in grid cells", indented_table(rooms, [:right]))
    + section("All shared boundaries", indented_table(boundaries, [:right]))
}

fn Report.room_row(self, index: Size) -> List<Text> {
  room = @stack.rooms[index]
  ["{room.area}", @describe(index), sound_text(room), @stack.use(index)?.name else "unknown"]
}

fn sound_text(room: Room) -> Text {
  if room.is_noisy() and room.is_quiet() { return "both" }
  if room.is_noisy() { "noisy" } else if room.is_quiet() { "quiet" } else { "" }
}

fn section(title: Str, body: Str) -> Text {
  if body.is_empty() { "" } else { "{title}\n{body}\n" }
}

// Lines up the cells, and indents them by the gap after an empty first column.
fn indented_table(rows: [List<Text>], alignments: List<unicode.Align>) -> Text {
  blank: List<Text> = [""]
  left: List<unicode.Align> = [:left]
  unicode.format_table(rows.map(row => blank + row), left + alignments)
}

// The noisy room comes first, or at a shaft's side, the room that's outside the shaft.
fn Report.rooms_in_order(self, finding: Finding) -> (Size, Size) {
  Pair { first, second } = finding.boundary.rooms
  is_in_order = match finding.route {
    :wall | :floor => @stack.disturbs(first, second)
    :shaft(shaft) => @stack.shafts[first] != shaft
  }

  if is_in_order { (first, second) } else { (second, first) }
}

fn Report.direct_section(self, title: Str, found: [Finding]) -> Text {
  rows = found.map(finding => {
    (source, listener) = @rooms_in_order(finding)
    var row = @boundary_row(source, listener, finding.boundary.units)
    if @stack.disturbs(listener, source) { row.push("both ways") }
    row
  })

  section(title, indented_table(rows, [:right]))
}

fn Report.shaft_sections(self, found: [Finding]) -> Text {
  var rows_by_shaft = Map<Size, List<List<Text>>>()
  for finding in found {
    :shaft(shaft) = finding.route else continue
    rows_by_shaft.get_or_insert(shaft, []).push(@shaft_row(finding))
  }

  var parts_by_shaft = Map<Size, List<Room>>()
  for index, room in @stack.rooms {
    if room.is_shaft() {
      parts_by_shaft.get_or_insert(@stack.shafts[index], []).push(room)
    }
  }

  var text = ""
  for shaft, parts in parts_by_shaft {
    rows = rows_by_shaft.get(shaft) else continue
    text.add(section(shaft_title(@room_names[shaft], parts), indented_table(rows, [:right])))
  }

  text
}

// `parts` are the shaft's rooms, from the bottom up.
fn shaft_title(name: Str, parts: [Room]) -> Text {
  (bottom, top) = (parts[0].floor, parts[parts.size - 1].floor)
  height = if bottom == top { "floor {bottom}" } else { "floors {bottom} to {top}" }
  noise = if parts.any(part => part.is_noisy()) { "makes and carries" } else { "carries" }
  "Shaft: {name} on {height}, which {noise} noise"
}

fn Report.shaft_row(self, finding: Finding) -> List<Text> {
  (outside, inside) = @rooms_in_order(finding)
  var row = @boundary_row(outside, inside, finding.boundary.units)
  row.push(sound_text(@stack.rooms[outside]))
  row
}

fn Report.schedule_section(self, work: Section) -> Text {
  rows = work.rows.map(need => {
    (room, other) = @rooms_in_order(need.finding)
    var row = @boundary_row(room, other, need.finding.boundary.units)
    row.insert(0, "{need.decibels} dB")
    row
  })

  section(schedule_title(work), indented_table(rows, [:right, :right]))
}

fn schedule_title(work: Section) -> Text {
  (surfaces, measure) = if work.surface is :wall { ("Walls", "length") } else { ("Floors", "area") }
  size = "{measure} {work.units().with_commas()}"
  treatment = work.treatment else return "{surfaces} that no treatment is good enough for: {size}"
  name = printf.replace_control_chars(treatment.name)
  "{surfaces} with {name}, rated {treatment.rating} dB: {size}, cost {work.cost().with_commas()}"
}

fn Report.boundary_row(self, room: Size, other: Size, units: Int) -> List<Text> {
  ["{units}", @describe(room), @position(room, other), @describe(other)]
}

fn Report.position(self, room: Size, other: Size) -> Text {
  difference = Int(@stack.rooms[room].floor) - @stack.rooms[other].floor
  if difference == 0 { "beside" } else if difference > 0 { "above" } else { "below" }
}

fn Report.describe(self, index: Size) -> Text {
  room = @stack.rooms[index]
  owner = @apartment_names.get(@stack.apartments[index]) else "floor {room.floor}"
  "{owner} {@room_names[index]} ({room.place.text()})"
}

fn warnings_section(warnings: [Warning]) -> Text {
  section("Warnings", warnings.map(warning => "  {warning_text(warning)}\n").join(""))
}

fn warning_text(warning: Warning) -> Text {
  message = match warning.problem {
    :flawed_room(:missing_wall, name) =>
      "possible missing wall: one enclosure has the labels {name}"
    :flawed_room(:no_label, _) => "this room has no label, so it wasn't checked"
    :flawed_room(:unknown_label, name) =>
      "\"{name}\" isn't in the table of room types, so this room wasn't checked"
    :label_outdoors(label) => "\"{label}\" isn't in an enclosed room: is there a gap in a wall?"
    :flawed_door(:blocked) => "this door opens onto a wall, so it joins no rooms"
    :flawed_door(:ambiguous) => "this door opens onto more than two rooms, so it joins none"
    :no_rooms(floor) => "floor {floor} has no enclosed rooms"
    :missing_floor(below, above) =>
      "floor {Int(below) + 1} is missing, so nothing was checked between {below} and {above}"
  }

  printf.replace_control_chars("{warning.place.text()}: {message}")
}

fn Report.summary(self, finding_count: Int, warning_count: Int) -> Text {
  rooms = @stack.rooms.size.with_noun("room")
  apartments = @apartment_names.size.with_noun("apartment")
  shared = @stack.boundaries.size.with_noun("shared boundary", "shared boundaries")
  needing = "{finding_count.with_commas()} needing attention"
  "{rooms}, {apartments}, {shared}: {needing}, {warning_count.with_noun("warning")}\n"
}
