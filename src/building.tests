import ./samples { building_of }
import ./type_table

fn problems(plan: Str) -> List<(Text, Problem)> {
  building_of(plan).warnings.map(warning => (warning.place.text(), warning.problem))
}

test "rooms get their labels, from the lowest floor up" {
  plan = """
    floor 10
    @-----+-----+
    | 101 | kit |
    | bed /     |
    +-----+-----+
    floor 9
    @---+
    |gym|
    +---+
    """
  tower = building_of(plan)
  expect tower.rooms.map(room => "{room.floor} {room.name()} {room.place.text()} {room.area}")
    == ["9 gym plan:8:2 3", "10 bed plan:4:3 10", "10 kit plan:3:9 10"]
  expect tower.warnings == []
}

test "an enclosure with two labels may be missing a wall, and sounds like both" {
  plan = "floor 1\n@---+---+\n|bed|   |\n|    kit|\n+---+---+"
  expect problems(plan) == [("plan:3:2", :flawed_room(:missing_wall, "bed + kit"))]
  room = building_of(plan).rooms[0]
  expect room.is_noisy() and room.is_quiet() and room.use() is none
}

test "an enclosure with several labels has their highest level and lowest limit" {
  row = each("kit  gym  den  bed  xyz", "xyz  bed  den  gym  kit")
  room = building_of(samples.floor(1, row)).rooms[0]
  expect room.level == 95 and room.limit == 30
}

test "two labels count even if they're alike, adjacent or unknown" {
  (row, name) =
    each(("bed  bed", "bed + bed"), ("bed kit ", "bed + kit"), ("bed  xyz", "bed + xyz"))
  expect problems(samples.floor(1, row)) == [("plan:3:2", :flawed_room(:missing_wall, name))]
}

test "a second label counts even if it starts with a digit" {
  expect problems(samples.floor(1, "kit  2nd-bedroom"))
    == [("plan:3:2", :flawed_room(:missing_wall, "kit + 2nd-bedroom"))]
}

// The flaw of an enclosure that holds the two phrases. `more_types` is added to the sample table.
fn flaw_with(phrases: [Str], gap: Str, more_types: Str) -> Flaw? {
  floors = drawings.parse("plan", samples.floor(1, phrases.join(gap)))
  assemble(floors, type_table.parse("types", "{samples.types_csv}\n{more_types}")).rooms[0].flaw()
}

test "any name in the table counts as a second label, however it's spelled" {
  name = each("", "2", "12", "2-", "2nd-", "2 ") + each("b", "br", "snug", "3", "2b")
  (other, gap) = (each("kit", "kit 1", "kit1"), each(" ", "  ", "."))
  expect flaw_with([other, name], gap, "{name},quiet,private,,") == :missing_wall
  expect flaw_with([name, other], gap, "{name},quiet,private,,") == :missing_wall
}

test "a word that isn't in the table is never passed over, whatever number comes before it" {
  word = each("", "2", "12", "2-", "2nd-", "2 ", "2b ") + each("br", "snug", "bed", "bed2")
  (other, gap) = (each("kit", "kit 1", "kit1"), each(" ", "  ", "."))
  expect flaw_with([other, word], gap, "") is not none
  expect flaw_with([word, other], gap, "") is not none
}

test "an open-plan label is one label, wherever another is in its enclosure" {
  expect problems(samples.floor(1, "kit & den")) == []
  (row, name) = each(
    ("kit & den  bed", "kit & den + bed"),
    ("bed kit&den", "bed + kit&den"),
    ("kit & den.bed & hall", "kit & den + bed & hall"),
    ("kit & den & lift", "kit + den + lift"),
  )
  expect problems(samples.floor(1, row)) == [("plan:3:2", :flawed_room(:missing_wall, name))]
}

test "an open-plan label that isn't enclosed is reported" {
  expect problems("floor 1\n@---+\n|bed| kit & den\n+---+")
    == [("plan:3:7", :label_outdoors("kit & den"))]
}

test "an & beside a number by itself is refused" {
  phrase = each("bed 1 & 2", "10001 & bed", "1 2 3 & 4", "a & b &2b", "寝室1 & 2")
  expect building_of(samples.floor(1, phrase)) fails InputError {
    place: Place { file: "plan", line: 3, column: 8 },
    message: samples.ampersand_refusal,
  }
}

test "the first stray & is the one refused, even in a phrase with an unknown word" {
  expect building_of(samples.floor(1, each("x & b & 2 & 3", "x & b & 2|1 & b"))) fails InputError {
    place: Place { file: "plan", line: 3, column: 8 },
    message: samples.ampersand_refusal,
  }
}

test "a number that the table has as a name can be a part" {
  expect flaw_with(["kit", "2b"], " & ", "2b,quiet,private,,") is none
}

test "rooms that can't be read, or aren't closed, are reported" {
  plan = """
    floor 1
    @---+---+---+
    |   |bde|bed|
    +---+---+- -+
    """
  expect problems(plan) == [
    ("plan:3:2", :flawed_room(:no_label, "(no label)")),
    ("plan:3:6", :flawed_room(:unknown_label, "bde")),
    ("plan:3:10", :label_outdoors("bed")),
  ]
}

test "a door at a junction, or halfway through a wall, is reported" {
  plan = """
    floor 1
    @---/---++-//-+
    |bed|kit/|hall|
    +---+---++----+
    """
  expect problems(plan)
    == [("plan:2:5", :flawed_door(:blocked)), ("plan:3:9", :flawed_door(:blocked))]
}

test "an empty floor and a gap in the numbers are reported" {
  expect problems("floor -2147483648\n@\nfloor 2147483647\n@") == [
    ("plan:1:1", :no_rooms(-2147483648)),
    ("plan:3:1", :missing_floor(-2147483648, 2147483647)),
    ("plan:3:1", :no_rooms(2147483647)),
  ]
}

test "a floor can't be drawn twice" {
  expect building_of("floor 1\n@\nfloor 2\n@\nfloor 1\n@") fails InputError {
    place: Place { file: "plan", line: 5, column: 1 },
    message: "floor 1 is already drawn at plan:1:1",
  }
}
