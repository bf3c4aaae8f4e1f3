import ./samples { building_of }

fn names(tower: Building, rooms: Pair) -> Text {
  "{tower.rooms[rooms.first].name()}-{tower.rooms[rooms.second].name()}"
}

fn measured(plan: Str) -> List<Text> {
  tower = building_of(plan)
  measure(tower).boundaries.map(boundary => "{names(tower, boundary.rooms)} {boundary.units}")
}

fn walls(drawing: Str) -> List<Text> { measured("floor 1\n{drawing}") }

fn doors(drawing: Str) -> List<Text> {
  tower = building_of("floor 1\n{drawing}")
  measure(tower).doors.map(rooms => names(tower, rooms))
}

test "rooms share their sides and not their corners" {
  drawing = """
    @---+-----+
    | a | b   |
    |   /     |
    +---+-----+
    | c | d   |
    +---+-----+
    """
  expect walls(drawing) == ["a-b 2", "a-c 3", "b-d 5", "c-d 1"]
  expect doors(drawing) == ["a-b"]
}

test "rooms that are one cell out of line still share a unit of wall" {
  drawing = """
    @---+   +---+
    | a +---+ c |
    +---+ b +---+
        +--++--+
           | d |
           +---+
    """
  expect walls(drawing) == ["a-b 1", "c-b 1", "c-d 2", "b-d 1"]  // c and d have a double wall.
}

test "rooms that are one cell out of line share a unit of a wall of any thickness" {
  thickness = each(1..=5)
  wall = "#".repeat(thickness)
  beside = """
    @###{wall}
    # a {wall}####
    ####{wall} b #
        {wall}####
    """
  expect walls(beside) == ["a-b 1"]
  expect walls("  @###\n  #a #\n{"######\n".repeat(thickness)}# b#\n####") == ["a-b 1"]
}

test "rooms that are one cell out of line share a double wall, whatever is around it" {
  expect walls("@---+\n| a |+---+\n+---+| b |\n     +---+") == ["a-b 1"]

  drawing = """
    @---+----+
    |   | m  |
    | a |+---+
    +---+| b |
    | n  |   |
    +----+---+
    """

  // m and n are one column out of line, as a and b are one row.
  expect walls(drawing) == ["a-m 1", "a-b 1", "a-n 3", "m-b 3", "m-n 1", "b-n 1"]
}

// Swaps the rows and columns of lines that are all the same length.
fn transposed(lines: [Text]) -> List<Text> {
  List.filled_by(lines[0].size, x => lines.map(line => "{Char(line[x])}").join(""))
}

test "only rooms that are one cell out of line share a unit, with or without their corners" {
  (core, rows_between) = ("#".repeat(each(0..=3)), each(0, 1))
  (a_corner, b_corner) = (each("+", " ", "."), each("+", " ", "."))
  left = ["   ", "+-+", "|a|", "+-{a_corner}", "   ", "   ", "   "]
  var right: List<Text> = ["   ", "   ", "{b_corner}-+", "|b|", "+-+", "   ", "   "]
  if rows_between == 1 { right.insert(0, "   ") }

  var lines = List.filled_by(left.size, y => " {left[y]}{core}{right[y]} ")
  if each(false, true) { lines.reverse() }
  if each(false, true) { lines = transposed(lines) }

  // A frame of walls turns the outdoors into other rooms.
  frame = each(" ", "#")
  edge = frame.repeat(lines[0].size + 2)
  drawing = "@\n{edge}\n{lines.map(line => "{frame}{line}{frame}\n").join("")}{edge}"
  lengths = walls(drawing).filter_map(wall => {
    (try (wall.strip_prefix("a-b ") else wall.strip_prefix("b-a "))).to_int()
  })

  expect lengths == List.filled(1 - rows_between, 1)
}

test "rooms that are two cells out of line share none of a thick wall" {
  expect walls("@#####\n# a ##\n##########\n    ## b #\n    ######") == []
}

test "rooms at the two ends of a double wall don't share it, in line or not" {
  expect walls("@---+\n| a +-----+---+\n+---+-----+ b |\n          +---+") == []

  drawing = """
    @---+---+---+
    |   | b |   |
    | a +---+ c |
    |   +---+   |
    |   | d |   |
    +---+---+---+
    """
  expect walls(drawing) == ["a-b 1", "a-d 1", "b-c 1", "b-d 3", "c-d 1"]
}

test "rooms at the two ends of a triple wall share its middle" {
  drawing = """
    @############
    #   # b #   #
    #   #####   #
    # a ##### c #
    #   #####   #
    #   # d #   #
    #############
    """
  expect walls(drawing) == ["a-b 1", "a-c 1", "a-d 1", "b-c 1", "b-d 3", "c-d 1"]
}

test "rooms that touch at one point share nothing, however it's drawn" {
  expect walls("@---+\n| a |\n+---+---+\n    | b |\n    +---+") == []
  expect walls("@###\n#a ###\n### b#\n  ####") == []
  expect walls("@##\n#a####\n## # #\n # b #\n #####") == []  // b has a stub of wall.
}

test "rooms whose diagonal walls meet at their tips share that piece of wall" {
  drawing = """
      @   #
     # # # #
    # a # b #
     # # # #
      #   #
    """
  expect walls(drawing) == ["a-b 1"]
  expect walls("  @    #\n # #  # #\n# a ## b #\n # #  # #\n  #    #") == ["a-b 1"]
}

test "a wall that turns corners is one boundary" {
  drawing = """
    @-------+
    | a     |
    | +---+ |
    | | b | |
    | +---+ |
    |       |
    +-------+
    """
  expect walls(drawing) == ["a-b 8"]
}

test "rooms at the two ends of a wall don't share it" {
  drawing = """
    @---+---+---+
    | a | b | c |
    |   +---+   |
    |   | d |   |
    +---+---+---+
    """
  expect walls(drawing) == ["a-b 1", "a-d 1", "b-c 1", "b-d 3", "c-d 1"]
  expect walls("@---+   +---+\n| a +---+ b |\n+---+   +---+") == []
}

test "a thick wall is as long as a thin one" {
  drawing = """
    @---++---+
    | a || b |
    |   //   |
    +-/-++---+
    ##########
    # c      #
    ##########
    """
  expect walls(drawing) == ["a-b 2", "a-c 3", "b-c 3"]
  expect doors(drawing) == ["a-b"]
}

test "two front doors side by side aren't a door between their rooms" {
  porch = each(" ", "#")  // The porch is outdoors, or closed in as a hallway.
  drawing = """
    @####{porch}{porch}####
    #####  #####
    # a  \\/  b #
    #    ||    #
    ############
    """
  expect doors(drawing) == []
}

test "a door between two rooms doesn't need the corners of a thin wall" {
  expect doors("@--- ---\n| a / b |\n --- ---") == ["a-b"]
}

test "a stub of wall doesn't shorten the wall that it joins" {
  expect walls("@----+---+\n| a  | b |\n|  --+   |\n|    |   |\n+----+---+") == ["a-b 3"]
}

test "a thick diagonal wall is measured by its steps" {
  expect walls("@#########\n#a###    #\n#  ###  b#\n#   ###  #\n##########") == ["a-b 3"]
}

test "rooms that face each other across the outdoors share nothing" {
  expect walls("@---+ +---+\n| a / / b |\n+---+ +---+") == []
}

test "floors line up on the column and not on the page" {
  plan = """
    floor 1
    +---+---+
    | a | b |
    |   |   |
    +---@---+

    floor 2

         +-+-----+
         |c| d   |
         +---@---+
    """
  expect measured(plan) == ["a-b 2", "a-c 1", "a-d 1", "b-d 3", "c-d 1"]
}

test "a ceiling's area is in cells, and rooms that only meet along an edge have none" {
  room = "+---+\n| a |\n|   |\n+---@"
  expect measured("floor 1\n{room}\nfloor 2\n{room}") == ["a-a 6"]
  expect measured("floor 1\n{room}\nfloor 2\n+---+\n| b |\n@---+") == []
}

test "only consecutive floors are stacked" {
  room = "@-+\n|a|\n+-+"
  expect measured("floor 0\n{room}\nfloor -1\n{room}") == ["a-a 1"]
  expect measured("floor 1\n{room}\nfloor 3\n{room}") == []
}
