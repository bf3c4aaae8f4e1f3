// The report's sections, and how its lines are laid out.
import server/scenarios { CommandResult }
import ../main { run_on, two_floors }

test "the report lists walls and floors, with the noisy room first" with scenarios {
  stdout = """
    Walls, by length in grid units
      1  1A kit (a.plan:3:6)        beside  1B bed (a.plan:3:10)
      1  floor 1 gym (a.plan:3:14)  beside  1B bed (a.plan:3:10)
      1  2A den (a.plan:7:2)        beside  2B den (a.plan:7:6)   both ways

    Floors, by area in grid cells
      3  2A den (a.plan:7:2)   above  1A bed (a.plan:3:2)
      3  1A kit (a.plan:3:6)   below  2B den (a.plan:7:6)
      3  2B kit (a.plan:7:10)  above  1B bed (a.plan:3:10)

    7 rooms, 4 apartments, 8 shared boundaries: 6 needing attention, 0 warnings

    """
  expect run_on(two_floors) == CommandResult { exit_code: 1, stdout }
}

test "each shaft has a section of its own" with scenarios {
  plan = """
    floor 1
    @---+----+---+----+
    |kit|duct|way|lift|
    +---+----+---+----+
    floor 2
    @---+----+---+----+
    |way|duct|den|way |
    +---+----+---+----+
    floor 3
    @---+----+
    |way|bed |
    +---+----+
    floor 4
    @-----+---+
    |lift |bed|
    +-----+---+
    """
  stdout = """
    Shaft: duct on floors 1 to 2, which carries noise
      1  1A kit (a.plan:3:2)   beside  floor 1 duct (a.plan:3:6)  noisy
      1  2A den (a.plan:7:11)  beside  floor 2 duct (a.plan:7:6)  both
      4  3A bed (a.plan:11:6)  above   floor 2 duct (a.plan:7:6)  quiet

    Shaft: lift on floor 4, which makes and carries noise
      1  3A bed (a.plan:11:6)  below   floor 4 lift (a.plan:15:2)  quiet
      1  4A bed (a.plan:15:8)  beside  floor 4 lift (a.plan:15:2)  quiet

    """
  expect run_on(plan).stdout.starts_with(stdout)
}

test "--all lists every room by apartment, and every boundary" with scenarios {
  plan = """
    floor 1
    @---+----+
    |bed|way |
    +-/-+-/--+
    |kit/hall|
    +---+----+
    """
  stdout = """
    All rooms, by area in grid cells
      3  1A bed (a.plan:3:2)       quiet  private
      3  1A kit (a.plan:5:2)       noisy  private
      4  1A hall (a.plan:5:6)             private
      4  floor 1 way (a.plan:3:6)         common

    All shared boundaries
      1  1A bed (a.plan:3:2)       beside  floor 1 way (a.plan:3:6)
      3  1A bed (a.plan:3:2)       beside  1A kit (a.plan:5:2)
      4  floor 1 way (a.plan:3:6)  beside  1A hall (a.plan:5:6)
      1  1A kit (a.plan:5:2)       beside  1A hall (a.plan:5:6)

    4 rooms, 1 apartment, 4 shared boundaries: 0 needing attention, 0 warnings

    """
  expect run_on(plan, "--all") == CommandResult { exit_code: 0, stdout }
}

test "warnings alone keep a plan from being all clear" with scenarios {
  plan = "floor 1\n@--------+-+---+\n|bed  kit| |bde| bed\n+--------+-+---+\nfloor 3\n@"
  stdout = """
    Warnings
      a.plan:3:2: possible missing wall: one enclosure has the labels bed + kit
      a.plan:3:11: this room has no label, so it wasn't checked
      a.plan:3:13: "bde" isn't in the table of room types, so this room wasn't checked
      a.plan:3:18: "bed" isn't in an enclosed room: is there a gap in a wall?
      a.plan:5:1: floor 2 is missing, so nothing was checked between 1 and 3
      a.plan:5:1: floor 3 has no enclosed rooms

    3 rooms, 0 apartments, 2 shared boundaries: 0 needing attention, 6 warnings

    """
  expect run_on(plan) == CommandResult { exit_code: 1, stdout }
}

test "rooms that can't be read, or aren't closed, make no apartments" with scenarios {
  plan = """
    floor 1
    @---+-----+-----+
    |   | bde | bed |
    +---+-----+-- --+
    floor 2
    @
    """
  stdout = """
    Warnings
      a.plan:3:2: this room has no label, so it wasn't checked
      a.plan:3:7: "bde" isn't in the table of room types, so this room wasn't checked
      a.plan:3:13: "bed" isn't in an enclosed room: is there a gap in a wall?
      a.plan:5:1: floor 2 has no enclosed rooms

    2 rooms, 0 apartments, 1 shared boundary: 0 needing attention, 4 warnings

    """
  expect run_on(plan) == CommandResult { exit_code: 1, stdout }
}

test "only a warning's line grows with what's written in a room" with scenarios {
  writing = each("kit", "gym", "den", "lift", "x") + each(" kit", "  bed", " 2", "x").repeat(300)
  edge = "-".repeat(writing.size)
  rooms = "@---+----+{edge}+\n|bed|duct|{writing}|\n+---+----+{edge}+\n"
  above = "@{edge}---------+\n|{"den".pad_end(writing.size + 9)}|\n+{edge}---------+\n"
  report = run_on("floor 1\n{rooms}floor 2\n{above}", "--all").stdout
  expect report.contains("(a.plan:3:11)  below   2A den")
  expect report.lines().all(line => line.starts_with("  a.plan:") or line.char_count() < 200)
}
