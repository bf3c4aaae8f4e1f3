// Which slashes are doors, and which doors join rooms.
import server/scenarios { CommandResult }
import ../main { run_on, scheduled }

test "two doors on the two sides of a corner stay doors" with scenarios {
  plan = """
    floor 1
    @-----+---------+
    | bed | kitchen |
    |     /         |
    +----/+---------+
    | bath          |
    +---------------+
    """
  stdout = """
    3 rooms, 1 apartment, 3 shared boundaries: 0 needing attention, 0 warnings

    """
  expect run_on(plan) == CommandResult { exit_code: 0, stdout }
}

test "a door in a slanting wall is typed with the opposite slash" with scenarios {
  plan = """
    floor 1
    @-------------------------+
    | bath \\    bed  \\ kitchen|
    |       \\         \\       |
    |        /         \\      |
    |         \\         \\     |
    |          \\         \\    |
    +-------------------------+
    """
  stdout = """
    Walls, by length in grid units
      8  1B kitchen (a.plan:3:20)  beside  1A bed (a.plan:3:13)

    3 rooms, 2 apartments, 2 shared boundaries: 1 needing attention, 0 warnings

    """
  expect run_on(plan) == CommandResult { exit_code: 1, stdout }
}

test "a door that opens onto three rooms is reported, and its wall is listed" with scenarios {
  plan = """
    floor 1
    @-------+
    |  way  |
    +--+ +--+
    |bed/kit|
    +---+---+
    """
  stdout = """
    Walls, by length in grid units
      1  1B kit (a.plan:5:6)  beside  1A bed (a.plan:5:2)

    Warnings
      a.plan:5:5: this door opens onto more than two rooms, so it joins none

    3 rooms, 2 apartments, 3 shared boundaries: 1 needing attention, 1 warning

    """
  expect run_on(plan) == CommandResult { exit_code: 1, stdout }
}

test "a door that's two cells deep onto the hallway merges no homes" with scenarios {
  plan = """
    floor 1
    @-----+---------+
    | bed / kitchen |
    +----+/+--------+
    | hallway       |
    +---------------+
    """
  stdout = """
    Walls, by length in grid units
      1  1B kitchen (a.plan:3:9)  beside  1A bed (a.plan:3:3)

    Warnings
      a.plan:3:7: this door opens onto more than two rooms, so it joins none

    3 rooms, 2 apartments, 3 shared boundaries: 1 needing attention, 1 warning

    """
  expect run_on(plan) == CommandResult { exit_code: 1, stdout }
}

test "a wide, deep door onto three rooms gets one warning, at its first slash" with scenarios {
  plan = """
    floor 1
    @------++-----++---------+
    | bath // bed || kitchen |
    |      //     //         |
    +--//--++----+//+--------+
    | hallway                |
    +------------------------+
    """
  stdout = """
    Walls with double board, rated 50 dB: length 2, cost 130
      45 dB  2  1B kitchen (a.plan:3:18)  beside  1A bed (a.plan:3:11)

    Warnings
      a.plan:4:15: this door opens onto more than two rooms, so it joins none

    4 rooms, 2 apartments, 5 shared boundaries: 1 needing attention, 1 warning
    Total cost 130, leaving 0 boundaries untreated

    """
  expect run_on(plan, scheduled) == CommandResult { exit_code: 1, stdout }
}

test "one slash can open both onto a wall and onto three rooms" with scenarios {
  plan = """
    floor 1
    @-----+---------+
    |    +/+        |
    | bed / kitchen |
    +----+/+--------+
    | hallway       |
    +---------------+
    """
  stdout = """
    Walls, by length in grid units
      2  1B kitchen (a.plan:4:9)  beside  1A bed (a.plan:4:3)

    Warnings
      a.plan:3:7: this door opens onto a wall, so it joins no rooms
      a.plan:3:7: this door opens onto more than two rooms, so it joins none

    3 rooms, 2 apartments, 3 shared boundaries: 1 needing attention, 2 warnings

    """
  expect run_on(plan) == CommandResult { exit_code: 1, stdout }
}
