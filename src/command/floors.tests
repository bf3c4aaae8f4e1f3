// How floors are stacked, and the ceilings and shafts that they then share.
import server/scenarios { CommandResult, run_command, write_file }
import ../main { on_machine, run_on, scheduled }

test "floors may be in several files, in any order" with scenarios {
  on_machine(() => {
    write_file("p", "floor 2\n@---+\n|bed|\n+---+")
    write_file("q", "floor 1\n@---+\n|bed|\n+---+")
    expect run_command("-t types.csv p q") == CommandResult {
      stdout: "2 rooms, 2 apartments, 1 shared boundary: 0 needing attention, 0 warnings\n",
    }
  })
}

test "floors line up on their columns across files, and a missing one is reported" with scenarios {
  upper = """
    floor 2
    @-----+
    | gym |
    +-----+
    floor 0

       +-----+-----+
       | bed | bed |
       +-----@-----+
    """
  stdout = """
    Floors, by area in grid cells
      3  floor -1 gym (lower.plan:3:3)  below  0A bed (upper.plan:8:6)
      3  floor -1 gym (lower.plan:3:3)  below  0B bed (upper.plan:8:12)

    Warnings
      upper.plan:1:1: floor 1 is missing, so nothing was checked between 0 and 2

    4 rooms, 2 apartments, 3 shared boundaries: 2 needing attention, 1 warning

    """
  on_machine(() => {
    write_file("upper.plan", upper)
    write_file("lower.plan", "floor -1\n+-------+\n| gym   |\n+---@---+\n")
    expect run_command("--types types.csv upper.plan lower.plan")
      == CommandResult { exit_code: 1, stdout }
  })
}

test "a comment after a no-break or full-width space moves no rooms" with scenarios {
  plan = """
    floor 1
    @-------+
    |hallway|
    +-------+
    \u{a0}; The annex,
     \u{3000}; which was built later.
    +---+
    |gym|
    +---+
    floor 2
    @-------+
    |hallway|
    +-------+
    +---+
    |bed|
    +---+
    """
  stdout = """
    Floors with floating floor, rated 65 dB: area 3, cost 255
      65 dB  3  floor 1 gym (a.plan:8:2)  below  2A bed (a.plan:15:2)

    4 rooms, 1 apartment, 4 shared boundaries: 1 needing attention, 0 warnings
    Total cost 255, leaving 0 boundaries untreated

    """
  expect run_on(plan, scheduled) == CommandResult { exit_code: 1, stdout }
}

test "a bedroom that overlaps the gym below by a strip is listed" with scenarios {
  plan = """
    floor 1
    @-------------+
    | gym         |
    |             |
    |             |
    +-------------+
    | hallway     |
    +-------------+
    floor 2
    @-------------+
    | closet      |
    |             |
    +------/------+
    | bed         |
    |             |
    +-------------+
    """
  stdout = """
    Floors, by area in grid cells
      13  floor 1 gym (a.plan:3:3)  below  2A bed (a.plan:14:3)

    4 rooms, 1 apartment, 5 shared boundaries: 1 needing attention, 0 warnings

    """
  expect run_on(plan) == CommandResult { exit_code: 1, stdout }
}

test "rooms on two floors that only overlap at a corner share nothing" with scenarios {
  plan = """
    floor 1
    @-----+
    | gym |
    |     |
    +-----+
    floor 2
    @

         +-----+
         | bed |
         +-----+
    """
  stdout = """
    2 rooms, 1 apartment, 0 shared boundaries: 0 needing attention, 0 warnings

    """
  expect run_on(plan) == CommandResult { exit_code: 0, stdout }
}

test "rooms that have cells in common get no strip as well" with scenarios {
  plan = """
    floor 1
    @-------+
    | gym   |
    |   +---+
    |   |
    +---+
    floor 2
    @-------+
    | bed   |
    |       |
    |       |
    +-------+
    """
  stdout = """
    Floors, by area in grid cells
      13  floor 1 gym (a.plan:3:3)  below  2A bed (a.plan:9:3)

    2 rooms, 1 apartment, 1 shared boundary: 1 needing attention, 0 warnings

    """
  expect run_on(plan) == CommandResult { exit_code: 1, stdout }
}

test "ducts that only share a strip of floor are one shaft" with scenarios {
  plan = """
    floor 1
    @---------+------+
    | kitchen | duct |
    |         |      |
    +---------+------+
    floor 2
    @               +------+-----+
                    | duct | bed |
                    |      |     |
                    +------+-----+
    """
  stdout = """
    Shaft: duct on floors 1 to 2, which carries noise
      2  1A kitchen (a.plan:3:3)  beside  floor 1 duct (a.plan:3:13)  noisy
      2  2A bed (a.plan:8:26)     beside  floor 2 duct (a.plan:8:19)  quiet

    4 rooms, 2 apartments, 3 shared boundaries: 2 needing attention, 0 warnings

    """
  expect run_on(plan) == CommandResult { exit_code: 1, stdout }
}

test "a lift is listed, but not a shaft along one home, or noise through two shafts"
    with scenarios {
  plan = """
    floor 1
    @------+-----+
    | lift | bed |
    +------+-----+

    +---------+-----+
    | kitchen / bed |
    +---------+-----+
    | duct          |
    +---------------+

    +-----+------+------+-----+
    | gym | duct / duct | bed |
    +-----+------+------+-----+
    """
  stdout = """
    Shaft: lift on floor 1, which makes and carries noise
      1  1A bed (a.plan:3:10)  beside  floor 1 lift (a.plan:3:3)  quiet

    9 rooms, 3 apartments, 7 shared boundaries: 1 needing attention, 0 warnings

    """
  expect run_on(plan) == CommandResult { exit_code: 1, stdout }
}
