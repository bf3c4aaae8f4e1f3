// What --schedule prints.
import server/scenarios { CommandResult }
import ../main { run_on, scheduled, two_floors, types_csv }

test "a schedule gives each boundary's need, its treatment and the cost" with scenarios {
  plan = """
    floor 1
    @-----------+----------+----+-----------+-----------+
    | gym                  |duct| bedroom   / living    |
    |                      |    |           |           |
    |                      +----+--+--------+           |
    |                      | bath  / entry  /           |
    |                      |       |        |           |
    +-------/---+------+---+-------+---/----+-----------+
    | stairs    | lift |     hallway                    |
    |           |      |                                |
    |           +--/---+                                |
    |           /                                       |
    +-----------+---------------------------------------+

    floor 2
    @-----------+----------+----+-----------+-----------+
    | living    / kitchen  |duct| bedroom   / living    |
    |           |          |    |           |           |
    +-----/-----+--+-------+----+--+--------+           |
    | bedroom      / entry | bath  / entry  /           |
    |              |       |       |        |           |
    +-----------+--+---+-/-+-------+---/----+-----------+
    | stairs    | lift |     hallway                    |
    |           |      |                                |
    |           +--/---+                                |
    |           /                                       |
    +-----------+---------------------------------------+

    floor 3
    @-----------+----------+----+-----------+-----------+
    | living    / kitchen  |duct| bedroom   / living    |
    |           |          |    |           |           |
    +-----/-----+--+-------+----+--+--------+           |
    | bedroom      / entry | bath  / entry  /           |
    |              |       |       |        |           |
    +-----------+--+---+-/-+-------+---/----+-----------+
    | stairs    | lift |     hallway                    |
    |           |      |                                |
    |           +--/---+                                |
    |           /                                       |
    +-----------+---------------------------------------+
    """
  stdout = """
    Walls with single stud, rated 35 dB: length 36, cost 1,440
      33 dB  2  floor 1 gym (a.plan:3:3)      beside  floor 1 duct (a.plan:3:25)
      33 dB  6  floor 1 gym (a.plan:3:3)      beside  floor 1 lift (a.plan:9:15)
      33 dB  2  1A bedroom (a.plan:3:31)      beside  floor 1 duct (a.plan:3:25)
      33 dB  2  2B bedroom (a.plan:17:31)     beside  floor 2 duct (a.plan:17:25)
      33 dB  2  3B bedroom (a.plan:31:31)     beside  floor 3 duct (a.plan:31:25)
      23 dB  2  2A kitchen (a.plan:17:15)     beside  floor 2 duct (a.plan:17:25)
      23 dB  2  3A kitchen (a.plan:31:15)     beside  floor 3 duct (a.plan:31:25)
      21 dB  2  floor 1 stairs (a.plan:9:3)   beside  floor 1 lift (a.plan:9:15)
      21 dB  2  floor 2 stairs (a.plan:23:3)  beside  floor 2 lift (a.plan:23:15)
      21 dB  2  floor 3 stairs (a.plan:37:3)  beside  floor 3 lift (a.plan:37:15)
      20 dB  4  1A bath (a.plan:6:26)         beside  floor 1 duct (a.plan:3:25)
      20 dB  4  2B bath (a.plan:20:26)        beside  floor 2 duct (a.plan:17:25)
      20 dB  4  3B bath (a.plan:34:26)        beside  floor 3 duct (a.plan:31:25)

    Walls with double board, rated 50 dB: length 26, cost 1,690
      48 dB   2  2A bedroom (a.plan:20:3)      beside  floor 2 lift (a.plan:23:15)
      48 dB   2  3A bedroom (a.plan:34:3)      beside  floor 3 lift (a.plan:37:15)
      42 dB  11  floor 2 stairs (a.plan:23:3)  beside  2A bedroom (a.plan:20:3)
      42 dB  11  floor 3 stairs (a.plan:37:3)  beside  3A bedroom (a.plan:34:3)

    Floors with floating floor, rated 65 dB: area 28, cost 2,380
      65 dB  28  floor 1 gym (a.plan:3:3)  below  2A bedroom (a.plan:20:3)

    33 rooms, 5 apartments, 90 shared boundaries: 18 needing attention, 0 warnings
    Total cost 5,510, leaving 0 boundaries untreated

    """
  expect run_on(plan, scheduled) == CommandResult { exit_code: 1, stdout }
}

test "ties go to the higher rating and the earlier row, and a need may be 0" with scenarios {
  plan = """
    floor 1
    @--------+-----+--------+---------+--------+
    | studio | den | study  | pantry  | bedroom|
    |        |     |        |         |        |
    +--------+-----+--------+---------+--------+
    """
  treatments = """
    name,for,rating,cost
    Deep slab,floor,70,1
    Brick,wall,60,90
    Lining B,wall,55,70
    Lining A,wall,55,70
    Board,wall,50,70
    Paint,wall,0,0
    """
  stdout = """
    Walls with Lining B, rated 55 dB: length 4, cost 280
      55 dB  2  1A studio (a.plan:3:3)  beside  1B den (a.plan:3:12)
      50 dB  2  1B den (a.plan:3:12)    beside  1C study (a.plan:3:18)

    Walls with Paint, rated 0 dB: length 4, cost 0
      0 dB  2  1D pantry (a.plan:3:27)  beside  1C study (a.plan:3:18)
      0 dB  2  1D pantry (a.plan:3:27)  beside  1E bedroom (a.plan:3:37)

    5 rooms, 5 apartments, 4 shared boundaries: 4 needing attention, 0 warnings
    Total cost 280, leaving 0 boundaries untreated

    """
  expect run_on(plan, scheduled, catalog: treatments) == CommandResult { exit_code: 1, stdout }
}

test "a shaft's sides need nothing for rooms of one apartment" with scenarios {
  plan = """
    floor 1
    @---------+------+-------+
    | bedroom | duct | music |
    |         +------+       |
    |         /entry /       |
    +---------+------+-------+
    floor 2
    @---------+------+-------+
    | study   | duct | bath  |
    |         +------+       |
    |         |entry /       |
    +---------+------+-------+
    """
  stdout = """
    Walls with single stud, rated 35 dB: length 4, cost 160
      30 dB  1  1A music (a.plan:3:20)   beside  floor 1 duct (a.plan:3:13)
      30 dB  1  2A study (a.plan:9:3)    beside  floor 2 duct (a.plan:9:13)
      20 dB  1  1A bedroom (a.plan:3:3)  beside  floor 1 duct (a.plan:3:13)
      20 dB  1  2B bath (a.plan:9:20)    beside  floor 2 duct (a.plan:9:13)

    8 rooms, 3 apartments, 14 shared boundaries: 4 needing attention, 0 warnings
    Total cost 160, leaving 0 boundaries untreated

    """
  expect run_on(plan, scheduled) == CommandResult { exit_code: 1, stdout }
}

test "a lift is heard along its own shaft, and across the one beside it" with scenarios {
  plan = """
    floor 1
    @------+------+---------+
    | lift | duct | bedroom |
    |      |      |         |
    +------+------+---------+
    floor 2
    @------+------+---------+
    | duct | hallway        |
    +------+----------------+
    floor 3
    @------+
    | study|
    +------+
    """
  stdout = """
    Walls with single stud, rated 35 dB: length 4, cost 160
      24 dB  2  floor 1 lift (a.plan:3:3)  beside  floor 1 duct (a.plan:3:10)
      24 dB  2  1A bedroom (a.plan:3:17)   beside  floor 1 duct (a.plan:3:10)

    Floors with plain slab, rated 50 dB: area 6, cost 180
      43 dB  6  3A study (a.plan:12:3)  above  floor 2 duct (a.plan:8:3)

    6 rooms, 2 apartments, 7 shared boundaries: 3 needing attention, 0 warnings
    Total cost 340, leaving 0 boundaries untreated

    """
  expect run_on(plan, scheduled) == CommandResult { exit_code: 1, stdout }
}

test "untreated boundaries come first, and several labels count at their worst" with scenarios {
  plan = """
    floor 1
    @---------------+----------------+
    | kitchen  gym  | study  bedroom |
    |               |                |
    +---------------+----------------+
    floor 2
    @---------------+----------------+
    | study         | bath           |
    +---------------+----------------+
    """
  treatments = """
    name,for,rating,cost
    twin stud,wall,60,110
    plain slab,floor,50,30
    """
  stdout = """
    Walls that no treatment is good enough for: length 2
      65 dB  2  floor 1 kitchen + gym (a.plan:3:3)  beside  floor 1 study + bedroom (a.plan:3:19)

    Floors that no treatment is good enough for: area 15
      60 dB  15  floor 1 kitchen + gym (a.plan:3:3)  below  2A study (a.plan:8:3)

    Walls with twin stud, rated 60 dB: length 1, cost 110
      35 dB  1  2B bath (a.plan:8:19)  beside  2A study (a.plan:8:3)

    Floors with plain slab, rated 50 dB: area 16, cost 480
      40 dB  16  2B bath (a.plan:8:19)  above  floor 1 study + bedroom (a.plan:3:19)

    Warnings
      a.plan:3:3: possible missing wall: one enclosure has the labels kitchen + gym
      a.plan:3:19: possible missing wall: one enclosure has the labels study + bedroom

    4 rooms, 2 apartments, 4 shared boundaries: 4 needing attention, 2 warnings
    Total cost 590, leaving 2 boundaries untreated

    """
  expect run_on(plan, scheduled, catalog: treatments) == CommandResult { exit_code: 1, stdout }
}

test "an empty schedule is all clear, and comes after the lists of --all" with scenarios {
  plan = """
    floor 1
    @---------+---------+
    | kitchen / bedroom |
    +---------+---------+
    """
  stdout = """
    All rooms, by area in grid cells
      9  1A kitchen (a.plan:3:3)   noisy  private
      9  1A bedroom (a.plan:3:13)  quiet  private

    All shared boundaries
      1  1A kitchen (a.plan:3:3)  beside  1A bedroom (a.plan:3:13)

    2 rooms, 1 apartment, 1 shared boundary: 0 needing attention, 0 warnings
    Total cost 0, leaving 0 boundaries untreated

    """
  expect run_on(plan, "--all {scheduled}", catalog: "name,for,rating,cost\n")
    == CommandResult { exit_code: 0, stdout }
}

test "a treatment's name can't break its heading" with scenarios {
  treatments = "name,for,rating,cost\n\"a\nb\u{1b}\",wall,200,1000000"
  outcome = run_on(two_floors, scheduled, catalog: treatments)
  heading = "Walls with a\u{fffd}b\u{fffd}, rated 200 dB: length 3, cost 3,000,000"
  expect outcome.stdout.lines().has(heading)
}

test "only a schedule needs the columns level and limit" with scenarios {
  types = types_csv.lines().map(row => row.split(',').list()[..3].join(",")).join("\n")
  expect run_on(two_floors, types: types) == run_on(two_floors)
}
