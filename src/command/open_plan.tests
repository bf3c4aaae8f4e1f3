// Rooms whose labels are joined by &.
import server/scenarios { CommandResult }
import ../main { refusal, run_on, scheduled, types_csv }
import ../model { Small }
import ../samples

test "--all names an open-plan room as it was typed" with scenarios {
  plan = """
    floor 1
    @-------------+-------------------------------+
    | Bed 2&study / entry & kitchen & living room |
    +-------------+--/----------------------------+
    | hallway                                     |
    +---------------------------------------------+
    """
  stdout = """
    All rooms, by area in grid cells
      13  1A Bed 2&study (a.plan:3:3)                     quiet  private
      31  1A entry & kitchen & living room (a.plan:3:17)  noisy  private
      45  floor 1 hallway (a.plan:5:3)                           common

    All shared boundaries
       1  1A Bed 2&study (a.plan:3:3)                     beside  1A entry & kitchen & living room (a.plan:3:17)
      13  1A Bed 2&study (a.plan:3:3)                     beside  floor 1 hallway (a.plan:5:3)
      31  1A entry & kitchen & living room (a.plan:3:17)  beside  floor 1 hallway (a.plan:5:3)

    3 rooms, 1 apartment, 3 shared boundaries: 0 needing attention, 0 warnings

    """
  expect run_on(plan, "--all") == CommandResult { exit_code: 0, stdout }
}

test "an open-plan room is noisy if any part is, and quiet if any is" with scenarios {
  plan = """
    floor 1
    @-----------------+----------------------+
    | study & kitchen | living & study & bed |
    +--/--------------+--/-------------------+
    | hallway                                |
    +----------------------------------------+

    floor 2
    @-----------------+----------------------+
    | bedroom         / living & kitchen     |
    +-----------------+--/-------------------+
    | hallway                                |
    +----------------------------------------+
    """
  stdout = """
    Walls, by length in grid units
      1  1A study & kitchen (a.plan:3:3)  beside  1B living & study & bed (a.plan:3:21)  both ways

    Floors, by area in grid cells
      17  1A study & kitchen (a.plan:3:3)     below  2A bedroom (a.plan:10:3)
      22  2A living & kitchen (a.plan:10:21)  above  1B living & study & bed (a.plan:3:21)

    6 rooms, 3 apartments, 9 shared boundaries: 3 needing attention, 0 warnings

    """
  expect run_on(plan) == CommandResult { exit_code: 1, stdout }
}

test "an open-plan room is scheduled at its highest level and lowest limit" with scenarios {
  plan = """
    floor 1
    @----------------+------+-----------------+
    | bath& kitchen  | duct | study & kitchen |
    +----------------+------+-----------------+

    floor 2
    @----------------+------+-----------------+
    | study &bedroom | duct | stairs & gym    |
    +----------------+------+-----------------+
    """
  stdout = """
    Walls with single stud, rated 35 dB: length 4, cost 160
      33 dB  1  2A study &bedroom (a.plan:8:3)      beside  floor 2 duct (a.plan:8:20)
      33 dB  1  floor 2 stairs & gym (a.plan:8:27)  beside  floor 2 duct (a.plan:8:20)
      30 dB  1  1B study & kitchen (a.plan:3:27)    beside  floor 1 duct (a.plan:3:20)
      23 dB  1  1A bath& kitchen (a.plan:3:3)       beside  floor 1 duct (a.plan:3:20)

    Floors with plain slab, rated 50 dB: area 16, cost 480
      45 dB  16  1A bath& kitchen (a.plan:3:3)  below  2A study &bedroom (a.plan:8:3)

    Floors with floating floor, rated 65 dB: area 17, cost 1,445
      60 dB  17  floor 2 stairs & gym (a.plan:8:27)  above  1B study & kitchen (a.plan:3:27)

    6 rooms, 3 apartments, 7 shared boundaries: 6 needing attention, 0 warnings
    Total cost 2,085, leaving 0 boundaries untreated

    """
  expect run_on(plan, scheduled) == CommandResult { exit_code: 1, stdout }
}

test "doors join an open-plan room to its apartment, whose inner walls aren't priced"
    with scenarios {
  plan = """
    floor 1
    @---------+-------------------+---------+-------------------+
    | bedroom / kitchen & living  | bedroom / kitchen & living  |
    |         |                   |         |                   |
    +---------+-/-+---------+     +---------+-/-+---------+     |
    | bath        | study   /     | bath        | study   /     |
    +-------------+---------+--/--+-------------+---------+--/--+
    | hallway                                                   |
    +-----------------------------------------------------------+
    """
  stdout = """
    Walls with double board, rated 50 dB: length 2, cost 130
      50 dB  2  1A kitchen & living (a.plan:3:13)  beside  1B bedroom (a.plan:3:33)

    9 rooms, 2 apartments, 18 shared boundaries: 1 needing attention, 0 warnings
    Total cost 130, leaving 0 boundaries untreated

    """
  expect run_on(plan, scheduled) == CommandResult { exit_code: 1, stdout }
}

test "an open-plan hallway is only common if two apartments share it" with scenarios {
  plan = """
    floor 1
    @---------+---------+--------------+
    | bedroom | kitchen / stairs & bed |
    +----/----+----/----+--------------+
    | entry & hallway   |
    +-------------------+
    """
  stdout = """
    All rooms, by area in grid cells
       9  1A bedroom (a.plan:3:3)               quiet  private
       9  1B kitchen (a.plan:3:13)              noisy  private
      14  1B stairs & bed (a.plan:3:23)         both   private
      19  floor 1 entry & hallway (a.plan:5:3)         common

    All shared boundaries
      1  1A bedroom (a.plan:3:3)   beside  1B kitchen (a.plan:3:13)
      9  1A bedroom (a.plan:3:3)   beside  floor 1 entry & hallway (a.plan:5:3)
      1  1B kitchen (a.plan:3:13)  beside  1B stairs & bed (a.plan:3:23)
      9  1B kitchen (a.plan:3:13)  beside  floor 1 entry & hallway (a.plan:5:3)

    Walls, by length in grid units
      1  1B kitchen (a.plan:3:13)  beside  1A bedroom (a.plan:3:3)

    4 rooms, 2 apartments, 4 shared boundaries: 1 needing attention, 0 warnings

    """
  expect run_on(plan, "--all") == CommandResult { exit_code: 1, stdout }
}

test "one open-plan room may be a hallway while another is part of a home" with scenarios {
  plan = """
    floor 1
    @-----+-----------+-----+-----------------+
    | bed | kitchen   | bed / living & stairs |
    +--/--+----/------+-----+-----------------+
    | entry & hallway |
    +-----------------+
    """
  stdout = """
    Walls, by length in grid units
      1  1B kitchen (a.plan:3:9)  beside  1A bed (a.plan:3:3)
      1  1B kitchen (a.plan:3:9)  beside  1C bed (a.plan:3:21)

    5 rooms, 3 apartments, 5 shared boundaries: 2 needing attention, 0 warnings

    """
  expect run_on(plan) == CommandResult { exit_code: 1, stdout }
}

test "an open-plan label with another label is a possible missing wall" with scenarios {
  plan = """
    floor 1
    @---------+-----------------------------+
    | bedroom / kitchen & living    bedroom |
    +---------+-----------------------------+
    """
  stdout = """
    Walls, by length in grid units
      1  floor 1 kitchen & living + bedroom (a.plan:3:13)  beside  1A bedroom (a.plan:3:3)

    Warnings
      a.plan:3:13: possible missing wall: one enclosure has the labels kitchen & living + bedroom

    2 rooms, 1 apartment, 1 shared boundary: 1 needing attention, 1 warning

    """
  expect run_on(plan) == CommandResult { exit_code: 1, stdout }
}

test "a name that looks like a number can be a part, and an & joins only two labels"
    with scenarios {
  plan = """
    floor 1
    @---------+--------------+----------------------+
    | kids'2  | kitchen & 2b | bed kitchen & living |
    +---------+--------------+----------------------+
    """
  stdout = """
    Walls, by length in grid units
      1  1B kitchen & 2b (a.plan:3:13)  beside  1A kids'2 (a.plan:3:3)
      1  1B kitchen & 2b (a.plan:3:13)  beside  floor 1 bed + kitchen & living (a.plan:3:28)  both ways

    Warnings
      a.plan:3:28: possible missing wall: one enclosure has the labels bed + kitchen & living

    3 rooms, 2 apartments, 2 shared boundaries: 2 needing attention, 1 warning

    """
  types = "{types_csv}\nkids',quiet,private,,30\n2b,quiet,private,,30"
  expect run_on(plan, types: types) == CommandResult { exit_code: 1, stdout }
}

test "an unknown part makes an unknown label, and a shaft makes separate ones" with scenarios {
  plan = """
    floor 1
    @------------------+---------+-------------+
    | kitchen & dining / bedroom / bath & duct |
    +------------------+---------+-------------+
    """
  stdout = """
    Walls, by length in grid units
      1  floor 1 bath + duct (a.plan:3:32)  beside  1A bedroom (a.plan:3:22)

    Warnings
      a.plan:3:3: "kitchen & dining" isn't in the table of room types, so this room wasn't checked
      a.plan:3:32: possible missing wall: one enclosure has the labels bath + duct

    3 rooms, 1 apartment, 2 shared boundaries: 1 needing attention, 2 warnings

    """
  expect run_on(plan) == CommandResult { exit_code: 1, stdout }
}

// Each type in the sample table, and one that's not in it.
type Part = bed | kit | den | hall | way | gym | lift | duct | xyz

// What's printed for a room with those parts among its neighbors, with its name left out.
fn outcome_with(parts: [Part], has_two_doors: Bool, flags: Str) -> CommandResult {
  names = parts.map(part => part.name)
  room = names.join(" & ").pad_end(25)
  door = if has_two_doors { "/" } else { "|" }
  lower = samples.floor(1, "duct|bed/{room}{door}den")
  var outcome = run_on(lower + samples.floor(2, "duct|kit|den |duct|bed"), "--all {flags}")
  outcome.stdout = outcome.stdout.replace(names.join(" & "), "").replace(names.join(" + "), "")
  outcome
}

test "the order of an open-plan label's parts changes nothing but the room's name" (
  placed: [(Part, Small); 4],
  has_two_doors: Bool,
) with scenarios {
  chosen = placed[..each(2..=4)]
  parts = chosen.map(pair => pair.0)
  shuffled = chosen.reversed().sorted_by(pair => pair.1).map(pair => pair.0)
  for flags in ["", scheduled] {
    outcome = outcome_with(parts, has_two_doors, flags)
    expect outcome.exit_code == 1 and outcome == outcome_with(shuffled, has_two_doors, flags)
  }
}

test "an open-plan label can't go on to the next line" with scenarios {
  plan = """
    floor 1
    @-------------------+
    | kitchen &         |
    | living            |
    +-------------------+
    """
  expect run_on(plan) == refusal("a.plan:3:11: {samples.ampersand_refusal}")
}

test "the refusal of an & before a number says where an & goes" with scenarios {
  plan = "floor 1\n@-----------+\n| bed 1 & 2 |\n+-----------+\n"
  expect run_on(plan) == refusal("a.plan:3:9: {samples.ampersand_refusal}")
}
