// These tests run the real main on a simulated machine.
import server/scenarios { CommandResult, run_command, start_command, write_file }
import ./model { Small }
import ./model_report { Offer, Tower, typed_catalog }
import ./samples

// The short names of samples.tests, and the longer ones that a user would type.
pub const types_csv = samples.types_csv + """

  bedroom,quiet,private,,30
  study,quiet,private,,35
  kitchen,noisy,private,75,
  living,noisy,private,80,
  living room,noisy,private,80,
  bath,noisy,private,70,
  music,noisy,private,95,
  pantry,noisy,private,28,
  studio,both,private,80,30
  entry,neutral,private,,
  closet,neutral,private,,
  hallway,neutral,common,,
  stairs,noisy,common,72,
  """

pub const catalog_csv = """
  name,for,rating,cost
  single stud,wall,35,40
  double board,wall,50,65
  twin stud,wall,60,110
  plain slab,floor,50,30
  floating floor,floor,65,85
  """

// Plays the scene on a machine that has types.csv and catalog.csv.
pub fn on_machine(scene: fn()) {
  files: [(Str, [u8])] = [("types.csv", types_csv), ("catalog.csv", catalog_csv)]
  scenarios.run(main, autostart: false, files: files, scene)
}

// Runs the command on one plan, which is saved as a.plan.
pub fn run_on(
  plan: Str,
  flags: Str = "",
  types: Str = types_csv,
  catalog: Str = catalog_csv,
) -> CommandResult {
  var outcome = CommandResult {}
  on_machine(() => {
    write_file("a.plan", plan)
    write_file("types.csv", types)
    write_file("catalog.csv", catalog)
    outcome = run_command("{flags} --types types.csv a.plan")
  })

  outcome
}

pub const scheduled = "--schedule catalog.csv"

pub fn refusal(message: Str) -> CommandResult {
  CommandResult { exit_code: 2, stderr: "noisy-neighbor: {message}\n" }
}

pub const two_floors = """
  floor 1
  @---+---+---+---+
  |bed/kit|bed|gym|
  +---+---+---+---+
  floor 2
  @---+---+---+
  |den|den/kit|
  +---+---+---+
  """

test "the report lists walls and floors, with the noisy room first" with scenarios {
  stdout = """
    Walls, by length in grid units
      1  1A kit (a.plan:3:6)        beside  1B bed (a.plan:3:10)
      1  floor 1 gym (a.plan:3:14)  beside  1B bed (a.plan:3:10)
      1  2A den (a.plan:7:2)        beside  2B den (a.plan:7:6)   both ways

    Floors, by area in grid cells
      3  2A den (a.plan:7:2)   above  1A bed (a.plan:3:2)
      3  1A kit (a.plan:3:6)   below  2B den (a.plan:7:6)
      3  2B kit (a.plan:7:10)  above  1B bed (a.plan:3:10)

    7 rooms, 4 apartments, 8 shared boundaries: 6 needing attention, 0 warnings

    """
  expect run_on(two_floors) == CommandResult { exit_code: 1, stdout }
}

test "each shaft has a section of its own" with scenarios {
  plan = """
    floor 1
    @---+----+---+----+
    |kit|duct|way|lift|
    +---+----+---+----+
    floor 2
    @---+----+---+----+
    |way|duct|den|way |
    +---+----+---+----+
    floor 3
    @---+----+
    |way|bed |
    +---+----+
    floor 4
    @-----+---+
    |lift |bed|
    +-----+---+
    """
  stdout = """
    Shaft: duct on floors 1 to 2, which carries noise
      1  1A kit (a.plan:3:2)   beside  floor 1 duct (a.plan:3:6)  noisy
      1  2A den (a.plan:7:11)  beside  floor 2 duct (a.plan:7:6)  both
      4  3A bed (a.plan:11:6)  above   floor 2 duct (a.plan:7:6)  quiet

    Shaft: lift on floor 4, which makes and carries noise
      1  3A bed (a.plan:11:6)  below   floor 4 lift (a.plan:15:2)  quiet
      1  4A bed (a.plan:15:8)  beside  floor 4 lift (a.plan:15:2)  quiet

    """
  expect run_on(plan).stdout.starts_with(stdout)
}

test "--all lists every room by apartment, and every boundary" with scenarios {
  plan = """
    floor 1
    @---+----+
    |bed|way |
    +-/-+-/--+
    |kit/hall|
    +---+----+
    """
  stdout = """
    All rooms, by area in grid cells
      3  1A bed (a.plan:3:2)       quiet  private
      3  1A kit (a.plan:5:2)       noisy  private
      4  1A hall (a.plan:5:6)             private
      4  floor 1 way (a.plan:3:6)         common

    All shared boundaries
      1  1A bed (a.plan:3:2)       beside  floor 1 way (a.plan:3:6)
      3  1A bed (a.plan:3:2)       beside  1A kit (a.plan:5:2)
      4  floor 1 way (a.plan:3:6)  beside  1A hall (a.plan:5:6)
      1  1A kit (a.plan:5:2)       beside  1A hall (a.plan:5:6)

    4 rooms, 1 apartment, 4 shared boundaries: 0 needing attention, 0 warnings

    """
  expect run_on(plan, "--all") == CommandResult { exit_code: 0, stdout }
}

test "warnings alone keep a plan from being all clear" with scenarios {
  plan = "floor 1\n@--------+-+---+\n|bed  kit| |bde| bed\n+--------+-+---+\nfloor 3\n@"
  stdout = """
    Warnings
      a.plan:3:2: possible missing wall: one enclosure has the labels bed + kit
      a.plan:3:11: this room has no label, so it wasn't checked
      a.plan:3:13: "bde" isn't in the table of room types, so this room wasn't checked
      a.plan:3:18: "bed" isn't in an enclosed room: is there a gap in a wall?
      a.plan:5:1: floor 2 is missing, so nothing was checked between 1 and 3
      a.plan:5:1: floor 3 has no enclosed rooms

    3 rooms, 0 apartments, 2 shared boundaries: 0 needing attention, 6 warnings

    """
  expect run_on(plan) == CommandResult { exit_code: 1, stdout }
}

test "only a warning's line grows with what's written in a room" with scenarios {
  writing = each("kit", "gym", "den", "lift", "x") + each(" kit", "  bed", " 2", "x").repeat(300)
  edge = "-".repeat(writing.size)
  rooms = "@---+----+{edge}+\n|bed|duct|{writing}|\n+---+----+{edge}+\n"
  above = "@{edge}---------+\n|{"den".pad_end(writing.size + 9)}|\n+{edge}---------+\n"
  report = run_on("floor 1\n{rooms}floor 2\n{above}", "--all").stdout
  expect report.contains("(a.plan:3:11)  below   2A den")
  expect report.lines().all(line => line.starts_with("  a.plan:") or line.char_count() < 200)
}

test "the whole report and the exit code agree with the model" (generated: Tower, lists_all: Bool)
    with scenarios {
  expect_model_output(generated, lists_all, none)
}

test "the whole schedule and the exit code agree with the model" (
  generated: Tower,
  lists_all: Bool,
  offers: List<Offer>,
) with scenarios {
  expect_model_output(generated, lists_all, offers)
}

fn expect_model_output(take tower: Tower, lists_all: Bool, offers: List<Offer>?) {
  if each(false, true) { tower.silence() }
  if each(false, true) { tower.mend() }
  expected = tower.expected(lists_all, offers)
  files = tower.files()
  on_machine(() => {
    for (name, plan) in files { write_file(name, plan) }
    var options: Text = if lists_all { "-t types.csv --all" } else { "-t types.csv" }
    if offers is some(rows) {
      write_file("catalog.csv", typed_catalog(rows))
      options.add(" {scheduled}")
    }

    outcome = run_command("{options} {files.map(file => file.0).join(" ")}")
    expect outcome.stdout.lines().map(line => line.words().list().join(" ")) == expected.lines
    expect outcome.stderr == "" and outcome.exit_code == expected.exit_code
  })
}

test "bad input exits with 2, and prints no report" with scenarios {
  on_machine(() => {
    write_file("p", two_floors)
    expect run_command("-t types.csv x") == refusal("x: no such file or folder")
    expect run_command("-t types.csv p p") == refusal("p:1:1: floor 1 is already drawn at p:1:1")
    expect run_command("-t p p")
      == refusal("p:1:1: the first line has to name the columns room, sound and use")
    expect run_command("p").exit_code == 2
    expect run_command("-t types.csv").exit_code == 2
    expect run_command("-t types.csv --schedule x p") == refusal("x: no such file or folder")
  })
}

test "a schedule gives each boundary's need, its treatment and the cost" with scenarios {
  plan = """
    floor 1
    @-----------+----------+----+-----------+-----------+
    | gym                  |duct| bedroom   / living    |
    |                      |    |           |           |
    |                      +----+--+--------+           |
    |                      | bath  / entry  /           |
    |                      |       |        |           |
    +-------/---+------+---+-------+---/----+-----------+
    | stairs    | lift |     hallway                    |
    |           |      |                                |
    |           +--/---+                                |
    |           /                                       |
    +-----------+---------------------------------------+

    floor 2
    @-----------+----------+----+-----------+-----------+
    | living    / kitchen  |duct| bedroom   / living    |
    |           |          |    |           |           |
    +-----/-----+--+-------+----+--+--------+           |
    | bedroom      / entry | bath  / entry  /           |
    |              |       |       |        |           |
    +-----------+--+---+-/-+-------+---/----+-----------+
    | stairs    | lift |     hallway                    |
    |           |      |                                |
    |           +--/---+                                |
    |           /                                       |
    +-----------+---------------------------------------+

    floor 3
    @-----------+----------+----+-----------+-----------+
    | living    / kitchen  |duct| bedroom   / living    |
    |           |          |    |           |           |
    +-----/-----+--+-------+----+--+--------+           |
    | bedroom      / entry | bath  / entry  /           |
    |              |       |       |        |           |
    +-----------+--+---+-/-+-------+---/----+-----------+
    | stairs    | lift |     hallway                    |
    |           |      |                                |
    |           +--/---+                                |
    |           /                                       |
    +-----------+---------------------------------------+
    """
  stdout = """
    Walls with single stud, rated 35 dB: length 36, cost 1,440
      33 dB  2  floor 1 gym (a.plan:3:3)      beside  floor 1 duct (a.plan:3:25)
      33 dB  6  floor 1 gym (a.plan:3:3)      beside  floor 1 lift (a.plan:9:15)
      33 dB  2  1A bedroom (a.plan:3:31)      beside  floor 1 duct (a.plan:3:25)
      33 dB  2  2B bedroom (a.plan:17:31)     beside  floor 2 duct (a.plan:17:25)
      33 dB  2  3B bedroom (a.plan:31:31)     beside  floor 3 duct (a.plan:31:25)
      23 dB  2  2A kitchen (a.plan:17:15)     beside  floor 2 duct (a.plan:17:25)
      23 dB  2  3A kitchen (a.plan:31:15)     beside  floor 3 duct (a.plan:31:25)
      21 dB  2  floor 1 stairs (a.plan:9:3)   beside  floor 1 lift (a.plan:9:15)
      21 dB  2  floor 2 stairs (a.plan:23:3)  beside  floor 2 lift (a.plan:23:15)
      21 dB  2  floor 3 stairs (a.plan:37:3)  beside  floor 3 lift (a.plan:37:15)
      20 dB  4  1A bath (a.plan:6:26)         beside  floor 1 duct (a.plan:3:25)
      20 dB  4  2B bath (a.plan:20:26)        beside  floor 2 duct (a.plan:17:25)
      20 dB  4  3B bath (a.plan:34:26)        beside  floor 3 duct (a.plan:31:25)

    Walls with double board, rated 50 dB: length 26, cost 1,690
      48 dB   2  2A bedroom (a.plan:20:3)      beside  floor 2 lift (a.plan:23:15)
      48 dB   2  3A bedroom (a.plan:34:3)      beside  floor 3 lift (a.plan:37:15)
      42 dB  11  floor 2 stairs (a.plan:23:3)  beside  2A bedroom (a.plan:20:3)
      42 dB  11  floor 3 stairs (a.plan:37:3)  beside  3A bedroom (a.plan:34:3)

    Floors with floating floor, rated 65 dB: area 28, cost 2,380
      65 dB  28  floor 1 gym (a.plan:3:3)  below  2A bedroom (a.plan:20:3)

    33 rooms, 5 apartments, 90 shared boundaries: 18 needing attention, 0 warnings
    Total cost 5,510, leaving 0 boundaries untreated

    """
  expect run_on(plan, scheduled) == CommandResult { exit_code: 1, stdout }
}

test "ties go to the higher rating and the earlier row, and a need may be 0" with scenarios {
  plan = """
    floor 1
    @--------+-----+--------+---------+--------+
    | studio | den | study  | pantry  | bedroom|
    |        |     |        |         |        |
    +--------+-----+--------+---------+--------+
    """
  treatments = """
    name,for,rating,cost
    Deep slab,floor,70,1
    Brick,wall,60,90
    Lining B,wall,55,70
    Lining A,wall,55,70
    Board,wall,50,70
    Paint,wall,0,0
    """
  stdout = """
    Walls with Lining B, rated 55 dB: length 4, cost 280
      55 dB  2  1A studio (a.plan:3:3)  beside  1B den (a.plan:3:12)
      50 dB  2  1B den (a.plan:3:12)    beside  1C study (a.plan:3:18)

    Walls with Paint, rated 0 dB: length 4, cost 0
      0 dB  2  1D pantry (a.plan:3:27)  beside  1C study (a.plan:3:18)
      0 dB  2  1D pantry (a.plan:3:27)  beside  1E bedroom (a.plan:3:37)

    5 rooms, 5 apartments, 4 shared boundaries: 4 needing attention, 0 warnings
    Total cost 280, leaving 0 boundaries untreated

    """
  expect run_on(plan, scheduled, catalog: treatments) == CommandResult { exit_code: 1, stdout }
}

test "a shaft's sides need nothing for rooms of one apartment" with scenarios {
  plan = """
    floor 1
    @---------+------+-------+
    | bedroom | duct | music |
    |         +------+       |
    |         /entry /       |
    +---------+------+-------+
    floor 2
    @---------+------+-------+
    | study   | duct | bath  |
    |         +------+       |
    |         |entry /       |
    +---------+------+-------+
    """
  stdout = """
    Walls with single stud, rated 35 dB: length 4, cost 160
      30 dB  1  1A music (a.plan:3:20)   beside  floor 1 duct (a.plan:3:13)
      30 dB  1  2A study (a.plan:9:3)    beside  floor 2 duct (a.plan:9:13)
      20 dB  1  1A bedroom (a.plan:3:3)  beside  floor 1 duct (a.plan:3:13)
      20 dB  1  2B bath (a.plan:9:20)    beside  floor 2 duct (a.plan:9:13)

    8 rooms, 3 apartments, 14 shared boundaries: 4 needing attention, 0 warnings
    Total cost 160, leaving 0 boundaries untreated

    """
  expect run_on(plan, scheduled) == CommandResult { exit_code: 1, stdout }
}

test "a lift is heard along its own shaft, and across the one beside it" with scenarios {
  plan = """
    floor 1
    @------+------+---------+
    | lift | duct | bedroom |
    |      |      |         |
    +------+------+---------+
    floor 2
    @------+------+---------+
    | duct | hallway        |
    +------+----------------+
    floor 3
    @------+
    | study|
    +------+
    """
  stdout = """
    Walls with single stud, rated 35 dB: length 4, cost 160
      24 dB  2  floor 1 lift (a.plan:3:3)  beside  floor 1 duct (a.plan:3:10)
      24 dB  2  1A bedroom (a.plan:3:17)   beside  floor 1 duct (a.plan:3:10)

    Floors with plain slab, rated 50 dB: area 6, cost 180
      43 dB  6  3A study (a.plan:12:3)  above  floor 2 duct (a.plan:8:3)

    6 rooms, 2 apartments, 7 shared boundaries: 3 needing attention, 0 warnings
    Total cost 340, leaving 0 boundaries untreated

    """
  expect run_on(plan, scheduled) == CommandResult { exit_code: 1, stdout }
}

test "untreated boundaries come first, and several labels count at their worst" with scenarios {
  plan = """
    floor 1
    @---------------+----------------+
    | kitchen  gym  | study  bedroom |
    |               |                |
    +---------------+----------------+
    floor 2
    @---------------+----------------+
    | study         | bath           |
    +---------------+----------------+
    """
  treatments = """
    name,for,rating,cost
    twin stud,wall,60,110
    plain slab,floor,50,30
    """
  stdout = """
    Walls that no treatment is good enough for: length 2
      65 dB  2  floor 1 kitchen + gym (a.plan:3:3)  beside  floor 1 study + bedroom (a.plan:3:19)

    Floors that no treatment is good enough for: area 15
      60 dB  15  floor 1 kitchen + gym (a.plan:3:3)  below  2A study (a.plan:8:3)

    Walls with twin stud, rated 60 dB: length 1, cost 110
      35 dB  1  2B bath (a.plan:8:19)  beside  2A study (a.plan:8:3)

    Floors with plain slab, rated 50 dB: area 16, cost 480
      40 dB  16  2B bath (a.plan:8:19)  above  floor 1 study + bedroom (a.plan:3:19)

    Warnings
      a.plan:3:3: possible missing wall: one enclosure has the labels kitchen + gym
      a.plan:3:19: possible missing wall: one enclosure has the labels study + bedroom

    4 rooms, 2 apartments, 4 shared boundaries: 4 needing attention, 2 warnings
    Total cost 590, leaving 2 boundaries untreated

    """
  expect run_on(plan, scheduled, catalog: treatments) == CommandResult { exit_code: 1, stdout }
}

test "an empty schedule is all clear, and comes after the lists of --all" with scenarios {
  plan = """
    floor 1
    @---------+---------+
    | kitchen / bedroom |
    +---------+---------+
    """
  stdout = """
    All rooms, by area in grid cells
      9  1A kitchen (a.plan:3:3)   noisy  private
      9  1A bedroom (a.plan:3:13)  quiet  private

    All shared boundaries
      1  1A kitchen (a.plan:3:3)  beside  1A bedroom (a.plan:3:13)

    2 rooms, 1 apartment, 1 shared boundary: 0 needing attention, 0 warnings
    Total cost 0, leaving 0 boundaries untreated

    """
  expect run_on(plan, "--all {scheduled}", catalog: "name,for,rating,cost\n")
    == CommandResult { exit_code: 0, stdout }
}

test "a bad limit or rating is refused, even in a row that isn't used" with scenarios {
  plan = samples.floor(1, "kitchen / bedroom")
  expect run_on(plan, scheduled, catalog: catalog_csv.replace("wall,60", "wall,52.5"))
    == refusal("catalog.csv:4:1: rating has to be a whole number from 0 to 200")

  types = types_csv.replace(",,35", ",35,")
  expect run_on(plan, scheduled, types)
    == refusal("types.csv:11:1: limit has to be a whole number from 0 to 200")
  expect run_on(plan, types: types).exit_code == 0
}

test "only a schedule needs the columns level and limit" with scenarios {
  types = types_csv.lines().map(row => row.split(',').list()[..3].join(",")).join("\n")
  expect run_on(two_floors, types: types) == run_on(two_floors)
}

test "a treatment's name can't break its heading" with scenarios {
  treatments = "name,for,rating,cost\n\"a\nb\u{1b}\",wall,200,1000000"
  outcome = run_on(two_floors, scheduled, catalog: treatments)
  heading = "Walls with a\u{fffd}b\u{fffd}, rated 200 dB: length 3, cost 3,000,000"
  expect outcome.stdout.lines().has(heading)
}

test "doors join an open-plan room to its apartment, whose inner walls aren't priced"
    with scenarios {
  plan = """
    floor 1
    @---------+-------------------+---------+-------------------+
    | bedroom / kitchen & living  | bedroom / kitchen & living  |
    |         |                   |         |                   |
    +---------+-/-+---------+     +---------+-/-+---------+     |
    | bath        | study   /     | bath        | study   /     |
    +-------------+---------+--/--+-------------+---------+--/--+
    | hallway                                                   |
    +-----------------------------------------------------------+
    """
  stdout = """
    Walls with double board, rated 50 dB: length 2, cost 130
      50 dB  2  1A kitchen & living (a.plan:3:13)  beside  1B bedroom (a.plan:3:33)

    9 rooms, 2 apartments, 18 shared boundaries: 1 needing attention, 0 warnings
    Total cost 130, leaving 0 boundaries untreated

    """
  expect run_on(plan, scheduled) == CommandResult { exit_code: 1, stdout }
}

test "--all names an open-plan room as it was typed" with scenarios {
  plan = """
    floor 1
    @-------------+-------------------------------+
    | Bed 2&study / entry & kitchen & living room |
    +-------------+--/----------------------------+
    | hallway                                     |
    +---------------------------------------------+
    """
  stdout = """
    All rooms, by area in grid cells
      13  1A Bed 2&study (a.plan:3:3)                     quiet  private
      31  1A entry & kitchen & living room (a.plan:3:17)  noisy  private
      45  floor 1 hallway (a.plan:5:3)                           common

    All shared boundaries
       1  1A Bed 2&study (a.plan:3:3)                     beside  1A entry & kitchen & living room (a.plan:3:17)
      13  1A Bed 2&study (a.plan:3:3)                     beside  floor 1 hallway (a.plan:5:3)
      31  1A entry & kitchen & living room (a.plan:3:17)  beside  floor 1 hallway (a.plan:5:3)

    3 rooms, 1 apartment, 3 shared boundaries: 0 needing attention, 0 warnings

    """
  expect run_on(plan, "--all") == CommandResult { exit_code: 0, stdout }
}

test "an open-plan room is noisy if any part is, and quiet if any is" with scenarios {
  plan = """
    floor 1
    @-----------------+----------------------+
    | study & kitchen | living & study & bed |
    +--/--------------+--/-------------------+
    | hallway                                |
    +----------------------------------------+

    floor 2
    @-----------------+----------------------+
    | bedroom         / living & kitchen     |
    +-----------------+--/-------------------+
    | hallway                                |
    +----------------------------------------+
    """
  stdout = """
    Walls, by length in grid units
      1  1A study & kitchen (a.plan:3:3)  beside  1B living & study & bed (a.plan:3:21)  both ways

    Floors, by area in grid cells
      17  1A study & kitchen (a.plan:3:3)     below  2A bedroom (a.plan:10:3)
      22  2A living & kitchen (a.plan:10:21)  above  1B living & study & bed (a.plan:3:21)

    6 rooms, 3 apartments, 9 shared boundaries: 3 needing attention, 0 warnings

    """
  expect run_on(plan) == CommandResult { exit_code: 1, stdout }
}

test "an open-plan room is scheduled at its highest level and lowest limit" with scenarios {
  plan = """
    floor 1
    @----------------+------+-----------------+
    | bath& kitchen  | duct | study & kitchen |
    +----------------+------+-----------------+

    floor 2
    @----------------+------+-----------------+
    | study &bedroom | duct | stairs & gym    |
    +----------------+------+-----------------+
    """
  stdout = """
    Walls with single stud, rated 35 dB: length 4, cost 160
      33 dB  1  2A study &bedroom (a.plan:8:3)      beside  floor 2 duct (a.plan:8:20)
      33 dB  1  floor 2 stairs & gym (a.plan:8:27)  beside  floor 2 duct (a.plan:8:20)
      30 dB  1  1B study & kitchen (a.plan:3:27)    beside  floor 1 duct (a.plan:3:20)
      23 dB  1  1A bath& kitchen (a.plan:3:3)       beside  floor 1 duct (a.plan:3:20)

    Floors with plain slab, rated 50 dB: area 16, cost 480
      45 dB  16  1A bath& kitchen (a.plan:3:3)  below  2A study &bedroom (a.plan:8:3)

    Floors with floating floor, rated 65 dB: area 17, cost 1,445
      60 dB  17  floor 2 stairs & gym (a.plan:8:27)  above  1B study & kitchen (a.plan:3:27)

    6 rooms, 3 apartments, 7 shared boundaries: 6 needing attention, 0 warnings
    Total cost 2,085, leaving 0 boundaries untreated

    """
  expect run_on(plan, scheduled) == CommandResult { exit_code: 1, stdout }
}

test "an open-plan label with another label is a possible missing wall" with scenarios {
  plan = """
    floor 1
    @---------+-----------------------------+
    | bedroom / kitchen & living    bedroom |
    +---------+-----------------------------+
    """
  stdout = """
    Walls, by length in grid units
      1  floor 1 kitchen & living + bedroom (a.plan:3:13)  beside  1A bedroom (a.plan:3:3)

    Warnings
      a.plan:3:13: possible missing wall: one enclosure has the labels kitchen & living + bedroom

    2 rooms, 1 apartment, 1 shared boundary: 1 needing attention, 1 warning

    """
  expect run_on(plan) == CommandResult { exit_code: 1, stdout }
}

test "an unknown part makes an unknown label, and a shaft makes separate ones" with scenarios {
  plan = """
    floor 1
    @------------------+---------+-------------+
    | kitchen & dining / bedroom / bath & duct |
    +------------------+---------+-------------+
    """
  stdout = """
    Walls, by length in grid units
      1  floor 1 bath + duct (a.plan:3:32)  beside  1A bedroom (a.plan:3:22)

    Warnings
      a.plan:3:3: "kitchen & dining" isn't in the table of room types, so this room wasn't checked
      a.plan:3:32: possible missing wall: one enclosure has the labels bath + duct

    3 rooms, 1 apartment, 2 shared boundaries: 1 needing attention, 2 warnings

    """
  expect run_on(plan) == CommandResult { exit_code: 1, stdout }
}

test "an open-plan label can't go on to the next line" with scenarios {
  plan = """
    floor 1
    @-------------------+
    | kitchen &         |
    | living            |
    +-------------------+
    """
  expect run_on(plan) == refusal("a.plan:3:11: {samples.ampersand_refusal}")
}

test "an open-plan hallway is only common if two apartments share it" with scenarios {
  plan = """
    floor 1
    @---------+---------+--------------+
    | bedroom | kitchen / stairs & bed |
    +----/----+----/----+--------------+
    | entry & hallway   |
    +-------------------+
    """
  stdout = """
    All rooms, by area in grid cells
       9  1A bedroom (a.plan:3:3)               quiet  private
       9  1B kitchen (a.plan:3:13)              noisy  private
      14  1B stairs & bed (a.plan:3:23)         both   private
      19  floor 1 entry & hallway (a.plan:5:3)         common

    All shared boundaries
      1  1A bedroom (a.plan:3:3)   beside  1B kitchen (a.plan:3:13)
      9  1A bedroom (a.plan:3:3)   beside  floor 1 entry & hallway (a.plan:5:3)
      1  1B kitchen (a.plan:3:13)  beside  1B stairs & bed (a.plan:3:23)
      9  1B kitchen (a.plan:3:13)  beside  floor 1 entry & hallway (a.plan:5:3)

    Walls, by length in grid units
      1  1B kitchen (a.plan:3:13)  beside  1A bedroom (a.plan:3:3)

    4 rooms, 2 apartments, 4 shared boundaries: 1 needing attention, 0 warnings

    """
  expect run_on(plan, "--all") == CommandResult { exit_code: 1, stdout }
}

// Each type in the sample table, and one that's not in it.
type Part = bed | kit | den | hall | way | gym | lift | duct | xyz

// What's printed for a room with those parts among its neighbors, with its name left out.
fn outcome_with(parts: [Part], has_two_doors: Bool, flags: Str) -> CommandResult {
  names = parts.map(part => part.name)
  room = names.join(" & ").pad_end(25)
  door = if has_two_doors { "/" } else { "|" }
  lower = samples.floor(1, "duct|bed/{room}{door}den")
  var outcome = run_on(lower + samples.floor(2, "duct|kit|den |duct|bed"), "--all {flags}")
  outcome.stdout = outcome.stdout.replace(names.join(" & "), "").replace(names.join(" + "), "")
  outcome
}

test "the order of an open-plan label's parts changes nothing but the room's name" (
  placed: [(Part, Small); 4],
  has_two_doors: Bool,
) with scenarios {
  chosen = placed[..each(2..=4)]
  parts = chosen.map(pair => pair.0)
  shuffled = chosen.reversed().sorted_by(pair => pair.1).map(pair => pair.0)
  for flags in ["", scheduled] {
    outcome = outcome_with(parts, has_two_doors, flags)
    expect outcome.exit_code == 1 and outcome == outcome_with(shuffled, has_two_doors, flags)
  }
}

test "a table is refused if no label could match one of its names" with scenarios {
  open_plan = """
    floor 1
    @-----+------------------+
    | bed | kitchen & living |
    +-----+------------------+
    """
  plan = each(open_plan, "floor 1\n@---+----------+\n|gym|living/bed|\n+---+----------+\n")
  flags = each("", scheduled)

  expect run_on(plan, flags, "{types_csv}\nkitchen & living,noisy,private,95,\n") == refusal(
    `types.csv:23:1: no label can match "kitchen & living": `
      + `"&" joins two labels, so give each its own row`
  )

  expect run_on(plan, flags, types_csv.replace("kit,", "living/bed,both,private,80,30\nkit,"))
    == refusal(`types.csv:3:1: no label can match "living/bed": "/" can't be part of a label`)
}

test "the refusal of an & before a number says where an & goes" with scenarios {
  plan = "floor 1\n@-----------+\n| bed 1 & 2 |\n+-----------+\n"
  expect run_on(plan) == refusal("a.plan:3:9: {samples.ampersand_refusal}")
}

test "a reader that goes away ends the tool with 141" with scenarios {
  on_machine(() => {
    write_file("p", two_floors)
    process = start_command("-t types.csv p")
    process.close_output()
    expect process.wait_for_exit(1m) == 141
  })
}

// Types over one character, or cuts the text off there.
fn damaged(text: Str, position: u16, typed: Char?) -> Text {
  var chars = text.char_list()
  index = Int(position) % chars.size
  if typed is some(char) { chars[index] = char } else { chars.truncate(index) }
  chars.map(char => "{char}").join("")
}

test "a damaged plan or table gets a report or a refusal" (
  position: u16,
  typed: Char?,
  is_in_table: Bool,
) with scenarios {
  outcome = if is_in_table {
    run_on(two_floors, "--all", damaged(samples.types_csv, position, typed))
  } else {
    run_on(damaged(two_floors, position, typed), "--all")
  }

  if outcome.exit_code == 2 {
    expect outcome.stdout == "" and outcome.stderr.starts_with("noisy-neighbor: ")
  } else {
    is_clear = outcome.stdout.ends_with(": 0 needing attention, 0 warnings\n")
    expect outcome.stderr == "" and outcome.exit_code == if is_clear { 0 } else { 1 }
  }
}

test "a damaged catalog or table gets a schedule or a refusal" (position: u16, typed: Char?)
    with scenarios {
  (file, outcome) = if each(true, false) {
    ("types.csv", run_on(two_floors, scheduled, damaged(samples.types_csv, position, typed)))
  } else {
    ("catalog.csv", run_on(two_floors, scheduled, catalog: damaged(catalog_csv, position, typed)))
  }

  if outcome.exit_code == 2 {
    expect outcome.stdout == "" and outcome.stderr.starts_with("noisy-neighbor: {file}:")
  } else {
    expect outcome.stderr == "" and outcome.exit_code == 1
    expect outcome.stdout.ends_with(" untreated\n")
  }
}

const example_types: [u8] = embed "../examples/types.csv"
const example_plan: [u8] = embed "../examples/tower.plan"
const example_report: [u8] = embed "../examples/tower.report"
const example_catalog: [u8] = embed "../examples/catalog.csv"
const example_schedule: [u8] = embed "../examples/tower.schedule"

test "the example gives the report and the schedule that are kept beside it" with scenarios {
  on_machine(() => {
    write_file("types.csv", example_types)
    write_file("tower.plan", example_plan)
    expect run_command("--types types.csv tower.plan")
      == CommandResult { exit_code: 1, stdout: example_report.utf8_lossy() }

    write_file("catalog.csv", example_catalog)
    expect run_command("--types types.csv --schedule catalog.csv tower.plan")
      == CommandResult { exit_code: 1, stdout: example_schedule.utf8_lossy() }
  })
}
