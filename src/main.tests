// These tests run the real main on a simulated machine.
import unicode
import server/scenarios { CommandResult, run_command, start_command, write_file }
import ./model { Small }
import ./model_report { Tower }
import ./samples

fn with_plan(plan: Str, scene: fn()) {
  scenarios.run(main, autostart: false, files: [("types", samples.types_csv), ("p", plan)], scene)
}

const two_floors = """
  floor 1
  @---+---+---+---+
  |bed/kit|bed|gym|
  +---+---+---+---+
  floor 2
  @---+---+---+
  |den|den/kit|
  +---+---+---+
  """

test "the report lists walls and floors, with the noisy room first" with scenarios {
  expected = """
    Walls, by length in grid units
      1  1A kit (p:3:6)        beside  1B bed (p:3:10)
      1  floor 1 gym (p:3:14)  beside  1B bed (p:3:10)
      1  2A den (p:7:2)        beside  2B den (p:7:6)   both ways

    Floors, by area in grid cells
      3  2A den (p:7:2)   above  1A bed (p:3:2)
      3  1A kit (p:3:6)   below  2B den (p:7:6)
      3  2B kit (p:7:10)  above  1B bed (p:3:10)

    7 rooms, 4 apartments, 8 shared boundaries: 6 needing attention, 0 warnings

    """
  with_plan(two_floors, () => {
    expect run_command("--types types p") == CommandResult { exit_code: 1, stdout: expected }
  })
}

test "each shaft has a section of its own" with scenarios {
  plan = """
    floor 1
    @---+----+---+----+
    |kit|duct|way|lift|
    +---+----+---+----+
    floor 2
    @---+----+---+----+
    |way|duct|den|way |
    +---+----+---+----+
    floor 3
    @---+----+
    |way|bed |
    +---+----+
    floor 4
    @-----+---+
    |lift |bed|
    +-----+---+
    """
  expected = """
    Shaft: duct on floors 1 to 2, which carries noise
      1  1A kit (p:3:2)   beside  floor 1 duct (p:3:6)  noisy
      1  2A den (p:7:11)  beside  floor 2 duct (p:7:6)  both
      4  3A bed (p:11:6)  above   floor 2 duct (p:7:6)  quiet

    Shaft: lift on floor 4, which makes and carries noise
      1  3A bed (p:11:6)  below   floor 4 lift (p:15:2)  quiet
      1  4A bed (p:15:8)  beside  floor 4 lift (p:15:2)  quiet

    """
  with_plan(plan, () => {
    expect run_command("-t types p").stdout.starts_with(expected)
  })
}

test "--all lists every room by apartment, and every boundary" with scenarios {
  plan = """
    floor 1
    @---+----+
    |bed|way |
    +-/-+-/--+
    |kit/hall|
    +---+----+
    """
  expected = """
    All rooms, by area in grid cells
      3  1A bed (p:3:2)       quiet  private
      3  1A kit (p:5:2)       noisy  private
      4  1A hall (p:5:6)             private
      4  floor 1 way (p:3:6)         common

    All shared boundaries
      1  1A bed (p:3:2)       beside  floor 1 way (p:3:6)
      3  1A bed (p:3:2)       beside  1A kit (p:5:2)
      4  floor 1 way (p:3:6)  beside  1A hall (p:5:6)
      1  1A kit (p:5:2)       beside  1A hall (p:5:6)

    4 rooms, 1 apartment, 4 shared boundaries: 0 needing attention, 0 warnings

    """
  with_plan(plan, () => {
    expect run_command("-t types --all p") == CommandResult { stdout: expected }
  })
}

test "floors may be in several files, in any order" with scenarios {
  with_plan("floor 2\n@---+\n|bed|\n+---+", () => {
    write_file("q", "floor 1\n@---+\n|bed|\n+---+")
    expect run_command("-t types p q") == CommandResult {
      stdout: "2 rooms, 2 apartments, 1 shared boundary: 0 needing attention, 0 warnings\n",
    }
  })
}

test "warnings alone keep a plan from being all clear" with scenarios {
  plan = "floor 1\n@--------+-+---+\n|bed  kit| |bde| bed\n+--------+-+---+\nfloor 3\n@"
  expected = """
    Warnings
      p:3:2: possible missing wall: one enclosure has the labels bed + kit
      p:3:11: this room has no label, so it wasn't checked
      p:3:13: "bde" isn't in the table of room types, so this room wasn't checked
      p:3:18: "bed" isn't in an enclosed room: is there a gap in a wall?
      p:5:1: floor 2 is missing, so nothing was checked between 1 and 3
      p:5:1: floor 3 has no enclosed rooms

    3 rooms, 0 apartments, 2 shared boundaries: 0 needing attention, 6 warnings

    """
  with_plan(plan, () => {
    expect run_command("-t types p") == CommandResult { exit_code: 1, stdout: expected }
  })
}

test "a door that opens onto three rooms is reported, and its wall is listed" with scenarios {
  plan = """
    floor 1
    @-------+
    |  way  |
    +--+ +--+
    |bed/kit|
    +---+---+
    """
  expected = """
    Walls, by length in grid units
      1  1B kit (p:5:6)  beside  1A bed (p:5:2)

    Warnings
      p:5:5: this door opens onto more than two rooms, so it joins none

    3 rooms, 2 apartments, 3 shared boundaries: 1 needing attention, 1 warning

    """
  with_plan(plan, () => {
    expect run_command("-t types p") == CommandResult { exit_code: 1, stdout: expected }
  })
}

const long_named_types = """
  room,sound,use
  bed,quiet,private
  kitchen,noisy,private
  bath,noisy,private
  closet,neutral,private
  hallway,neutral,common
  gym,noisy,common
  duct,neutral,shaft
  """

fn expect_report(plan: Str, exit_code: Int, stdout: Str) {
  with_plan("", () => {
    write_file("types.csv", long_named_types)
    write_file("a.plan", plan)
    expect run_command("--types types.csv a.plan") == CommandResult { exit_code, stdout }
  })
}

test "a slanting wall that's typed with slashes parts two apartments" with scenarios {
  plan = """
    floor 1
    @-----------------+
    | kitchen    /    |
    |           /     |
    |          /      |
    |         /   bed |
    +--/-----+----/---+
    | hallway         |
    +-----------------+
    """
  expected = """
    Walls, by length in grid units
      6  1A kitchen (a.plan:3:3)  beside  1B bed (a.plan:6:15)

    3 rooms, 2 apartments, 3 shared boundaries: 1 needing attention, 0 warnings

    """
  expect_report(plan, 1, expected)
}

test "a door in a slanting wall is typed with the opposite slash" with scenarios {
  plan = """
    floor 1
    @-------------------------+
    | bath \\    bed  \\ kitchen|
    |       \\         \\       |
    |        /         \\      |
    |         \\         \\     |
    |          \\         \\    |
    +-------------------------+
    """
  expected = """
    Walls, by length in grid units
      8  1B kitchen (a.plan:3:20)  beside  1A bed (a.plan:3:13)

    3 rooms, 2 apartments, 2 shared boundaries: 1 needing attention, 0 warnings

    """
  expect_report(plan, 1, expected)
}

test "two doors on the two sides of a corner stay doors" with scenarios {
  plan = """
    floor 1
    @-----+---------+
    | bed | kitchen |
    |     /         |
    +----/+---------+
    | bath          |
    +---------------+
    """
  expected = """
    3 rooms, 1 apartment, 3 shared boundaries: 0 needing attention, 0 warnings

    """
  expect_report(plan, 0, expected)
}

// A straight run of a wall that zigzags down the page. Any door is in its third row.
data Slant { leans_right: Bool, extra_rows: Small, has_door: Bool }

// Two rooms with that wall between them.
fn zigzag_floor(slants: [Slant], left: Str, right: Str, uses_slashes: Bool) -> Text {
  var lines = List<Text>(), x = 30
  for index, slant in slants {
    (slash, door, step) = if slant.leans_right { ("/", "\\", -1) } else { ("\\", "/", 1) }
    if index > 0 and slants[index - 1].leans_right == slant.leans_right { x += step }
    for row in 0..2 + slant.extra_rows + 3 * Int(slant.has_door) {
      if row > 0 { x += step }
      mark = if slant.has_door and row == 2 { door } else if uses_slashes { slash } else { "#" }
      (before, after) = if lines.is_empty() { (left, right) } else { ("", "") }
      gap = " ".repeat(x - unicode.display_width(before))
      lines.push("|{before}{gap}{mark}{after.pad_end(60 - x)}|\n; This line isn't a row.\n")
    }
  }

  "@{"-".repeat(61)}+\n{lines.join("")}+{"-".repeat(61)}+\n"
}

test "a slanting wall gives the same report in slashes as in #" (lower: [Slant; 3], upper: Slant)
    with scenarios {
  (left, right) = each(("kit", "bed"), ("bed", "gym"), ("寝室", "den"))
  with_plan("", () => {
    outcomes = [true, false].map(uses_slashes => {
      floors =
        [lower[..], [upper][..]].map(slants => zigzag_floor(slants, left, right, uses_slashes))
      write_file("p", "floor 1\n{floors[0]}floor 2\n{floors[1]}")
      run_command("-t types --all p")
    })

    expect outcomes[0] == outcomes[1]
    expect outcomes[0].stdout.contains("\n4 rooms, ")
  })
}

test "a bedroom that overlaps the gym below by a strip is listed" with scenarios {
  plan = """
    floor 1
    @-------------+
    | gym         |
    |             |
    |             |
    +-------------+
    | hallway     |
    +-------------+
    floor 2
    @-------------+
    | closet      |
    |             |
    +------/------+
    | bed         |
    |             |
    +-------------+
    """
  expected = """
    Floors, by area in grid cells
      13  floor 1 gym (a.plan:3:3)  below  2A bed (a.plan:14:3)

    4 rooms, 1 apartment, 5 shared boundaries: 1 needing attention, 0 warnings

    """
  expect_report(plan, 1, expected)
}

test "rooms on two floors that only overlap at a corner share nothing" with scenarios {
  plan = """
    floor 1
    @-----+
    | gym |
    |     |
    +-----+
    floor 2
    @

         +-----+
         | bed |
         +-----+
    """
  expected = """
    2 rooms, 1 apartment, 0 shared boundaries: 0 needing attention, 0 warnings

    """
  expect_report(plan, 0, expected)
}

test "rooms that have cells in common get no strip as well" with scenarios {
  plan = """
    floor 1
    @-------+
    | gym   |
    |   +---+
    |   |
    +---+
    floor 2
    @-------+
    | bed   |
    |       |
    |       |
    +-------+
    """
  expected = """
    Floors, by area in grid cells
      13  floor 1 gym (a.plan:3:3)  below  2A bed (a.plan:9:3)

    2 rooms, 1 apartment, 1 shared boundary: 1 needing attention, 0 warnings

    """
  expect_report(plan, 1, expected)
}

test "ducts that only share a strip of floor are one shaft" with scenarios {
  plan = """
    floor 1
    @---------+------+
    | kitchen | duct |
    |         |      |
    +---------+------+
    floor 2
    @               +------+-----+
                    | duct | bed |
                    |      |     |
                    +------+-----+
    """
  expected = """
    Shaft: duct on floors 1 to 2, which carries noise
      2  1A kitchen (a.plan:3:3)  beside  floor 1 duct (a.plan:3:13)  noisy
      2  2A bed (a.plan:8:26)     beside  floor 2 duct (a.plan:8:19)  quiet

    4 rooms, 2 apartments, 3 shared boundaries: 2 needing attention, 0 warnings

    """
  expect_report(plan, 1, expected)
}

test "only a warning's line grows with what's written in a room" with scenarios {
  writing = each("kit", "gym", "den", "lift", "x") + each(" kit", "  bed", " 2", "x").repeat(300)
  edge = "-".repeat(writing.size)
  rooms = "@---+----+{edge}+\n|bed|duct|{writing}|\n+---+----+{edge}+\n"
  above = "@{edge}---------+\n|{"den".pad_end(writing.size + 9)}|\n+{edge}---------+\n"
  with_plan("floor 1\n{rooms}floor 2\n{above}", () => {
    report = run_command("-t types --all p").stdout
    expect report.contains("(p:3:11)  below   2A den")
    expect report.lines().all(line => line.starts_with("  p:") or line.char_count() < 200)
  })
}

test "the whole report and the exit code agree with the model" (generated: Tower, lists_all: Bool)
    with scenarios {
  var tower = generated
  if each(false, true) { tower.silence() }
  if each(false, true) { tower.mend() }
  expected = tower.expected(lists_all)
  files = tower.files()
  with_plan("", () => {
    for (name, plan) in files { write_file(name, plan) }
    options = if lists_all { "-t types --all" } else { "-t types" }
    outcome = run_command("{options} {files.map(file => file.0).join(" ")}")
    expect outcome.stdout.lines().map(line => line.words().list().join(" ")) == expected.lines
    expect outcome.stderr == "" and outcome.exit_code == expected.exit_code
  })
}

fn refusal(message: Str) -> CommandResult {
  CommandResult { exit_code: 2, stderr: "noisy-neighbor: {message}\n" }
}

test "bad input exits with 2, and prints no report" with scenarios {
  with_plan(two_floors, () => {
    expect run_command("-t types x") == refusal("x: no such file or folder")
    expect run_command("-t types p p") == refusal("p:1:1: floor 1 is already drawn at p:1:1")
    expect run_command("-t p p")
      == refusal("p:1:1: the first line has to name the columns room, sound and use")
    expect run_command("p").exit_code == 2
    expect run_command("-t types").exit_code == 2
  })
}

test "a reader that goes away ends the tool with 141" with scenarios {
  with_plan(two_floors, () => {
    process = start_command("-t types p")
    process.close_output()
    expect process.wait_for_exit(1m) == 141
  })
}

test "a damaged plan or table gets a report or a refusal" (
  position: u16,
  typed: Char?,
  is_in_table: Bool,
) with scenarios {
  var chars = (if is_in_table { samples.types_csv } else { two_floors }).char_list()
  index = Int(position) % chars.size
  if typed is some(char) { chars[index] = char } else { chars.truncate(index) }
  with_plan(two_floors, () => {
    write_file(if is_in_table { "types" } else { "p" }, chars.map(char => "{char}").join(""))
    outcome = run_command("-t types --all p")
    if outcome.exit_code == 2 {
      expect outcome.stdout == "" and outcome.stderr.starts_with("noisy-neighbor: ")
    } else {
      is_clear = outcome.stdout.ends_with(": 0 needing attention, 0 warnings\n")
      expect outcome.stderr == "" and outcome.exit_code == if is_clear { 0 } else { 1 }
    }
  })
}

const example_types: [u8] = embed "../examples/types.csv"
const example_plan: [u8] = embed "../examples/tower.plan"
const example_report: [u8] = embed "../examples/tower.report"

test "the example gives the report that's kept beside it" with scenarios {
  with_plan("", () => {
    write_file("types.csv", example_types)
    write_file("tower.plan", example_plan)
    expect run_command("--types types.csv tower.plan")
      == CommandResult { exit_code: 1, stdout: example_report.utf8_lossy() }
  })
}
