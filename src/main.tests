// These tests run the real main on a simulated machine.
import server/scenarios { CommandResult, run_command, start_command, write_file }
import ./model_report { Offer, Tower, typed_catalog }
import ./samples

// The short names of samples.tests, and the longer ones that a user would type.
pub const types_csv = samples.types_csv + """

  bedroom,quiet,private,,30
  study,quiet,private,,35
  kitchen,noisy,private,75,
  living,noisy,private,80,
  living room,noisy,private,80,
  bath,noisy,private,70,
  music,noisy,private,95,
  pantry,noisy,private,28,
  studio,both,private,80,30
  entry,neutral,private,,
  closet,neutral,private,,
  hallway,neutral,common,,
  stairs,noisy,common,72,
  """

pub const catalog_csv = """
  name,for,rating,cost
  single stud,wall,35,40
  double board,wall,50,65
  twin stud,wall,60,110
  plain slab,floor,50,30
  floating floor,floor,65,85
  """

// Plays the scene on a machine that has types.csv and catalog.csv.
pub fn on_machine(scene: fn()) {
  files: [(Str, [u8])] = [("types.csv", types_csv), ("catalog.csv", catalog_csv)]
  scenarios.run(main, autostart: false, files: files, scene)
}

// Runs the command on one plan, which is saved as a.plan.
pub fn run_on(
  plan: Str,
  flags: Str = "",
  types: Str = types_csv,
  catalog: Str = catalog_csv,
) -> CommandResult {
  var outcome = CommandResult {}
  on_machine(() => {
    write_file("a.plan", plan)
    write_file("types.csv", types)
    write_file("catalog.csv", catalog)
    outcome = run_command("{flags} --types types.csv a.plan")
  })

  outcome
}

pub const scheduled = "--schedule catalog.csv"

pub fn refusal(message: Str) -> CommandResult {
  CommandResult { exit_code: 2, stderr: "noisy-neighbor: {message}\n" }
}

pub const two_floors = """
  floor 1
  @---+---+---+---+
  |bed/kit|bed|gym|
  +---+---+---+---+
  floor 2
  @---+---+---+
  |den|den/kit|
  +---+---+---+
  """

test "the report lists walls and floors, with the noisy room first" with scenarios {
  stdout = """
    Walls, by length in grid units
      1  1A kit (a.plan:3:6)        beside  1B bed (a.plan:3:10)
      1  floor 1 gym (a.plan:3:14)  beside  1B bed (a.plan:3:10)
      1  2A den (a.plan:7:2)        beside  2B den (a.plan:7:6)   both ways

    Floors, by area in grid cells
      3  2A den (a.plan:7:2)   above  1A bed (a.plan:3:2)
      3  1A kit (a.plan:3:6)   below  2B den (a.plan:7:6)
      3  2B kit (a.plan:7:10)  above  1B bed (a.plan:3:10)

    7 rooms, 4 apartments, 8 shared boundaries: 6 needing attention, 0 warnings

    """
  expect run_on(two_floors) == CommandResult { exit_code: 1, stdout }
}

test "each shaft has a section of its own" with scenarios {
  plan = """
    floor 1
    @---+----+---+----+
    |kit|duct|way|lift|
    +---+----+---+----+
    floor 2
    @---+----+---+----+
    |way|duct|den|way |
    +---+----+---+----+
    floor 3
    @---+----+
    |way|bed |
    +---+----+
    floor 4
    @-----+---+
    |lift |bed|
    +-----+---+
    """
  stdout = """
    Shaft: duct on floors 1 to 2, which carries noise
      1  1A kit (a.plan:3:2)   beside  floor 1 duct (a.plan:3:6)  noisy
      1  2A den (a.plan:7:11)  beside  floor 2 duct (a.plan:7:6)  both
      4  3A bed (a.plan:11:6)  above   floor 2 duct (a.plan:7:6)  quiet

    Shaft: lift on floor 4, which makes and carries noise
      1  3A bed (a.plan:11:6)  below   floor 4 lift (a.plan:15:2)  quiet
      1  4A bed (a.plan:15:8)  beside  floor 4 lift (a.plan:15:2)  quiet

    """
  expect run_on(plan).stdout.starts_with(stdout)
}

test "--all lists every room by apartment, and every boundary" with scenarios {
  plan = """
    floor 1
    @---+----+
    |bed|way |
    +-/-+-/--+
    |kit/hall|
    +---+----+
    """
  stdout = """
    All rooms, by area in grid cells
      3  1A bed (a.plan:3:2)       quiet  private
      3  1A kit (a.plan:5:2)       noisy  private
      4  1A hall (a.plan:5:6)             private
      4  floor 1 way (a.plan:3:6)         common

    All shared boundaries
      1  1A bed (a.plan:3:2)       beside  floor 1 way (a.plan:3:6)
      3  1A bed (a.plan:3:2)       beside  1A kit (a.plan:5:2)
      4  floor 1 way (a.plan:3:6)  beside  1A hall (a.plan:5:6)
      1  1A kit (a.plan:5:2)       beside  1A hall (a.plan:5:6)

    4 rooms, 1 apartment, 4 shared boundaries: 0 needing attention, 0 warnings

    """
  expect run_on(plan, "--all") == CommandResult { exit_code: 0, stdout }
}

test "warnings alone keep a plan from being all clear" with scenarios {
  plan = "floor 1\n@--------+-+---+\n|bed  kit| |bde| bed\n+--------+-+---+\nfloor 3\n@"
  stdout = """
    Warnings
      a.plan:3:2: possible missing wall: one enclosure has the labels bed + kit
      a.plan:3:11: this room has no label, so it wasn't checked
      a.plan:3:13: "bde" isn't in the table of room types, so this room wasn't checked
      a.plan:3:18: "bed" isn't in an enclosed room: is there a gap in a wall?
      a.plan:5:1: floor 2 is missing, so nothing was checked between 1 and 3
      a.plan:5:1: floor 3 has no enclosed rooms

    3 rooms, 0 apartments, 2 shared boundaries: 0 needing attention, 6 warnings

    """
  expect run_on(plan) == CommandResult { exit_code: 1, stdout }
}

test "only a warning's line grows with what's written in a room" with scenarios {
  writing = each("kit", "gym", "den", "lift", "x") + each(" kit", "  bed", " 2", "x").repeat(300)
  edge = "-".repeat(writing.size)
  rooms = "@---+----+{edge}+\n|bed|duct|{writing}|\n+---+----+{edge}+\n"
  above = "@{edge}---------+\n|{"den".pad_end(writing.size + 9)}|\n+{edge}---------+\n"
  report = run_on("floor 1\n{rooms}floor 2\n{above}", "--all").stdout
  expect report.contains("(a.plan:3:11)  below   2A den")
  expect report.lines().all(line => line.starts_with("  a.plan:") or line.char_count() < 200)
}

test "the whole report and the exit code agree with the model" (generated: Tower, lists_all: Bool)
    with scenarios {
  expect_model_output(generated, lists_all, none)
}

test "the whole schedule and the exit code agree with the model" (
  generated: Tower,
  lists_all: Bool,
  offers: List<Offer>,
) with scenarios {
  expect_model_output(generated, lists_all, offers)
}

fn expect_model_output(take tower: Tower, lists_all: Bool, offers: List<Offer>?) {
  if each(false, true) { tower.silence() }
  if each(false, true) { tower.mend() }
  expected = tower.expected(lists_all, offers)
  files = tower.files()
  on_machine(() => {
    for (name, plan) in files { write_file(name, plan) }
    var options: Text = if lists_all { "-t types.csv --all" } else { "-t types.csv" }
    if offers is some(rows) {
      write_file("catalog.csv", typed_catalog(rows))
      options.add(" {scheduled}")
    }

    outcome = run_command("{options} {files.map(file => file.0).join(" ")}")
    expect outcome.stdout.lines().map(line => line.words().list().join(" ")) == expected.lines
    expect outcome.stderr == "" and outcome.exit_code == expected.exit_code
  })
}

test "bad input exits with 2, and prints no report" with scenarios {
  on_machine(() => {
    write_file("p", two_floors)
    expect run_command("-t types.csv x") == refusal("x: no such file or folder")
    expect run_command("-t types.csv p p") == refusal("p:1:1: floor 1 is already drawn at p:1:1")
    expect run_command("-t p p")
      == refusal("p:1:1: the first line has to name the columns room, sound and use")
    expect run_command("p").exit_code == 2
    expect run_command("-t types.csv").exit_code == 2
    expect run_command("-t types.csv --schedule x p") == refusal("x: no such file or folder")
  })
}

test "a bad limit or rating is refused, even in a row that isn't used" with scenarios {
  plan = samples.floor(1, "kitchen / bedroom")
  expect run_on(plan, scheduled, catalog: catalog_csv.replace("wall,60", "wall,52.5"))
    == refusal("catalog.csv:4:1: rating has to be a whole number from 0 to 200")

  types = types_csv.replace(",,35", ",35,")
  expect run_on(plan, scheduled, types)
    == refusal("types.csv:11:1: limit has to be a whole number from 0 to 200")
  expect run_on(plan, types: types).exit_code == 0
}

test "a table is refused if no label could match one of its names" with scenarios {
  open_plan = """
    floor 1
    @-----+------------------+
    | bed | kitchen & living |
    +-----+------------------+
    """
  plan = each(open_plan, "floor 1\n@---+----------+\n|gym|living/bed|\n+---+----------+\n")
  flags = each("", scheduled)

  expect run_on(plan, flags, "{types_csv}\nkitchen & living,noisy,private,95,\n") == refusal(
    `types.csv:23:1: no label can match "kitchen & living": `
      + `"&" joins two labels, so give each its own row`
  )

  expect run_on(plan, flags, types_csv.replace("kit,", "living/bed,both,private,80,30\nkit,"))
    == refusal(`types.csv:3:1: no label can match "living/bed": "/" can't be part of a label`)
}

test "a reader that goes away ends the tool with 141" with scenarios {
  on_machine(() => {
    write_file("p", two_floors)
    process = start_command("-t types.csv p")
    process.close_output()
    expect process.wait_for_exit(1m) == 141
  })
}

// Types over one character, or cuts the text off there.
fn damaged(text: Str, position: u16, typed: Char?) -> Text {
  var chars = text.char_list()
  index = Int(position) % chars.size
  if typed is some(char) { chars[index] = char } else { chars.truncate(index) }
  chars.map(char => "{char}").join("")
}

test "a damaged plan or table gets a report or a refusal" (
  position: u16,
  typed: Char?,
  is_in_table: Bool,
) with scenarios {
  outcome = if is_in_table {
    run_on(two_floors, "--all", damaged(samples.types_csv, position, typed))
  } else {
    run_on(damaged(two_floors, position, typed), "--all")
  }

  if outcome.exit_code == 2 {
    expect outcome.stdout == "" and outcome.stderr.starts_with("noisy-neighbor: ")
  } else {
    is_clear = outcome.stdout.ends_with(": 0 needing attention, 0 warnings\n")
    expect outcome.stderr == "" and outcome.exit_code == if is_clear { 0 } else { 1 }
  }
}

test "a damaged catalog or table gets a schedule or a refusal" (position: u16, typed: Char?)
    with scenarios {
  (file, outcome) = if each(true, false) {
    ("types.csv", run_on(two_floors, scheduled, damaged(samples.types_csv, position, typed)))
  } else {
    ("catalog.csv", run_on(two_floors, scheduled, catalog: damaged(catalog_csv, position, typed)))
  }

  if outcome.exit_code == 2 {
    expect outcome.stdout == "" and outcome.stderr.starts_with("noisy-neighbor: {file}:")
  } else {
    expect outcome.stderr == "" and outcome.exit_code == 1
    expect outcome.stdout.ends_with(" untreated\n")
  }
}

const example_types: [u8] = embed "../examples/types.csv"
const example_plan: [u8] = embed "../examples/tower.plan"
const example_report: [u8] = embed "../examples/tower.report"
const example_catalog: [u8] = embed "../examples/catalog.csv"
const example_schedule: [u8] = embed "../examples/tower.schedule"

test "the example gives the report and the schedule that are kept beside it" with scenarios {
  on_machine(() => {
    write_file("types.csv", example_types)
    write_file("tower.plan", example_plan)
    expect run_command("--types types.csv tower.plan")
      == CommandResult { exit_code: 1, stdout: example_report.utf8_lossy() }

    write_file("catalog.csv", example_catalog)
    expect run_command("--types types.csv --schedule catalog.csv tower.plan")
      == CommandResult { exit_code: 1, stdout: example_schedule.utf8_lossy() }
  })
}
