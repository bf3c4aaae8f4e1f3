// Runs the real main on a simulated machine. The tests in command/ use these helpers, and have a
// file for each topic.
import server/scenarios { CommandResult, run_command, start_command, write_file }
import ./samples

// The short names of samples.tests, and the longer ones that a user would type. The blank line ends
// the last row of the sample.
pub const types_csv = samples.types_csv + """

  bedroom,quiet,private,,30
  study,quiet,private,,35
  kitchen,noisy,private,75,
  living,noisy,private,80,
  living room,noisy,private,80,
  bath,noisy,private,70,
  music,noisy,private,95,
  pantry,noisy,private,28,
  studio,both,private,80,30
  entry,neutral,private,,
  closet,neutral,private,,
  hallway,neutral,common,,
  stairs,noisy,common,72,
  """

pub const catalog_csv = """
  name,for,rating,cost
  single stud,wall,35,40
  double board,wall,50,65
  twin stud,wall,60,110
  plain slab,floor,50,30
  floating floor,floor,65,85
  """

// Plays the scene on a machine that has types.csv and catalog.csv.
pub fn on_machine(scene: fn()) {
  files: [(Str, [u8])] = [("types.csv", types_csv), ("catalog.csv", catalog_csv)]
  scenarios.run(main, autostart: false, files: files, scene)
}

// Runs the command on one plan, which is saved as a.plan.
pub fn run_on(
  plan: Str,
  flags: Str = "",
  types: Str = types_csv,
  catalog: Str = catalog_csv,
) -> CommandResult {
  var outcome = CommandResult {}
  on_machine(() => {
    write_file("a.plan", plan)
    write_file("types.csv", types)
    write_file("catalog.csv", catalog)
    outcome = run_command("{flags} --types types.csv a.plan")
  })

  outcome
}

pub const scheduled = "--schedule catalog.csv"

pub fn refusal(message: Str) -> CommandResult {
  CommandResult { exit_code: 2, stderr: "noisy-neighbor: {message}\n" }
}

pub const two_floors = """
  floor 1
  @---+---+---+---+
  |bed/kit|bed|gym|
  +---+---+---+---+
  floor 2
  @---+---+---+
  |den|den/kit|
  +---+---+---+
  """

test "a reader that goes away ends the tool with 141" with scenarios {
  on_machine(() => {
    write_file("p", two_floors)
    process = start_command("-t types.csv p")
    process.close_output()
    expect process.wait_for_exit(1m) == 141
  })
}

const example_types: [u8] = embed "../examples/types.csv"
const example_plan: [u8] = embed "../examples/tower.plan"
const example_report: [u8] = embed "../examples/tower.report"
const example_catalog: [u8] = embed "../examples/catalog.csv"
const example_schedule: [u8] = embed "../examples/tower.schedule"

test "the example gives the report and the schedule that are kept beside it" with scenarios {
  on_machine(() => {
    write_file("types.csv", example_types)
    write_file("tower.plan", example_plan)
    expect run_command("--types types.csv tower.plan")
      == CommandResult { exit_code: 1, stdout: example_report.utf8_lossy() }

    write_file("catalog.csv", example_catalog)
    expect run_command("--types types.csv --schedule catalog.csv tower.plan")
      == CommandResult { exit_code: 1, stdout: example_schedule.utf8_lossy() }
  })
}
