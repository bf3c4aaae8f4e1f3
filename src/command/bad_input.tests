// Input that's refused, or that has been damaged.
import server/scenarios { CommandResult, run_command, write_file }
import ../main { catalog_csv, on_machine, refusal, run_on, scheduled, two_floors, types_csv }
import ../samples

test "bad input exits with 2, and prints no report" with scenarios {
  on_machine(() => {
    write_file("p", two_floors)
    expect run_command("-t types.csv x") == refusal("x: no such file or folder")
    expect run_command("-t types.csv p p") == refusal("p:1:1: floor 1 is already drawn at p:1:1")
    expect run_command("-t p p")
      == refusal("p:1:1: the first line has to name the columns room, sound and use")
    expect run_command("p").exit_code == 2
    expect run_command("-t types.csv").exit_code == 2
    expect run_command("-t types.csv --schedule x p") == refusal("x: no such file or folder")
  })
}

test "a floor can't be drawn in two files" with scenarios {
  on_machine(() => {
    for name in ["a.plan", "b.plan"] { write_file(name, samples.floor(1, " bed ")) }
    expect run_command("--types types.csv a.plan b.plan")
      == refusal("b.plan:1:1: floor 1 is already drawn at a.plan:1:1")
  })
}

test "a bad limit or rating is refused, even in a row that isn't used" with scenarios {
  plan = samples.floor(1, "kitchen / bedroom")
  expect run_on(plan, scheduled, catalog: catalog_csv.replace("wall,60", "wall,52.5"))
    == refusal("catalog.csv:4:1: rating has to be a whole number from 0 to 200")

  types = types_csv.replace(",,35", ",35,")
  expect run_on(plan, scheduled, types)
    == refusal("types.csv:11:1: limit has to be a whole number from 0 to 200")
  expect run_on(plan, types: types).exit_code == 0
}

test "a table is refused if no label could match one of its names" with scenarios {
  open_plan = """
    floor 1
    @-----+------------------+
    | bed | kitchen & living |
    +-----+------------------+
    """
  plan = each(open_plan, "floor 1\n@---+----------+\n|gym|living/bed|\n+---+----------+\n")
  flags = each("", scheduled)

  expect run_on(plan, flags, "{types_csv}\nkitchen & living,noisy,private,95,\n") == refusal(
    `types.csv:23:1: no label can match "kitchen & living": `
      + `"&" joins two labels, so give each its own row`
  )

  expect run_on(plan, flags, types_csv.replace("kit,", "living/bed,both,private,80,30\nkit,"))
    == refusal(`types.csv:3:1: no label can match "living/bed": "/" can't be part of a label`)
}

// Types over one character, or cuts the text off there.
fn damaged(text: Str, position: u16, typed: Char?) -> Text {
  var chars = text.char_list()
  index = Int(position) % chars.size
  if typed is some(char) { chars[index] = char } else { chars.truncate(index) }
  chars.map(char => "{char}").join("")
}

test "a damaged plan or table gets a report or a refusal" (
  position: u16,
  typed: Char?,
  is_in_table: Bool,
) with scenarios {
  outcome = if is_in_table {
    run_on(two_floors, "--all", damaged(samples.types_csv, position, typed))
  } else {
    run_on(damaged(two_floors, position, typed), "--all")
  }

  if outcome.exit_code == 2 {
    expect outcome.stdout == "" and outcome.stderr.starts_with("noisy-neighbor: ")
  } else {
    is_clear = outcome.stdout.ends_with(": 0 needing attention, 0 warnings\n")
    expect outcome.stderr == "" and outcome.exit_code == if is_clear { 0 } else { 1 }
  }
}

test "a damaged catalog or table gets a schedule or a refusal" (position: u16, typed: Char?)
    with scenarios {
  (file, outcome) = if each(true, false) {
    ("types.csv", run_on(two_floors, scheduled, damaged(samples.types_csv, position, typed)))
  } else {
    ("catalog.csv", run_on(two_floors, scheduled, catalog: damaged(catalog_csv, position, typed)))
  }

  if outcome.exit_code == 2 {
    expect outcome.stdout == "" and outcome.stderr.starts_with("noisy-neighbor: {file}:")
  } else {
    expect outcome.stderr == "" and outcome.exit_code == 1
    expect outcome.stdout.ends_with(" untreated\n")
  }
}
