// Slanting walls, and walls between rooms that are out of line.
import unicode
import server/scenarios { CommandResult }
import ../main { run_on, scheduled, types_csv }
import ../model { Small }

test "a slanting wall that's typed with slashes parts two apartments" with scenarios {
  plan = """
    floor 1
    @-----------------+
    | kitchen    /    |
    |           /     |
    |          /      |
    |         /   bed |
    +--/-----+----/---+
    | hallway         |
    +-----------------+
    """
  stdout = """
    Walls, by length in grid units
      6  1A kitchen (a.plan:3:3)  beside  1B bed (a.plan:6:15)

    3 rooms, 2 apartments, 3 shared boundaries: 1 needing attention, 0 warnings

    """
  expect run_on(plan) == CommandResult { exit_code: 1, stdout }
}

// A straight run of a wall that zigzags down the page. Any door is in its third row.
data Slant { leans_right: Bool, extra_rows: Small, has_door: Bool }

// Two rooms with that wall between them.
fn zigzag_floor(slants: [Slant], left: Str, right: Str, uses_slashes: Bool) -> Text {
  var lines = List<Text>(), x = 30
  for index, slant in slants {
    (slash, door, step) = if slant.leans_right { ("/", "\\", -1) } else { ("\\", "/", 1) }
    if index > 0 and slants[index - 1].leans_right == slant.leans_right { x += step }
    for row in 0..2 + slant.extra_rows + 3 * Int(slant.has_door) {
      if row > 0 { x += step }
      mark = if slant.has_door and row == 2 { door } else if uses_slashes { slash } else { "#" }
      (before, after) = if lines.is_empty() { (left, right) } else { ("", "") }
      gap = " ".repeat(x - unicode.display_width(before))
      lines.push("|{before}{gap}{mark}{after.pad_end(60 - x)}|\n; This line isn't a row.\n")
    }
  }

  "@{"-".repeat(61)}+\n{lines.join("")}+{"-".repeat(61)}+\n"
}

test "a slanting wall gives the same report in slashes as in #" (lower: [Slant; 3], upper: Slant)
    with scenarios {
  (left, right) = each(("kit", "bed"), ("bed", "gym"), ("寝室", "den"))
  outcomes = [true, false].map(uses_slashes => {
    floors = [lower[..], [upper][..]].map(slants => zigzag_floor(slants, left, right, uses_slashes))
    run_on("floor 1\n{floors[0]}floor 2\n{floors[1]}", "--all")
  })

  expect outcomes[0] == outcomes[1]
  expect outcomes[0].stdout.contains("\n4 rooms, ")
}

test "rooms that are one cell out of line share a wall if a corner isn't drawn" with scenarios {
  plan = """
    floor 1
    @---+
    |bed|+---+
    +--- |gym|
         +---+
    """
  stdout = """
    Walls, by length in grid units
      1  floor 1 gym (a.plan:4:7)  beside  1A bed (a.plan:3:2)

    2 rooms, 1 apartment, 1 shared boundary: 1 needing attention, 0 warnings

    """
  expect run_on(plan) == CommandResult { exit_code: 1, stdout }
}

test "without corners, rooms share a wall if they're one cell out of line, but not two"
    with scenarios {
  plan = """
    floor 1
    @---.
    |bed|
    .---.
       .---.
       |gym|
       .---.

         #
    +---+#
    |bed|# ----+
    +--- #|bath|
         #+----+
         #

    +---+
    |bed|
    +---  -------+
         |kitchen|
         +-------+
    """
  stdout = """
    Walls that no treatment is good enough for: length 1
      65 dB  1  floor 1 gym (a.plan:6:5)  beside  1A bed (a.plan:3:2)

    Walls with double board, rated 50 dB: length 1, cost 65
      40 dB  1  1C bath (a.plan:12:8)  beside  1B bed (a.plan:11:2)

    6 rooms, 5 apartments, 2 shared boundaries: 2 needing attention, 0 warnings
    Total cost 65, leaving 1 boundary untreated

    """
  expect run_on(plan, scheduled) == CommandResult { exit_code: 1, stdout }
}

test "walls may be box-drawing characters, around a label of wide ones" with scenarios {
  plan = "\u{feff}floor 1\r\n@──────┬─────────┐\r\n│ 寝室 │ kitchen │\r\n└──────┴─────────┘\r\n"
  stdout = """
    Walls, by length in grid units
      1  1B kitchen (a.plan:3:10)  beside  1A 寝室 (a.plan:3:3)

    2 rooms, 2 apartments, 1 shared boundary: 1 needing attention, 0 warnings

    """
  types = "{types_csv}\n寝室,quiet,private,,30"
  expect run_on(plan, types: types) == CommandResult { exit_code: 1, stdout }
}
