import ./samples { building_of }

fn found(plan: Str) -> List<Text> {
  stack = Stack.of(building_of(plan))
  stack.findings().map(finding => {
    pair = finding.boundary.rooms
    names = [pair.first, pair.second].map(room => "{stack.rooms[room].name()}")
    "{finding.route} {names.join("-")} {finding.boundary.units}"
  })
}

// A floor with one row of rooms, such as "bed|kit".
fn floor(number: Int, row: Str) -> Text {
  edge = "-".repeat(row.size)
  "floor {number}\n@{edge}+\n|{row}|\n+{edge}+\n"
}

test "a noisy room beside someone else's bedroom is listed once" {
  (a, b) = each(("kit", "bed"), ("bed", "kit"), ("bed", "gym"), ("den", "den"))
  expect found(floor(1, "{a}|{b}")) == ["wall {a}-{b} 1"]
}

test "a noisy room above or below a bedroom is listed" {
  (a, b) = each(("kit", "bed"), ("bed", "kit"))
  expect found(floor(1, a) + floor(2, b)) == ["floor {a}-{b} 3"]
}

test "my own kitchen, and rooms that don't clash, aren't listed" {
  expect found(floor(1, each("bed/kit", "bed|bed", "kit|kit", "bed|way", "bed|hall|kit"))) == []
}

test "a door doesn't make a common room mine" {
  expect found(floor(1, "bed/gym")) == ["wall bed-gym 1"]
}

test "a missing wall hides nothing about the rooms around it" {
  expect found(floor(1, "bed/kit  bed/kit")) == ["wall bed-kit + bed 1", "wall kit + bed-kit 1"]
}
