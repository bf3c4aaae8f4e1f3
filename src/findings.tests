import ./samples { building_of, floor }

fn found(plan: Str) -> List<Text> {
  stack = Stack.of(building_of(plan))
  list(stack).map(finding => {
    pair = finding.boundary.rooms
    names = [pair.first, pair.second].map(room => "{stack.rooms[room].name()}")
    "{finding.route} {names.join("-")} {finding.boundary.units}"
  })
}

test "a noisy room beside someone else's bedroom is listed once" {
  (a, b) = each(("kit", "bed"), ("bed", "kit"), ("bed", "gym"), ("den", "den"))
  expect found(floor(1, "{a}|{b}")) == ["wall {a}-{b} 1"]
}

test "a gym that's one cell out of line with a bedroom is listed, behind a thick wall too" {
  plan = """
    floor 1
    @#######
    # bed ########
    ######## gym #
          ########
    """
  expect found(plan) == ["wall bed-gym 1"]
}

test "a gym behind a double wall is listed, even if the wall's corners weren't drawn" {
  drawing = each(
    "@---..---.\n|bed||gym|\n.---..---.",
    "@---++---+\n|bed||gym|\n+--- +---+",
    "@---\n|bed|+---+\n+---+|gym|\n     +---+",
  )
  expect found("floor 1\n{drawing}") == ["wall bed-gym 1"]
}

test "a noisy room above or below a bedroom is listed" {
  (a, b) = each(("kit", "bed"), ("bed", "kit"))
  expect found(floor(1, a) + floor(2, b)) == ["floor {a}-{b} 3"]
}

test "my own kitchen, and rooms that don't clash, aren't listed" {
  expect found(floor(1, each("bed/kit", "bed|bed", "kit|kit", "bed|way", "bed|hall|kit"))) == []
}

test "a door doesn't make a common room mine" {
  expect found(floor(1, "bed/gym")) == ["wall bed-gym 1"]
}

test "a door that opens onto the hallway doesn't make my neighbor's kitchen mine" {
  plan = """
    floor 1
    @-------+
    |  way  |
    +--+ +--+
    |bed/kit|
    +--+ +--+
    | hall  |
    +-------+
    """
  expect found(plan) == ["wall bed-kit 1"]
}

test "a missing wall hides nothing about the rooms around it" {
  expect found(floor(1, "bed/kit  bed/kit")) == ["wall bed-kit + bed 1", "wall kit + bed-kit 1"]
}

test "a noisy shaft is listed where it meets a bedroom" {
  expect found(floor(1, "lift|bed") + floor(2, "lift|way")) == ["shaft(0) lift-bed 1"]
}

test "a shaft carries noise to someone else's bedroom on any floor" {
  plan = floor(1, "duct|kit") + floor(2, "duct|way") + floor(3, "duct|bed")
  expect found(plan) == ["shaft(0) duct-kit 1", "shaft(0) duct-bed 1"]
}

test "a shaft that only joins my own rooms isn't listed" {
  plan = """
    floor 1
    @---+---+
    |kit/bed|
    +---+---+
    | duct  |
    +-------+
    """
  expect found(plan) == []
  expect found(floor(1, "duct|den")) == []
}

test "a shaft that's broken by a floor, or moves aside, is two shafts" {
  expect found(floor(1, "duct|kit") + floor(2, "way |way") + floor(3, "duct|bed")) == []
  expect found(floor(1, "duct|kit |way") + floor(2, "way |duct|bed"))
    == ["shaft(4) kit-duct 4", "shaft(4) duct-bed 1"]
}

test "a lift is heard through the duct beside it" {
  expect found(floor(1, "lift|duct|bed")) == ["shaft(1) lift-duct 1", "shaft(1) duct-bed 1"]
}

test "ducts that are side by side stay separate, even with a door between them" {
  expect found(floor(1, each("kit|duct|duct|bed", "kit|duct/duct|bed"))) == []
}
