import ./samples { building_of, floor }

fn needs_in(plan: Str) -> List<Text> {
  stack = Stack.of(building_of(plan))
  assess(stack, findings.list(stack)).map(needed => {
    pair = needed.finding.boundary.rooms
    "{stack.rooms[pair.first].name()}-{stack.rooms[pair.second].name()} {needed.decibels}"
  })
}

test "a wall or a floor needs the whole excess, in the direction that has more" {
  expect needs_in(floor(1, "kit|bed") + floor(2, "den")) == ["kit-bed 45", "kit-den 35"]
  expect needs_in(floor(1, "den|kit bed")) == ["den-kit + bed 55"]
  expect needs_in(floor(1, "kit bed|den")) == ["kit + bed-den 55"]
}

test "a shaft's own noise needs the whole excess on any floor" {
  expect needs_in(floor(1, "lift|way") + floor(2, "duct|bed")) == ["duct-bed 48"]
}

test "noise that crosses a shaft needs half the excess at each side, rounded up" {
  plan = floor(1, "kit|duct") + floor(2, "gym|duct") + floor(3, "way|duct|bed")
  expect needs_in(plan) == ["kit-duct 23", "gym-duct 33", "duct-bed 33"]
}

test "my own rooms ask nothing of each other, even if they're the worst on the shaft" {
  plan = floor(1, "way|duct|gym bed") + floor(2, "way|duct") + floor(3, "den|duct")
  expect needs_in(plan) == ["duct-gym + bed 28", "den-duct 28"]
}

test "a boundary between two shafts needs the most that's asked through either" {
  expect needs_in(floor(1, "bed|lift|lift|den")) == ["bed-lift 48", "lift-lift 24", "lift-den 38"]
  expect needs_in(floor(1, "den|lift|lift|bed")) == ["den-lift 38", "lift-lift 24", "lift-bed 48"]
}
