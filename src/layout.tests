import ./drawings

fn areas(plan: Str) -> List<Int> {
  (_, enclosures) = find_rooms(drawings.parse("plan", "floor 1\n{plan}")[0], 0)
  enclosures.map(enclosure => enclosure.area)
}

test "doors close a room as walls do" {
  plan = """
    @---+--+
    |   /  |
    | +-+  |
    | |    /
    +-+----+
    """
  expect areas(plan) == [5, 8]
}

test "a gap in the outer wall leaves the space outdoors" {
  expect areas("@--+--+\n|  |  |\n+--+- +") == [2]
  expect areas("@--+--+\n|  |\n+--+--+") == [2]
  expect areas("@--+--+\n|  |  |\n+--+") == [2]
}

test "a diagonal wall doesn't leak" { expect areas(" @\n# #\n #") == [1] }

test "a column takes its cell from the room around it" {
  expect areas("#####\n#   #\n# @ #\n#   #\n#####") == [8]
}

test "cells are numbered after the rooms of earlier floors" {
  (layout, _) = find_rooms(drawings.parse("plan", "floor 1\n @####\n # / #\n #####")[0], 7)
  expect [0, 1, 2, 3, 4, 5, 6].map(x => layout.at(Point { x, y: 1 }))
    == [:outdoors, :wall, :room(7), :door, :room(8), :wall, :outdoors]
}
