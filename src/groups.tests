import ./samples { building_of }
import ./survey

fn apartments_in(drawing: Str) -> List<Size> {
  tower = building_of("floor 1\n{drawing}")
  apartments(tower.rooms, survey.measure(tower).doors)
}

test "a chain of doors makes one apartment, and a wall parts two" {
  drawing = """
    @---+----+---+---+
    |bed/hall/kit|bed|
    +---+----+---+-/-+
                 |kit|
                 +---+
    """
  expect apartments_in(drawing) == [0, 0, 0, 3, 3]
}

test "doors merge nothing through a hallway, a shaft or a room that can't be read" {
  middle = each("way", "duct", "", "wya", "hall way", "bed kit")
  drawing = """
    @---+--------+---+
    |bed/{middle.pad_end(8)}/kit|
    +---+--------+---+
    """
  expect apartments_in(drawing) == [0, 1, 2]
}

test "doors to the outdoors merge nothing" {
  expect apartments_in("@-/-+-/-+\n|bed|kit|\n+---+---+") == [0, 1]
}
