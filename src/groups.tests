import ./samples { building_of, floor }
import ./survey

fn apartments_in(drawing: Str) -> List<Size> { apartments_of("floor 1\n{drawing}") }

fn apartments_of(plan: Str) -> List<Size> {
  tower = building_of(plan)
  doors = survey.measure(tower).doors
  apartments(tower.rooms, doors, shared_hallways(tower.rooms, doors, suites(tower.rooms, doors)))
}

test "a chain of doors makes one apartment, and a wall parts two" {
  drawing = """
    @---+----+---+---+
    |bed/hall/kit|bed|
    +---+----+---+-/-+
                 |kit|
                 +---+
    """
  expect apartments_in(drawing) == [0, 0, 0, 3, 3]
}

test "doors merge nothing through a hallway, a shaft or a room that can't be read" {
  middle = each("way", "duct", "", "wya", "hall way", "bed kit", "way&gym", "hall&way", "way&hall")
  drawing = """
    @---+--------+---+
    |bed/{middle.pad_end(8)}/kit|
    +---+--------+---+
    """
  expect apartments_in(drawing) == [0, 1, 2]
}

test "a partly common room joins the one apartment that it has doors to" {
  expect apartments_of(floor(1, "bed/kit & way/way/bed")) == [0, 0, 2, 3]
  expect apartments_of(floor(1, "bed & way/kit & way")) == [0, 0]

  drawing = """
    @---+---+
    |bed/kit|
    +-/-+-/-+
    |den&way|
    +-------+
    """
  expect apartments_in(drawing) == [0, 0, 0]
}

test "partly common rooms merge no apartments, however many lie between them" {
  expect apartments_of(floor(1, "bed/hall & way/hall & way/kit")) == [0, 1, 2, 3]
  expect apartments_of(floor(1, "bed/hall & way/hall & way/hall & way/kit")) == [0, 1, 2, 3, 4]
  expect apartments_of(floor(1, "bed & way/hall & way/kit & way")) == [0, 1, 2]
}

test "doors to the outdoors merge nothing" {
  expect apartments_in("@-/-+-/-+\n|bed|kit|\n+---+---+") == [0, 1]
}
