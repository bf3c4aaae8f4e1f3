const header = "name,for,rating,cost\n"

fn error_in(text: Str) -> Text {
  _ = parse("catalog", text) catch e { return e.text() }
  "no error"
}

test "a catalog may come from a spreadsheet, and its names are kept as typed" {
  text = "\u{feff}Cost, Note, For, Name, RATING\r\n,,,,\r\n1000000,x, Wall ,\" Big,  OLD \",200\r\n"
  expect parse("catalog", text)
    == [Treatment { name: "Big,  OLD", surface: :wall, rating: 200, cost: 1_000_000 }]
}

test "a catalog may have no rows" { expect parse("catalog", header) == [] }

test "a name may be used once for a wall and once for a floor" {
  both = "{header}cork tile,wall,0,0\ncork tile,floor,0,0\n"
  expect parse("catalog", both).size == 2
  expect error_in("{both}Cork  Tile,floor,1,1")
    == `catalog:4:1: "Cork  Tile" is listed twice for a floor`
}

test "a mistake in the catalog is refused with its line" {
  expect error_in(each("", "name,for,rating\ncork,wall,1"))
    == "catalog:1:1: the first line has to name the columns name, for, rating and cost"
  expect error_in("{header} ,wall,1,1") == "catalog:2:1: the treatment has no name"
  expect error_in("{header}cork,{each("", "roof")},1,1")
    == "catalog:2:1: for has to be wall or floor"
  expect error_in("{header}cork,wall,{each("", "201", "-1", "52.5")},1")
    == "catalog:2:1: rating has to be a whole number from 0 to 200"
  expect error_in("{header}\ncork,wall,1,{each("", "1000001", "-1", "$5", "\"1,000\"")}")
    == "catalog:3:1: cost has to be a whole number from 0 to 1000000"
  expect error_in("{header}cork,wall,1").starts_with("catalog:2:1: ")
}

test "the cheapest that's good enough wins, then the higher rating, and then the earlier row" {
  rows = """
    slab,floor,70,1
    brick,wall,60,90
    board,wall,50,70
    lining b,wall,55,70
    lining a,wall,55,70
    paint,wall,0,0
    """
  treatments = parse("catalog", "{header}{rows}")
  (surface, need, name) = each(
    (Surface.wall, 0, "paint"),
    (Surface.wall, 1, "lining b"),
    (Surface.wall, 55, "lining b"),
    (Surface.wall, 56, "brick"),
    (Surface.wall, 61, "nothing"),
    (Surface.floor, 0, "slab"),
  )
  expect (choose(treatments, surface, need).map(at => treatments[at].name) else "nothing") == name
}
