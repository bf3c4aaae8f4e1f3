import ./findings
import ./samples { building_of, floor }
import ./stacks { Stack }

fn schedule_of(drawn: Str, catalog_rows: Str) -> Schedule {
  stack = Stack.of(building_of(drawn))
  treatments = catalog.parse("catalog", "name,for,rating,cost\n{catalog_rows}")
  plan(stack, findings.list(stack), treatments)
}

fn Schedule.outline(self) -> List<Text> {
  @sections.map(section => {
    name = section.treatment?.name else "untreated"
    decibels = section.rows.map(row => row.decibels)
    "{name} {section.surface} {decibels}: {section.units()} for {section.cost()}"
  })
}

test "each need goes under its treatment, from the highest down, and the totals add up" {
  drawn = floor(1, "kit|bed|lift") + floor(2, "den|gym")
  planned = schedule_of(drawn, "slab,floor,50,30\nspare,wall,10,1\nboard,wall,48,65")
  expect planned.outline() == [
    "untreated wall [55]: 1 for 0",
    "untreated floor [65]: 3 for 0",
    "slab floor [35]: 3 for 90",
    "spare wall []: 0 for 0",
    "board wall [48, 45]: 2 for 130",
  ]
  expect planned.cost() == 220 and planned.untreated_count() == 2
}

test "the top of a shaft is a floor" {
  planned = schedule_of(floor(1, "lift") + floor(2, "bed "), "board,wall,200,1")
  expect planned.outline()[1] == "untreated floor [48]: 4 for 0"
}
