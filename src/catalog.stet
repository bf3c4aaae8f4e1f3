// The engineers' catalog of treatments, and the choice of one for a need.
import ./room_types { Decibels, max_decibels }
import ./tables { Row }

const max_cost = 1_000_000

pub type Cost = Int where 0 <= it <= max_cost
pub type Surface = wall | floor

// `cost` is for one unit of a wall's length, or one cell of a floor's area.
pub data Treatment { name: Text, surface: Surface, rating: Decibels, cost: Cost }

pub fn parse(file: Str, text: Str) -> List<Treatment> {
  var treatments = List<Treatment>(), names = Set<(Text, Surface)>()
  tables.each_row(file, text, ["name", "for", "rating", "cost"], row => {
    treatment = read_treatment(row)
    if not names.add((row.key("name"), treatment.surface)) {
      fail row.error("\"{treatment.name}\" is listed twice for a {treatment.surface.name}")
    }

    treatments.push(treatment)
  })

  treatments
}

fn read_treatment(row: Row) -> Treatment {
  name = row.text("name")
  if name.is_empty() { fail row.error("the treatment has no name") }
  surface = Surface.from_name(row.key("for")) else fail row.error("for has to be wall or floor")
  Treatment {
    name,
    surface,
    rating: row.number("rating", max_decibels),
    cost: row.number("cost", max_cost),
  }
}

// Finds the cheapest treatment that's good enough. Ties go to the higher rating, and then the
// earlier row.
pub fn choose(treatments: [Treatment], surface: Surface, need: Decibels) -> Size? {
  claim is_choice(treatments, surface, need, result)

  List
    .filled_by(treatments.size, at => at)
    .filter(at => treatments[at].surface == surface and treatments[at].rating >= need)
    .min_by(at => (treatments[at].cost, -treatments[at].rating, at))
}

pub spec fn is_choice(treatments: [Treatment], surface: Surface, need: Int, choice: Size?) -> Bool {
  at = choice else return every other in treatments { not other.meets(surface, need) }
  chosen = treatments.get(at) else return false
  chosen.meets(surface, need) and every row, other in treatments {
    if other.meets(surface, need) and other.cost <= chosen.cost {
      other.cost == chosen.cost
        and (other.rating < chosen.rating or (other.rating == chosen.rating and row >= at))
    }
  }
}

pub spec fn Treatment.meets(self, surface: Surface, need: Int) -> Bool {
  @surface == surface and @rating >= need
}
