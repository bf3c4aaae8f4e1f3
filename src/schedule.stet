// Gives each need its treatment, and adds up the quantities.
import ./catalog { Surface, Treatment }
import ./needs { Need }
import ./room_types { Decibels }

// `treatment` is none for the boundaries that nothing in the catalog is good enough for.
pub data Section { surface: Surface, treatment: Treatment?, rows: List<Need> = [] }

pub fn Section.units(self) -> Int { @rows.sum(row => row.finding.boundary.units) }

pub fn Section.cost(self) -> Int {
  if @treatment is some(treatment) { @units() * treatment.cost } else { 0 }
}

// Untreated walls, untreated floors, and then each treatment in the catalog's order. Any of them
// may have no rows.
pub type Schedule { pub readonly sections: List<Section> }

pub fn Schedule.of(needed: [Need], treatments: [Treatment]) -> Schedule {
  var sections = empty_sections(treatments)

  // There are few different needs, so a long catalog isn't searched for each boundary.
  var positions = Map<(Surface, Decibels), Size>()
  for need in needed.sorted_by(need => -need.decibels) {
    position = positions.get_or_insert_by((need.surface, need.decibels), () => {
      section_for(treatments, need.surface, need.decibels)
    })

    sections[position].rows.push(need)
  }

  Schedule { sections }
}

fn empty_sections(treatments: [Treatment]) -> List<Section> {
  untreated: List<Section> = [
    Section { surface: :wall, treatment: none },
    Section { surface: :floor, treatment: none },
  ]
  untreated + treatments.map(treatment => Section { surface: treatment.surface, treatment })
}

// Gives a position in `empty_sections`.
fn section_for(treatments: [Treatment], surface: Surface, need: Decibels) -> Size {
  if catalog.choose(treatments, surface, need) is some(chosen) { return 2 + chosen }
  if surface is :wall { 0 } else { 1 }
}

pub fn Schedule.cost(self) -> Int { @sections.sum(section => section.cost()) }

pub fn Schedule.untreated_count(self) -> Int {
  @sections.sum(section => if section.treatment is none { section.rows.size } else { 0 })
}
