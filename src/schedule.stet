// Gives each need its treatment, and adds up the quantities.
import ./catalog { Surface, Treatment }
import ./contacts { Pair }
import ./findings { Finding }
import ./needs { Need }
import ./room_types { Decibels }
import ./stacks { Stack }

// `treatment` is none for the boundaries that nothing in the catalog is good enough for.
pub data Section { surface: Surface, treatment: Treatment?, rows: List<Need> = [] }

pub fn Section.units(self) -> Int { @rows.sum(row => row.finding.boundary.units) }

pub fn Section.cost(self) -> Int {
  claim result == @rows.sum(row => @cost_of(row))

  if @treatment is some(treatment) { @units() * treatment.cost } else { 0 }
}

spec fn Section.cost_of(self, row: Need) -> Int {
  row.finding.boundary.units * (@treatment?.cost else 0)
}

// Untreated walls, untreated floors, and then each treatment in the catalog's order. Any of them
// may have no rows.
pub type Schedule { pub readonly sections: List<Section> }

// `found` is the stack's findings.
pub fn plan(stack: Stack, found: [Finding], treatments: [Treatment]) -> Schedule {
  proved require found.map(finding => finding.boundary)
    == stack.boundaries.filter(boundary => findings.needs_attention(stack, boundary.rooms))
  claim result.is_for(stack)
  claim every pair: Pair { times_listed(result.sections, pair) <= 1 }
  claim every section in result.sections { section.suits_its_rows(treatments) }

  needed = needs.assess(stack, found)
  spec listed = found.map(finding => finding.boundary)
  prove every at, boundary in listed { needed[at].finding.boundary == boundary }
  prove every boundary in stack.boundaries {
    if findings.needs_attention(stack, boundary.rooms) {
      any need in needed { need.finding.boundary == boundary }
    }
  }

  prove every pair: Pair { count_for(needed, pair) <= 1 } by { counted_once(needed, pair) }
  planned = Schedule.of(needed, treatments)
  prove every need in needed { lists(planned.sections, need) }
  planned
}

proof fn counted_once(needed: [Need], pair: Pair) {
  require every i in 0..needed.size {
    every j in 0..i {
      needed[i].finding.boundary.rooms != needed[j].finding.boundary.rooms
    }
  }

  claim count_for(needed, pair) <= 1

  if needed.size > 0 { counted_once(needed[..needed.size - 1], pair) }
}

// It has the boundaries that need attention and no others, each with its size and its need, and any
// treatment meets that need.
pub spec fn Schedule.is_for(self, stack: Stack) -> Bool {
  (every boundary in stack.boundaries {
    if findings.needs_attention(stack, boundary.rooms) {
      any section in @sections {
        any row in section.rows { row.finding.boundary == boundary }
      }
    }
  })
    and every section in @sections {
      every row in section.rows {
        stack.boundaries.has(row.finding.boundary)
          and findings.needs_attention(stack, row.finding.boundary.rooms)
          and row.is_right_for(stack)
          and if section.treatment is some(chosen) { chosen.rating >= row.decibels }
      }
    }
}

fn Schedule.of(needed: [Need], treatments: [Treatment]) -> Schedule {
  // No need is lost, repeated or made up.
  claim every pair: Pair {
    times_listed(result.sections, pair) == count_for(needed, pair)
  }

  claim every need: Need { lists(result.sections, need) == needed.has(need) }

  // Each has the cheapest treatment that meets it, and is only untreated if none does.
  claim every section in result.sections { section.suits_its_rows(treatments) }

  var sections = empty_sections(treatments)

  // There are few different needs, so a long catalog isn't searched for each boundary.
  var positions = Map<(Surface, Decibels), Size>()
  ranked = needed.sorted_by(need => -need.decibels)
  for at, need in ranked {
    invariant are_headed_by(sections, treatments)
    invariant every (surface, decibels), position in positions {
      position < sections.size and sections[position].suits(surface, decibels, treatments)
    }

    invariant every pair: Pair {
      times_listed(sections, pair) == count_for(ranked[..at], pair)
    }

    invariant every done: Need { lists(sections, done) == ranked[..at].has(done) }
    invariant every section in sections { section.suits_its_rows(treatments) }

    position = positions.get_or_insert_by((need.surface, need.decibels), () => {
      section_for(treatments, need.surface, need.decibels)
    })

    sections[position].rows.push(need)
  }

  Schedule { sections }
}

pub spec fn lists(sections: [Section], need: Need) -> Bool {
  any section in sections { section.rows.has(need) }
}

pub spec fn times_listed(sections: [Section], pair: Pair) -> Int {
  sections.sum(section => count_for(section.rows, pair))
}

pub spec fn count_for(needed: [Need], pair: Pair) -> Int {
  needed.count(need => need.finding.boundary.rooms == pair)
}

pub spec fn Section.suits_its_rows(self, treatments: [Treatment]) -> Bool {
  every row in @rows { @suits(row.surface, row.decibels, treatments) }
}

spec fn Section.suits(self, surface: Surface, need: Int, treatments: [Treatment]) -> Bool {
  @surface == surface and match @treatment {
    some(chosen) => treatments.has(chosen)
      and chosen.meets(surface, need)
      and every other in treatments {
        if other.meets(surface, need) { chosen.cost <= other.cost }
      }
    none => every other in treatments { not other.meets(surface, need) }
  }
}

spec fn are_headed_by(sections: [Section], treatments: [Treatment]) -> Bool {
  sections.size == 2 + treatments.size and every at, section in sections {
    if at < 2 {
      section.treatment is none and (section.surface is :wall) == (at == 0)
    } else {
      section.treatment == treatments[at - 2] and section.surface == treatments[at - 2].surface
    }
  }
}

fn empty_sections(treatments: [Treatment]) -> List<Section> {
  untreated: List<Section> = [
    Section { surface: :wall, treatment: none },
    Section { surface: :floor, treatment: none },
  ]
  untreated + treatments.map(treatment => Section { surface: treatment.surface, treatment })
}

// Gives a position in `empty_sections`.
fn section_for(treatments: [Treatment], surface: Surface, need: Decibels) -> Size {
  if catalog.choose(treatments, surface, need) is some(chosen) { return 2 + chosen }
  if surface is :wall { 0 } else { 1 }
}

pub fn Schedule.cost(self) -> Int {
  // The total is what the boundaries cost one by one.
  claim result == @sections.sum(section => section.rows.sum(row => section.cost_of(row)))

  @sections.sum(section => section.cost())
}

pub fn Schedule.untreated_count(self) -> Int {
  @sections.sum(section => if section.treatment is none { section.rows.size } else { 0 })
}
