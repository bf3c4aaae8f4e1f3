// Carries the model of model.tests on to what the command prints, and its exit code. Runs of spaces
// that only line up columns are left out.
import ./model { Block, FloorChoice, Kind, Model, Shared, Small, Walls, blocks_of, typed_floor }

pub type LowestFloor = Int where -3 <= it <= 1

pub data Tower {
  floors: [FloorChoice; 3],
  walls: Walls,
  lowest: LowestFloor,
  skips_a_number: Bool,
  has_empty_roof: Bool,
}

// Nearly every generated tower has findings and warnings, so these two take them away.
pub fn Tower.silence(edit self) {
  @replace_kinds(kind => if kind.is_noisy { :hall } else { kind })
}

pub fn Tower.mend(edit self) {
  @replace_kinds(kind => if kind is :unlabeled | :misspelled | :two_labels | :kit_bde | :bed_lift {
    :duct
  } else {
    kind
  })

  @skips_a_number = false
  @has_empty_roof = false
  for edit floor in @floors {
    floor.has_stray_label = false
    floor.has_corner_door = false
  }
}

fn Tower.replace_kinds(edit self, replacement: fn(Kind) -> Kind) {
  for edit floor in @floors {
    for edit row in floor.rows {
      for edit room in row.rooms { room.kind = replacement(room.kind) }
    }
  }
}

fn Tower.numbers(self) -> List<Int> { [@lowest, @lowest + 1, @lowest + 2 + Int(@skips_a_number)] }

// Each floor is in a file of its own, and they're given out of order.
pub fn Tower.files(self) -> List<(Text, Text)> {
  numbers = @numbers()
  blocks = blocks_of(@floors, numbers, @walls)
  var files = [2, 0, 1].map(at => ("p{at}", typed_floor(blocks, numbers[at], @floors[at])))
  if @has_empty_roof { files.insert(1, ("roof", "floor {numbers[2] + 1}\n@")) }
  files
}

fn Tower.place(self, floor: Int, x: Int, y: Int) -> Text {
  at = @numbers().find(floor) else panic("no such floor")
  "p{at}:{2 + @floors[at].margin + y}:{1 + @floors[at].margin + x}"
}

fn Tower.warnings(self, blocks: [Block]) -> List<Text> {
  var lines = List<Text>()
  for at, floor in @numbers() {
    plan = @floors[at]
    if at == 2 and @skips_a_number {
      skipped = "between {floor - 2} and {floor}"
      lines.push("p2:1:1: floor {floor - 1} is missing, so nothing was checked {skipped}")
    }

    if plan.has_stray_label {
      place = @place(floor, 2, 0)
      lines.push("{place}: \"x\" isn't in an enclosed room: is there a gap in a wall?")
    }

    if plan.has_corner_door {
      place = @place(floor, 1 + plan.rows[0].indent, 1 + plan.drop)
      lines.push("{place}: this door opens onto a wall, so it joins no rooms")
    }

    for block in blocks.filter(block => block.floor == floor) {
      label = name(block.choice.kind)
      message = match block.choice.kind {
        :two_labels | :bed_lift => "possible missing wall: one enclosure has the labels {label}"
        :unlabeled => "this room has no label, so it wasn't checked"
        :misspelled | :kit_bde =>
          "\"{label}\" isn't in the table of room types, so this room wasn't checked"
        else => continue
      }

      lines.push("{@place(floor, block.left, block.top)}: {message}")
    }
  }

  if @has_empty_roof {
    lines.push("roof:1:1: floor {@numbers()[2] + 1} has no enclosed rooms")
  }

  lines
}

fn name(kind: Kind) -> Str {
  match kind {
    :unlabeled => "(no label)"
    :two_labels => "bed + kit"
    :bed_lift => "bed + lift"
    else => kind.text
  }
}

fn sound(kind: Kind) -> Str {
  ["", " noisy", " quiet", " both"][Int(kind.is_noisy) + 2 * Int(kind.is_quiet)]
}

data Page { tower: Tower, model: Model }

fn Page.kind(self, room: Int) -> Kind { @model.blocks[room].choice.kind }

fn Page.floor(self, room: Int) -> Int { @model.blocks[room].floor }

fn Page.rooms(self) -> List<Int> { List.filled_by(@model.blocks.size, room => Int(room)) }

// The first room of each apartment.
fn Page.homes(self) -> List<Int> {
  @rooms().filter(room => @model.is_private[room] and @model.apartments[room] == room)
}

fn Page.describe(self, room: Int) -> Text {
  block = @model.blocks[room]
  on_floor = @homes().filter(home => @floor(home) == block.floor)
  owner = match on_floor.find(@model.apartments[room]) {
    some(at) => "{block.floor}{"ABCDEFGHI"[at..at + 1]}"
    none => "floor {block.floor}"
  }

  "{owner} {name(@kind(room))} ({@tower.place(block.floor, block.left, block.top)})"
}

fn Page.line(self, units: Int, room: Int, other: Int) -> Text {
  position = ["below", "beside", "above"][@floor(room) - @floor(other) + 1]
  "{units} {@describe(room)} {position} {@describe(other)}"
}

fn Page.finding_line(self, shared: Shared) -> Text {
  Shared { first, second, units, route } = shared
  is_turned = if route == "wall" or route == "floor" {
    not (@kind(first).is_noisy and @kind(second).is_quiet)
  } else {
    route == "shaft({@model.shafts[first]})"
  }

  if is_turned { @line(units, second, first) } else { @line(units, first, second) }
}

fn Page.direct_line(self, shared: Shared) -> Text {
  is_mutual =
    [shared.first, shared.second].all(room => @kind(room).is_noisy and @kind(room).is_quiet)
  @finding_line(shared) + if is_mutual { " both ways" } else { "" }
}

fn Page.shaft_section(self, shaft: Int, boundaries: [Shared]) -> List<Text> {
  parts = @rooms().filter(room => @model.shafts[room] == shaft)
  top = parts.map(part => @floor(part)).max() else return []
  height = if top == @floor(shaft) { "floor {top}" } else { "floors {@floor(shaft)} to {top}" }
  noise = if parts.any(part => @kind(part) is :lift) { "makes and carries" } else { "carries" }
  lines = boundaries.filter(shared => shared.route == "shaft({shaft})").map(shared => {
    outside = if parts.has(shared.first) { shared.second } else { shared.first }
    @finding_line(shared) + sound(@kind(outside))
  })

  section("Shaft: {name(@kind(shaft))} on {height}, which {noise} noise", lines)
}

// A row of the catalog. There are few ratings and costs, so that they often tie or just meet a
// need.
pub type RatingChoice = Int where 0 <= it <= 7
pub data Offer { is_wall: Bool, rating_choice: RatingChoice, cost_choice: Small }

fn Offer.rating(self) -> Int { [200, 55, 48, 45, 33, 32, 23, 0][@rating_choice] }

fn Offer.cost(self) -> Int { [1_000_000, 70, 40, 0][@cost_choice] }

pub fn typed_catalog(offers: [Offer]) -> Text {
  var text = "name,for,rating,cost\n"
  for at, offer in offers {
    text.add(
      "T{at},{if offer.is_wall { "wall" } else { "floor" }},{offer.rating()},{offer.cost()}\n"
    )
  }

  text
}

data Job { shared: Shared, need: Int, is_wall: Bool, chosen: Int? }

// From the highest need down.
fn Page.jobs(self, boundaries: [Shared], offers: [Offer]) -> List<Job> {
  var jobs = List<Job>()
  for index, asked in @model.needs(boundaries) {
    need = asked else continue
    shared = boundaries[index]
    is_wall = @floor(shared.first) == @floor(shared.second)
    var chosen: Int? = none
    for at, offer in offers {
      if offer.is_wall != is_wall or offer.rating() < need { continue }
      best = offers[chosen else at]
      is_better = offer.cost() < best.cost()
        or (offer.cost() == best.cost() and offer.rating() > best.rating())
      if chosen is none or is_better { chosen = at }
    }

    jobs.insert(jobs.count(job => job.need >= need), Job { shared, need, is_wall, chosen })
  }

  jobs
}

fn Page.job_section(self, jobs: [Job], offers: [Offer]) -> List<Text> {
  sample = jobs.first() else return []
  units = jobs.sum(job => job.shared.units)
  (surfaces, measure) = if sample.is_wall { ("Walls", "length") } else { ("Floors", "area") }
  size = "{measure} {units.with_commas()}"
  title = if sample.chosen is some(at) {
    cost = (units * offers[at].cost()).with_commas()
    "{surfaces} with T{at}, rated {offers[at].rating()} dB: {size}, cost {cost}"
  } else {
    "{surfaces} that no treatment is good enough for: {size}"
  }

  section(title, jobs.map(job => "{job.need} dB {@finding_line(job.shared)}"))
}

fn Page.schedule(self, jobs: [Job], offers: [Offer]) -> List<Text> {
  var lines = @job_section(jobs.filter(job => job.chosen is none and job.is_wall), offers)
  lines += @job_section(jobs.filter(job => job.chosen is none and not job.is_wall), offers)
  for at in 0..offers.size {
    lines += @job_section(jobs.filter(job => job.chosen == at), offers)
  }

  lines
}

fn total_line(jobs: [Job], offers: [Offer]) -> Text {
  cost = jobs.filter_map(job => job.shared.units * offers[try job.chosen].cost()).sum()
  untreated = jobs.count(job => job.chosen is none).with_noun("boundary", "boundaries")
  "Total cost {cost.with_commas()}, leaving {untreated} untreated"
}

fn Page.inventory(self, boundaries: [Shared]) -> List<Text> {
  rooms = @rooms().sorted_by(room => @model.apartments[room]).map(room => {
    block = @model.blocks[room]
    use = match @kind(room) {
      :bed | :kit | :den | :hall | :kit_bed => "private"
      :den_gym => if @model.is_private[room] { "private" } else { "common" }
      :way | :gym | :way_gym => "common"
      :lift | :duct => "shaft"
      :unlabeled | :misspelled | :two_labels | :kit_bde | :bed_lift => "unknown"
    }

    area = (block.right - block.left) * (block.bottom - block.top)
    "{area} {@describe(room)}{sound(@kind(room))} {use}"
  })

  section("All rooms, by area in grid cells", rooms)
    + section("All shared boundaries", boundaries.map(b => @line(b.units, b.first, b.second)))
}

fn section(title: Str, lines: List<Text>) -> List<Text> {
  var all = List<Text>()
  if lines.is_empty() { return all }
  all.push(title)
  all.extend(lines)
  all.push("")
  all
}

pub data Expected { lines: List<Text>, exit_code: Int }

pub fn Tower.expected(self, lists_all: Bool, catalog: List<Offer>?) -> Expected {
  blocks = blocks_of(@floors, @numbers(), @walls)
  page = Page { tower: self, model: Model.of(blocks) }
  boundaries = page.model.boundaries()
  warnings = @warnings(blocks)
  walls = boundaries.filter(shared => shared.route == "wall")
  floors = boundaries.filter(shared => shared.route == "floor")

  var lines = if lists_all { page.inventory(boundaries) } else { List<Text>() }
  var closing = List<Text>()
  if catalog is some(offers) {
    jobs = page.jobs(boundaries, offers)
    lines += page.schedule(jobs, offers)
    closing.push(total_line(jobs, offers))
  } else {
    lines += section("Walls, by length in grid units", walls.map(wall => page.direct_line(wall)))
    lines += section("Floors, by area in grid cells", floors.map(floor => page.direct_line(floor)))
    for shaft in page.rooms() { lines += page.shaft_section(shaft, boundaries) }
  }

  lines += section("Warnings", warnings)

  listed = boundaries.count(shared => shared.route is not none)
  totals =
    "27 rooms, {page.homes().size.with_noun("apartment")}, {boundaries.size} shared boundaries"
  lines.push("{totals}: {listed} needing attention, {warnings.size.with_noun("warning")}")
  Expected { lines: lines + closing, exit_code: Int(listed + warnings.size > 0) }
}
