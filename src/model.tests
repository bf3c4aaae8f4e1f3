// Compares the program with a plain model, on generated buildings. The model knows each room as a
// rectangle and works from its coordinates, while the program only sees the typed plan.
import ./findings
import ./needs
import ./samples { building_of }
import ./stacks { Stack }

pub table Kind | text: Str  | is_noisy: Bool | is_quiet: Bool | is_private: Bool | is_shaft: Bool {
  bed          | "bed"      | false          | true           | true             | false
  kit          | "kit"      | true           | false          | true             | false
  den          | "den"      | true           | true           | true             | false
  hall         | "hall"     | false          | false          | true             | false
  way          | "way"      | false          | false          | false            | false
  gym          | "gym"      | true           | false          | false            | false
  lift         | "lift"     | true           | false          | false            | true
  duct         | "duct"     | false          | false          | false            | true
  unlabeled    | ""         | false          | false          | false            | false
  misspelled   | "bde"      | false          | false          | false            | false
  two_labels   | "bed kit"  | true           | true           | false            | false
  kit_bed      | "kit&bed"  | true           | true           | true             | false
  way_gym      | "way& gym" | true           | false          | false            | false
  den_gym      | "den &gym" | true           | true           | true             | false
  kit_bde      | "kit&bde"  | false          | false          | false            | false
  bed_lift     | "bed&lift" | true           | true           | false            | false
}

table level(kind: Kind) -> Int? {
  :kit or :two_labels or :kit_bed => 75
  :lift or :bed_lift              => 78
  :den                            => 85
  :gym or :way_gym or :den_gym    => 95
  else                            => none
}

table limit(kind: Kind) -> Int? {
  :bed or :two_labels or :kit_bed or :bed_lift => 30
  :den or :den_gym                             => 40
  else                                         => none
}

pub type Small = Int where 0 <= it <= 3

pub data RoomChoice { kind: Kind, extra_width: Small, has_right_door: Bool, has_lower_door: Bool }
pub data RowChoice { rooms: [RoomChoice; 3], extra_height: Small, indent: Small }

pub data FloorChoice {
  rows: [RowChoice; 3],
  drop: Small,
  margin: Small,
  has_stray_label: Bool,
  has_corner_door: Bool,
}

// How thick the walls are that run down the page, and those that run across it.
pub type Thickness = Int where 1 <= it <= 4
pub data Walls { width: Thickness, height: Thickness }

// The inside of a room, measured from the column. `right` and `bottom` are just past it.
pub data Block {
  choice: RoomChoice,
  walls: Walls,
  floor: Int,
  left: Int,
  right: Int,
  top: Int,
  bottom: Int,
}

pub fn blocks_of(floors: [FloorChoice], numbers: [Int], walls: Walls) -> List<Block> {
  var blocks = List<Block>()
  for index, plan in floors {
    floor = numbers[index]
    var top = 1 + walls.height + plan.drop
    for row in plan.rows {
      var left = 1 + walls.width + row.indent
      bottom = top + 1 + row.extra_height
      for choice in row.rooms {
        right = left + max(7, choice.kind.text.size) + choice.extra_width
        blocks.push(Block { choice, walls, floor, left, right, top, bottom })
        left = right + walls.width
      }

      top = bottom + walls.height
    }
  }

  blocks
}

fn Block.is_left_of(self, other: Block) -> Bool { @right + @walls.width == other.left }

fn Block.is_over(self, other: Block) -> Bool { @bottom + @walls.height == other.top }

fn has_door(a: Block, b: Block) -> Bool {
  if a.floor != b.floor { return false }
  (a.choice.has_right_door and b.top == a.top and a.is_left_of(b))
    or (a.choice.has_lower_door and a.is_over(b) and b.left <= a.left < b.right)
}

pub fn typed_floor(blocks: [Block], floor: Int, plan: FloorChoice) -> Text {
  var page = List.filled(32, List.filled(53, u8(' ')))
  page[0][0] = '@'
  for block in blocks.filter(block => block.floor == floor) {
    for y in block.top - block.walls.height..block.bottom + block.walls.height {
      for x in block.left - block.walls.width..block.right + block.walls.width {
        if not (block.top <= y < block.bottom and block.left <= x < block.right) {
          page[y][x] = '#'
        }
      }
    }

    for at, letter in block.choice.kind.text.bytes { page[block.top][block.left + at] = letter }
  }

  for a in blocks.filter(block => block.floor == floor) {
    for b in blocks.filter(block => has_door(a, block)) {
      if b.top == a.top {
        for x in a.right..b.left { page[a.top][x] = '/' }
      } else {
        for y in a.bottom..b.top { page[y][a.left] = '/' }
      }
    }
  }

  if plan.has_stray_label { page[0][2] = 'x' }
  if plan.has_corner_door { page[1 + plan.drop][1 + plan.rows[0].indent] = '/' }

  lines = page.map(line => " ".repeat(plan.margin) + line.utf8_lossy())
  "floor {floor}\n{"\n".repeat(plan.margin)}{lines.join("\n")}\n"
}

fn shared_units(blocks: [Block], a: Block, b: Block) -> Int {
  across = min(a.right, b.right) - max(a.left, b.left)
  down = min(a.bottom, b.bottom) - max(a.top, b.top)
  if (a.floor - b.floor).abs() == 1 { return floor_area(across, down) }
  if a.floor != b.floor { return 0 }
  if a.top == b.top {
    return if a.is_left_of(b) or b.is_left_of(a) { down } else { 0 }
  }

  if a.is_over(b) or b.is_over(a) { return wall_length(across) }
  units_end_on(blocks, a, b)
}

// The first and last rows are at the two ends of the middle row's walls. They share the part of
// such a wall that has more wall on both sides, so nothing unless it's three cells thick.
fn units_end_on(blocks: [Block], a: Block, b: Block) -> Int {
  (left, right) = (max(a.left, b.left), min(a.right, b.right))
  middle = blocks.filter(block => {
    block.floor == a.floor and min(a.top, b.top) < block.top < max(a.top, b.top)
  })

  if left == right {
    return Int(is_deep_in_wall(middle, left - 1) or is_deep_in_wall(middle, left))
  }

  var units = 0
  for x in left..right { units += Int(is_deep_in_wall(middle, x)) }
  units
}

fn is_deep_in_wall(row: [Block], x: Int) -> Bool {
  row.any(block => {
    block.left - block.walls.width < x < block.left - 1
      or block.right < x < block.right + block.walls.width - 1
  })
}

// At an overlap of 0 the outlines still share one unit, and at -1 they only share a corner.
fn wall_length(overlap: Int) -> Int {
  if overlap < 0 { 0 } else { max(overlap, 1) }
}

// At an overlap of 0 one way, the outlines still share a strip that's one unit wide. At 0 both
// ways, they only share a corner.
fn floor_area(across: Int, down: Int) -> Int {
  if across < 0 or down < 0 { return 0 }
  if across == 0 or down == 0 { across + down } else { across * down }
}

// Gives each block the lowest index that it can reach.
fn lowest_reachable(blocks: [Block], is_linked: fn(Block, Block) -> Bool) -> List<Int> {
  var lowest = List.filled_by(blocks.size, index => Int(index)), has_changed = true
  while has_changed {
    has_changed = false
    for i, a in blocks {
      for j, b in blocks {
        if lowest[j] < lowest[i] and (is_linked(a, b) or is_linked(b, a)) {
          lowest[i] = lowest[j]
          has_changed = true
        }
      }
    }
  }

  lowest
}

// The rooms that are partly common, and have doors to two apartments.
fn shared_hallways(blocks: [Block]) -> List<Block> {
  homes = lowest_reachable(blocks, (a, b) => {
    [a, b].all(block => block.choice.kind is :bed | :kit | :den | :hall | :kit_bed)
      and has_door(a, b)
  })

  blocks.filter(block => {
    var reached = Set<Int>()
    for at, other in blocks {
      if other.choice.kind.is_private and (has_door(block, other) or has_door(other, block)) {
        reached.add(homes[at])
      }
    }

    block.choice.kind is :den_gym and reached.size >= 2
  })
}

pub data Model {
  blocks: List<Block>,
  is_private: List<Bool>,
  apartments: List<Int>,
  shafts: List<Int>,
}

pub fn Model.of(blocks: [Block]) -> Model {
  hallways = shared_hallways(blocks)
  Model {
    blocks,
    is_private: blocks.map(block => block.choice.kind.is_private and not hallways.has(block)),
    apartments: lowest_reachable(blocks, (a, b) => {
      has_door(a, b)
        and [a, b].all(block => block.choice.kind.is_private and not hallways.has(block))
    }),
    shafts: lowest_reachable(blocks, (a, b) => {
      a.choice.kind.is_shaft
        and b.choice.kind.is_shaft
        and a.floor != b.floor
        and shared_units(blocks, a, b) > 0
    }),
  }
}

fn Model.clash(self, i: Int, j: Int) -> Bool {
  (a, b) = (@blocks[i].choice.kind, @blocks[j].choice.kind)
  @apartments[i] != @apartments[j] and ((a.is_noisy and b.is_quiet) or (a.is_quiet and b.is_noisy))
}

// Whether `outside` clashes with any part of the shaft of `inside`, or with any room along it.
fn Model.clashes_through(self, inside: Int, outside: Int) -> Bool {
  if not @blocks[inside].choice.kind.is_shaft or @shafts[inside] == @shafts[outside] {
    return false
  }

  for part, block in @blocks {
    if @shafts[part] != @shafts[inside] { continue }
    for index, other in @blocks {
      if (index == part or shared_units(@blocks, block, other) > 0) and @clash(outside, index) {
        return true
      }
    }
  }

  false
}

fn Model.route(self, i: Int, j: Int) -> Text? {
  if @clashes_through(i, j) { return "shaft({@shafts[i]})" }
  if @clashes_through(j, i) { return "shaft({@shafts[j]})" }
  if not @clash(i, j) { return none }
  if @blocks[i].floor == @blocks[j].floor { "wall" } else { "floor" }
}

// `route` is none if the boundary needs no attention.
pub data Shared { first: Int, second: Int, units: Int, route: Text? }

pub fn Model.boundaries(self) -> List<Shared> {
  var all = List<Shared>()
  for first in 0..@blocks.size {
    for second in first + 1..@blocks.size {
      units = shared_units(@blocks, @blocks[first], @blocks[second])
      if units > 0 {
        all.push(Shared { first, second, units, route: @route(first, second) })
      }
    }
  }

  all
}

// For each shaft that the room borders, the positions in `boundaries` of its sides on that shaft.
fn Model.sides(self, room: Int, boundaries: [Shared]) -> Map<Int, List<Int>> {
  var by_shaft = Map<Int, List<Int>>()
  for at, shared in boundaries {
    if shared.first != room and shared.second != room { continue }
    other = shared.first + shared.second - room
    if @blocks[other].choice.kind.is_shaft and @shafts[other] != @shafts[room] {
      by_shaft.get_or_insert(@shafts[other], []).push(at)
    }
  }

  by_shaft
}

// Tries every noisy room with every quiet one. A boundary's need is none if no pair asks for any.
pub fn Model.needs(self, boundaries: [Shared]) -> List<Int?> {
  var asked = boundaries.map(_ => List<Int>())
  sides = List.filled_by(@blocks.size, room => @sides(room, boundaries))
  for source, noisy in @blocks {
    for listener, quiet in @blocks {
      made = level(noisy.choice.kind) else continue
      borne = limit(quiet.choice.kind) else continue
      if @apartments[source] == @apartments[listener] { continue }
      excess = max(made - borne, 0)

      rooms = (min(source, listener), max(source, listener))
      if boundaries.find_where(b => (b.first, b.second) == rooms) is some(at) {
        asked[at].push(excess)
      }

      for shaft, exits in sides[listener] {
        if @shafts[source] == shaft {
          for at in exits { asked[at].push(excess) }
        }

        entries = sides[source].get(shaft) else continue
        for at in entries + exits { asked[at].push((excess + 1) / 2) }
      }
    }
  }

  asked.map(amounts => amounts.max())
}

test "the program agrees with the model" (floors: [FloorChoice; 3]) {
  expect_agreement(floors, Walls { width: 1, height: 1 })
}

test "the program agrees with the model on thick walls" (floors: [FloorChoice; 3], walls: Walls) {
  expect_agreement(floors, walls)
}

fn expect_agreement(floors: [FloorChoice], walls: Walls) {
  blocks = blocks_of(floors, [0, 1, 2], walls)
  model = Model.of(blocks)
  shared = model.boundaries()
  boundaries = shared.map(b => (b.first, b.second, b.units))
  found = shared.filter_map(b => "{b.first} {b.second} {b.units} {try b.route}")

  tower = building_of([2, 0, 1].map(n => typed_floor(blocks, n, floors[n])).join(""))
  stack = Stack.of(tower)
  expect stack.apartments.map(first => Int(first)) == model.apartments
  expect stack.shafts.map(lowest => Int(lowest)) == model.shafts
  expect stack.boundaries.map(b => (Int(b.rooms.first), Int(b.rooms.second), b.units)) == boundaries
  expect findings.list(stack).map(finding => {
    pair = finding.boundary.rooms
    "{pair.first} {pair.second} {finding.boundary.units} {finding.route}"
  }) == found

  expect needs.assess(stack, findings.list(stack)).map(need => Int(need.decibels))
    == model.needs(shared).filter_map(need => need)

  expect tower.warnings.count(warning => warning.problem is :flawed_room(:missing_wall, _))
    == blocks.count(block => block.choice.kind is :two_labels | :bed_lift)
}
