// Finds the enclosed rooms of one floor.
import ./drawings { Drawing, Mark }
import ./enclosures as rules { cell_of, has_rooms, is_layout_of, is_open, is_step }
import ./grid { Grid, Point }
import ./regions { CellSet }

// Rooms are numbered through the whole building.
pub type Cell = wall | door | outdoors | room(Size)

// `corner` is the first cell in reading order, and `area` is the number of cells.
pub data Enclosure { corner: Point, area: Int }

pub data Layout { cells: Grid<Cell>, column: Point }

pub fn Layout.at(self, point: Point) -> Cell { @cells.get(point) else :outdoors }

// Returns the enclosures in reading order, and numbers their cells from `first_room` on.
pub fn find_rooms(drawing: Drawing, first_room: Size) -> (Layout, List<Enclosure>) {
  claim is_layout_of(result.0, drawing.marks) and result.0.column == drawing.column
  claim has_rooms(result.0, first_room, first_room + result.1.size)
  claim every at, enclosure in result.1 {
    cell_of(result.0, enclosure.corner) is :room(room) and room == first_room + at
  }

  marks = drawing.marks
  cells = Grid<Cell> { rows: marks.rows.map(row => row.map(mark => cell_for(mark))) }
  var floor = Layout { cells, column: drawing.column }
  var unseen = CellSet.of(marks, mark => mark is :space)
  var enclosures = List<Enclosure>()

  for y, row in marks.rows {
    for x, mark in row {
      invariant is_right_so_far(floor, marks, unseen) and floor.column == drawing.column
      invariant has_rooms(floor, first_room, first_room + enclosures.size)
      invariant every at, enclosure in enclosures {
        cell_of(floor, enclosure.corner) is :room(room) and room == first_room + at
      }

      invariant every point: Point {
        if point.y < y or (point.y == y and point.x < x) { not unseen.has(point) }
      }

      corner = Point { x, y }
      if mark is not :space or not unseen.has(corner) { continue }
      room = first_room + enclosures.size
      if floor.explore(marks, corner, room, edit unseen) is some(area) {
        enclosures.push(Enclosure { corner, area })
      }
    }
  }

  (floor, enclosures)
}

// Makes a room of the region around `start` and returns its area, unless it's outdoors.
fn Layout.explore(
  edit self,
  marks: Grid<Mark>,
  start: Point,
  room: Size,
  edit unseen: CellSet,
) -> Int? {
  proved require is_right_so_far(self, marks, unseen), unseen.has(start)
  proved require every point: Point { cell_of(self, point) != :room(room) }
  claim is_right_so_far(self, marks, unseen) and @column == old @column
  claim not unseen.has(start) and every point: Point {
    if unseen.has(point) { (old unseen).has(point) }
  }

  claim if result is not none { cell_of(self, start) == :room(room) }
  claim every point: Point {
    cell_of(self, point) == cell_of(old self, point)
      or (result is not none
        and cell_of(old self, point) is :outdoors
        and cell_of(self, point) == :room(room))
  }

  region = unseen.remove_region(start)
  prove every from: Point, to: Point {
    if is_step(marks, from, to) and region.points.has(from) { region.points.has(to) }
  }

  if not region.is_enclosed { return none }
  @fill(region.points, room)
  prove rules.rooms_are_connected(self, marks)
  region.points.size
}

fn Layout.fill(edit self, points: [Point], room: Size) {
  claim @column == old @column
  claim every point: Point {
    cell_of(self, point)
      == if points.has(point) { Cell.room(room) } else { cell_of(old self, point) }
  }

  for point in points { @cells.rows[point.y][point.x] = :room(room) }
}

// No region has been seen only in part. The layout is right for those that have been seen, and has
// no rooms anywhere else.
spec fn is_right_so_far(floor: Layout, marks: Grid<Mark>, unseen: CellSet) -> Bool {
  opaque
  (every point: Point {
    unseen.is_on_grid(point) == rules.is_typed(marks, point.x, point.y)
      and if unseen.has(point) { is_open(marks, point) }
  })
    and (every from: Point, to: Point {
      if is_step(marks, from, to) { unseen.has(from) == unseen.has(to) }
    })
    and rules.keeps_marks(floor, marks)
    and rules.rooms_are_closed(floor, marks)
    and rules.rooms_are_connected(floor, marks)
    and (every point: Point {
      if cell_of(floor, point) is :room(_) { not unseen.has(point) }
    })
    and every area: [Point], point: Point {
      if rules.is_indoors(marks, area) and area.has(point) and not unseen.has(point) {
        cell_of(floor, point) is not :outdoors
      }
    }
}

// A space is outdoors until it's found to be enclosed.
table cell_for(mark: Mark) -> Cell {
  :space           => :outdoors
  :wall or :column => :wall
  :door            => :door
}
