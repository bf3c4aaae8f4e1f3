// What it means for the rooms of a drawing to have been found. Only claims use these definitions.
// They share no code with layout.stet, which is proved against them.
import ./drawings { Mark }
import ./geometry { cell_at }
import ./grid { Grid, Point }
import ./layout { Cell, Layout }

pub spec fn is_typed(marks: Grid<Mark>, x: Int, y: Int) -> Bool {
  0 <= y < marks.rows.size and 0 <= x < marks.rows[y].size
}

pub spec fn is_open(marks: Grid<Mark>, point: Point) -> Bool {
  is_typed(marks, point.x, point.y) and marks.rows[point.y][point.x] is :space
}

// One could step from here off the edge of what was typed.
pub spec fn is_at_edge(marks: Grid<Mark>, point: Point) -> Bool {
  Point { x, y } = point
  not (is_typed(marks, x - 1, y)
    and is_typed(marks, x + 1, y)
    and is_typed(marks, x, y - 1)
    and is_typed(marks, x, y + 1))
}

// Both cells are open, and they share a side.
pub spec fn is_step(marks: Grid<Mark>, from: Point, to: Point) -> Bool {
  is_open(marks, from) and is_open(marks, to) and (from.x - to.x).abs() + (from.y - to.y).abs() == 1
}

// No step leads out of the area.
pub spec fn is_sealed(marks: Grid<Mark>, area: [Point]) -> Bool {
  every from: Point, to: Point {
    if is_step(marks, from, to) and area.has(from) { area.has(to) }
  }
}

pub spec fn is_indoors(marks: Grid<Mark>, area: [Point]) -> Bool {
  is_sealed(marks, area) and every point: Point {
    if area.has(point) { not is_at_edge(marks, point) }
  }
}

pub spec fn cell_of(floor: Layout, point: Point) -> Cell { cell_at(floor, point.x, point.y) }

// The walls and doors are where they were drawn, and the column is a wall.
pub spec fn keeps_marks(floor: Layout, marks: Grid<Mark>) -> Bool {
  every point: Point {
    cell = cell_of(floor, point)
    if not is_typed(marks, point.x, point.y) {
      cell is :outdoors
    } else {
      match marks.rows[point.y][point.x] {
        :wall | :column => cell is :wall
        :door => cell is :door
        :space => cell is :outdoors | :room(_)
      }
    }
  }
}

// No room is split: a step never leads into another room, or outdoors. Nor is a room at the edge.
pub spec fn rooms_are_closed(floor: Layout, marks: Grid<Mark>) -> Bool {
  (every from: Point, to: Point {
    if is_step(marks, from, to) { cell_of(floor, from) == cell_of(floor, to) }
  })
    and every point: Point {
      if cell_of(floor, point) is :room(_) { not is_at_edge(marks, point) }
    }
}

// No two rooms are merged: no room is partly inside a sealed area and partly out of it.
pub spec fn rooms_are_connected(floor: Layout, marks: Grid<Mark>) -> Bool {
  every area: [Point], a: Point, b: Point {
    if is_sealed(marks, area)
        and cell_of(floor, a) is :room(_)
        and cell_of(floor, a) == cell_of(floor, b) {
      area.has(a) == area.has(b)
    }
  }
}

// No room is missed: a sealed area that doesn't reach the edge has no outdoors in it.
pub spec fn misses_no_room(floor: Layout, marks: Grid<Mark>) -> Bool {
  every area: [Point], point: Point {
    if is_indoors(marks, area) and area.has(point) { cell_of(floor, point) is not :outdoors }
  }
}

pub spec fn is_layout_of(floor: Layout, marks: Grid<Mark>) -> Bool {
  opaque
  keeps_marks(floor, marks)
    and rooms_are_closed(floor, marks)
    and rooms_are_connected(floor, marks)
    and misses_no_room(floor, marks)
}

// The floor's rooms are numbered from `first` up to, but not including, `end`.
pub spec fn has_rooms(floor: Layout, first: Int, end: Int) -> Bool {
  every x: Int, y: Int {
    if cell_at(floor, x, y) is :room(room) { first <= room < end }
  }
}
