// Reads the text of a plan file as one drawing for each floor.
import unicode
import ./grid { Grid, Point }
import ./labels
import ./source { InputError, Place, shown }

pub type Mark = space | wall | door | column

// What was typed in a cell. Whether a slash is a wall or a door depends on the cells around it.
type Symbol = space | wall | column | slash | backslash

// Words such as "living room 2" or "kitchen & living". `at` is their first cell.
pub data Phrase { text: Text, at: Point }

pub data Drawing {
  number: i32,
  heading: Place,
  marks: Grid<Mark>,
  line_numbers: List<Int>,  // One for each row, since lines that only hold a comment aren't rows.
  phrases: List<Phrase>,
  column: Point,
}

pub fn Drawing.place(self, point: Point) -> Place {
  Place { file: @heading.file, line: @line_numbers[point.y], column: point.x + 1 }
}

// A floor's heading and the lines below it, with their comments removed.
data Section { number: i32, heading: Place, lines: List<Line> = [] }
data Line { text: Text, place: Place }

pub fn parse(file: Str, text: Str) -> List<Drawing> { sections(file, text).map(s => draw(s)) }

fn sections(file: Str, text: Str) -> List<Section> {
  var found = List<Section>()
  for index, whole_line in text.trim_prefix("\u{feff}").lines() {
    place = Place { file, line: index + 1 }
    (before_comment, comment) = whole_line.cut(';')
    line = before_comment.trim_end()
    is_only_comment = comment is not none and line.chars.all(char => is_drawing_space(char))
    if is_only_comment or (line.is_empty() and found.is_empty()) { continue }

    if floor_number(line, place) is some(number) {
      found.push(Section { number, heading: place })
    } else {
      edit section = found.last()
        else fail InputError { place, message: `expected a heading such as "floor 1" first` }
      section.lines.push(Line { text: line, place })
    }
  }

  if found.is_empty() {
    fail InputError { place: Place { file, line: 1 }, message: "this file has no floors" }
  }

  found
}

// Returns none if the line isn't a heading.
fn floor_number(line: Str, place: Place) -> i32? {
  words = line.words().list()
  if not (try words.first()).equals_no_case_ascii("floor") { return none }
  if words is [_, digits] and digits.to_int() is some(whole) and i32.of(whole) is some(number) {
    return number
  }

  fail InputError { place, message: `a heading is "floor" and a whole number, as in "floor 1"` }
}

fn draw(section: Section) -> Drawing {
  var typed = Grid<Symbol> {}, phrases = List<Phrase>(), column: Point? = none
  for y, line in section.lines {
    row = read_row(line, y, edit phrases)
    for x, symbol in row {
      if symbol is not :column { continue }
      if column is not none {
        fail InputError {
          place: Place { ..line.place, column: x + 1 },
          message: "floor {section.number} has a second @, but only one column can be marked",
        }
      }

      column = Point { x, y }
    }

    typed.rows.push(row)
  }

  Drawing {
    number: section.number,
    heading: section.heading,
    marks: marks_of(typed),
    line_numbers: section.lines.map(line => line.place.line),
    phrases,
    column: column else fail InputError {
      place: section.heading,
      message: "floor {section.number} has no @ to mark the column that it's aligned on",
    },
  }
}

// A character takes as many cells as it does on screen, so what lines up there lines up here.
fn read_row(line: Line, y: Int, edit phrases: List<Phrase>) -> List<Symbol> {
  chars = line.text.char_list()
  var row = List<Symbol>(), is_in_phrase = false
  for index, char in chars {
    x = row.size
    if is_in_phrase and labels.continues_phrase(chars, index) {
      phrases[phrases.size - 1].text.push_char(char)
    } else {
      is_in_phrase = labels.starts_phrase(char)
      if is_in_phrase { phrases.push(Phrase { text: "{char}", at: Point { x, y } }) }
    }

    symbol = if is_in_phrase {
      Symbol.space
    } else {
      symbol_for(char) else fail InputError {
        place: Place { ..line.place, column: x + 1 },
        message: refusal(char),
      }
    }

    row.grow_by(unicode.char_width(char), symbol)
  }

  row
}

// A plain, no-break or full-width space.
fn is_drawing_space(char: Char) -> Bool { char is ' ' | '\u{a0}' | '\u{3000}' }

fn symbol_for(char: Char) -> Symbol? {
  if is_drawing_space(char) { return :space }
  match char {
    '.' => :space
    '+' | '-' | '|' | '#' | '=' | '\u{2500}'..='\u{259f}' => :wall  // Box drawing and blocks.
    '/' => :slash
    '\\' => :backslash
    '@' => :column
    else => none
  }
}

fn refusal(char: Char) -> Text {
  if char == '\t' { return "a tab has no fixed width, so use spaces" }
  if char == '&' { return labels.misplaced_ampersand }
  "{shown(char)} isn't a wall (+ - | # =), a door (/), the column (@) or part of a label"
}

fn marks_of(typed: Grid<Symbol>) -> Grid<Mark> {
  rows = List.filled_by(typed.rows.size, y => {
    List.filled_by(typed.rows[y].size, x => mark_at(typed, x, y))
  })

  Grid { rows }
}

fn mark_at(typed: Grid<Symbol>, x: Int, y: Int) -> Mark {
  match symbol_at(typed, x, y) {
    :space => :space
    :wall => :wall
    :column => :column
    :slash | :backslash => if is_slanting_wall(typed, x, y) { :wall } else { :door }
  }
}

// A slash is a wall if the next cell along its slope has the same one, unless it's set in a
// straight wall, as the doors on the two sides of a corner are.
fn is_slanting_wall(typed: Grid<Symbol>, x: Int, y: Int) -> Bool {
  slash = symbol_at(typed, x, y)
  lean = if slash is :slash { 1 } else { -1 }
  is_continued =
    symbol_at(typed, x + lean, y - 1) == slash or symbol_at(typed, x - lean, y + 1) == slash
  is_in_straight_wall = (is_drawn(typed, x - 1, y) and is_drawn(typed, x + 1, y))
    or (is_drawn(typed, x, y - 1) and is_drawn(typed, x, y + 1))
  is_continued and not is_in_straight_wall
}

fn is_drawn(typed: Grid<Symbol>, x: Int, y: Int) -> Bool { symbol_at(typed, x, y) is not :space }

fn symbol_at(typed: Grid<Symbol>, x: Int, y: Int) -> Symbol {
  typed.get(Point { x, y }) else :space
}
