import ./samples

fn phrases_in(row: Str) -> List<(Text, Int)> {
  parse("plan", "floor 1\n@\n{row}")[0].phrases.map(phrase => (phrase.text, phrase.at.x))
}

fn error_in(text: Str) -> Text {
  _ = parse("plan", text) catch e { return e.text() }
  "no error"
}

test "each heading starts a floor" {
  floors = parse("plan", "\u{feff}; A tower\r\n\r\nFloor -1\r\n@-+\r\n\r\nfloor 2 ; top\r\n .|/@")
  expect floors.map(floor => floor.number) == [-1, 2]
  expect floors[0].marks.rows == [[:column, :wall, :wall], []]
  expect floors[1].marks.rows == [[:space, :space, :wall, :door, :column]]
  expect floors[1].column == Point { x: 4, y: 0 }
}

test "a comment's line leaves no gap in the walls" {
  floor = parse("plan", "floor 1\n|\n  ; the lift goes here\n│@ ; and not here")[0]
  expect floor.marks.rows == [[:wall], [:wall, :column]]
  expect floor.place(floor.column).text() == "plan:4:2"
}

// Each whitespace character that a drawing accepts inside a row.
fn accepted_spaces() -> List<Char> {
  List
    .filled_by(0x1_0000, code => u32(code))
    .filter_map(code => Char.of(code))
    .filter(
      char => char.is_space() and char != '\n' and error_in("floor 1\n@{char}|") == "no error"
    )
}

// A plan with the same line above each of its own.
fn parse_with_extra(line: Str) -> List<Drawing> {
  lines = ["floor 1", "@---+", "|bed|", "+---+", "", "floor 2", "@"]
  parse("plan", lines.map(own => "{line}\n{own}\n").join(""))
}

test "indenting a comment with any spaces that a drawing accepts changes nothing" {
  spaces = accepted_spaces()
  expect spaces.size >= 3
  for first in spaces {
    for indent in ["{first}"] + spaces.map(second => "{first}{second}") {
      expect parse_with_extra("{indent}; a note") == parse_with_extra("; a note")
    }
  }
}

test "a line of dots is a row even with a comment, and so is a line of spaces without one" {
  line = each(".; a note", " . ; a note", " ", "\u{a0}", "\u{3000}")
  expect parse("plan", "floor 1\n{line}\n@")[0].column == Point { x: 0, y: 1 }
}

// The drawing as it's read, with # for a wall, D for a door and . for a space.
fn read_as(lines: [Str]) -> List<Text> {
  rows = parse("plan", "floor 1\n{lines.join("\n")}")[0].marks.rows
  rows.map(row => row.map(mark => [".", "#", "D", "@"][Int(mark)]).join(""))
}

test "a slash is a wall only if the same one is next along its own slope" {
  expect read_as([`@ / \`, ` /   \`]) == ["@.#.#", ".#...#"]
  expect read_as([`@ \ /`, ` \   /`]) == ["@.D.D", ".D...D"]
  expect read_as([`@ / \`, ` \   /`]) == ["@.D.D", ".D...D"]
  expect read_as(["@   /", "", "  /"]) == ["@...D", "", "..D"]
}

test "a slash that's set in a straight wall is a door, though it still continues a slanting one" {
  expect read_as([`@/-`, `/`]) == ["@D#", "#"]
  expect read_as([`@  |`, `   /`, `  /\`]) == ["@..#", "...D", "..#D"]
}

test "a phrase ends at a wall, a door or two spaces" {
  expect phrases_in("|living room 2|bed/wc  hall")
    == [("living room 2", 1), ("bed", 15), ("wc", 19), ("hall", 23)]
  expect phrases_in("--walk-in--maid's room |") == [("walk-in", 2), ("maid's room", 11)]
}

test "an & between two words is part of their phrase" {
  phrase = "bed 2{each("&", " &", "& ", " & ")}書斎 & wc"
  expect phrases_in("|{phrase}|") == [(phrase, 1)]
}

test "any other & is refused" {
  row = each(
    "|bed &",
    "|bed & |kit",
    "|bed &  kit",
    "|be  & kit",
    "|bed && kit",
    "|bed & & kit",
    "|bed &-kit",
    "|bed-&kit",
    "|bed.&.kit",
    "|bed &\u{a0}kit",
    "|bed &\u{1161}",
    "|bed/& kit",
    "|    &",
  )
  expect error_in("floor 1\n@\n{row}\n|kit") == "plan:3:6: {samples.ampersand_refusal}"
}

test "cells follow the width on screen" {
  expect phrases_in("|寝室|cafe\u{301}|wc") == [("寝室", 1), ("cafe\u{301}", 6), ("wc", 11)]
}

test "a Korean label is as wide when its syllables are stored as separate letters" {
  bedroom = unicode.nfd("침실")
  expect phrases_in("|{bedroom}|wc") == [(bedroom, 1), ("wc", 6)]
}

test "whatever character is accepted, the wall after it is where the screen shows it" {
  before = each("", "a", "a ", "a & ")
  for code in 0..0x2_0000 {
    char = Char.of(u32(code)) else continue
    line = Line { text: "|{before}{char}|", place: Place { file: "plan", line: 1 } }
    var phrases = List<Phrase>()
    row = read_row(line, 0, edit phrases) catch _ { continue }
    expect (code, row.size) == (code, unicode.display_width(line.text))
    expect phrases.all(phrase => row[phrase.at.x] is :space)
  }
}

test "a mistake is refused with its place" {
  expect error_in("; nothing") == "plan:1:1: this file has no floors"
  expect error_in("\n@--+") == `plan:2:1: expected a heading such as "floor 1" first`
  expect error_in(each("floor", "floor two", "floor 1 2", "floor 99999999999"))
    == `plan:1:1: a heading is "floor" and a whole number, as in "floor 1"`
  expect error_in("floor 1\n+-+")
    == "plan:1:1: floor 1 has no @ to mark the column that it's aligned on"
  expect error_in("floor 1\n@-+\n+-@")
    == "plan:3:3: floor 1 has a second @, but only one column can be marked"
  expect error_in("floor 1\n@\t|") == "plan:2:2: a tab has no fixed width, so use spaces"
  expect error_in("floor 1\n@__")
    == `plan:2:2: "_" isn't a wall (+ - | # =), a door (/), the column (@) or part of a label`
  expect error_in("floor 1\n@\u{1b}").starts_with("plan:2:2: U+001B isn't a wall")
}
