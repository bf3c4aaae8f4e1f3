// Reads the engineers' CSV tables, whose first line names the columns.
import csv
import unicode
import ./source { InputError, Place }

pub type Row { file: Str, reader: read csv.Reader }

// Skips blank rows. The table has to have all of `columns`, in any order, and may have others.
pub fn each_row(file: Str, text: Str, columns: [Str], handle: fn(Row) fails InputError) {
  read_rows(file, text, columns, handle) catch csv.ParseError(e) {
    fail InputError { place: Place { file, line: e.line }, message: "{e.kind.message()}" }
  }
}

fn read_rows(file: Str, text: Str, columns: [Str], handle: fn(Row) fails InputError) {
  var reader = csv.named_reader(text, ',')
  reader.rename_columns(name => unicode.name_key(name))
  if not columns.all(column => reader.names.has(column)) {
    last = columns.size - 1
    names = "{columns[..last].join(", ")} and {columns[last]}"
    fail InputError {
      place: Place { file, line: 1 },
      message: "the first line has to name the columns {names}",
    }
  }

  while reader.next() {
    if not reader.row.all(cell => cell.is_blank()) { handle(Row { file, reader }) }
  }
}

// The cell as it was typed, without the spaces around it.
pub fn Row.text(self, column: Str) -> Text {
  unicode.trim(@reader.get(column) else panic("the columns were checked"))
}

// The cell in a form that's the same whatever its case and spacing.
pub fn Row.key(self, column: Str) -> Text {
  unicode.words(unicode.name_key(@text(column))).map(word => Text(word)).join(" ")
}

pub fn Row.number(self, column: Str, most: Int) -> Int {
  claim if succeeds { 0 <= result <= most }

  if @text(column).parse_digits(10) is some(number) and number <= most { return number }
  fail @error("{column} has to be a whole number from 0 to {most}")
}

pub fn Row.error(self, message: Str) -> InputError {
  InputError { place: Place { file: @file, line: @reader.line }, message }
}
