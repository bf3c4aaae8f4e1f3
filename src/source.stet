// Places in the input files, and the mistakes that stop a run.
import unicode

// Lines and columns count from 1, as in an editor.
pub data Place { file: Text, line: Int, column: Int = 1 }

pub fn Place.text(self) -> Text { "{@file}:{@line}:{@column}" }

pub data InputError { place: Place, message: Text }

pub fn InputError.text(self) -> Text { "{@place.text()}: {@message}" }

// A character as a message gives it.
pub fn shown(char: Char) -> Text {
  if unicode.is_printable(char) { "\"{char}\"" } else { "U+{Int(char).hex(4).upper_ascii()}" }
}
