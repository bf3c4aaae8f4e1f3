// How a label is spelled.
import unicode
import ./source { shown }

// A few letters have no width, since they add to the one before. A phrase needs a cell to start in.
pub fn starts_phrase(char: Char) -> Bool {
  (unicode.is_letter(char) or unicode.is_digit(char)) and unicode.char_width(char) > 0
}

pub fn continues_phrase(chars: [Char], index: Size) -> Bool {
  char = chars[index]
  if is_joining_ampersand(chars, if char == ' ' { index + 1 } else { index }) { return true }
  if char == ' ' or is_inner_punctuation(char) {
    return chars.get(index + 1) is some(next)
      and (unicode.is_letter(next) or unicode.is_digit(next))
  }

  unicode.is_letter(char)
    or unicode.is_digit(char)
    or unicode.category(char) is :nonspacing_mark | :spacing_mark
}

// These may stand inside a word, as in "walk-in".
fn is_inner_punctuation(char: Char) -> Bool { char is '-' | '_' | '\'' | '’' }

// Whether there's an & at `index`, with a word after it and at most one space between them.
fn is_joining_ampersand(chars: [Char], index: Size) -> Bool {
  chars[index..] is ['&', ' ', next, ..] | ['&', next, ..] and starts_phrase(next)
}

pub const misplaced_ampersand = `"&" goes between two labels, on one line and with at most one `
  + `space on each side, as in "bed 1 & bed 2"`

// Says why no label in a drawing could match a room type's name, whose words have single spaces
// between them. Returns none if one could.
pub fn name_flaw(name: Str) -> Text? {
  if name.has('&') { return `"&" joins two labels, so give each its own row` }

  // A label can't end in an apostrophe, but its number is dropped, so "kids'2" matches "kids'".
  var chars = name.char_list()
  if chars.last() is some('\'' | '’') { chars.push('2') }

  for index, char in chars {
    if index == 0 or chars[index - 1] == ' ' {
      if not starts_word(chars, index) { return "{shown(char)} can't start a word of a label" }
    } else if char != ' ' and not continues_phrase(chars, index) {
      if is_inner_punctuation(char) { return "{shown(char)} needs a letter or a digit after it" }
      return "{shown(char)} can't be part of a label"
    }
  }

  none
}

fn starts_word(chars: [Char], index: Size) -> Bool {
  if index == 0 { starts_phrase(chars[0]) } else { continues_phrase(chars, index - 1) }
}
