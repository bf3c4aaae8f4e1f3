// What a label is: how it's spelled in a drawing, and how it's matched to the table of room types.
//
// A phrase is a run of words, with a single space or an & between each two. It may hold one label,
// several or none.
import unicode
import ./room_types { RoomType, RoomTypes, open_plan_type }
import ./source { shown }

// `room_type` is none if the table doesn't have the label.
pub data Label { text: Text, room_type: RoomType? }

// A few letters have no width, since they add to the one before. A phrase needs a cell to start in.
pub fn starts_phrase(char: Char) -> Bool {
  (unicode.is_letter(char) or unicode.is_digit(char)) and unicode.char_width(char) > 0
}

pub fn continues_phrase(chars: [Char], index: Size) -> Bool {
  char = chars[index]
  if is_joining_ampersand(chars, if char == ' ' { index + 1 } else { index }) { return true }
  if char == ' ' or is_inner_punctuation(char) {
    return chars.get(index + 1) is some(next)
      and (unicode.is_letter(next) or unicode.is_digit(next))
  }

  unicode.is_letter(char)
    or unicode.is_digit(char)
    or unicode.category(char) is :nonspacing_mark | :spacing_mark
}

// These may stand inside a word, as in "walk-in".
fn is_inner_punctuation(char: Char) -> Bool { char is '-' | '_' | '\'' | '’' }

// Whether there's an & at `index`, with a word after it and at most one space between them.
fn is_joining_ampersand(chars: [Char], index: Size) -> Bool {
  chars[index..] is ['&', ' ', next, ..] | ['&', next, ..] and starts_phrase(next)
}

pub const misplaced_ampersand = `"&" goes between two labels, on one line and with at most one `
  + `space on each side, as in "bed 1 & bed 2"`

// Says why no label in a drawing could match a room type's name, whose words have single spaces
// between them. Returns none if one could.
pub fn name_flaw(name: Str) -> Text? {
  if name.has('&') { return `"&" joins two labels, so give each its own row` }

  // A label can't end in an apostrophe, but its number is dropped, so "kids'2" matches "kids'".
  var chars = name.char_list()
  if chars.last() is some('\'' | '’') { chars.push('2') }

  for index, char in chars {
    if index == 0 or chars[index - 1] == ' ' {
      if not starts_word(chars, index) { return "{shown(char)} can't start a word of a label" }
    } else if char != ' ' and not continues_phrase(chars, index) {
      if is_inner_punctuation(char) { return "{shown(char)} needs a letter or a digit after it" }
      return "{shown(char)} can't be part of a label"
    }
  }

  none
}

fn starts_word(chars: [Char], index: Size) -> Bool {
  if index == 0 { starts_phrase(chars[0]) } else { continues_phrase(chars, index - 1) }
}

// An & that has a number by itself on one side, and so doesn't join two labels. Only the table can
// tell, since it may have a number as a room's name.
pub data StrayAmpersand { cells_before: Int }

// Labels that are joined by &, and the text that they were typed as.
data Chain { text: Text, parts: List<Label> }

// Labels that are joined by & are one open-plan label. `phrase` has no two spaces in a row, and has
// a word at each end and between any two &s.
pub fn in_phrase(types: RoomTypes, phrase: Str) -> List<Label> {
  if not phrase.has('&') { return plain_labels(types, phrase) }

  pieces = phrase.split('&').list()
  var chains = List<Chain>()
  for index, piece in pieces {
    found = plain_labels(types, piece.trim())
    if found.is_empty() { fail stray_ampersand_beside(pieces, index) }
    for at, label in take found {
      // An & joins the first label after it to the last one before it.
      if at == 0 and edit chains.last() is some(chain) {
        chain.text.add(ampersand_between(pieces[index - 1], piece))
        chain.text.add(label.text)
        chain.parts.push(label)
      } else {
        chains.push(Chain { text: label.text, parts: [label] })
      }
    }
  }

  if chains.any(chain => chain.parts.any(part => part.room_type is none)) {
    return [Label { text: phrase, room_type: none }]
  }

  chains.flat_map(chain => chain.labels())
}

// The & before that piece of a phrase, or after it if it's the first.
fn stray_ampersand_beside(pieces: [Str], index: Size) -> StrayAmpersand {
  before = pieces[..max(index, 1)].join("&")
  StrayAmpersand { cells_before: before.char_list().sum(char => unicode.char_width(char)) }
}

// The & between two pieces of a phrase, with the spaces that were typed beside it.
fn ampersand_between(left: Str, right: Str) -> Str {
  match (left.ends_with(" "), right.starts_with(" ")) {
    (false, false) => "&"
    (false, true) => "& "
    (true, false) => " &"
    (true, true) => " & "
  }
}

// A shaft is always walled off, so if one is among the parts, they stay separate labels.
fn Chain.labels(self) -> List<Label> {
  types = @parts.filter_map(part => part.room_type)
  if types.any(known => known.use is :shaft) { return @parts }
  [Label { text: @text, room_type: open_plan_type(types) }]
}

// A phrase with no & is usually one label, but "bed kitchen" is two if the table has each and not
// the pair. A phrase with any word left over is one unknown label, so "dining hall" is never taken
// for "hall".
fn plain_labels(types: RoomTypes, phrase: Str) -> List<Label> {
  words = phrase.words().list()
  var labels = List<Label>(), start = 0
  while start < words.size {
    (word_count, room_type) = longest_name(types, words[start..]) else {
      // A number by itself, such as an apartment's, isn't a label.
      if words.all(word => is_room_number(word)) { return [] }
      return [Label { text: phrase, room_type: none }]
    }

    var end = start + word_count
    while end < words.size
        and is_room_number(words[end])
        and longest_name(types, words[end..]) is none {
      end += 1
    }

    labels.push(Label { text: words[start..end].join(" "), room_type })
    start = end
  }

  labels
}

// Finds the longest name in the table that `words` begins with, and says how many words it has.
fn longest_name(types: RoomTypes, words: [Str]) -> (Int, RoomType)? {
  for word_count in reverse 1..=min(words.size, types.most_words) {
    name = unicode.name_key(words[..word_count].join(" "))
    if (types.get(name) else types.get(without_number(name))) is some(room_type) {
      return (word_count, room_type)
    }
  }

  none
}

// Such as "2" or "2b". With more letters, as in "2nd-bedroom", it may be naming a room.
fn is_room_number(word: Str) -> Bool {
  chars = word.char_list()
  chars.first() is some(first)
    and unicode.is_digit(first)
    and chars.count(char => unicode.is_letter(char)) <= 1
}

// Turns "bed2" or "bed-2" into "bed".
fn without_number(name: Str) -> Str {
  (stem, _) = unicode.split_suffix_where(name, char => unicode.is_digit(char) or char is '-' | '_')
  stem
}
