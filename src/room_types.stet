// What the engineers say of each type of room: how it sounds, and who uses it.
import unicode

pub table Sound | is_noisy: Bool | is_quiet: Bool {
  noisy         | true           | false
  quiet         | false          | true
  both          | true           | true
  neutral       | false          | false
}

// Only a private room can be part of an apartment.
pub type Use = private | common | shaft

pub const max_decibels = 200

pub type Decibels = Int where 0 <= it <= max_decibels

// `level` is the noise that a noisy type makes, and `limit` the most that a quiet one may receive.
// Where they don't apply, or weren't read, it makes none and can bear any.
pub data RoomType {
  sound: Sound,
  use: Use,
  level: Decibels = 0,
  limit: Decibels = max_decibels,
  has_common_part: Bool = false,  // Only an open-plan room has parts.
} where not (use is :shaft and sound.is_quiet)

// The type of a room that's each of `parts` at once.
fn open_plan_type(parts: [RoomType]) -> RoomType {
  claim result.sound.is_noisy == any part in parts { part.sound is :noisy | :both }
  claim result.sound.is_quiet == any part in parts { part.sound is :quiet | :both }
  claim result.use == if (any part in parts { part.use is :private }) { :private } else { :common }
  claim result.has_common_part == any part in parts { part.use is :common }

  // It has the highest level of its noisy parts, and the lowest limit of its quiet ones.
  claim every part in parts {
    (not part.sound.is_noisy or part.level <= result.level)
      and (not part.sound.is_quiet or result.limit <= part.limit)
  }

  claim if result.sound.is_noisy {
    any part in parts { part.sound.is_noisy and part.level == result.level }
  } else {
    result.level == 0
  }

  claim if result.sound.is_quiet {
    any part in parts { part.sound.is_quiet and part.limit == result.limit }
  } else {
    result.limit == max_decibels
  }

  noisy = parts.filter(part => part.sound.is_noisy)
  quiet = parts.filter(part => part.sound.is_quiet)
  RoomType {
    sound: sound_of(not noisy.is_empty(), not quiet.is_empty()),
    use: if parts.any(part => part.use is :private) { :private } else { :common },
    level: noisy.map(part => part.level).max() else 0,
    limit: quiet.map(part => part.limit).min() else max_decibels,
    has_common_part: parts.any(part => part.use is :common),
  }
}

pub proof fn the_order_of_parts_is_ignored(parts: [RoomType], shuffled: [RoomType]) {
  require is_permutation(parts, shuffled)

  claim open_plan_type(parts) == open_plan_type(shuffled)
}

table sound_of(is_noisy: Bool, is_quiet: Bool) -> Sound {
  true  | true  => :both
  true  | false => :noisy
  false | true  => :quiet
  false | false => :neutral
}

// `room_type` is none if the table doesn't have the label.
pub data Label { text: Text, room_type: RoomType? }

// A name is kept in the form that unicode.name_key gives it, with one space between its words.
pub type RoomTypes { by_name: Map<Text, RoomType> = Map(), pub readonly most_words: Size = 0 }

pub fn RoomTypes.new() -> RoomTypes { RoomTypes {} }

pub fn RoomTypes.get(self, name: Str) -> RoomType? { @by_name.get(name) }

pub fn RoomTypes.add(edit self, name: Str, room_type: RoomType) {
  @by_name[name] = room_type
  @most_words = max(@most_words, name.words().count())
}

const between_labels = ascii_set(" &")

// Labels that are joined by & are one open-plan label. `phrase` has no two spaces in a row, and has
// a word at each end and between any two &s.
pub fn RoomTypes.labels_in(self, phrase: Str) -> List<Label> {
  if not phrase.has('&') { return @plain_labels(phrase) }

  parts = phrase.split('&').list().flat_map(piece => @plain_labels(piece.trim()))
  if parts.any(part => part.room_type is none) { return [Label { text: phrase, room_type: none }] }

  // The label that's being read begins with `parts[first]`, which is at `start` in the phrase.
  var labels = List<Label>(), first = 0, start = 0, next = 0
  for index, part in parts {
    end = next + part.text.size
    next = phrase.skip(end, between_labels)
    if phrase[end..next].has('&') { continue }

    labels.append(joined_labels(phrase[start..end], parts[first..=index]))
    first = index + 1
    start = next
  }

  labels
}

// A shaft is always walled off, so if one is among the parts, they stay separate labels.
fn joined_labels(text: Str, parts: [Label]) -> List<Label> {
  types = parts.filter_map(part => part.room_type)
  if types.any(known => known.use is :shaft) { return parts }
  [Label { text, room_type: open_plan_type(types) }]
}

// The position of the first & that has a number by itself on one side, and so doesn't join labels.
pub fn RoomTypes.stray_ampersand(self, phrase: Str) -> Size? {
  var ampersand = try phrase.find('&'), start = 0
  for piece in phrase.split('&') {
    if start > 0 { ampersand = start - 1 }
    if @plain_labels(piece.trim()).is_empty() { return ampersand }
    start += piece.size + 1
  }

  none
}

// A phrase with no & is usually one label, but "bed kitchen" is two if the table has each and not
// the pair. A phrase with any word left over is one unknown label, so "dining hall" is never taken
// for "hall".
fn RoomTypes.plain_labels(self, phrase: Str) -> List<Label> {
  words = phrase.words().list()
  var labels = List<Label>(), start = 0
  while start < words.size {
    (word_count, room_type) = @longest_name(words[start..]) else {
      // A number by itself, such as an apartment's, isn't a label.
      if words.all(word => is_room_number(word)) { return [] }
      return [Label { text: phrase, room_type: none }]
    }

    var end = start + word_count
    while end < words.size and is_room_number(words[end]) and @longest_name(words[end..]) is none {
      end += 1
    }

    labels.push(Label { text: words[start..end].join(" "), room_type })
    start = end
  }

  labels
}

// Finds the longest name in the table that `words` begins with, and says how many words it has.
fn RoomTypes.longest_name(self, words: [Str]) -> (Int, RoomType)? {
  for word_count in reverse 1..=min(words.size, @most_words) {
    name = unicode.name_key(words[..word_count].join(" "))
    if (@by_name.get(name) else @by_name.get(without_number(name))) is some(room_type) {
      return (word_count, room_type)
    }
  }

  none
}

// Such as "2" or "2b". With more letters, as in "2nd-bedroom", it may be naming a room.
fn is_room_number(word: Str) -> Bool {
  chars = word.char_list()
  chars.first() is some(first)
    and unicode.is_digit(first)
    and chars.count(char => unicode.is_letter(char)) <= 1
}

// Turns "bed2" or "bed-2" into "bed".
fn without_number(name: Str) -> Str {
  (stem, _) = unicode.split_suffix_where(name, char => unicode.is_digit(char) or char is '-' | '_')
  stem
}
