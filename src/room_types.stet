// What the engineers say of each type of room: how it sounds, and who uses it.

pub table Sound | is_noisy: Bool | is_quiet: Bool {
  noisy         | true           | false
  quiet         | false          | true
  both          | true           | true
  neutral       | false          | false
}

// Only a private room can be part of an apartment.
pub type Use = private | common | shaft

pub const max_decibels = 200

pub type Decibels = Int where 0 <= it <= max_decibels

// `level` is the noise that a noisy type makes, and `limit` the most that a quiet one may receive.
// Where they don't apply, or weren't read, it makes none and can bear any.
pub data RoomType {
  sound: Sound,
  use: Use,
  level: Decibels = 0,
  limit: Decibels = max_decibels,
  has_common_part: Bool = false,  // Only an open-plan room has parts.
} where not (use is :shaft and sound.is_quiet)

// The type of a room that's each of `parts` at once.
pub fn open_plan_type(parts: [RoomType]) -> RoomType {
  claim result.sound.is_noisy == any part in parts { part.sound is :noisy | :both }
  claim result.sound.is_quiet == any part in parts { part.sound is :quiet | :both }
  claim result.use == if (any part in parts { part.use is :private }) { :private } else { :common }
  claim result.has_common_part == any part in parts { part.use is :common }

  // It has the highest level of its noisy parts, and the lowest limit of its quiet ones.
  claim every part in parts {
    (not part.sound.is_noisy or part.level <= result.level)
      and (not part.sound.is_quiet or result.limit <= part.limit)
  }

  claim if result.sound.is_noisy {
    any part in parts { part.sound.is_noisy and part.level == result.level }
  } else {
    result.level == 0
  }

  claim if result.sound.is_quiet {
    any part in parts { part.sound.is_quiet and part.limit == result.limit }
  } else {
    result.limit == max_decibels
  }

  noisy = parts.filter(part => part.sound.is_noisy)
  quiet = parts.filter(part => part.sound.is_quiet)
  RoomType {
    sound: sound_of(not noisy.is_empty(), not quiet.is_empty()),
    use: if parts.any(part => part.use is :private) { :private } else { :common },
    level: noisy.map(part => part.level).max() else 0,
    limit: quiet.map(part => part.limit).min() else max_decibels,
    has_common_part: parts.any(part => part.use is :common),
  }
}

pub proof fn the_order_of_parts_is_ignored(parts: [RoomType], shuffled: [RoomType]) {
  require is_permutation(parts, shuffled)

  claim open_plan_type(parts) == open_plan_type(shuffled)
}

table sound_of(is_noisy: Bool, is_quiet: Bool) -> Sound {
  true  | true  => :both
  true  | false => :noisy
  false | true  => :quiet
  false | false => :neutral
}

// A name is kept in the form that unicode.name_key gives it, with one space between its words.
pub type RoomTypes { by_name: Map<Text, RoomType> = Map(), pub readonly most_words: Size = 0 }

pub fn RoomTypes.new() -> RoomTypes { RoomTypes {} }

pub fn RoomTypes.get(self, name: Str) -> RoomType? { @by_name.get(name) }

pub fn RoomTypes.add(edit self, name: Str, room_type: RoomType) {
  @by_name[name] = room_type
  @most_words = max(@most_words, name.words().count())
}
