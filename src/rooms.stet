// What a room's labels say about it.
import ./labels { Label }
import ./room_types { Decibels, Use, max_decibels }
import ./source { Place }

// `place` is where its first label is, or its first cell if it has none.
pub type Room {
  pub readonly floor: i32,
  pub readonly labels: List<Label> = [],
  pub readonly place: Place,
  pub readonly area: Int,
  pub readonly level: Decibels = 0,
  pub readonly limit: Decibels = max_decibels,
  has_noisy_label: Bool = false,
  has_quiet_label: Bool = false,
}
  claim @has_noisy_label == any label in @labels { label.room_type?.sound is some(:noisy | :both) }
  claim @has_quiet_label == any label in @labels { label.room_type?.sound is some(:quiet | :both) }

  // It has the highest level of its noisy labels, and the lowest limit of its quiet ones.
  claim every label in @labels {
    (level_of(label) else 0) <= @level and @limit <= (limit_of(label) else max_decibels)
  }
  claim if @has_noisy_label {
    any label in @labels { level_of(label) == @level }
  } else {
    @level == 0
  }
  claim if @has_quiet_label {
    any label in @labels { limit_of(label) == @limit }
  } else {
    @limit == max_decibels
  }

spec fn level_of(label: Label) -> Decibels? {
  if label.room_type is some(known) and known.sound is :noisy | :both { known.level } else { none }
}

spec fn limit_of(label: Label) -> Decibels? {
  if label.room_type is some(known) and known.sound is :quiet | :both { known.limit } else { none }
}

pub fn Room.new(floor: i32, corner: Place, area: Int) -> Room {
  Room { floor, place: corner, area }
}

pub fn Room.add_label(edit self, take label: Label, place: Place) {
  claim @labels == old @labels + [old label]

  if @labels.is_empty() { @place = place }
  if label.room_type is some(known) {
    if known.sound.is_noisy {
      @has_noisy_label = true
      @level = max(@level, known.level)
    }

    if known.sound.is_quiet {
      @has_quiet_label = true
      @limit = min(@limit, known.limit)
    }
  }

  @labels.push(label)
}

pub type Flaw = no_label | unknown_label | missing_wall

pub fn Room.flaw(self) -> Flaw? {
  match @labels {
    [] => :no_label
    [label] => if label.room_type is none { :unknown_label } else { none }
    else => :missing_wall
  }
}

// A room with a flaw has no known use. It might be the hallway, or parts of two apartments.
pub fn Room.use(self) -> Use? {
  [label] = @labels else return none
  label.room_type?.use
}

pub fn Room.is_private(self) -> Bool {
  claim result == @is_used_as(:private)

  @use() == :private
}

// An open-plan room such as "entry & hallway".
pub fn Room.is_partly_common(self) -> Bool {
  claim result == (@is_used_as(:private) and @labels[0].room_type?.has_common_part == true)

  @labels is [label]
    and label.room_type is some(known)
    and known.use is :private
    and known.has_common_part
}

pub fn Room.is_wholly_private(self) -> Bool { @is_private() and not @is_partly_common() }

pub fn Room.is_shaft(self) -> Bool {
  claim result == @is_used_as(:shaft)

  @use() == :shaft
}

// The room has just one label, and the table gives it that use.
pub spec fn Room.is_used_as(self, use: Use) -> Bool {
  @labels.size == 1 and @labels[0].room_type is some(known) and known.use == use
}

// These two are asked for each of a room's boundaries, so they mustn't slow down with more labels.
pub fn Room.is_noisy(self) -> Bool {
  claim result == any label in @labels { label.room_type?.sound is some(:noisy | :both) }

  @has_noisy_label
}

pub fn Room.is_quiet(self) -> Bool {
  claim result == any label in @labels { label.room_type?.sound is some(:quiet | :both) }

  @has_quiet_label
}

pub fn Room.name(self) -> Text {
  if @labels.is_empty() { "(no label)" } else { @labels.map(label => label.text).join(" + ") }
}
