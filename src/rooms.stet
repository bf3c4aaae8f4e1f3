// What a room's labels say about it.
import cost
import ./room_types { Label, Use }
import ./source { Place }

// `place` is where its first label is, or its first cell if it has none.
pub data Room { floor: i32, labels: List<Label>, place: Place, area: Int }

pub type Flaw = no_label | unknown_label | missing_wall

pub fn Room.flaw(self) -> Flaw? {
  match @labels {
    [] => :no_label
    [label] => if label.room_type is none { :unknown_label } else { none }
    else => :missing_wall
  }
}

// A room with a flaw has no known use. It might be the hallway, or parts of two apartments.
pub fn Room.use(self) -> Use? {
  [label] = @labels else return none
  label.room_type?.use
}

pub fn Room.is_private(self) -> Bool {
  claim result == @is_used_as(:private)

  @use() == :private
}

pub fn Room.is_shaft(self) -> Bool {
  claim result == @is_used_as(:shaft)

  @use() == :shaft
}

// The room has just one label, and the table gives it that use.
pub spec fn Room.is_used_as(self, use: Use) -> Bool {
  @labels.size == 1 and @labels[0].room_type is some(known) and known.use == use
}

// These two are asked for each of a room's boundaries, so they mustn't slow down with more labels.
pub fn Room.is_noisy(self) -> Bool {
  claim result == any label in @labels { label.room_type?.sound is some(:noisy | :both) }
  claim cost.steps() <= 10

  @labels.any(label => label.room_type is some(known) and known.sound.is_noisy)
}

pub fn Room.is_quiet(self) -> Bool {
  claim result == any label in @labels { label.room_type?.sound is some(:quiet | :both) }
  claim cost.steps() <= 10

  @labels.any(label => label.room_type is some(known) and known.sound.is_quiet)
}

pub fn Room.name(self) -> Text {
  if @labels.is_empty() { "(no label)" } else { @labels.map(label => label.text).join(" + ") }
}
