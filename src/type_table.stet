// Reads the engineers' table of room types.
import ./labels
import ./room_types { RoomType, RoomTypes, Sound, Use, max_decibels }
import ./tables { Row }

// Without `reads_decibels`, the columns level and limit are ignored.
pub fn parse(file: Str, text: Str, reads_decibels: Bool = false) -> RoomTypes {
  var columns: List<Str> = ["room", "sound", "use"]
  if reads_decibels { columns.extend(["level", "limit"]) }

  var types = RoomTypes()
  tables.each_row(file, text, columns, row => add_row(edit types, row, reads_decibels))
  types
}

fn add_row(edit types: RoomTypes, row: Row, reads_decibels: Bool) {
  name = row.key("room")
  if name.is_empty() { fail row.error("the room has no name") }
  if labels.name_flaw(name) is some(flaw) {
    fail row.error("no label can match \"{name}\": {flaw}")
  }

  if types.get(name) is not none { fail row.error("\"{name}\" is listed twice") }

  sound = Sound.from_name(row.key("sound"))
    else fail row.error("sound has to be noisy, quiet, both or neutral")
  use = Use.from_name(row.key("use")) else fail row.error("use has to be private, common or shaft")
  if use is :shaft and sound.is_quiet { fail row.error("a shaft has to be noisy or neutral") }

  var room_type = RoomType { sound, use }
  if reads_decibels and sound.is_noisy { room_type.level = row.number("level", max_decibels) }
  if reads_decibels and sound.is_quiet { room_type.limit = row.number("limit", max_decibels) }

  types.add(name, room_type)
}
