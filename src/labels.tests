import ./room_types { Sound, Use }
import ./samples
import ./type_table

const sample = """
  room,sound,use
  bed,quiet,private
  living,neutral,private
  Living  Room,noisy,private
  hall,neutral,common
  café,both,common
  duct,neutral,shaft
  """

// Gives each label with its sound.
fn labels(phrase: Str) -> List<Text> {
  in_phrase(type_table.parse("types", sample), phrase)
    .map(label => "{label.text}: {label.room_type?.sound.name else "unknown"}")
}

test "a label matches whatever its case, and may have a number" {
  label = each("bed", "BED", "bed2", "bed-2", "Bed 2", "bed 2b")
  expect labels(label) == ["{label}: quiet"]
  expect labels("CAFE\u{301}") == ["CAFE\u{301}: both"]
}

test "the longest name wins" {
  expect labels("living room") == ["living room: noisy"]
  expect labels("living") == ["living: neutral"]
}

test "two names in one phrase are two labels" {
  expect labels("bed 1 living room") == ["bed 1: quiet", "living room: noisy"]
}

test "a phrase with a word that isn't in the table is unknown" {
  phrase = each("dining hall", "bed kitchn", "bedroom")
  expect labels(phrase) == ["{phrase}: unknown"]
}

test "a number by itself isn't a label" { expect labels(each("204", "2b", "3 4")) == [] }

test "a number may be in any script" {
  number = each("２", "٢", "२")
  label = each("bed{number}", "bed-{number}", "bed {number}")
  expect labels(label) == ["{label}: quiet"] and labels(number) == []
}

test "labels that are joined by & are one, which is named as it was typed" {
  (bed, living) = (each("bed", "Bed 2", "bed-2"), each("living room", "CAFE\u{301}"))
  ampersand = each("&", " &", "& ", " & ")
  label =
    each("{bed}{ampersand}{living}", "{living}{ampersand}{bed}", "hall & {bed}{ampersand}{living}")
  expect labels(label) == ["{label}: both"]
}

test "an & joins just the labels beside it" {
  expect labels("bed 2 living&hall café") == ["bed 2: quiet", "living&hall: neutral", "café: both"]
  expect labels("hall & bed café &hall") == ["hall & bed: quiet", "café &hall: both"]
  expect labels("duct bed & hall") == ["duct: neutral", "bed & hall: quiet"]
}

test "an open-plan label with an unknown part is one unknown label, even with a shaft" {
  phrase = each("bed & dining", "dining&bed", "duct & dining & bed", "hall bed & dining")
  expect labels(phrase) == ["{phrase}: unknown"]
}

test "a shaft leaves all the parts of an open-plan label separate" {
  expect labels("bed 2&hall & duct") == ["bed 2: quiet", "hall: neutral", "duct: neutral"]
  expect labels("duct & duct") == ["duct: neutral", "duct: neutral"]
}

fn type_of(phrase: Str) -> (Sound, Use, Int, Int) {
  types = type_table.parse("types", samples.types_csv, reads_decibels: true)
  [Label { room_type: some(known), .. }] =
    in_phrase(types, phrase) else panic("not one known label")
  (known.sound, known.use, known.level, known.limit)
}

test "an open-plan room has its parts' worst level and limit, and is private if any is" {
  expect type_of(each("kit & den & bed", "bed & kit & den")) == (:both, :private, 85, 30)
  expect type_of(each("kit & gym", "gym & kit")) == (:noisy, :private, 95, 200)
  expect type_of(each("way & gym", "gym & way")) == (:noisy, :common, 95, 200)
  expect type_of("hall & bed") == (:quiet, :private, 0, 30)
  expect type_of("way & way") == (:neutral, :common, 0, 200)
}
