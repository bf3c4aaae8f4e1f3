import ./drawings
import ./samples

const sample = """
  room,sound,use
  bed,quiet,private
  living,neutral,private
  Living  Room,noisy,private
  hall,neutral,common
  café,both,common
  duct,neutral,shaft
  """

// Gives each label with its sound.
fn labels(phrase: Str) -> List<Text> {
  parse("types", sample)
    .labels_in(phrase)
    .map(label => { "{label.text}: {label.room_type?.sound.name else "unknown"}" })
}

fn error_in(text: Str, reads_decibels: Bool = false) -> Text {
  _ = parse("types", text, reads_decibels) catch e { return e.text() }
  "no error"
}

test "a label matches whatever its case, and may have a number" {
  label = each("bed", "BED", "bed2", "bed-2", "Bed 2", "bed 2b")
  expect labels(label) == ["{label}: quiet"]
  expect labels("CAFE\u{301}") == ["CAFE\u{301}: both"]
}

test "the longest name wins" {
  expect labels("living room") == ["living room: noisy"]
  expect labels("living") == ["living: neutral"]
}

test "two names in one phrase are two labels" {
  expect labels("bed 1 living room") == ["bed 1: quiet", "living room: noisy"]
}

test "a phrase with a word that isn't in the table is unknown" {
  phrase = each("dining hall", "bed kitchn", "bedroom")
  expect labels(phrase) == ["{phrase}: unknown"]
}

test "a number by itself isn't a label" { expect labels(each("204", "2b", "3 4")) == [] }

test "a number may be in any script" {
  number = each("２", "٢", "२")
  label = each("bed{number}", "bed-{number}", "bed {number}")
  expect labels(label) == ["{label}: quiet"] and labels(number) == []
}

test "labels that are joined by & are one, which is named as it was typed" {
  (bed, living) = (each("bed", "Bed 2", "bed-2"), each("living room", "CAFE\u{301}"))
  ampersand = each("&", " &", "& ", " & ")
  label =
    each("{bed}{ampersand}{living}", "{living}{ampersand}{bed}", "hall & {bed}{ampersand}{living}")
  expect labels(label) == ["{label}: both"]
}

test "an & joins just the labels beside it" {
  expect labels("bed 2 living&hall café") == ["bed 2: quiet", "living&hall: neutral", "café: both"]
  expect labels("hall & bed café &hall") == ["hall & bed: quiet", "café &hall: both"]
  expect labels("duct bed & hall") == ["duct: neutral", "bed & hall: quiet"]
}

test "an open-plan label with an unknown part is one unknown label, even with a shaft" {
  phrase = each("bed & dining", "dining&bed", "duct & dining & bed", "hall bed & dining")
  expect labels(phrase) == ["{phrase}: unknown"]
}

test "a shaft leaves all the parts of an open-plan label separate" {
  expect labels("bed 2&hall & duct") == ["bed 2: quiet", "hall: neutral", "duct: neutral"]
  expect labels("duct & duct") == ["duct: neutral", "duct: neutral"]
}

fn type_of(phrase: Str) -> (Sound, Use, Int, Int) {
  types = parse("types", samples.types_csv, reads_decibels: true)
  [Label { room_type: some(known), .. }] = types.labels_in(phrase) else panic("not one known label")
  (known.sound, known.use, known.level, known.limit)
}

test "an open-plan room has its parts' worst level and limit, and is private if any is" {
  expect type_of(each("kit & den & bed", "bed & kit & den")) == (:both, :private, 85, 30)
  expect type_of(each("kit & gym", "gym & kit")) == (:noisy, :private, 95, 200)
  expect type_of(each("way & gym", "gym & way")) == (:noisy, :common, 95, 200)
  expect type_of("hall & bed") == (:quiet, :private, 0, 30)
  expect type_of("way & way") == (:neutral, :common, 0, 200)
}

test "a table may come from a spreadsheet" {
  types =
    parse("types", "\u{feff}Use, Note, Room, Sound\r\nShaft,\"a, b\", Lift , NOISY\r\n,,,\r\n")
  expect types.labels_in("lift")[0].room_type == RoomType { sound: :noisy, use: :shaft }
}

test "a mistake in the table is refused with its line" {
  header = "room,sound,use\n"
  expect error_in(each("", "room,sound\nbed,quiet"))
    == "types:1:1: the first line has to name the columns room, sound and use"
  expect error_in("{header},quiet,private") == "types:2:1: the room has no name"
  expect error_in("{header}bed,quiet,private\nBED,noisy,private")
    == `types:3:1: "bed" is listed twice`
  expect error_in("{header}bed,loud,private")
    == "types:2:1: sound has to be noisy, quiet, both or neutral"
  expect error_in("{header}bed,quiet,") == "types:2:1: use has to be private, common or shaft"
  expect error_in("{header}duct,quiet,shaft") == "types:2:1: a shaft has to be noisy or neutral"
  expect error_in("{header}bed,quiet").starts_with("types:2:1: ")
}

fn table_with(name: Str) -> Text {
  "room,sound,use\n\"{name.replace(`"`, `""`)}\",quiet,private"
}

test "a name that no label could match is refused, with what's wrong with it" {
  (name, flaw) = each(
    ("bed&den", `"&" joins two labels, so give each its own row`),
    ("w.c.", `"." can't be part of a label`),
    ("bed;1", `";" can't be part of a label`),
    ("bed\u{200b}", "U+200B can't be part of a label"),
    ("bed (small)", `"(" can't start a word of a label`),
    ("-bed", `"-" can't start a word of a label`),
    ("bed - 2", `"-" can't start a word of a label`),
    ("bed-", `"-" needs a letter or a digit after it`),
    ("kids' room", `"'" needs a letter or a digit after it`),
  )
  expect error_in(table_with(name)) == "types:2:1: no label can match \"{name}\": {flaw}"
}

// Whether a room in which that's typed gets one label, which is in the table.
fn RoomTypes.knows(self, typed: Str) -> Bool {
  floors = drawings.parse("plan", "floor 1\n@{typed}|") catch _ { return false }
  floors[0].phrases is [phrase]
    and phrase.text == typed
    and @labels_in(typed) is [Label { room_type: some(_), .. }]
}

fn expect_accepted_only_if_usable(name: Str) {
  key = unicode.words(unicode.name_key(name)).join(" ")
  if key.is_empty() { return }

  // This is the table as it would be if nothing were refused.
  unchecked = RoomTypes {
    by_name: Map.of_pairs([(key, RoomType { sound: :quiet, use: :private })]),
    most_words: key.words().count(),
  }

  spellings: List<Text> = [name, key, "{key}2"]
  types = parse("types", table_with(name)) catch _ {
    expect spellings.filter(typed => unchecked.knows(typed)) == []
    return
  }

  // A name that ends in an apostrophe is accepted, but has to be typed with a number.
  number = if key.ends_with("'") or key.ends_with("’") { "2" } else { "" }
  expect types.knows("{key}{number}")
}

test "a name is accepted exactly if a label can match it, whatever the order of its characters" {
  pieces = ["", "a", "2", " ", "-", "_", "'", "’", "&", "\u{301}", "\u{a0}"]
  pairs = pieces.flat_map(first => pieces.map(second => first + second))
  for start in pairs {
    for end in pairs { expect_accepted_only_if_usable(start + end) }
  }
}

test "a name is accepted exactly if a label can match it, whatever character it has" {
  set_time_limit(120s)
  (before, after) = each(("", "a"), ("a", "a"), ("a", ""))
  for code in 0..0x2_0000 {
    char = Char.of(u32(code)) else continue
    expect_accepted_only_if_usable("{before}{char}{after}")
  }
}

const full_header = "room,sound,use,level,limit\n"

fn decibels(row: Str, reads_decibels: Bool = true) -> (Int, Int) {
  known = parse("types", "{full_header}{row}", reads_decibels).labels_in("x")[0].room_type
    else panic("the row names x")
  (known.level, known.limit)
}

test "a noisy type has a level, a quiet one a limit, and one that's both has each" {
  (level, limit) = (each(0, 75, 200), each(0, 30, 200))
  expect decibels("x,both,private, {level} ,{limit}") == (level, limit)

  ignored = each("", "50", "n/a")
  expect decibels("x,noisy,private,{level},{ignored}") == (level, 200)
  expect decibels("x,quiet,private,{ignored},{limit}") == (0, limit)
  expect decibels("x,neutral,private,{ignored},{ignored}") == (0, 200)
  expect decibels("x,both,private,{ignored},{ignored}", reads_decibels: false) == (0, 200)
}

test "a missing or bad level or limit is refused with its line" {
  bad = each("", "201", "-1", "+5", "52.5", "30 dB", "3 0", "99999999999999999999")
  expect error_in("{full_header}x,{each("noisy", "both")},private,{bad},30", reads_decibels: true)
    == "types:2:1: level has to be a whole number from 0 to 200"
  expect error_in("{full_header}x,{each("quiet", "both")},private,75,{bad}", reads_decibels: true)
    == "types:2:1: limit has to be a whole number from 0 to 200"
}

test "decibels need both of their columns" {
  expect error_in("room,sound,use{each("", ",level", ",limit")}", reads_decibels: true)
    == "types:1:1: the first line has to name the columns room, sound, use, level and limit"
}
