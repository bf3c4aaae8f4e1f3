import unicode
import ./drawings
import ./labels { Label }

fn error_in(text: Str, reads_decibels: Bool = false) -> Text {
  _ = parse("types", text, reads_decibels) catch e { return e.text() }
  "no error"
}

test "a table may come from a spreadsheet" {
  types =
    parse("types", "\u{feff}Use, Note, Room, Sound\r\nShaft,\"a, b\", Lift , NOISY\r\n,,,\r\n")
  expect labels.in_phrase(types, "lift")[0].room_type == RoomType { sound: :noisy, use: :shaft }
}

test "a mistake in the table is refused with its line" {
  header = "room,sound,use\n"
  expect error_in(each("", "room,sound\nbed,quiet"))
    == "types:1:1: the first line has to name the columns room, sound and use"
  expect error_in("{header},quiet,private") == "types:2:1: the room has no name"
  expect error_in("{header}bed,quiet,private\nBED,noisy,private")
    == `types:3:1: "bed" is listed twice`
  expect error_in("{header}bed,loud,private")
    == "types:2:1: sound has to be noisy, quiet, both or neutral"
  expect error_in("{header}bed,quiet,") == "types:2:1: use has to be private, common or shaft"
  expect error_in("{header}duct,quiet,shaft") == "types:2:1: a shaft has to be noisy or neutral"
  expect error_in("{header}bed,quiet").starts_with("types:2:1: ")
}

fn table_with(name: Str) -> Text {
  "room,sound,use\n\"{name.replace(`"`, `""`)}\",quiet,private"
}

test "a name that no label could match is refused, with what's wrong with it" {
  (name, flaw) = each(
    ("bed&den", `"&" joins two labels, so give each its own row`),
    ("w.c.", `"." can't be part of a label`),
    ("bed;1", `";" can't be part of a label`),
    ("bed\u{200b}", "U+200B can't be part of a label"),
    ("bed (small)", `"(" can't start a word of a label`),
    ("-bed", `"-" can't start a word of a label`),
    ("bed - 2", `"-" can't start a word of a label`),
    ("bed-", `"-" needs a letter or a digit after it`),
    ("kids' room", `"'" needs a letter or a digit after it`),
  )
  expect error_in(table_with(name)) == "types:2:1: no label can match \"{name}\": {flaw}"
}

// Whether a room in which that's typed gets one label, which is in the table.
fn knows(types: RoomTypes, typed: Str) -> Bool {
  floors = drawings.parse("plan", "floor 1\n@{typed}|") catch _ { return false }
  [phrase] = floors[0].phrases else return false
  if phrase.text != typed { return false }
  found = labels.in_phrase(types, typed) catch _ { return false }
  found is [Label { room_type: some(_), .. }]
}

fn expect_accepted_only_if_usable(name: Str) {
  key = unicode.words(unicode.name_key(name)).join(" ")
  if key.is_empty() { return }

  // This is the table as it would be if nothing were refused.
  var unchecked = RoomTypes()
  unchecked.add(key, RoomType { sound: :quiet, use: :private })

  spellings: List<Text> = [name, key, "{key}2"]
  types = parse("types", table_with(name)) catch _ {
    expect spellings.filter(typed => knows(unchecked, typed)) == []
    return
  }

  // A name that ends in an apostrophe is accepted, but has to be typed with a number.
  number = if key.ends_with("'") or key.ends_with("’") { "2" } else { "" }
  expect knows(types, "{key}{number}")
}

test "a name is accepted exactly if a label can match it, whatever the order of its characters" {
  pieces = ["", "a", "2", " ", "-", "_", "'", "’", "&", "\u{301}", "\u{a0}"]
  pairs = pieces.flat_map(first => pieces.map(second => first + second))
  for start in pairs {
    for end in pairs { expect_accepted_only_if_usable(start + end) }
  }
}

test "a name is accepted exactly if a label can match it, whatever character it has" {
  set_time_limit(120s)
  (before, after) = each(("", "a"), ("a", "a"), ("a", ""))
  for code in 0..0x2_0000 {
    char = Char.of(u32(code)) else continue
    expect_accepted_only_if_usable("{before}{char}{after}")
  }
}

const full_header = "room,sound,use,level,limit\n"

fn decibels(row: Str, reads_decibels: Bool = true) -> (Int, Int) {
  types = parse("types", "{full_header}{row}", reads_decibels)
  known = labels.in_phrase(types, "x")[0].room_type else panic("the row names x")
  (known.level, known.limit)
}

test "a noisy type has a level, a quiet one a limit, and one that's both has each" {
  (level, limit) = (each(0, 75, 200), each(0, 30, 200))
  expect decibels("x,both,private, {level} ,{limit}") == (level, limit)

  ignored = each("", "50", "n/a")
  expect decibels("x,noisy,private,{level},{ignored}") == (level, 200)
  expect decibels("x,quiet,private,{ignored},{limit}") == (0, limit)
  expect decibels("x,neutral,private,{ignored},{ignored}") == (0, 200)
  expect decibels("x,both,private,{ignored},{ignored}", reads_decibels: false) == (0, 200)
}

test "a missing or bad level or limit is refused with its line" {
  bad = each("", "201", "-1", "+5", "52.5", "30 dB", "3 0", "99999999999999999999")
  expect error_in("{full_header}x,{each("noisy", "both")},private,{bad},30", reads_decibels: true)
    == "types:2:1: level has to be a whole number from 0 to 200"
  expect error_in("{full_header}x,{each("quiet", "both")},private,75,{bad}", reads_decibels: true)
    == "types:2:1: limit has to be a whole number from 0 to 200"
}

test "decibels need both of their columns" {
  expect error_in("room,sound,use{each("", ",level", ",limit")}", reads_decibels: true)
    == "types:1:1: the first line has to name the columns room, sound, use, level and limit"
}
