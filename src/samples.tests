// Helpers that several modules' tests share.
import ./building { Building }
import ./drawings
import ./type_table

pub const types_csv = """
  room,sound,use,level,limit
  bed,quiet,private,,30
  kit,noisy,private,75,
  den,both,private,85,40
  hall,neutral,private,,
  way,neutral,common,,
  gym,noisy,common,95,
  lift,noisy,shaft,78,
  duct,neutral,shaft,,
  """

pub fn building_of(plan: Str) -> Building {
  types = type_table.parse("types", types_csv, reads_decibels: true)
  building.assemble(drawings.parse("plan", plan), types)
}

// A floor with one row of rooms, such as "bed|kit".
pub fn floor(number: Int, row: Str) -> Text {
  edge = "-".repeat(row.size)
  "floor {number}\n@{edge}+\n|{row}|\n+{edge}+\n"
}

pub const ampersand_refusal = `"&" goes between two labels, on one line and with at most one space `
  + `on each side, as in "bed 1 & bed 2"`
