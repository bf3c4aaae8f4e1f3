// Helpers that several modules' tests share.
import ./building { Building }
import ./drawings
import ./room_types

pub const types_csv = """
  room,sound,use
  bed,quiet,private
  kit,noisy,private
  den,both,private
  hall,neutral,private
  way,neutral,common
  gym,noisy,common
  lift,noisy,shaft
  duct,neutral,shaft
  """

pub fn building_of(plan: Str) -> Building {
  building.assemble(drawings.parse("plan", plan), room_types.parse("types", types_csv))
}
