// The records, as a player sees them. Nothing here says who an entry is really about.
import json { Json }
import ./county { Parish, Year }
import ./names { Sex }

pub type RecordId = Int
pub type EntryId = Int

pub type Register = baptisms | marriages | burials | census
pub Register is Json

pub type Role =
  | infant
  | father
  | mother
  | groom
  | bride
  | grooms_father
  | brides_father
  | deceased
  | father_of_deceased
  | husband_of_deceased
  | head
  | wife
  | child
  | lodger

// One mention of one person.
pub data Entry {
  id: EntryId,
  role: Role,
  forename: Text,
  surname: Text,
  sex: Sex,
  age: Int? = none,
  remarks: List<Text> = [],
}

// The remark on someone who had already died.
pub const the_late = "the late"

pub data Record {
  id: RecordId,
  register: Register,
  parish: Parish,
  year: Year,
  entries: List<Entry>,
}

pub Record is Json

pub fn entries_in(records: [Record]) -> List<EntryId> {
  records.flat_map(record => record.entries.map(entry => entry.id))
}

// How many years out an age may be, when it's written as `stated`.
pub fn age_error(stated: Int) -> Int {
  if stated < 15 { 1 } else { 5 }
}
