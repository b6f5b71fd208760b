// What a player may ask the archive for, and what it finds.
import json { Json }
import ./archive { Archive }
import ./county { Parish, Year }
import ./names { Forename }
import ./records { Entry, Record, RecordId, Register }

// A search of one parish's register, or of the county's index of forenames, or of both at once.
pub data Query { register: Register, from: Year, to: Year, parish: Parish?, forename: Forename? }
  where 0 <= to - from < 25, "a search covers 1 to 25 years",
    parish is not none or forename is not none, "a search needs a parish or a forename"

pub Query is Json

fn Query.covers(self, register: Register, parish: Parish, from: Int, to: Int) -> Bool {
  register == @register and (@parish is none or @parish == parish) and from <= @to and @from <= to
}

// The index lists those whom a record is about, and not the relatives who are named beside them.
// It knows each forename's usual variants, but not a slip of the pen.
fn is_indexed_under(entry: Entry, name: Forename) -> Bool {
  entry.role is :infant | :groom | :bride | :deceased | :head | :wife | :child | :lodger
    and name.is_known_as(entry.forename)
}

pub fn Query.matches(self, record: Record) -> Bool {
  if not @covers(record.register, record.parish, record.year, record.year) { return false }
  name = @forename else return true
  record.entries.any(entry => is_indexed_under(entry, name))
}

// This depends only on the catalog, so refusing such a search tells a player nothing new.
pub fn Query.has_nothing_to_read(self, archive: Archive) -> Bool {
  // It never keeps a player from a record.
  claim if result { not archive.records.any(record => @matches(record)) }

  not archive.volumes.any(it => it.survives and @covers(it.register, it.parish, it.from, it.to))
}

// The matching records, earliest first.
pub fn Query.find(self, archive: Archive) -> List<RecordId> {
  archive.records.filter(record => @matches(record)).sorted_by(it => it.year).map(it => it.id)
}
