// How many points a set of records makes possible, and which volumes would have added most.
import format
import json { Json }
import ./archive { Archive, Volume }
import ./family { PersonId }
import ./records { EntryId, Record, entries_in }
import ./relationships { attested }
import ./scoring { points_per_relationship }

// What a score's `possible_points` would be if these records were the whole archive.
pub fn within_reach(held: [Record], subjects: [PersonId]) -> Int {
  claim result
    == entries_in(held).size
      - by_person(entries_in(held), subjects).size
      + 2 * attested(held, subjects).size

  entries = entries_in(held)
  joins = entries.size - by_person(entries, subjects).size
  joins + points_per_relationship * attested(held, subjects).size
}

// These entries, by whom they're really about.
pub fn by_person(entries: [EntryId], subjects: [PersonId]) -> Map<PersonId, List<EntryId>> {
  claim every entry in entries { subjects.get(entry) is some(person) and result.has(person) }
  claim every person, group in result {
    not group.is_empty() and identical(group, entries.filter(it => subjects.get(it) == person))
  }

  entries.group_by(entry => subjects[entry])
}

pub data VolumeGain { volume: format.Flat<Volume>, gain: Int }
pub VolumeGain is Json

// The five volumes that would each add most to what's within reach. Ties keep the catalog's order.
pub fn best_volumes(held: [Record], archive: Archive, subjects: [PersonId]) -> List<VolumeGain> {
  (reach, held_ids) = (within_reach(held, subjects), Set.of(held.map(record => record.id)))
  gains = archive.volumes.filter_map(volume => {
    more = archive.records.filter(record => is_in(volume, record) and not held_ids.has(record.id))
    if more.is_empty() { return none }
    gain = within_reach(held + more, subjects) - reach
    if gain > 0 { VolumeGain { volume: format.Flat { value: volume }, gain } } else { none }
  })

  copy gains.sorted_by(it => -it.gain).first_items(5)
}

fn is_in(volume: Volume, record: Record) -> Bool {
  record.register == volume.register
    and record.parish == volume.parish
    and volume.from <= record.year <= volume.to
}
