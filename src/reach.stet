// How many points a set of records makes possible, and which volumes would have added most.
import format
import json { Json }
import ./archive { Archive, Volume }
import ./family { PersonId }
import ./records { Record, entries_in }
import ./relationships { attested }
import ./scoring { points_per_relationship }

// What a score's `possible_points` would be if these records were the whole archive.
pub fn within_reach(held: [Record], subjects: [PersonId]) -> Int {
  entries = entries_in(held)
  people = entries.group_by(entry => subjects[entry])
  entries.size - people.size + points_per_relationship * attested(held, subjects).size
}

pub data VolumeGain { volume: format.Flat<Volume>, gain: Int }
pub VolumeGain is Json

// The five volumes that would each add most to what's within reach. Ties keep the catalog's order.
pub fn best_volumes(held: [Record], archive: Archive, subjects: [PersonId]) -> List<VolumeGain> {
  (reach, held_ids) = (within_reach(held, subjects), Set.of(held.map(record => record.id)))
  gains = archive.volumes.filter_map(volume => {
    more = archive.records.filter(record => is_in(volume, record) and not held_ids.has(record.id))
    if more.is_empty() { return none }
    gain = within_reach(held + more, subjects) - reach
    if gain > 0 { VolumeGain { volume: format.Flat { value: volume }, gain } } else { none }
  })

  copy gains.sorted_by(it => -it.gain).first_items(5)
}

fn is_in(volume: Volume, record: Record) -> Bool {
  record.register == volume.register
    and record.parish == volume.parish
    and volume.from <= record.year <= volume.to
}
