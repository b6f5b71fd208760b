// The county's archive: the volumes that were ever kept, and the records in those that survive.
import json { Json }
import random { Rng }
import ./county { Parish, Year, census_years, first_year, last_year }
import ./family { Family, PersonId }
import ./records { Record, Register }
import ./scribe
import ./simulation

const volume_years = 25
const chance_of_loss = 0.14
const chance_of_omission = 0.04  // That a clerk never wrote an event down.

pub data Volume is Json { register: Register, parish: Parish, from: Int, to: Int, survives: Bool }

// A record's id is its position in `records`.
pub data Archive { surname: Text, volumes: List<Volume>, records: List<Record> }
  where records.all(record => is_preserved(volumes, record.register, record.parish, record.year))

// What really happened. `subjects` says who each entry is about, by the entry's id.
pub data AnswerKey { family: Family, subjects: List<PersonId> }

fn is_preserved(volumes: [Volume], register: Register, parish: Parish, year: Year) -> Bool {
  volumes.any(volume => {
    volume.survives
      and volume.register == register
      and volume.parish == parish
      and volume.from <= year <= volume.to
  })
}

pub fn generate(seed: u64) -> (Archive, AnswerKey) {
  var rng = random.new(seed)
  history = simulation.simulate_history(edit rng)
  volumes = shelve_volumes(edit rng)

  var events = List<family.Event>()
  for event in history.events {
    survives = is_preserved(volumes, scribe.register_of(event.what), event.parish, event.year)
    if survives and not rng.chance(chance_of_omission) { events.push(event) }
  }

  // Ids in the order of events would hint at records that a player hasn't ordered.
  rng.shuffle(edit events)
  transcript = scribe.transcribe(edit rng, history.family, events)
  archive = Archive { surname: history.family.surname, volumes, records: transcript.records }
  (archive, AnswerKey { family: history.family, subjects: transcript.subjects })
}

fn shelve_volumes(edit rng: Rng) -> List<Volume> {
  var volumes = List<Volume>()
  for register in Register.all {
    for parish in Parish.all {
      for (from, to) in spans_of_volumes(register) {
        volumes.push(Volume {
          register,
          parish,
          from,
          to,
          survives: not rng.chance(chance_of_loss),
        })
      }
    }
  }

  volumes
}

fn spans_of_volumes(register: Register) -> List<(Int, Int)> {
  if register is :census { return census_years.map(year => (year, year)) }

  var spans = List<(Int, Int)>()
  for from in first_year..=last_year by volume_years { spans.push((from, from + volume_years - 1)) }
  spans
}
