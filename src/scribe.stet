// Writes events down as the parish clerks did, with misspelled names and rounded ages. The later
// the year, the more they tell.
import random { Rng }
import ./county { Year }
import ./dice { pick }
import ./family { Event, Family, Happening, PersonId }
import ./names { Forename }
import ./records { Entry, Record, Register, Role, age_error }

// A record's id is its position in `records`. An entry's id is its position in `subjects`, which
// says who it's really about.
pub data Transcript { records: List<Record> = [], subjects: List<PersonId> = [] }

// The years in which the registers changed their form.
const english_from = 1733
const mothers_named_from = 1740
const printed_forms_from = 1813
const civil_registration_from = 1837
const birthplaces_from = 1851

pub table register_of(what: Happening) -> Register {
  :birth(_)         => :baptisms
  :wedding(_, _, _) => :marriages
  :death(_)         => :burials
  :census(_, _)     => :census
}

// Writes one record for each event, in the order given.
pub fn transcribe(edit rng: Rng, family: Family, events: [Event]) -> Transcript {
  var transcript = Transcript {}
  for id, event in events {
    var entries = List<Entry>()
    for (role, who) in people_named(edit rng, family, event) {
      entries.push(write_entry(edit rng, family, event, role, who, id: transcript.subjects.size))
      transcript.subjects.push(who)
    }

    register = register_of(event.what)
    transcript.records.push(Record {
      id,
      register,
      parish: event.parish,
      year: event.year,
      entries,
    })
  }

  transcript
}

fn people_named(edit rng: Rng, family: Family, event: Event) -> List<(Role, PersonId)> {
  var named = List<(Role, PersonId?)>()
  match event.what {
    :birth(infant) => {
      person = family.people[infant]
      named = [(:infant, infant), (:father, person.father)]
      if event.year >= mothers_named_from or rng.chance(0.5) {
        named.push((:mother, person.mother))
      }
    }
    :wedding(groom, bride, _) => {
      named = [(:groom, groom), (:bride, bride)]
      if event.year >= civil_registration_from {
        named.push((:grooms_father, family.people[groom].father))
        named.push((:brides_father, family.people[bride].father))
      }
    }
    :death(deceased) => {
      person = family.people[deceased]
      named = [(:deceased, deceased)]
      if event.year - person.born < 16 { named.push((:father_of_deceased, person.father)) }
      if person.sex() is :female { named.push((:husband_of_deceased, person.spouses.last())) }
    }
    :census(head, others) => {
      is_orphan = others.is_empty() and event.year - family.people[head].born < 21
      named = [(if is_orphan { :lodger } else { :head }, head)]
      for other in others {
        named.push((if family.people[head].spouses.has(other) { :wife } else { :child }, other))
      }
    }
  }

  named.filter_map(((role, who)) => (role, try who))
}

fn write_entry(
  edit rng: Rng,
  family: Family,
  event: Event,
  role: Role,
  who: PersonId,
  id: Int,
) -> Entry {
  person = family.people[who]
  surname = if role is :groom | :bride { person.surname } else { family.surname }
  Entry {
    id,
    role,
    forename: spell_forename(edit rng, person.forename, event.year),
    surname: spell_surname(edit rng, surname, event.year),
    sex: person.sex(),
    age: if rng.chance(chance_of_age(role, event.year)) {
      state_age(edit rng, event.year - person.born, event.year)
    } else {
      none
    },
    remarks: remarks(edit rng, family, event, role, who),
  }
}

fn chance_of_age(role: Role, year: Year) -> F64 {
  match role {
    :head | :wife | :child | :lodger => 1.0
    :deceased => if year >= printed_forms_from { 1.0 } else { 0.4 }
    :groom | :bride => if year >= civil_registration_from { 0.8 } else { 0.15 }
    else => 0.0
  }
}

fn state_age(edit rng: Rng, age: Int, year: Year) -> Int {
  // Warnings allow for this much, so a greater error would make a true life look impossible.
  claim (result - age).abs() <= age_error(result)

  if age < 15 {
    return if age > 0 and rng.chance(0.3) { age - 1 } else { age }
  }

  if year == 1841 { return age / 5 * 5 }  // As that census's enumerators were told to.
  if age >= 60 and rng.chance(0.3) { return (age + 5) / 10 * 10 }
  if rng.chance(0.4) { (age + 2) / 5 * 5 } else { age }
}

fn remarks(edit rng: Rng, family: Family, event: Event, role: Role, who: PersonId) -> List<Text> {
  person = family.people[who]
  var written = List<Text>()
  if person.trade is some(trade) and event.year - person.born >= 16 {
    if event.year >= printed_forms_from or rng.chance(0.5) { written.push(trade) }
  }

  if role is :groom and event.what is :wedding(_, bride, home) {
    if person.spouses.first() != bride { written.push("widower") }
    if home != event.parish { written.push("of {home.name}") }
  }

  if role is :husband_of_deceased and person.died is some(died) and died < event.year {
    written.push(records.the_late)
  }

  if event.what is :census(_, _) and event.year >= birthplaces_from {
    if person.birthplace is some(parish) { written.push("born at {parish.name}") }
  }

  written
}

fn carelessness(year: Year) -> F64 {
  if year < printed_forms_from { 0.45 } else { 0.2 }
}

fn spell_forename(edit rng: Rng, name: Forename, year: Year) -> Text {
  if year < english_from and rng.chance(0.4) { return name.latin }
  if rng.chance(carelessness(year)) { return pick(edit rng, names.variants(name)) }

  // A slip of the pen loses a letter, and then the index of forenames misses the entry.
  if rng.chance(0.04) {
    at = rng.between(1, name.usual.size - 1)
    return "{name.usual[..at]}{name.usual[at + 1..]}"
  }

  name.usual
}

// Spellings that sound alike to a clerk.
const mishearings: List<(Text, Text)> = [
  ("ay", "ey"),
  ("ck", "k"),
  ("wr", "r"),
  ("ll", "l"),
  ("rr", "r"),
  ("ee", "ea"),
  ("i", "y"),
  ("ham", "am"),
  ("ombe", "um"),
  ("sh", "ssh"),
  ("owe", "ow"),
  ("ow", "a"),
  ("Wh", "W"),
  ("rne", "rn"),
  ("by", "bie"),
  ("er", "ar"),
  ("Qu", "Kw"),
  ("As", "Ais"),
]

fn spell_surname(edit rng: Rng, surname: Str, year: Year) -> Text {
  var spelling: Text = surname
  for (heard, written) in mishearings {
    if spelling.contains(heard) and rng.chance(carelessness(year) / 2.0) {
      spelling = spelling.replace(heard, written)
    }
  }

  spelling
}
