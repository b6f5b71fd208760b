// Records, families and trees that several modules' tests share.
import random { Rng }
import ./archive { AnswerKey }
import ./family { Family, Person, PersonId }
import ./household { Household }
import ./label { Label }
import ./records { Entry, EntryId, Record, RecordId, Register, Role }
import ./tree { Tree }

// A record for tests in which only the ids and the roles of its entries matter.
pub fn record_of(id: RecordId, register: Register, year: Int, roles: [(EntryId, Role)]) -> Record {
  entries =
    roles.map(((entry, role)) => Entry { id: entry, role, forename: "", surname: "", sex: :male })
  Record { id, register, parish: :aldwick, year, entries }
}

// John (0) and Sarah (1) had Ann (2) in 1800 and Mary (3) in 1802.
pub fn sisters_family() -> Family {
  john = Person { forename: :john, surname: "Q.", born: 1770, spouses: [1] }
  sarah = Person { forename: :sarah, surname: "R.", born: 1775, spouses: [0] }
  ann = Person { forename: :ann, surname: "Q.", born: 1800, father: 0, mother: 1 }
  Family {
    surname: "Q.",
    people: [john, sarah, ann, Person { ..ann, forename: :mary, born: 1802 }],
  }
}

pub fn label_of(person: PersonId) -> Label { "p{person}" }

// The whole real family, with the entries from these records.
pub fn true_tree(key: AnswerKey, held: [Record]) -> Tree {
  var tree = Tree(), entries = List.filled(key.family.people.size, List<EntryId>())
  for record in held {
    for entry in record.entries { entries[key.subjects[entry.id]].push(entry.id) }
  }

  for id, own in entries { tree.put_person(label_of(id), own) }

  for husband, man in key.family.people {
    if man.sex() is :female { continue }
    for wife in man.spouses {
      var household = Household { husband: label_of(husband), wife: label_of(wife) }
      for id, child in key.family.people {
        if child.father == husband and child.mother == wife {
          household.children.push(label_of(id))
        }
      }

      tree.put_household("h{husband}-{wife}", household)
    }
  }

  tree
}

// The real family, but with many entries given to the wrong person.
pub fn muddled_tree(edit rng: Rng, key: AnswerKey, records: [Record]) -> Tree {
  var tree = true_tree(key, records), grouping = tree.grouping()
  people = grouping.keys()
  for _ in 0..people.size {
    moved = grouping[people[rng.below(people.size)]].pop() else continue
    grouping[people[rng.below(people.size)]].push(moved)
  }

  for person in people { tree.put_person(person, []) }
  for person, entries in grouping { tree.put_person(person, entries) }
  tree
}
