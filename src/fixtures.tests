// Helpers for the tests of warnings and scores.
import random { Rng }
import ./archive { AnswerKey }
import ./family { PersonId }
import ./household { Household }
import ./label { Label }
import ./records { EntryId, Record }
import ./tree { Tree }

pub fn label_of(person: PersonId) -> Label { "p{person}" }

// The whole real family, with the entries from these records.
pub fn true_tree(key: AnswerKey, held: [Record]) -> Tree {
  var tree = Tree(), entries = List.filled(key.family.people.size, List<EntryId>())
  for record in held {
    for entry in record.entries { entries[key.subjects[entry.id]].push(entry.id) }
  }

  for id, own in entries { tree.put_person(label_of(id), own) }

  for husband, man in key.family.people {
    if man.sex() is :female { continue }
    for wife in man.spouses {
      var household = Household { husband: label_of(husband), wife: label_of(wife) }
      for id, child in key.family.people {
        if child.father == husband and child.mother == wife {
          household.children.push(label_of(id))
        }
      }

      tree.put_household("h{husband}-{wife}", household)
    }
  }

  tree
}

// The real family, but with many entries given to the wrong person.
pub fn muddled_tree(edit rng: Rng, key: AnswerKey, records: [Record]) -> Tree {
  var tree = true_tree(key, records), grouping = tree.grouping()
  people = grouping.keys()
  for _ in 0..people.size {
    moved = grouping[people[rng.below(people.size)]].pop() else continue
    grouping[people[rng.below(people.size)]].push(moved)
  }

  for person in people { tree.put_person(person, []) }
  for person, entries in grouping { tree.put_person(person, entries) }
  tree
}
