// Helpers for the tests of warnings and scores.
import ./archive { AnswerKey }
import ./family { PersonId }
import ./household { Household }
import ./label { Label }
import ./records { EntryId, Record }
import ./tree { Tree }

pub fn label_of(person: PersonId) -> Label { "p{person}" }

// The whole real family, with the entries from these records.
pub fn true_tree(key: AnswerKey, held: [Record]) -> Tree {
  var tree = Tree(), entries = List.filled(key.family.people.size, List<EntryId>())
  for record in held {
    for entry in record.entries { entries[key.subjects[entry.id]].push(entry.id) }
  }

  for id, own in entries { tree.put_person(label_of(id), own) }

  for husband, man in key.family.people {
    if man.sex() is :female { continue }
    for wife in man.spouses {
      var household = Household { husband: label_of(husband), wife: label_of(wife) }
      for id, child in key.family.people {
        if child.father == husband and child.mother == wife {
          household.children.push(label_of(id))
        }
      }

      tree.put_household("h{husband}-{wife}", household)
    }
  }

  tree
}
