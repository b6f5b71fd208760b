// What a player lost by the way in which they grouped their entries, for each real person.
import format
import json { Json }
import ./archive { AnswerKey }
import ./identity { Identity }
import ./label { Label }
import ./real_person { RealPerson }
import ./records { EntryId }
import ./tree { Tree }

// An entry, and the person in the tree to whom it was wrongly given.
pub data Misplaced { entry: EntryId, label: Label }

pub data PersonCost {
  who: format.Flat<RealPerson>,
  duplicates: List<Label>,
  misplaced: List<Misplaced>,
  unplaced: List<EntryId>,
  cost: Int,
}

pub PersonCost is Json

// The real people whose held entries cost points, costliest first and then by id.
pub fn costly_people(
  tree: Tree,
  identities: Map<Label, Identity>,
  held: [EntryId],
  key: AnswerKey,
) -> List<PersonCost> {
  parts = identities.entry_list().group_by(part => part.value.person)
  costs = held.group_by(entry => key.subjects[entry]).map((person, entries) => {
    own_parts = parts.get(person) else []
    label = own_parts.first_where(part => not part.value.is_duplicate)?.key
    duplicates = own_parts.filter(part => part.value.is_duplicate).map(part => part.key)
    misplaced = entries
      .filter(entry => tree.owners.get(entry) is some(owner) and identities[owner].person != person)
      .map(entry => Misplaced { entry, label: tree.owners[entry] })
    unplaced = entries.filter(entry => not tree.owners.has(entry))

    // A person's first entry earns nothing, so one that was never placed is no loss.
    cost = 2 * misplaced.size + duplicates.size + unplaced.size - Int(label is none)
    who = format.Flat { value: RealPerson(key.family, person, label) }
    PersonCost { who, duplicates, misplaced, unplaced, cost }
  })

  costs.filter(it => it.cost != 0).sorted_by(it => (-it.cost, it.who.value.person))
}
