// What a player lost by the way in which they grouped their entries, for each real person.
part entry_costs_proof

import format
import json { Json }
import ./archive { AnswerKey }
import ./family { PersonId }
import ./identity { Identity }
import ./label { Label }
import ./reach { by_person }
import ./real_person { RealPerson }
import ./records { EntryId }
import ./scoring { entry_points }
import ./sums
import ./tree { Tree }

// An entry, and the person in the tree to whom it was wrongly given.
pub data Misplaced { entry: EntryId, label: Label }

pub data PersonCost {
  who: format.Flat<RealPerson>,
  duplicates: List<Label>,
  misplaced: List<Misplaced>,
  unplaced: List<EntryId>,
  cost: Int,
}

pub PersonCost is Json

// A person in the tree, and who they really are.
type Part = MapEntry<Label, Identity>

// The real people whose held entries cost points, costliest first and then by id.
pub fn costly_people(
  tree: Tree,
  identities: Map<Label, Identity>,
  held: [EntryId],
  key: AnswerKey,
) -> List<PersonCost> {
  // The costs make up the gap between the joins that were possible and what the entries earned.
  claim if is_made_of(tree, held) and identity.are_right(identities, tree, key.subjects) {
    result.sum(it => it.cost)
      == held.size - by_person(held, key.subjects).size - entry_points(identities)
  }

  parts = parts_by_person(identities)
  entries = by_person(held, key.subjects)
  costs = entries.entry_list().map(it => {
    cost_of(it.key, it.value, parts.get(it.key) else [], tree, identities, key)
  })

  prove if is_made_of(tree, held) and identity.are_right(identities, tree, key.subjects) {
    costs.sum(it => it.cost) == held.size - entries.size - entry_points(identities)
  } by {
    prove every at, group in entries.entry_list() {
      costs[at].cost
        == group.value.sum(it => entry_cost(it, group.key, tree, identities))
          + identities.entry_list().count(it => it.value.person == group.key)
          - 1
    } by {
      one_principal(identities, group.key, parts.get(group.key) else [])
    }

    all_people(tree, identities, held, key.subjects, entries)
  }

  costs.filter(it => it.cost != 0).sorted_by(it => (-it.cost, it.who.value.person))
}

fn parts_by_person(identities: Map<Label, Identity>) -> Map<PersonId, List<Part>> {
  claim every person: PersonId {
    if result.get(person) is some(parts) {
      identical(parts, identities.entry_list().filter(it => it.value.person == person))
    } else {
      not identities.entry_list().any(it => it.value.person == person)
    }
  }

  identities.entry_list().group_by(part => part.value.person)
}

fn cost_of(
  person: PersonId,
  entries: [EntryId],
  parts: [Part],
  tree: Tree,
  identities: Map<Label, Identity>,
  key: AnswerKey,
) -> PersonCost {
  claim result.cost
    == entries.sum(it => entry_cost(it, person, tree, identities))
      + parts.count(it => it.value.is_duplicate)
      - Int(parts.all(it => it.value.is_duplicate))

  label = parts.first_where(part => not part.value.is_duplicate)?.key
  duplicates = parts.filter(part => part.value.is_duplicate).map(part => part.key)
  misplaced = entries
    .filter(entry => tree.owners.get(entry) is some(owner) and identities[owner].person != person)
    .map(entry => Misplaced { entry, label: tree.owners[entry] })
  unplaced = entries.filter(entry => not tree.owners.has(entry))

  // A person's first entry earns nothing, so one that was never placed is no loss.
  cost = 2 * misplaced.size + duplicates.size + unplaced.size - Int(label is none)
  who = format.Flat { value: RealPerson(key.family, person, label) }
  PersonCost { who, duplicates, misplaced, unplaced, cost }
}

// The tree has only these entries, and no two of them have the same id.
pub spec fn is_made_of(tree: Tree, held: [EntryId]) -> Bool {
  held.all_distinct(it => it) and every entry, _ in tree.owners { held.has(entry) }
}

spec fn entry_cost(
  entry: EntryId,
  subject: PersonId?,
  tree: Tree,
  identities: Map<Label, Identity>,
) -> Int {
  owner = tree.owners.get(entry) else return 1
  if identities.get(owner)?.person == subject { 0 } else { 2 }
}
