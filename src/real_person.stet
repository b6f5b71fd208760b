// A member of the real family, as a debrief names them.
import json { Json }
import ./family { Family, PersonId }
import ./identity { Identity }
import ./label { Label }

pub data RealPerson { person: PersonId, name: Text, born: Int, label: Label? }
pub RealPerson is Json

pub fn RealPerson.new(family: Family, person: PersonId, label: Label?) -> RealPerson {
  real = family.people[person]
  RealPerson { person, name: real.name(), born: real.born, label }
}

// The real family, with the label of each one's principal in a player's tree.
pub type LabeledFamily { pub readonly family: read Family, labels: Map<PersonId, Label> }

pub fn LabeledFamily.new(family: Family, identities: Map<Label, Identity>) -> LabeledFamily {
  var labels = Map<PersonId, Label>()
  for label, part in identities {
    if not part.is_duplicate { labels[part.person] = label }
  }

  LabeledFamily { family, labels }
}

pub fn LabeledFamily.person(self, person: PersonId) -> RealPerson {
  RealPerson(@family, person, @labels.get(person))
}

pub fn LabeledFamily.is_in_tree(self, person: PersonId) -> Bool { @labels.has(person) }
