// A member of the real family, as a debrief names them.
import json { Json }
import ./family { Family, PersonId }
import ./label { Label }

pub data RealPerson { person: PersonId, name: Text, born: Int, label: Label? }
pub RealPerson is Json

pub fn RealPerson.new(family: Family, person: PersonId, label: Label?) -> RealPerson {
  real = family.people[person]
  RealPerson { person, name: real.name(), born: real.born, label }
}
