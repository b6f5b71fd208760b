// The family as it really was. Players only learn of it through the registers, until the close.
import ./county { Parish, Year }
import ./names { Forename, Sex }

pub type PersonId = Int  // A position in `Family.people`. The store can't save an index type.

pub data Person {
  forename: Forename,
  surname: Text,  // At birth.
  born: Int,
  birthplace: Parish? = none,  // None for those who came from outside the family.
  trade: Text? = none,
  died: Int? = none,  // None for those who outlived the registers, or were lost sight of.
  father: PersonId? = none,
  mother: PersonId? = none,
  spouses: List<PersonId> = [],
}

pub fn Person.name(self) -> Text { "{@forename.usual} {@surname}" }

pub fn Person.sex(self) -> Sex { @forename.sex }

pub fn Person.parents(self) -> List<PersonId> { [@father, @mother].filter_map(parent => parent) }

pub data Family { surname: Text, people: List<Person> = [] }

// Something that a clerk might write down.
pub data Event { year: Year, parish: Parish, what: Happening }

pub type Happening =
  | birth(child: PersonId)
  | wedding(groom: PersonId, bride: PersonId, grooms_parish: Parish)
  | death(deceased: PersonId)
  | census(head: PersonId, others: List<PersonId>)

// The events are in the order in which they happened.
pub data History { family: Family, events: List<Event> = [] }
