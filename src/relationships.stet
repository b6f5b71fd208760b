// Relationships between real people, and which of them the surviving records state.
import json { Json }
import ./family { Family, PersonId }
import ./records { Record, RecordId, Role }

pub type Bond = parent_of | husband_of

// It reads in order, as in "first is a parent of second".
pub data Relationship { first: PersonId, bond: Bond, second: PersonId }

pub fn Relationship.is_true_of(self, family: Family) -> Bool {
  match @bond {
    :parent_of => family.people[@second].parents().has(@first)
    :husband_of => family.people[@second].spouses.has(@first)
  }
}

// What a record says outright of two people in these roles. A census doesn't say that the head's
// wife is the mother of his children, and she may not be.
table stated_bond(first: Role, second: Role) -> Bond? {
  :father or :mother   | :infant   => :parent_of
  :father              | :mother   => :husband_of
  :groom               | :bride    => :husband_of
  :grooms_father       | :groom    => :parent_of
  :brides_father       | :bride    => :parent_of
  :father_of_deceased  | :deceased => :parent_of
  :husband_of_deceased | :deceased => :husband_of
  :head                | :wife     => :husband_of
  :head                | :child    => :parent_of
  _                    | _         => none
}

// A relationship, and a record that states it.
pub data Attested { relationship: Relationship, record: RecordId }
pub Attested is Json

// One of these records names both people, in roles that state their bond.
pub spec fn Attested.is_stated_in(self, records: [Record], subjects: [PersonId]) -> Bool {
  any record in records {
    record.id == @record and states(record, subjects, @relationship)
  }
}

pub spec fn Relationship.is_stated_in(self, records: [Record], subjects: [PersonId]) -> Bool {
  any record in records { states(record, subjects, self) }
}

spec fn states(record: Record, subjects: [PersonId], relationship: Relationship) -> Bool {
  any first in record.entries {
    any second in record.entries {
      subjects.get(first.id) == relationship.first
        and subjects.get(second.id) == relationship.second
        and stated_bond(first.role, second.role) == relationship.bond
    }
  }
}

// Each relationship that these records state, once, with the first of them that states it.
// `subjects` says who each entry is about.
pub fn attested(records: [Record], subjects: [PersonId]) -> List<Attested> {
  claim every each in result { each.is_stated_in(records, subjects) }
  claim every relationship: Relationship {
    result.any(it => it.relationship == relationship)
      == relationship.is_stated_in(records, subjects)
  }

  claim every relationship: Relationship {
    result.count(it => it.relationship == relationship) <= 1
  }

  var found = List<Attested>(), seen = Set<Relationship>()
  for done, record in records {
    // Each relationship that has been seen is listed once.
    invariant lists_once(found, seen)

    // What has been seen is just what the records so far state.
    invariant every each: Relationship {
      seen.has(each) == each.is_stated_in(records[..done], subjects)
    }

    stated = stated_by(record, subjects)
    for at, relationship in stated {
      invariant lists_once(found, seen)
      invariant every each: Relationship {
        seen.has(each) == (each.is_stated_in(records[..done], subjects) or stated[..at].has(each))
      }

      if seen.has(relationship) { continue }
      seen.add(relationship)
      found.push(Attested { relationship, record: record.id })
    }
  }

  found
}

spec fn lists_once(found: [Attested], seen: Set<Relationship>) -> Bool {
  every each: Relationship {
    found.count(it => it.relationship == each) == Int(seen.has(each))
  }
}

fn stated_by(record: Record, subjects: [PersonId]) -> List<Relationship> {
  claim every relationship: Relationship {
    result.has(relationship) == states(record, subjects, relationship)
  }

  var stated = List<Relationship>()
  for first in record.entries {
    for second in record.entries {
      bond = stated_bond(first.role, second.role) else continue
      stated.push(Relationship { first: subjects[first.id], bond, second: subjects[second.id] })
    }
  }

  stated
}
