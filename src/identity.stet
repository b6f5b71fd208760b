// Works out who each person in a player's tree really is.
import ./family { PersonId }
import ./label { Label }
import ./records { EntryId }
import ./tree { Tree }

// Who a person in the tree really is. Those who are the same real person are that person's parts.
// The part with the most of their entries is the principal, which alone earns for links, and the
// rest are duplicates.
pub data Identity {
  person: PersonId,
  own_entries: Int,
  misplaced: List<EntryId>,
  is_duplicate: Bool = false,
}

// Everyone who has an entry is taken to be whoever most of their entries are about.
pub spec fn are_likeliest(
  identities: Map<Label, Identity>,
  tree: Tree,
  subjects: [PersonId],
) -> Bool {
  every label: Label {
    if identities.get(label) is some(identity) {
      identity.is_likeliest(tree.entries_of(label), subjects)
    } else {
      tree.entries_of(label).is_empty()
    }
  }
}

spec fn Identity.is_likeliest(self, entries: [EntryId], subjects: [PersonId]) -> Bool {
  @own_entries >= 1
    and @own_entries == entries.count(it => subjects.get(it) == @person)
    and @misplaced == entries.filter(it => subjects.get(it) != @person)
    and every other: PersonId {
      entries.count(it => subjects.get(it) == other) <= @own_entries
    }
}

// Of the parts of one real person, exactly one isn't a duplicate, and no other is larger.
pub spec fn have_one_principal_each(identities: Map<Label, Identity>) -> Bool {
  every label, part in identities {
    any _, principal in identities {
      principal.person == part.person
        and not principal.is_duplicate
        and principal.own_entries >= part.own_entries
    }
      and every rival, other in identities {
        rival == label or other.person != part.person or other.is_duplicate or part.is_duplicate
      }
  }
}

pub spec fn are_right(identities: Map<Label, Identity>, tree: Tree, subjects: [PersonId]) -> Bool {
  are_likeliest(identities, tree, subjects) and have_one_principal_each(identities)
}

// Of two equal parts of one real person, the later one is the duplicate.
pub fn identify(tree: Tree, subjects: [PersonId]) -> Map<Label, Identity> {
  claim are_likeliest(result, tree, subjects)
  claim have_one_principal_each(result)

  var identities = Map<Label, Identity>()
  for label, entries in tree.grouping() {
    identities[label] = likeliest(entries, subjects) else continue
  }

  principals = choose_principals(identities)
  for label, edit identity in identities {
    identity.is_duplicate = principals[identity.person] != label
  }

  identities
}

// If real people tie, this takes the one whose entry comes first.
fn likeliest(entries: [EntryId], subjects: [PersonId]) -> Identity? {
  claim if result is some(identity) {
    identity.is_likeliest(entries, subjects)
  } else {
    entries.is_empty()
  }

  var tally = Map<PersonId, Int>()
  for done, entry in entries {
    invariant every each: PersonId {
      (tally.get(each) else 0) == entries[..done].count(it => subjects.get(it) == each)
    }

    invariant every _, count in tally { count >= 1 }
    invariant tally.is_empty() == (done == 0)

    tally.increment(subjects[entry])
  }

  most = try tally.entry_list().max_by(it => it.value)
  misplaced = entries.filter(entry => subjects[entry] != most.key)
  Identity { person: most.key, own_entries: most.value, misplaced }
}

fn choose_principals(identities: Map<Label, Identity>) -> Map<PersonId, Label> {
  claim every _, part in identities { has_part_as_large(part, result, identities) }

  var principals = Map<PersonId, Label>()
  for label, part in identities {
    invariant every person, chosen in principals { identities.get(chosen)?.person == person }
    invariant every each, earlier in identities {
      _rest.has(each) or has_part_as_large(earlier, principals, identities)
    }

    if principals.get(part.person) is some(rival)
        and identities[rival].own_entries >= part.own_entries {
      continue
    }

    principals[part.person] = label
  }

  principals
}

spec fn has_part_as_large(
  part: Identity,
  principals: Map<PersonId, Label>,
  identities: Map<Label, Identity>,
) -> Bool {
  principals.get(part.person) is some(label)
    and identities.get(label) is some(chosen)
    and chosen.person == part.person
    and chosen.own_entries >= part.own_entries
}
