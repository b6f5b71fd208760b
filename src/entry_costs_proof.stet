// Why the costs in `costly_people` add up.
part of entry_costs

// A person in the tree has as many entries placed well and badly as their identity says.
proof fn one_part(
  tree: Tree,
  identities: Map<Label, Identity>,
  held: [EntryId],
  subjects: [PersonId],
  label: Label,
  part: Identity,
) {
  require is_made_of(tree, held), identity.are_likeliest(identities, tree, subjects)
  require identities.get(label) == part
  claim held
      .filter(it => tree.owners.get(it) == label)
      .sum(it => 1 - entry_cost(it, subjects.get(it), tree, identities))
    == part.own_entries - part.misplaced.size

  sums.same_items_same_sum(
    held.filter(it => tree.owners.get(it) == label),
    tree.entries_of(label),
    it => 1 - entry_cost(it, subjects.get(it), tree, identities),
  )
}

// So the costs of all the entries follow from the identities.
proof fn all_entries(
  tree: Tree,
  identities: Map<Label, Identity>,
  held: [EntryId],
  subjects: [PersonId],
) {
  require is_made_of(tree, held), identity.are_likeliest(identities, tree, subjects)
  claim held.sum(it => entry_cost(it, subjects.get(it), tree, identities))
    == held.size - identities.size - entry_points(identities)

  prove every part in identities.entry_list() {
    held
        .filter(it => tree.owners.get(it) == part.key)
        .sum(it => 1 - entry_cost(it, subjects.get(it), tree, identities))
      == part.value.own_entries - part.value.misplaced.size
  } by {
    one_part(tree, identities, held, subjects, part.key, part.value)
  }

  sums.subtotals(
    held,
    it => tree.owners.get(it),
    it => 1 - entry_cost(it, subjects.get(it), tree, identities),
    identities.entry_list(),
    part => some(part.key),
    part => part.value.own_entries - part.value.misplaced.size,
  )
}

// Of a real person's parts, all but one are duplicates.
proof fn one_principal(identities: Map<Label, Identity>, person: PersonId, parts: [Part]) {
  require identity.have_one_principal_each(identities)
  require identical(parts, identities.entry_list().filter(it => it.value.person == person))
  claim parts.count(it => it.value.is_duplicate) - Int(parts.all(it => it.value.is_duplicate))
    == parts.size - 1
}

// Each entry and each part belongs to one real person, so adding up by person misses nothing.
proof fn all_people(
  tree: Tree,
  identities: Map<Label, Identity>,
  held: [EntryId],
  subjects: [PersonId],
  entries: Map<PersonId, List<EntryId>>,
) {
  require is_made_of(tree, held), identity.are_likeliest(identities, tree, subjects)
  require every entry in held { subjects.get(entry) is some(person) and entries.has(person) }
  require every person, group in entries {
    identical(group, held.filter(it => subjects.get(it) == person))
  }

  claim entries.entry_list().sum(group => {
    group.value.sum(it => entry_cost(it, group.key, tree, identities))
      + identities.entry_list().count(it => it.value.person == group.key)
      - 1
  }) == held.size - entries.size - entry_points(identities)

  all_entries(tree, identities, held, subjects)
  prove every part in identities.entry_list() { entries.has(part.value.person) } by {
    is_about_a_held_entry(tree, identities, held, subjects, part.key, part.value)
  }

  sums.subtotals(
    held,
    it => subjects.get(it),
    it => entry_cost(it, subjects.get(it), tree, identities),
    entries.entry_list(),
    group => some(group.key),
    group => group.value.sum(it => entry_cost(it, group.key, tree, identities)),
  )
  sums.subtotals(
    identities.entry_list(),
    part => part.value.person,
    _ => 1,
    entries.entry_list(),
    group => group.key,
    group => identities.entry_list().count(it => it.value.person == group.key),
  )
}

proof fn is_about_a_held_entry(
  tree: Tree,
  identities: Map<Label, Identity>,
  held: [EntryId],
  subjects: [PersonId],
  label: Label,
  part: Identity,
) {
  require is_made_of(tree, held), identity.are_likeliest(identities, tree, subjects)
  require identities.get(label) == part
  claim any entry in held { subjects.get(entry) == part.person }
}
