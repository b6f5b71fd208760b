import ./archive

test "whatever a record states is true, and some true relationships have no record" {
  for seed in 0..20 {
    (shelves, key) = archive.generate(u64(seed))
    stated = attested(shelves.records, key.subjects).map(it => it.relationship)
    expect stated.all(relationship => relationship.is_true_of(key.family))
    expect Set.of(stated).size == stated.size

    parentages = key.family.people.sum(person => person.parents().size)
    expect parentages / 2 < stated.count(it => it.bond is :parent_of) < parentages
  }
}

// The relationships in a record whose nth entry is about person n.
fn stated_among(roles: [Role]) -> List<(PersonId, Bond, PersonId)> {
  ids = List.filled_by(roles.size, id => id)
  entries =
    ids.map(id => records.Entry { id, role: roles[id], forename: "", surname: "", sex: :male })
  record = Record { id: 0, register: :census, parish: :aldwick, year: 1851, entries }
  stated_by(record, ids).map(it => (it.first, it.bond, it.second))
}

test "each kind of record states its own relationships, and no others" {
  expect stated_among([:infant, :father, :mother])
    == [(1, :parent_of, 0), (1, :husband_of, 2), (2, :parent_of, 0)]
  expect stated_among([:groom, :bride, :grooms_father, :brides_father])
    == [(0, :husband_of, 1), (2, :parent_of, 0), (3, :parent_of, 1)]
  expect stated_among([:deceased, :father_of_deceased]) == [(1, :parent_of, 0)]
  expect stated_among([:deceased, :husband_of_deceased]) == [(1, :husband_of, 0)]
  expect stated_among([:head, :wife, :child]) == [(0, :husband_of, 1), (0, :parent_of, 2)]
}
