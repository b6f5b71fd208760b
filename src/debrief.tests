import json
import ./archive { Volume }
import ./family { Family, Person }
import ./household { Household }
import ./label { Label }
import ./notebook { Notebook, Search }
import ./records { Entry, EntryId, Record, RecordId, Register, Role }
import ./search { Query }
import ./tree { Tree }

// John (0) and Sarah (1) had Ann (2) and Mary (3).
fn sample_family() -> Family {
  john = Person { forename: :john, surname: "Q.", born: 1770, spouses: [1] }
  sarah = Person { forename: :sarah, surname: "R.", born: 1775, spouses: [0] }
  ann = Person { forename: :ann, surname: "Q.", born: 1800, father: 0, mother: 1 }
  Family {
    surname: "Q.",
    people: [john, sarah, ann, Person { ..ann, forename: :mary, born: 1802 }],
  }
}

fn record_of(id: RecordId, register: Register, year: Int, roles: [(EntryId, Role)]) -> Record {
  entries =
    roles.map(((entry, role)) => Entry { id: entry, role, forename: "", surname: "", sex: :male })
  Record { id, register, parish: :aldwick, year, entries }
}

// Each record is in a volume of its own.
fn archive_of(records: [Record]) -> Archive {
  volumes = records.map(it => {
    Volume { register: it.register, parish: it.parish, from: it.year, to: it.year, survives: true }
  })

  Archive { surname: "Q.", volumes, records }
}

fn desk_holding(found: [RecordId], tree: Tree) -> Desk {
  var desk = Desk { notebook: Notebook(1), tree }
  query = Query { register: :baptisms, from: 1800, to: 1824, parish: :aldwick, forename: none }
  expect desk.notebook.add(Search { query, day: 0, found })
  desk
}

fn tree_of(people: [(Label, List<EntryId>)], households: [Household]) -> Tree {
  var tree = Tree()
  for (label, entries) in people { tree.put_person(label, entries) }
  for at, household in households { tree.put_household("h{at}", household) }
  tree
}

// The player holds both baptisms, but not the wedding. The later baptism has the lower id.
fn with_two_baptisms(people: [(Label, List<EntryId>)], households: [Household]) -> Debrief {
  shelves = archive_of([
    record_of(0, :baptisms, 1802, [(0, :infant), (1, :father), (2, :mother)]),
    record_of(1, :baptisms, 1800, [(3, :infant), (4, :father), (5, :mother)]),
    record_of(2, :marriages, 1798, [(6, :groom), (7, :bride)]),
  ])

  key = AnswerKey { family: sample_family(), subjects: [3, 0, 1, 2, 0, 1, 0, 1] }
  told = debrief_of(desk_holding([0, 1], tree_of(people, households)), shelves, key)
  expect told.within_reach == 12 and told.possible_points == 14
  told
}

const right_people: List<(Label, List<EntryId>)> = [
  ("john", [1, 4]),
  ("sarah", [2, 5]),
  ("ann", [3]),
  ("mary", [0]),
]

fn johns_household(children: [Label]) -> Household {
  Household { husband: "john", wife: "sarah", children }
}

test "the right tree has nothing to answer for" {
  told = with_two_baptisms(right_people, [johns_household(["ann", "mary"])])
  expect told.points == 12 and told.people.is_empty()
}

test "an empty tree loses all that was within reach" {
  told = with_two_baptisms([], [])
  expect told.points == 0
  expect json.encode(told.people)
    == `[{"person":0,"name":"John Q.","born":1770,`
      + `"duplicates":[],"misplaced":[],"unplaced":[1,4],"cost":1},`
      + `{"person":1,"name":"Sarah R.","born":1775,`
      + `"duplicates":[],"misplaced":[],"unplaced":[2,5],"cost":1}]`
}

test "a man who is split in two has a duplicate" {
  told = with_two_baptisms([("john-1", [4]), ("john-2", [1])] + right_people[1..], [
    Household { husband: "john-1", wife: "sarah", children: ["ann"] },
    Household { husband: "john-2", wife: "sarah", children: ["mary"] },
  ])

  expect told.points == 9
  expect json.encode(told.people)
    == `[{"person":0,"name":"John Q.","born":1770,"label":"john-1",`
      + `"duplicates":["john-2"],"misplaced":[],"unplaced":[],"cost":1}]`
}

test "of two sisters who are taken for one, the second has her entry misplaced" {
  told = with_two_baptisms(right_people[..2] + [("girl", [3, 0])], [johns_household(["girl"])])
  expect told.points == 7
  expect json.encode(told.people)
    == `[{"person":3,"name":"Mary Q.","born":1802,`
      + `"duplicates":[],"misplaced":[{"entry":0,"label":"girl"}],"unplaced":[],"cost":1}]`
}

test "a player who ordered nothing has nothing within reach" {
  (shelves, key) = archive.generate(1)
  told = debrief_of(Desk { notebook: Notebook(1) }, shelves, key)
  expect told.points == 0 and told.within_reach == 0 and told.people.is_empty()
}

test "a player who holds every record has every point within reach" (seed: u64) {
  (shelves, key) = archive.generate(seed)
  told = debrief_of(desk_holding(shelves.records.map(it => it.id), Tree()), shelves, key)
  expect told.within_reach == told.possible_points
}
