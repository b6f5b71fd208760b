import json
import ./archive { Volume }
import ./family { Family, Person, PersonId }
import ./fixtures
import ./household { Household }
import ./label { Label }
import ./link_costs { Reason }
import ./notebook { Notebook, Search }
import ./records { Entry, EntryId, Record, RecordId, Register, Role }
import ./search { Query }
import ./tree { Tree }

// John (0) and Sarah (1) had Ann (2) and Mary (3).
fn sample_family() -> Family {
  john = Person { forename: :john, surname: "Q.", born: 1770, spouses: [1] }
  sarah = Person { forename: :sarah, surname: "R.", born: 1775, spouses: [0] }
  ann = Person { forename: :ann, surname: "Q.", born: 1800, father: 0, mother: 1 }
  Family {
    surname: "Q.",
    people: [john, sarah, ann, Person { ..ann, forename: :mary, born: 1802 }],
  }
}

fn record_of(id: RecordId, register: Register, year: Int, roles: [(EntryId, Role)]) -> Record {
  entries =
    roles.map(((entry, role)) => Entry { id: entry, role, forename: "", surname: "", sex: :male })
  Record { id, register, parish: :aldwick, year, entries }
}

// Each record is in a volume of its own.
fn archive_of(records: [Record]) -> Archive {
  volumes = records.map(it => {
    Volume { register: it.register, parish: it.parish, from: it.year, to: it.year, survives: true }
  })

  Archive { surname: "Q.", volumes, records }
}

fn desk_holding(found: [RecordId], tree: Tree) -> Desk {
  var desk = Desk { notebook: Notebook(1), tree }
  query = Query { register: :baptisms, from: 1800, to: 1824, parish: :aldwick, forename: none }
  expect desk.notebook.add(Search { query, day: 0, found })
  desk
}

fn tree_of(people: [(Label, List<EntryId>)], households: [Household]) -> Tree {
  var tree = Tree()
  for (label, entries) in people { tree.put_person(label, entries) }
  for at, household in households { tree.put_household("h{at}", household) }
  tree
}

// The player holds both baptisms, but not the wedding. The later baptism has the lower id.
fn with_two_baptisms(people: [(Label, List<EntryId>)], households: [Household]) -> Debrief {
  shelves = archive_of([
    record_of(0, :baptisms, 1802, [(0, :infant), (1, :father), (2, :mother)]),
    record_of(1, :baptisms, 1800, [(3, :infant), (4, :father), (5, :mother)]),
    record_of(2, :marriages, 1798, [(6, :groom), (7, :bride)]),
  ])

  key = AnswerKey { family: sample_family(), subjects: [3, 0, 1, 2, 0, 1, 0, 1] }
  told = debrief_of(desk_holding([0, 1], tree_of(people, households)), shelves, key)
  expect told.within_reach == 12 and told.possible_points == 14
  told
}

const right_people: List<(Label, List<EntryId>)> = [
  ("john", [1, 4]),
  ("sarah", [2, 5]),
  ("ann", [3]),
  ("mary", [0]),
]

fn johns_household(children: [Label]) -> Household {
  Household { husband: "john", wife: "sarah", children }
}

fn Debrief.reasons(self) -> List<(PersonId, PersonId, Reason)> {
  @missed_links.map(it => (it.first.person, it.second.person, it.reason))
}

fn Debrief.link_count(self) -> Int {
  @missed_links.size + @false_links.size + @inferred_links.size
}

test "the right tree has nothing to answer for" {
  told = with_two_baptisms(right_people, [johns_household(["ann", "mary"])])
  expect told.points == 12 and told.people.is_empty() and told.link_count() == 0
}

test "an empty tree loses all that was within reach" {
  told = with_two_baptisms([], [])
  expect told.points == 0
  expect json.encode(told.people)
    == `[{"person":0,"name":"John Q.","born":1770,`
      + `"duplicates":[],"misplaced":[],"unplaced":[1,4],"cost":1},`
      + `{"person":1,"name":"Sarah R.","born":1775,`
      + `"duplicates":[],"misplaced":[],"unplaced":[2,5],"cost":1}]`
  expect told.reasons()
    == [(0, 1), (0, 2), (0, 3), (1, 2), (1, 3)].map(it => (it.0, it.1, Reason.not_in_tree))

  // It cites the earlier baptism, and not the wedding that the player never saw.
  expect json.encode(told.missed_links[0])
    == `{"first":{"person":0,"name":"John Q.","born":1770},"bond":"husband_of",`
      + `"second":{"person":1,"name":"Sarah R.","born":1775},"record":1,"reason":"not_in_tree"}`
}

test "a man who is split in two has a duplicate" {
  told = with_two_baptisms([("john-1", [4]), ("john-2", [1])] + right_people[1..], [
    Household { husband: "john-1", wife: "sarah", children: ["ann"] },
    Household { husband: "john-2", wife: "sarah", children: ["mary"] },
  ])

  expect told.points == 9
  expect json.encode(told.people)
    == `[{"person":0,"name":"John Q.","born":1770,"label":"john-1",`
      + `"duplicates":["john-2"],"misplaced":[],"unplaced":[],"cost":1}]`
  expect told.reasons() == [(0, 3, :drawn_to_duplicate)] and told.link_count() == 1
  expect told.missed_links[0].first.label == "john-1"
}

test "of two sisters who are taken for one, the second has her entry misplaced" {
  told = with_two_baptisms(right_people[..2] + [("girl", [3, 0])], [johns_household(["girl"])])
  expect told.points == 7
  expect json.encode(told.people)
    == `[{"person":3,"name":"Mary Q.","born":1802,`
      + `"duplicates":[],"misplaced":[{"entry":0,"label":"girl"}],"unplaced":[],"cost":1}]`
  expect told.reasons() == [(0, 3, :not_in_tree), (1, 3, :not_in_tree)] and told.link_count() == 2
}

test "a false link comes with the truth" {
  anns = Household { wife: "ann", children: ["mary"] }
  told = with_two_baptisms(right_people, [johns_household(["ann"]), anns])
  expect told.points == 6 and told.reasons() == [(0, 3, :not_drawn), (1, 3, :not_drawn)]
  expect json.encode(told.false_links)
    == `[{"first":{"person":2,"name":"Ann Q.","born":1800,"label":"ann"},"bond":"parent_of",`
      + `"second":{"person":3,"name":"Mary Q.","born":1802,"label":"mary"},`
      + `"truth":[{"person":0,"name":"John Q.","born":1770,"label":"john"},`
      + `{"person":1,"name":"Sarah R.","born":1775,"label":"sarah"}]}]`
}

test "a false link has the labels that it was drawn between, and its truth those that earn" {
  people = [("john", [4]), ("jack", [1]), ("sarah", [5]), ("sally", [2])] + right_people[2..]
  told = with_two_baptisms(people, [Household { husband: "ann", wife: "sally" }])
  [link] = told.false_links else panic("there's one")
  expect link.first.label == "ann" and link.second.label == "sally" and link.second.person == 1
  expect link.truth.map(it => it.label) == ["john"]
}

test "a couple who are the wrong way round are missed as swapped" {
  swapped = Household { husband: "sarah", wife: "john", children: ["ann", "mary"] }
  told = with_two_baptisms(right_people, [swapped])
  expect told.points == 10 and told.reasons() == [(0, 1, :swapped)] and told.link_count() == 1
}

test "a couple are swapped even by way of a duplicate, unless one is drawn the right way round" {
  people = [("john", [4]), ("jack", [1])] + right_people[1..]
  swapped = Household { husband: "sarah", wife: each("john", "jack") }
  expect with_two_baptisms(people, [swapped]).reasons()[0] == (0, 1, :swapped)

  jacks = Household { husband: "jack", wife: "sarah" }
  expect with_two_baptisms(people, [swapped, jacks]).reasons()[0] == (0, 1, :drawn_to_duplicate)
}

// The player holds a census of John, Sarah and Ann, but not Ann's baptism.
fn with_a_census() -> Debrief {
  shelves = archive_of([
    record_of(0, :census, 1841, [(0, :head), (1, :wife), (2, :child)]),
    record_of(1, :baptisms, 1800, [(3, :infant), (4, :father), (5, :mother)]),
  ])

  key = AnswerKey { family: sample_family(), subjects: [0, 1, 2, 2, 0, 1] }
  tree = tree_of([("john", [0]), ("sarah", [1]), ("ann", [2])], [johns_household(["ann"])])
  debrief_of(desk_holding([0], tree), shelves, key)
}

test "a link that only an unordered record states is inferred" {
  told = with_a_census()
  expect told.points == 6 and told.within_reach == 4 and told.link_count() == 1
  expect json.encode(told.inferred_links)
    == `[{"first":{"person":1,"name":"Sarah R.","born":1775,"label":"sarah"},"bond":"parent_of",`
      + `"second":{"person":2,"name":"Ann Q.","born":1800,"label":"ann"}}]`
}

test "a volume's gain counts its new joins and its new links" {
  expect json.encode(with_a_census().best_volumes)
    == `[{"register":"baptisms","parish":"aldwick","from":1800,"to":1800,"survives":true,"gain":5}]`
}

// Nothing is held, and the catalog has a volume for each of these years, with one baptism of Ann.
// Only those of `fuller_years` name her mother.
fn best_years(years: [Int], fuller_years: [Int]) -> List<(Int, Int)> {
  var baptisms = List<Record>(), subjects = List<PersonId>()
  for id, year in years {
    var roles: List<(EntryId, Role)> = [(3 * id, :infant), (3 * id + 1, :father)]
    if fuller_years.has(year) { roles.push((3 * id + 2, :mother)) }
    baptisms.push(record_of(id, :baptisms, year, roles))
    subjects.extend([2, 0, 1])
  }

  best_volumes([], archive_of(baptisms), subjects).map(it => (it.volume.value.from, it.gain))
}

test "only the best five volumes are listed, and ties are in the catalog's order" {
  expect best_years([1805, 1801, 1806, 1803, 1804, 1802, 1800], [1804, 1800])
    == [(1804, 6), (1800, 6), (1805, 2), (1801, 2), (1806, 2)]
}

test "a volume that would add nothing isn't listed" {
  shelves = archive_of([record_of(0, :burials, 1850, [(0, :deceased)])])
  expect best_volumes([], shelves, [0]).is_empty()
}

test "a player who ordered nothing has nothing within reach" {
  (shelves, key) = archive.generate(1)
  told = debrief_of(Desk { notebook: Notebook(1) }, shelves, key)
  expect told.points == 0 and told.within_reach == 0
  expect told.people.is_empty() and told.link_count() == 0
}

test "a player who holds every record has every point within reach" (seed: u64) {
  (shelves, key) = archive.generate(seed)
  desk = desk_holding(shelves.records.map(it => it.id), fixtures.true_tree(key, shelves.records))
  told = debrief_of(desk, shelves, key)
  expect told.within_reach == told.possible_points and told.inferred_links.is_empty()
  expect told.best_volumes.is_empty()
}
