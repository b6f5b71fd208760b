import format
import json
import random { Rng }
import ./archive { Volume }
import ./entry_costs { Misplaced }
import ./family { PersonId }
import ./fixtures { record_of, sisters_family }
import ./household { Household }
import ./label { Label }
import ./link_costs { Reason }
import ./notebook { Notebook, Search }
import ./real_person { RealPerson }
import ./records { EntryId, Record, RecordId, Role }
import ./relationships { Bond, Relationship }
import ./scoring { Link }
import ./search { Query }
import ./tree { Tree }

// Each record is in a volume of its own.
fn archive_of(records: [Record]) -> Archive {
  volumes = records.map(it => {
    Volume { register: it.register, parish: it.parish, from: it.year, to: it.year, survives: true }
  })

  Archive { surname: "Q.", volumes, records }
}

fn desk_holding(found: [RecordId], tree: Tree) -> Desk {
  var desk = Desk { notebook: Notebook(1), tree }
  query = Query { register: :baptisms, from: 1800, to: 1824, parish: :aldwick, forename: none }
  expect desk.notebook.add(Search { query, day: 0, found })
  desk
}

fn tree_of(people: [(Label, List<EntryId>)], households: [Household]) -> Tree {
  var tree = Tree()
  for (label, entries) in people { tree.put_person(label, entries) }
  for at, household in households { tree.put_household("h{at}", household) }
  tree
}

// The player holds both baptisms, but not the wedding. The later baptism has the lower id.
fn with_two_baptisms(people: [(Label, List<EntryId>)], households: [Household]) -> Debrief {
  shelves = archive_of([
    record_of(0, :baptisms, 1802, [(0, :infant), (1, :father), (2, :mother)]),
    record_of(1, :baptisms, 1800, [(3, :infant), (4, :father), (5, :mother)]),
    record_of(2, :marriages, 1798, [(6, :groom), (7, :bride)]),
  ])

  key = AnswerKey { family: sisters_family(), subjects: [3, 0, 1, 2, 0, 1, 0, 1] }
  told = debrief_of(desk_holding([0, 1], tree_of(people, households)), shelves, key)
  expect told.within_reach == 12 and told.possible_points == 14
  told
}

const right_people: List<(Label, List<EntryId>)> = [
  ("john", [1, 4]),
  ("sarah", [2, 5]),
  ("ann", [3]),
  ("mary", [0]),
]

fn johns_household(children: [Label]) -> Household {
  Household { husband: "john", wife: "sarah", children }
}

fn Debrief.reasons(self) -> List<(PersonId, PersonId, Reason)> {
  @missed_links.map(it => (it.first.person, it.second.person, it.reason))
}

fn Debrief.link_count(self) -> Int {
  @missed_links.size + @false_links.size + @inferred_links.size
}

test "the right tree has nothing to answer for" {
  told = with_two_baptisms(right_people, [johns_household(["ann", "mary"])])
  expect told.points == 12 and told.people.is_empty() and told.link_count() == 0
}

test "an empty tree loses all that was within reach" {
  told = with_two_baptisms([], [])
  expect told.points == 0
  expect json.encode(told.people)
    == `[{"person":0,"name":"John Q.","born":1770,`
      + `"duplicates":[],"misplaced":[],"unplaced":[1,4],"cost":1},`
      + `{"person":1,"name":"Sarah R.","born":1775,`
      + `"duplicates":[],"misplaced":[],"unplaced":[2,5],"cost":1}]`
  expect told.reasons()
    == [(0, 1), (0, 2), (0, 3), (1, 2), (1, 3)].map(it => (it.0, it.1, Reason.not_in_tree))

  // It cites the earlier baptism, and not the wedding that the player never saw.
  expect json.encode(told.missed_links[0])
    == `{"first":{"person":0,"name":"John Q.","born":1770},"bond":"husband_of",`
      + `"second":{"person":1,"name":"Sarah R.","born":1775},"record":1,"reason":"not_in_tree"}`
}

test "a man who is split in two has a duplicate" {
  told = with_two_baptisms([("john-1", [4]), ("john-2", [1])] + right_people[1..], [
    Household { husband: "john-1", wife: "sarah", children: ["ann"] },
    Household { husband: "john-2", wife: "sarah", children: ["mary"] },
  ])

  expect told.points == 9
  expect json.encode(told.people)
    == `[{"person":0,"name":"John Q.","born":1770,"label":"john-1",`
      + `"duplicates":["john-2"],"misplaced":[],"unplaced":[],"cost":1}]`
  expect told.reasons() == [(0, 3, :drawn_to_duplicate)] and told.link_count() == 1
  expect told.missed_links[0].first.label == "john-1"
}

test "of two sisters who are taken for one, the second has her entry misplaced" {
  told = with_two_baptisms(right_people[..2] + [("girl", [3, 0])], [johns_household(["girl"])])
  expect told.points == 7
  expect json.encode(told.people)
    == `[{"person":3,"name":"Mary Q.","born":1802,`
      + `"duplicates":[],"misplaced":[{"entry":0,"label":"girl"}],"unplaced":[],"cost":1}]`
  expect told.reasons() == [(0, 3, :not_in_tree), (1, 3, :not_in_tree)] and told.link_count() == 2
}

test "a false link comes with the truth" {
  anns = Household { wife: "ann", children: ["mary"] }
  told = with_two_baptisms(right_people, [johns_household(["ann"]), anns])
  expect told.points == 6 and told.reasons() == [(0, 3, :not_drawn), (1, 3, :not_drawn)]
  expect json.encode(told.false_links)
    == `[{"first":{"person":2,"name":"Ann Q.","born":1800,"label":"ann"},"bond":"parent_of",`
      + `"second":{"person":3,"name":"Mary Q.","born":1802,"label":"mary"},`
      + `"truth":[{"person":0,"name":"John Q.","born":1770,"label":"john"},`
      + `{"person":1,"name":"Sarah R.","born":1775,"label":"sarah"}]}]`
}

test "a false link has the labels that it was drawn between, and its truth those that earn" {
  people = [("john", [4]), ("jack", [1]), ("sarah", [5]), ("sally", [2])] + right_people[2..]
  told = with_two_baptisms(people, [Household { husband: "ann", wife: "sally" }])
  [link] = told.false_links else panic("there's one")
  expect link.first.label == "ann" and link.second.label == "sally" and link.second.person == 1
  expect link.truth.map(it => it.label) == ["john"]
}

test "a couple who are the wrong way round are missed as swapped" {
  swapped = Household { husband: "sarah", wife: "john", children: ["ann", "mary"] }
  told = with_two_baptisms(right_people, [swapped])
  expect told.points == 10 and told.reasons() == [(0, 1, :swapped)] and told.link_count() == 1
}

test "a couple are swapped even by way of a duplicate, unless one is drawn the right way round" {
  people = [("john", [4]), ("jack", [1])] + right_people[1..]
  swapped = Household { husband: "sarah", wife: each("john", "jack") }
  expect with_two_baptisms(people, [swapped]).reasons()[0] == (0, 1, :swapped)

  jacks = Household { husband: "jack", wife: "sarah" }
  expect with_two_baptisms(people, [swapped, jacks]).reasons()[0] == (0, 1, :drawn_to_duplicate)
}

// The player holds a census of John, Sarah and Ann, but not Ann's baptism.
fn with_a_census() -> Debrief {
  shelves = archive_of([
    record_of(0, :census, 1841, [(0, :head), (1, :wife), (2, :child)]),
    record_of(1, :baptisms, 1800, [(3, :infant), (4, :father), (5, :mother)]),
  ])

  key = AnswerKey { family: sisters_family(), subjects: [0, 1, 2, 2, 0, 1] }
  tree = tree_of([("john", [0]), ("sarah", [1]), ("ann", [2])], [johns_household(["ann"])])
  debrief_of(desk_holding([0], tree), shelves, key)
}

test "a link that only an unordered record states is inferred" {
  told = with_a_census()
  expect told.points == 6 and told.within_reach == 4 and told.link_count() == 1
  expect json.encode(told.inferred_links)
    == `[{"first":{"person":1,"name":"Sarah R.","born":1775,"label":"sarah"},"bond":"parent_of",`
      + `"second":{"person":2,"name":"Ann Q.","born":1800,"label":"ann"}}]`
}

test "a volume's gain counts its new joins and its new links" {
  expect json.encode(with_a_census().best_volumes)
    == `[{"register":"baptisms","parish":"aldwick","from":1800,"to":1800,"survives":true,"gain":5}]`
}

// Nothing is held, and the catalog has a volume for each of these years, with one baptism of Ann.
// Only those of `fuller_years` name her mother.
fn best_years(years: [Int], fuller_years: [Int]) -> List<(Int, Int)> {
  var baptisms = List<Record>(), subjects = List<PersonId>()
  for id, year in years {
    var roles: List<(EntryId, Role)> = [(3 * id, :infant), (3 * id + 1, :father)]
    if fuller_years.has(year) { roles.push((3 * id + 2, :mother)) }
    baptisms.push(record_of(id, :baptisms, year, roles))
    subjects.extend([2, 0, 1])
  }

  best_volumes([], archive_of(baptisms), subjects).map(it => (it.volume.value.from, it.gain))
}

test "only the best five volumes are listed, and ties are in the catalog's order" {
  expect best_years([1805, 1801, 1806, 1803, 1804, 1802, 1800], [1804, 1800])
    == [(1804, 6), (1800, 6), (1805, 2), (1801, 2), (1806, 2)]
}

test "a volume that would add nothing isn't listed" {
  shelves = archive_of([record_of(0, :burials, 1850, [(0, :deceased)])])
  expect best_volumes([], shelves, [0]).is_empty()
}

test "a player who ordered nothing has nothing within reach" {
  (shelves, key) = archive.generate(1)
  told = debrief_of(Desk { notebook: Notebook(1) }, shelves, key)
  expect told.points == 0 and told.within_reach == 0
  expect told.people.is_empty() and told.link_count() == 0
}

test "a player who holds every record has every point within reach" (seed: u64) {
  (shelves, key) = archive.generate(seed)
  desk = desk_holding(shelves.records.map(it => it.id), fixtures.true_tree(key, shelves.records))
  told = debrief_of(desk, shelves, key)
  expect told.within_reach == told.possible_points and told.inferred_links.is_empty()
  expect told.best_volumes.is_empty()
}

// The same county, had only these records ever been written.
fn cut_down(shelves: Archive, key: AnswerKey, kept: [Record]) -> (Archive, AnswerKey) {
  var renumbered = copy kept, subjects = List<PersonId>()
  for id, edit record in renumbered {
    record.id = id
    for edit entry in record.entries {
      subjects.push(key.subjects[entry.id])
      entry.id = subjects.size - 1
    }
  }

  (Archive { ..shelves, records: renumbered }, AnswerKey { ..key, subjects })
}

// Usually this person's first part, but sometimes a second part, or someone else altogether.
fn careless_label(edit rng: Rng, person: PersonId, others: [PersonId]) -> Label {
  if rng.chance(0.1) { return "p{others[rng.below(others.size)]}" }
  if rng.chance(0.2) { "q{person}" } else { "p{person}" }
}

// A tree with every kind of mistake, and with people who have no entries.
fn careless_tree(edit rng: Rng, key: AnswerKey, held: [Record]) -> Tree {
  var tree = Tree(), grouping = Map<Label, List<EntryId>>()
  people = Set.of(key.subjects).keys()
  for person in people {
    for label in ["q{person}", "p{person}"] { grouping[label] = [] }
  }

  for entry in entries_in(held) {
    if rng.chance(0.85) {
      grouping[careless_label(edit rng, key.subjects[entry], people)].push(entry)
    }
  }

  for label, entries in grouping { tree.put_person(label, entries) }
  for person in people {
    real = key.family.people[person]
    (father, mother) = (real.father else continue, real.mother else continue)
    var couple = [father, mother].map(it => careless_label(edit rng, it, people))
    if rng.chance(0.2) { couple.reverse() }
    if couple[0] == couple[1] { continue }
    children: List<Label> = [careless_label(edit rng, person, people)]
    household = Household { husband: couple[0], wife: couple[1], children }
    tree.put_household("h{person}", household) catch _ {}  // The server would refuse it too.
  }

  tree
}

// README.md's account of a debrief, worked out slowly. It starts from the score, and is otherwise
// to be kept apart from the code that it checks.
type Model {
  tree: Tree,
  held: List<Record>,
  shelves: Archive,
  key: AnswerKey,
  score: scoring.Score,
}

fn Model.reach(self, records: [Record]) -> Int {
  (shelves, key) = cut_down(@shelves, @key, records)
  scoring.score(Tree(), shelves, key).possible_points()
}

fn Model.parts(self, person: PersonId) -> List<Label> {
  @tree.people.keys().filter(label => @score.identities.get(label)?.person == person)
}

fn Model.real(self, person: PersonId) -> RealPerson {
  real = @key.family.people[person]
  label = @parts(person).first_where(it => not @score.identities[it].is_duplicate)
  RealPerson { person, name: "{real.forename.usual} {real.surname}", born: real.born, label }
}

fn Model.people(self, everyone: [PersonId]) -> List<PersonCost> {
  var people = List<PersonCost>()
  for person in everyone {
    who = @real(person)
    own = @held.flat_map(it => it.entries).filter(it => @key.subjects[it.id] == person)
    var misplaced = List<Misplaced>(), unplaced = List<EntryId>()
    for entry in own.map(it => it.id).sorted() {
      match @tree.owners.get(entry) {
        none => unplaced.push(entry)
        some(label) => if not @parts(person).has(label) {
          misplaced.push(Misplaced { entry, label })
        }
      }
    }

    duplicates = @parts(person).filter(it => who.label != it)
    var cost = misplaced.size + misplaced.size + duplicates.size + unplaced.size
    if who.label is none { cost -= 1 }
    if cost > 0 {
      people.push(PersonCost {
        who: format.Flat { value: who },
        duplicates,
        misplaced,
        unplaced,
        cost,
      })
    }
  }

  people.sorted_by(it => -it.cost)
}

fn Model.draws(self, first: Label, bond: Bond, second: Label) -> Bool {
  @tree.households.any((_, it) => match bond {
    :parent_of => (it.husband == first or it.wife == first) and it.children.has(second)
    :husband_of => it.husband == first and it.wife == second
  })
}

fn Model.reason(self, first: PersonId, bond: Bond, second: PersonId) -> Reason {
  (ones, others) = (@parts(first), @parts(second))
  if ones.is_empty() or others.is_empty() {
    :not_in_tree
  } else if ones.any(one => others.any(other => @draws(one, bond, other))) {
    :drawn_to_duplicate
  } else if bond is :husband_of and ones.any(one => others.any(other => @draws(other, bond, one))) {
    :swapped
  } else {
    :not_drawn
  }
}

fn Model.earliest_record(self, relationship: Relationship) -> RecordId? {
  stating = @held.filter(record => {
    attested([record], @key.subjects).any(it => it.relationship == relationship)
  })

  stating.map(record => (record.year, record.id)).min()?.1
}

fn Model.add_links(self, edit told: Debrief, one: PersonId, bond: Bond, other: PersonId) {
  relationship = Relationship { first: one, bond, second: other }
  if @score.missed.any(it => it.relationship == relationship)
      and @earliest_record(relationship) is some(record) {
    reason = @reason(one, bond, other)
    told.missed_links.push(MissedLink {
      first: @real(one),
      bond,
      second: @real(other),
      record,
      reason,
    })
  }

  if @score.found.any(it => it.relationship == relationship)
      and @earliest_record(relationship) is none {
    told.inferred_links.push(InferredLink { first: @real(one), bond, second: @real(other) })
  }

  real = @key.family.people[other]
  for from in @parts(one).sorted() {
    for to in @parts(other).sorted() {
      if not @score.wrong.has(Link { first: from, bond, second: to }) { continue }
      truth = if bond is :husband_of {
        real.spouses
      } else {
        [real.father, real.mother].filter_map(it => it)
      }

      told.false_links.push(FalseLink {
        first: RealPerson { ..@real(one), label: from },
        bond,
        second: RealPerson { ..@real(other), label: to },
        truth: truth.map(it => @real(it)),
      })
    }
  }
}

fn Model.best_volumes(self) -> List<VolumeGain> {
  var best = List<VolumeGain>()
  reach = @reach(@held)
  for volume in @shelves.volumes {
    query = Query {
      register: volume.register,
      from: volume.from,
      to: volume.to,
      parish: volume.parish,
      forename: none,
    }

    found = query.find(@shelves)
    if found.is_empty() { continue }
    gain = @reach(@shelves.records.filter(it => found.has(it.id) or @held.has(it))) - reach
    if gain == 0 { continue }
    best.insert(best.count(it => it.gain >= gain), VolumeGain {
      volume: format.Flat { value: volume },
      gain,
    })

    best.truncate(5)
  }

  best
}

fn Model.debrief(self) -> Debrief {
  everyone =
    Set.of(@held.flat_map(it => it.entries).map(it => @key.subjects[it.id])).keys().sorted()
  var told = Debrief {
    points: @score.points(),
    possible_points: @score.possible_points(),
    within_reach: @reach(@held),
    people: @people(everyone),
    missed_links: [],
    false_links: [],
    inferred_links: [],
    best_volumes: @best_volumes(),
  }

  for one in everyone {
    for other in everyone {
      for bond in Bond.all { @add_links(edit told, one, bond, other) }
    }
  }

  told
}

// The debrief of a careless player, who holds some of fifty years' records.
fn checked_debrief(seed: u64) -> Debrief {
  var rng = random.new(seed)
  (whole, whole_key) = archive.generate(seed)
  from = rng.between(1700, 1850)
  (shelves, key) =
    cut_down(whole, whole_key, whole.records.filter(it => from <= it.year < from + 50))
  share = rng.float()
  held = shelves.records.filter(_ => rng.chance(share))
  tree = careless_tree(edit rng, key, held)

  told = debrief_of(desk_holding(held.map(it => it.id), tree), shelves, key)
  model = Model { tree, held, shelves, key, score: scoring.score(tree, shelves, key) }
  expect json.encode(told) == json.encode(model.debrief())

  costs = told.people.sum(it => it.cost) + 2 * (told.missed_links.size + told.false_links.size)
  expect told.within_reach + 2 * told.inferred_links.size - costs == told.points
  told
}

test "a debrief is what a plain model gives, and accounts for every point" (seed: u64) {
  _ = checked_debrief(seed)
}

test "the model is tried on every kind of mistake" {
  debriefs = List.filled_by(20, seed => checked_debrief(u64(seed)))
  for reason in Reason.all {
    expect debriefs.any(told => told.missed_links.any(it => it.reason == reason))
  }

  for bond in Bond.all {
    expect debriefs.any(told => told.false_links.any(it => it.bond == bond))
    expect debriefs.any(told => told.inferred_links.any(it => it.bond == bond))
  }

  people = debriefs.flat_map(told => told.people)
  expect people.any(it => it.duplicates.size > 0 and it.misplaced.size > 0 and it.unplaced.size > 0)
  expect people.any(it => it.who.value.label is none)
}
