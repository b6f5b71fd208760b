import random
import ./archive { Volume }
import ./family { Family, Person }
import ./fixtures { label_of, muddled_tree, record_of, true_tree }
import ./household { Household }
import ./records { EntryId, Record }
import ./names

// John (0) and Mary (1) had two sons (2 and 3), and there's another John (4). No record names the
// second son's mother.
fn sample() -> (Archive, AnswerKey) {
  john = Person { forename: :john, surname: "Q.", born: 1700 }
  son = Person { ..john, father: 0, mother: 1 }
  people: List<Person> = [
    Person { ..john, spouses: [1] },
    Person { ..john, forename: :mary, spouses: [0] },
    son,
    son,
    john,
  ]
  records: List<Record> = [
    record_of(0, :baptisms, 1724, [(0, :infant), (1, :father), (2, :mother)]),
    record_of(1, :baptisms, 1724, [(3, :infant), (4, :father)]),
    record_of(2, :burials, 1724, [(5, :deceased)]),
    record_of(3, :burials, 1724, [(6, :deceased)]),
  ]
  volume = Volume { register: :baptisms, parish: :aldwick, from: 1700, to: 1724, survives: true }
  key = AnswerKey { family: Family { surname: "Q.", people }, subjects: [2, 0, 1, 3, 0, 0, 4] }
  (
    Archive { surname: "Q.", volumes: [volume, Volume { ..volume, register: :burials }], records },
    key,
  )
}

// Scores the sample's people, but with these entries for John and his namesake.
fn score_with(john: [EntryId], namesake: [EntryId], households: [Household]) -> Score {
  var tree = Tree()
  tree.put_person("john", john)
  tree.put_person("namesake", namesake)
  tree.put_person("mary", [2])
  tree.put_person("elder", [0])
  tree.put_person("younger", [3])
  for at, household in households { tree.put_household("h{at}", household) }
  (shelves, key) = sample()
  score(tree, shelves, key)
}

fn whole_family() -> Household {
  Household { husband: "john", wife: "mary", children: ["elder", "younger"] }
}

test "a relationship that has no record is neither demanded nor held against a player" {
  guessed = score_with([1, 4, 5], [6], [whole_family()])
  expect guessed.points() == 10 and guessed.possible_points() == 10

  cautious = score_with(
    [1, 4, 5],
    [6],
    [
      Household { husband: "john", wife: "mary", children: ["elder"] },
      Household { husband: "john", children: ["younger"] },
    ],
  )
  expect cautious.points() == 10 and cautious.missed.is_empty()
}

test "a missed relationship comes with a record that states it" {
  scored = score_with([1, 4, 5], [6], [Household { ..whole_family(), children: ["elder"] }])
  relationship = Relationship { first: 0, bond: :parent_of, second: 3 }
  expect scored.missed == [Attested { relationship, record: 1 }] and scored.points() == 8
}

test "a misplaced entry costs a point, and a false relationship costs two" {
  lumped = score_with([1, 4, 5, 6], [], [whole_family()])
  expect lumped.identities["john"].misplaced == [6] and lumped.points() == 9

  bigamy = Household { husband: "namesake", wife: "mary" }
  mistaken = score_with([1, 4, 5], [6], [whole_family(), bigamy, bigamy])
  expect mistaken.wrong == [Link { first: "namesake", bond: :husband_of, second: "mary" }]
  expect mistaken.points() == 8
}

test "a duplicate's links, and those of someone with no entries, earn and cost nothing" {
  split = score_with([1], [4, 5], [whole_family()])
  expect split.identities["john"].is_duplicate and not split.identities["namesake"].is_duplicate
  expect split.wrong.is_empty() and split.found.size == 1 and split.points() == 3

  blank = score_with([], [6], [whole_family()])
  expect blank.wrong.is_empty() and blank.points() == 2
}

test "if two real people tie for a person's entries, the one whose entry is listed first is taken" {
  as_john = score_with([5, 6], [], [whole_family()])
  expect as_john.identities["john"] == Identity { person: 0, own_entries: 1, misplaced: [6] }
  expect as_john.found.size == 4 and as_john.points() == 7

  as_namesake = score_with([6, 5], [], [whole_family()])
  expect as_namesake.identities["john"] == Identity { person: 4, own_entries: 1, misplaced: [5] }
  expect as_namesake.wrong.size == 3 and as_namesake.points() == -5

  // Coming first counts for nothing unless there's a tie.
  expect score_with([6, 4, 5], [], []).identities["john"].person == 0
}

test "of two equal parts of one real person, only the one that was added first earns for links" {
  namesakes_family = Household { ..whole_family(), husband: "namesake" }
  for (john, namesake) in [(1, 4), (4, 1)] {
    first = score_with([john], [namesake], [whole_family()])
    expect not first.identities["john"].is_duplicate and first.identities["namesake"].is_duplicate
    expect first.points() == 8
    expect score_with([john], [namesake], [namesakes_family]).points() == 2
  }
}

test "editing a person doesn't lose them a tie, though deleting and adding them does" {
  (_, key) = sample()
  var tree = Tree()
  tree.put_person("z", [1])
  tree.put_person("a", [4])
  tree.put_person("z", [5])
  expect identify(tree, key.subjects)["a"].is_duplicate

  tree.remove_person("z")
  tree.put_person("z", [5])
  expect identify(tree, key.subjects)["z"].is_duplicate
}

test "a duplicate's false link still costs" {
  split = score_with([1], [4, 5], [Household { husband: "elder", children: ["john"] }])
  expect split.identities["john"].is_duplicate and split.wrong.size == 1 and split.points() == -1
}

test "a true couple with the husband and wife swapped neither earns nor costs" {
  swapped = score_with([1], [], [Household { husband: "mary", wife: "john" }])
  expect swapped.found.is_empty() and swapped.wrong.is_empty()
}

test "the real family gets full marks, and an empty tree gets none" {
  for seed in 0..10 {
    (shelves, key) = archive.generate(u64(seed))
    perfect = score(true_tree(key, shelves.records), shelves, key)
    expect perfect.points() == perfect.possible_points() and perfect.missed.is_empty()

    empty = score(Tree(), shelves, key)
    expect empty.points() == 0 and empty.possible_points() == perfect.possible_points()
  }
}

test "it doesn't pay to lump namesakes together, or to copy out records without sorting them" {
  (shelves, key) = archive.generate(1)
  var lumped = Tree(), copied = Tree()
  entries = shelves.records.flat_map(record => record.entries.map(entry => entry.id))
  for name in names.Forename.all {
    lumped.put_person(
      name.name,
      entries.filter(it => key.family.people[key.subjects[it]].forename == name),
    )
  }

  expect score(lumped, shelves, key).points() < 0

  for record in shelves.records {
    for entry in record.entries { copied.put_person(label_of(entry.id), [entry.id]) }
    if record.register is not :baptisms { continue }
    labels = record.entries.map(entry => label_of(entry.id))
    copied.put_household(labels[0], Household {
      husband: labels[1],
      wife: labels.get(2),
      children: [labels[0]],
    })
  }

  scored = score(copied, shelves, key)
  expect scored.points() < scored.possible_points() / 10
}

// README.md's table of points, worked out slowly. Keep it apart from the code that it checks.
fn plain_points(tree: Tree, stated: [Relationship], key: AnswerKey) -> Int {
  var points = 0, parts = List<(Label, PersonId, Int)>()
  for label in tree.people {
    about = tree.owners.keys().filter(it => tree.owners[it] == label).map(it => key.subjects[it])
    most = about.map(one => about.count(it => it == one)).max() else continue
    real = about.first_where(one => about.count(it => it == one) == most) else continue
    points += (most - 1) - (about.size - most)
    parts.push((label, real, most))
  }

  for (first, one, _) in parts {
    homes = tree.households.values().filter(it => it.husband == first or it.wife == first)
    for (second, other, _) in parts {
      real = key.family.people[other]
      for bond in Bond.all {
        (is_drawn, is_true) = match bond {
          :parent_of =>
            (homes.any(it => it.children.has(second)), real.father == one or real.mother == one)
          :husband_of =>
            (homes.any(it => it.husband == first and it.wife == second), real.spouses.has(one))
        }

        if not is_drawn { continue }
        principals =
          [one, other].map(who => parts.filter(it => it.1 == who).sorted_by(it => -it.2)[0].0)
        if not is_true {
          points -= 2
        } else if principals == [first, second]
            and stated.has(Relationship { first: one, bond, second: other }) {
          points += 2
        }
      }
    }
  }

  points
}

test "a muddled tree gets the points that a plain model gives it" (seed: u64) {
  var rng = random.new(seed)
  (shelves, key) = archive.generate(seed)
  tree = muddled_tree(edit rng, key, shelves.records)
  stated = attested(shelves.records, key.subjects).map(it => it.relationship)
  scored = score(tree, shelves, key)
  expect scored.points() == plain_points(tree, stated, key)
  expect scored.points() < scored.possible_points()
  expect not scored.wrong.is_empty() and scored.identities.any((_, it) => it.is_duplicate)
}
