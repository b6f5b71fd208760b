import json
import random

test "an entry has to be freed before someone else can have it" {
  var tree = Tree()
  tree.put_person("john", [1, 2])
  expect tree.put_person("jack", [3, 2]) fails :entry_taken(2)
  expect tree.grouping().keys() == ["john"]

  tree.put_person("john", [1])
  tree.put_person("jack", [3, 2, 3])
  expect tree.grouping()["john"] == [1] and tree.grouping()["jack"] == [3, 2]

  tree.remove_person("jack")
  tree.put_person("john", [1, 2, 3])
  expect tree.grouping().entry_list().map(it => it.value) == [[1, 2, 3]]
}

test "a person may have no entries yet" {
  var tree = Tree()
  tree.put_person("unknown-mother", [])
  expect tree.grouping()["unknown-mother"].is_empty()
}

fn tree_of(people: [Label]) -> Tree {
  var tree = Tree()
  for person in people { tree.put_person(person, []) }
  tree
}

test "nobody can be their own parent, or their own ancestor through either side" {
  var tree = tree_of(["a", "b", "c"])
  expect tree.put_household("x", Household { wife: "a", children: ["a"] }) fails :own_ancestor
  tree.put_household("x", Household { husband: "a", children: ["b"] })
  tree.put_household("y", Household { wife: "b", children: ["c"] })
  expect tree.put_household("z", Household { husband: "c", children: ["a"] }) fails :own_ancestor

  // A household that's being replaced doesn't count against its replacement.
  tree.put_household("x", Household { husband: "c", children: ["a"] })
}

test "a person who is removed leaves their households" {
  var tree = tree_of(["a", "b", "c"])
  tree.put_household("x", Household { husband: "a", wife: "b", children: ["c"] })
  for person in ["a", "c"] { tree.remove_person(person) }
  expect tree.households["x"] == Household { wife: "b" }
  expect tree.put_household("y", Household { husband: "a" }) fails :unknown_person
}

// A plain model, which finds ancestors by walking up from each child.
fn descends_from(households: [Household], person: Label, ancestor: Label, steps: Int) -> Bool {
  steps > 0 and households.any(home => {
    home.children.has(person) and [home.husband, home.wife].any(parent => {
      parent is some(elder)
        and (elder == ancestor or descends_from(households, elder, ancestor, steps - 1))
    })
  })
}

test "a household is refused only if it makes a loop or lists a child twice" {
  people: List<Label> = ["a", "b", "c", "d", "e", "f"]
  var rng = random.new(1), loops = 0
  for _ in 0..300 {
    var tree = tree_of(people), model = Map<Label, Household>()
    for _ in 0..12 {
      label = people[rng.below(5)]
      couple = rng.sample(people, 2)
      wanted = Household {
        husband: if rng.chance(0.7) { couple[0] } else { none },
        wife: if rng.chance(0.7) { couple[1] } else { none },
        children: List.filled_by(rng.below(3), _ => people[rng.below(6)]),
      }

      homes =
        model.filter_map((key, home) => if key == label { none } else { some(home) }) + [wanted]
      if people.any(person => homes.sum(home => home.children.count(it => it == person)) > 1) {
        expect tree.put_household(label, wanted) fails :already_a_child
      } else if people.any(person => descends_from(homes, person, person, 6)) {
        expect tree.put_household(label, wanted) fails :own_ancestor
        loops += 1
      } else {
        tree.put_household(label, wanted)
        model[label] = wanted
      }

      expect tree.households == model
    }
  }

  expect loops > 300
}

test "the kept person has their own entries and then the duplicate's, and stays in their place" {
  var tree = Tree()
  tree.put_person("a", [4, 1])
  tree.put_person("b", [5])
  tree.put_person("c", [3, 2])
  tree.merge("c", "a")
  expect tree.grouping().keys() == ["b", "c"] and tree.grouping().values() == [[5], [3, 2, 4, 1]]
}

fn children_after_merge(kept: Label, duplicate: Label) -> List<Label> {
  var tree = tree_of(["a", "b", "c", "d"])
  tree.put_household("x", Household { children: ["a", "b", "c"] })
  tree.merge(kept, duplicate)
  tree.households["x"].children
}

test "the kept person takes the duplicate's place as a child, unless they have one already" {
  expect children_after_merge("c", "a") == ["b", "c"]
  expect children_after_merge("d", "a") == ["d", "b", "c"]
}

// Mary is the child of John and Sarah, and Polly of John and this wife.
fn mary_and_polly(wife: Label?) -> Tree {
  var tree = tree_of(["john", "sarah", "betty", "mary", "polly"])
  tree.put_household("first", Household { husband: "john", wife: "sarah", children: ["mary"] })
  tree.put_household("second", Household { husband: "john", wife, children: ["polly"] })
  tree
}

test "children of the same parents are merged, and their two households stay apart" {
  var tree = mary_and_polly("sarah")
  tree.merge("mary", "polly")
  couple = Household { husband: "john", wife: "sarah" }
  expect tree.households.values() == [Household { ..couple, children: ["mary"] }, couple]
}

test "children of different parents aren't merged, even if a parent is only left out" {
  wives: List<Label?> = ["betty", none]
  for wife in wives {
    var tree = mary_and_polly(wife)
    expect tree.merge("mary", "polly") fails :already_a_child
    expect tree == mary_and_polly(wife)
  }
}

test "nobody is merged with their own spouse, ancestor or descendant" {
  var tree = tree_of(["john", "sarah", "ann", "tom"])
  tree.put_household("x", Household { husband: "john", wife: "sarah", children: ["ann"] })
  tree.put_household("y", Household { wife: "ann", children: ["tom"] })
  before = copy tree
  expect tree.merge("john", "sarah") fails :own_spouse
  expect tree.merge("sarah", "john") fails :own_spouse
  for descendant in ["ann", "tom"] {
    expect tree.merge("john", descendant) fails :own_ancestor
    expect tree.merge(descendant, "sarah") fails :own_ancestor
  }

  // This would make a loop too, but they both have parents.
  expect tree.merge("ann", "tom") fails :already_a_child
  expect tree == before
}

// Six people who share ten entries, in whichever of five random households can be drawn.
fn random_tree(edit rng: random.Rng, people: [Label]) -> Tree {
  var tree = tree_of(people)
  for entry in rng.sample(List.filled_by(10, at => at), 10) {
    owner = people[rng.below(people.size)]
    tree.put_person(owner, tree.grouping()[owner] + [entry])
  }

  for at in 0..5 {
    couple = rng.sample(people[..4], 2)
    wanted = Household {
      husband: if rng.chance(0.6) { couple[0] } else { none },
      wife: if rng.chance(0.6) { couple[1] } else { none },
      children: rng.sample(people, rng.below(3)),
    }

    tree.put_household("h{at}", wanted) catch :already_a_child | :own_ancestor {}
  }

  tree
}

// A plain model, which drops the duplicate if they're both children, and then renames them.
fn plain_merge(homes: [Household], kept: Label, duplicate: Label) -> List<Household> {
  if homes.any(home => [home.husband, home.wife].all(it => it == kept or it == duplicate)) {
    fail Refusal.own_spouse
  }

  var left = copy homes
  if homes.find_where(it => it.children.has(kept)) is some(ours)
      and homes.find_where(it => it.children.has(duplicate)) is some(theirs) {
    if (homes[ours].husband, homes[ours].wife) != (homes[theirs].husband, homes[theirs].wife) {
      fail Refusal.already_a_child
    }

    left[theirs].children.retain(child => child != duplicate)
  }

  text = json.encode(left).replace(json.quote(duplicate), json.quote(kept))
  renamed = json.try_decode<List<Household>>(text) else panic("they aren't each other's spouse")
  if descends_from(renamed, kept, kept, homes.size) { fail Refusal.own_ancestor }
  renamed
}

test "every merge in a small tree agrees with a plain model" {
  people: List<Label> = ["a", "b", "c", "d", "e", "f"]
  var rng = random.new(1), outcomes = Map<Refusal?, Int>()
  for _ in 0..200 {
    tree = random_tree(edit rng, people)
    for kept in people {
      for duplicate in people {
        if kept != duplicate {
          outcomes.increment(expect_plain_merge(tree, kept, duplicate))
        }
      }
    }
  }

  expect outcomes.size == 4 and outcomes.all((_, times) => times > 300)
}

// Returns the refusal, if there is one.
fn expect_plain_merge(before: Tree, kept: Label, duplicate: Label) -> Refusal? {
  var tree = copy before, grouping = before.grouping()
  homes = plain_merge(before.households.values(), kept, duplicate) catch refusal {
    tree.merge(kept, duplicate) catch given {
      expect given == refusal and tree == before
      return refusal
    }

    panic("the model refuses this merge")
  }

  grouping[kept] += before.grouping()[duplicate]
  grouping.retain((label, _) => label != duplicate)
  tree.merge(kept, duplicate)
  expect tree.grouping().entry_list() == grouping.entry_list()
  expect tree.households.keys() == before.households.keys() and tree.households.values() == homes
  none
}
