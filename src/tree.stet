// A player's tree: the people and households into which they've grouped their entries.
import server/store
import ./household { Household, Ranks, is_merged }
import ./label { Label }
import ./records { EntryId }

pub type Refusal =
  | entry_taken(EntryId)
  | unknown_person
  | already_a_child
  | own_ancestor
  | own_spouse

// Each entry has one owner, so there's no way to write down a tree in which it has two.
pub type Tree {
  pub readonly people: Set<Label> = Set(),
  pub readonly owners: Map<EntryId, Label> = Map(),
  pub readonly households: Map<Label, Household> = Map(),
  ranks: Ranks = Map(),
}
  claim every _, household in @households { household.is_ranked_by(@ranks) }
  claim every _, owner in @owners { @people.has(owner) }

pub Tree is store.Row
pub Tree is Equal

pub fn Tree.new() -> Tree { Tree {} }

// Adds a person with these entries, or replaces the entries of one who is there.
pub fn Tree.put_person(edit self, label: Label, entries: [EntryId]) {
  // An entry is never taken from someone else, and nothing else is refused.
  claim fails == entries.any(entry => (old @owners).get(entry) is some(owner) and owner != label)
  claim if fails { identical(self, old self) }
  claim if succeeds { @people.has(label) }
  claim if succeeds {
    every entry: EntryId { (@owners.get(entry) == label) == entries.has(entry) }
  }

  claim every entry, owner in old @owners { owner == label or @owners.get(entry) == owner }

  if entries.first_where(it => @owners.get(it) is some(owner) and owner != label) is some(taken) {
    fail Refusal.entry_taken(taken)
  }

  @people.add(label)
  @owners.retain((_, owner) => owner != label)
  for entry in entries { @owners[entry] = label }
}

// They leave their households, and their entries are free to be given to someone else.
pub fn Tree.remove_person(edit self, label: Label) {
  claim not @people.has(label)
  claim every entry, owner in @owners { (old @owners).get(entry) == owner }
  claim every entry, owner in old @owners { owner == label or @owners.get(entry) == owner }

  @owners.retain((_, owner) => owner != label)
  @people.retain(person => person != label)
  for _, edit household in @households { household = household.without(label) }
}

// Gives the kept person the duplicate's entries and places, and removes the duplicate.
pub fn Tree.merge(edit self, kept: Label, duplicate: Label) {
  require kept != duplicate, @people.has(kept), @people.has(duplicate)
  claim if fails { identical(self, old self) }
  claim if succeeds {
    @people.keys() == (old @people).keys().filter(it => it != duplicate)
  }

  // No entry or link is lost, and what was the duplicate's is the kept person's.
  claim if succeeds {
    every entry, owner in old @owners { @owners.get(entry) == heir(owner, kept, duplicate) }
  }

  claim if succeeds {
    every parent: Label, child: Label {
      if (old self).is_parent(parent, child) {
        @is_parent(heir(parent, kept, duplicate), heir(child, kept, duplicate))
      }
    }
  }

  claim if succeeds {
    every husband: Label, wife: Label {
      if (old self).is_husband(husband, wife) {
        @is_husband(heir(husband, kept, duplicate), heir(wife, kept, duplicate))
      }
    }
  }

  // Nothing is added, and no household goes or keeps the duplicate.
  claim every entry, _ in @owners { (old @owners).has(entry) }
  claim every label: Label { @households.has(label) == (old @households).has(label) }
  claim if succeeds {
    every label, was in old @households {
      @households.get(label) is some(now)
        and is_merged(was, now, kept, duplicate, (old self).is_child(kept))
    }
  }

  // That `own_ancestor` is given only for a real loop is left to the tests.
  claim if (old self).is_husband(kept, duplicate) or (old self).is_husband(duplicate, kept) {
    fails :own_spouse
  } else if (old self).are_children_of_different_couples(kept, duplicate) {
    fails :already_a_child
  } else {
    succeeds or fails :own_ancestor
  }

  if @households.any((_, it) => it.has_couple(kept, duplicate)) { fail Refusal.own_spouse }
  if @have_different_parents(kept, duplicate) { fail Refusal.already_a_child }

  households = @merged_households(kept, duplicate)
  @ranks = household.rank(households) else fail Refusal.own_ancestor
  @households = households
  hand_over(edit @owners, kept, duplicate)
  @people.retain(person => person != duplicate)
}

// Who a person is after a merge.
spec fn heir(person: Label, kept: Label, duplicate: Label) -> Label {
  if person == duplicate { kept } else { person }
}

fn Tree.merged_households(self, kept: Label, duplicate: Label) -> Map<Label, Household> {
  claim every label: Label { result.has(label) == @households.has(label) }
  claim every label, was in @households {
    result.get(label) is some(now) and is_merged(was, now, kept, duplicate, @is_child(kept))
  }

  kept_is_child = @households.any((_, it) => it.children.has(kept))
  var households = copy @households
  for _, edit home in households { home = home.merged(kept, duplicate, kept_is_child) }
  households
}

// The entries are taken out and put back, so that they come after the kept person's own.
fn hand_over(edit owners: Map<EntryId, Label>, kept: Label, duplicate: Label) {
  claim every entry: EntryId { owners.has(entry) == (old owners).has(entry) }
  claim every entry, owner in old owners { owners.get(entry) == heir(owner, kept, duplicate) }

  moved = owners.filter((_, owner) => owner == duplicate)
  owners.retain((_, owner) => owner != duplicate)
  spec others = owners
  for entry, _ in moved {
    invariant every id: EntryId {
      if moved.has(id) and not _rest.has(id) {
        owners.get(id) == kept
      } else {
        owners.get(id) == others.get(id)
      }
    }

    owners[entry] = kept
  }
}

fn Tree.have_different_parents(self, one: Label, other: Label) -> Bool {
  @households.any((_, ones) => {
    ones.children.has(one)
      and @households.any((_, it) => it.children.has(other) and not it.has_same_parents(ones))
  })
}

// Adds a household, or replaces one that's there.
pub fn Tree.put_household(edit self, label: Label, wanted: Household) {
  claim if fails { identical(self, old self) }
  claim if succeeds { @households.get(label) == wanted }
  claim every other: Label {
    other == label or @households.get(other) == (old @households).get(other)
  }

  if not wanted.members().all(member => @people.has(member)) { fail Refusal.unknown_person }

  var households = copy @households
  households[label] = wanted
  children = households.values().flat_map(it => it.children)
  if Set.of(children).size != children.size { fail Refusal.already_a_child }

  @ranks = household.rank(households) else fail Refusal.own_ancestor
  @households = households
}

pub fn Tree.remove_household(edit self, label: Label) {
  claim not @households.has(label)

  @households.retain((other, _) => other != label)
}

pub spec fn Tree.entries_of(self, label: Label) -> [EntryId] {
  @owners.entry_list().filter(it => it.value == label).map(it => it.key)
}

// Each person's entries. Replies, warnings and scores all start from this.
pub fn Tree.grouping(self) -> Map<Label, List<EntryId>> {
  claim every label: Label { result.has(label) == @people.has(label) }
  claim every label, entries in result { entries == @entries_of(label) }

  var grouping = Map<Label, List<EntryId>>()
  for label in @people { grouping[label] = [] }
  spec var done = 0
  for entry, owner in @owners {
    invariant 0 <= done <= @owners.size and _rest.entry_list() == @owners.entry_list()[done..]
    invariant every label, entries in grouping {
      entries == @owners.entry_list()[..done].filter(it => it.value == label).map(it => it.key)
    }

    grouping[owner].push(entry)
    spec done += 1
  }

  grouping
}

pub proof fn no_entry_has_two_people(tree: Tree, one: Label, other: Label, entry: EntryId) {
  claim if tree.grouping().get(one) is some(ones) and tree.grouping().get(other) is some(others) {
    if ones.has(entry) and others.has(entry) { one == other }
  }
}

pub spec fn Tree.is_parent(self, parent: Label, child: Label) -> Bool {
  any _, household in @households {
    (household.husband == parent or household.wife == parent) and household.children.has(child)
  }
}

spec fn Tree.is_child(self, person: Label) -> Bool {
  any _, household in @households { household.children.has(person) }
}

spec fn Tree.is_husband(self, husband: Label, wife: Label) -> Bool {
  any _, household in @households { household.husband == husband and household.wife == wife }
}

spec fn Tree.are_children_of_different_couples(self, one: Label, other: Label) -> Bool {
  any _, ones in @households {
    any _, others in @households {
      ones.children.has(one)
        and others.children.has(other)
        and (ones.husband != others.husband or ones.wife != others.wife)
    }
  }
}

// A line that runs from parent to child, however long, never comes back to where it began.
pub proof fn nobody_is_their_own_ancestor(tree: Tree, line: [Label]) {
  require line.size >= 2, every i in 1..line.size { tree.is_parent(line[i - 1], line[i]) }
  claim line[0] != line[line.size - 1]

  ranks_rise(tree, line, line.size - 1)
}

proof fn ranks_rise(tree: Tree, line: [Label], end: Int) {
  require 1 <= end < line.size, every i in 1..line.size { tree.is_parent(line[i - 1], line[i]) }
  claim tree.ranks.get(line[0]) is some(first)
    and tree.ranks.get(line[end]) is some(last)
    and first < last

  prove tree.is_parent(line[end - 1], line[end])

  if end > 1 { ranks_rise(tree, line, end - 1) }
}
