// A player's tree: the people into whom they've grouped their entries.
import server/store
import ./records { EntryId }

const label_characters = ascii_set("abcdefghijklmnopqrstuvwxyz0123456789-")

// What the player calls a person, such as "john-the-smith".
pub type Label = Text
  where 1 <= it.size <= 40 and it.bytes.all(byte => label_characters.has(byte)),
    "must be 1 to 40 lower-case letters, digits and hyphens"

pub type Refusal = entry_taken(EntryId)

// Each entry has one owner, so there's no way to write down a tree in which it has two.
pub type Tree {
  pub readonly people: Set<Label> = Set(),
  pub readonly owners: Map<EntryId, Label> = Map(),
}
  claim every _, owner in @owners { @people.has(owner) }

pub Tree is store.Row
pub Tree is Equal

pub fn Tree.new() -> Tree { Tree {} }

// Adds a person with these entries, or replaces the entries of one who is there.
pub fn Tree.put_person(edit self, label: Label, entries: [EntryId]) {
  // An entry is never taken from someone else, and nothing else is refused.
  claim fails == entries.any(entry => (old @owners).get(entry) is some(owner) and owner != label)
  claim if fails { identical(self, old self) }
  claim if succeeds { @people.has(label) }
  claim if succeeds {
    every entry: EntryId { (@owners.get(entry) == label) == entries.has(entry) }
  }

  claim every entry, owner in old @owners { owner == label or @owners.get(entry) == owner }

  if entries.first_where(it => @owners.get(it) is some(owner) and owner != label) is some(taken) {
    fail Refusal.entry_taken(taken)
  }

  @people.add(label)
  @owners.retain((_, owner) => owner != label)
  for entry in entries { @owners[entry] = label }
}

// Their entries are free to be given to someone else.
pub fn Tree.remove_person(edit self, label: Label) {
  claim not @people.has(label)
  claim every entry, owner in old @owners { owner == label or @owners.get(entry) == owner }

  @owners.retain((_, owner) => owner != label)
  @people.retain(person => person != label)
}

// Each person's entries. Replies, warnings and scores all start from this.
pub fn Tree.grouping(self) -> Map<Label, List<EntryId>> {
  claim every label, entries in result {
    every entry in entries { @owners.get(entry) == label }
  }

  var grouping = Map<Label, List<EntryId>>()
  for label in @people { grouping[label] = [] }
  for entry, owner in @owners { grouping[owner].push(entry) }
  grouping
}

pub proof fn no_entry_has_two_people(tree: Tree, one: Label, other: Label, entry: EntryId) {
  claim if tree.grouping().get(one) is some(ones) and tree.grouping().get(other) is some(others) {
    if ones.has(entry) and others.has(entry) { one == other }
  }
}
