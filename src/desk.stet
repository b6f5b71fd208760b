// One player's private work in one study.
import error
import ./archive { Archive }
import ./desk_rules { is_held }
import ./household { Household }
import ./label { Label }
import ./life
import ./notebook { Notebook, Search }
import ./records { EntryId }
import ./search { Query }
import ./tree { Refusal, Tree }
import ./warnings { Warning }

// These are far more than any family needs.
const most_people = 3_000
const most_households = 1_000

pub data Desk { notebook: Notebook, tree: Tree = Tree() }

// Repeating a search is free, and so is asking for one that has nothing to read.
pub fn Desk.order(edit self, archive: Archive, query: Query, now: Moment) -> Search {
  // Only a new search is refused, and only if its volumes are lost or the day's allowance is spent.
  claim succeeds
    == ((old @notebook).searches.any(it => it.query == query)
      or (not query.has_nothing_to_read(archive)
        and (old @notebook).searches.count(it => it.day == notebook.day_of(now))
          < @notebook.allowance))

  if @notebook.searches.first_where(it => it.query == query) is some(earlier) { return earlier }
  if query.has_nothing_to_read(archive) {
    fail error.conflict("No volume survives for that search.", code: "no_volume")
  }

  search = Search { query, day: notebook.day_of(now), found: query.find(archive) }
  if not @notebook.add(search) {
    spent =
      error.new(429, "You have no searches left until midnight UTC.", code: "no_searches_left")
    fail error.with_retry_after(spent, notebook.rest_of_day(now))
  }

  search
}

pub fn Desk.put_person(edit self, archive: Archive, label: Label, entries: [EntryId]) {
  // It takes any entries that are held and aren't someone else's, if the tree has room.
  claim succeeds
    == (entries.all(entry => is_held(entry, @notebook, archive))
      and not entries.any(entry => (old @tree).owners.get(entry) is some(owner) and owner != label)
      and ((old @tree).people.size < 3_000 or (old @tree).people.has(label)))
  claim every entry, _ in @tree.owners {
    (old @tree).owners.has(entry) or is_held(entry, @notebook, archive)
  }

  held = held_entries(@notebook, archive)

  // The answer is the same whether or not the archive has such an entry.
  if entries.first_where(entry => not held.has(entry)) is some(missing) {
    fail error.conflict("You don't hold entry {missing}.", code: "not_held")
  }

  if @tree.people.size >= most_people and not @tree.people.has(label) {
    fail error.conflict("A tree has at most {most_people} people.", code: "tree_full")
  }

  @tree.put_person(label, entries) catch refusal { fail explain(refusal) }
}

fn held_entries(notebook: Notebook, archive: Archive) -> Set<EntryId> {
  claim every entry: EntryId { result.has(entry) == is_held(entry, notebook, archive) }

  Set.of(notebook.held(archive.records).flat_map(record => record.entries.map(it => it.id)))
}

pub fn Desk.remove_person(edit self, label: Label) {
  if not @tree.people.has(label) { fail error.not_found() }
  @tree.remove_person(label)
}

pub fn Desk.merge(edit self, kept: Label, duplicate: Label) {
  claim if fails { identical(self, old self) }

  if not @tree.people.has(kept) or not @tree.people.has(duplicate) { fail error.not_found() }
  if kept == duplicate {
    fail error.bad_request("Nobody can be merged with themselves.")
  }

  @tree.merge(kept, duplicate) catch refusal { fail explain(refusal) }
}

pub fn Desk.put_household(edit self, label: Label, household: Household) {
  if @tree.households.size >= most_households and not @tree.households.has(label) {
    fail error.conflict("A tree has at most {most_households} households.", code: "tree_full")
  }

  @tree.put_household(label, household) catch refusal { fail explain(refusal) }
}

pub fn Desk.remove_household(edit self, label: Label) {
  if not @tree.households.has(label) { fail error.not_found() }
  @tree.remove_household(label)
}

pub fn Desk.warnings(self, archive: Archive) -> List<Warning> {
  warnings.find(@tree, @notebook.held(archive.records))
}

// Two archives may differ in any way but in the records that the player has found.
pub proof fn warnings_use_only_held_records(desk: Desk, one: Archive, other: Archive) {
  require one.records.filter(record => desk.notebook.has_found(record.id))
    == other.records.filter(record => desk.notebook.has_found(record.id))
  claim desk.warnings(one) == desk.warnings(other)
}

// `warnings.find` looks up each of a tree's entries like this, and would panic if one were missing.
pub proof fn warnings_can_look_up_any_held_entry(desk: Desk, archive: Archive, entry: EntryId) {
  require is_held(entry, desk.notebook, archive)
  claim life.mentions_in(desk.notebook.held(archive.records)).has(entry)
}

fn explain(refusal: Refusal) -> error.Error {
  match refusal {
    :entry_taken(entry) => error.conflict("Entry {entry} is someone else's.", code: "entry_taken")
    :unknown_person => error.conflict("Add each person to your tree first.", code: "unknown_person")
    :already_a_child =>
      error.conflict("Nobody can be listed as a child twice.", code: "already_a_child")
    :own_ancestor => error.conflict("Nobody can be their own ancestor.", code: "own_ancestor")
    :own_spouse => error.conflict("Nobody can be their own spouse.", code: "own_spouse")
  }
}
