// How a desk may change, for `State.rules`. In each of these, `was` is none for a new desk. They
// don't call the desk's own methods, so that a slip in one of those isn't in its rule too.
import ./archive { Archive }
import ./desk { Desk }
import ./notebook { Notebook, Search }
import ./records { EntryId }
import ./study { Study }

fn searches_on(desk: read Desk?) -> [Search] {
  if desk is some(known) { known.notebook.searches } else { [] }
}

// A notebook keeps each day within its own allowance. This adds that it has the study's allowance,
// never loses or alters a search, and dates each new one by the day on which it's saved.
pub fn counts_every_search(was: read Desk?, now: Desk, study: Study, time: Moment) -> Bool {
  (earlier, later) = (searches_on(was), now.notebook.searches)
  now.notebook.allowance == (was?.notebook.allowance else study.searches_per_day)
    and earlier.size <= later.size
    and later[..earlier.size] == earlier
    and later[earlier.size..].all(search => search.day == notebook.day_of(time))
}

pub fn finds_what_was_ordered(was: read Desk?, now: Desk, archive: Frozen<Archive>?) -> Bool {
  every at, search in now.notebook.searches {
    at < searches_on(was).size
      or (archive is some(shelves) and search.found == search.query.find(shelves))
  }
}

// Entries that were there before are still held, since searches stay and archives don't change.
pub fn takes_only_held_entries(was: read Desk?, now: Desk, archive: Frozen<Archive>?) -> Bool {
  every entry, _ in now.tree.owners {
    was?.tree.owners.has(entry) == true
      or (archive is some(shelves) and is_held(entry, now.notebook, shelves))
  }
}

pub fn is_held(entry: EntryId, notebook: Notebook, archive: Archive) -> Bool {
  archive.records.any(record => {
    record.entries.any(it => it.id == entry)
      and notebook.searches.any(it => it.found.has(record.id))
  })
}
