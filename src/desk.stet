// One player's private work in one study.
import error
import ./archive { Archive }
import ./notebook { Notebook, Search }
import ./search { Query }

pub data Desk { notebook: Notebook }

// Repeating a search is free, and so is asking for one that has nothing to read.
pub fn Desk.order(edit self, archive: Archive, query: Query, now: Moment) -> Search {
  if @notebook.searches.first_where(it => it.query == query) is some(earlier) { return earlier }
  if query.has_nothing_to_read(archive) {
    fail error.conflict("No volume survives for that search.", code: "no_volume")
  }

  search = Search { query, day: notebook.day_of(now), found: query.find(archive) }
  if not @notebook.add(search) {
    fail error.new(429, "You have no searches left until midnight UTC.", code: "no_searches_left")
  }

  search
}
