// A player's searches, and so the records that they hold.
import server/store
import ./records { Record, RecordId }
import ./search { Query }
import ./study { Allowance }

pub data Search { query: Query, day: Int, found: List<RecordId> }

// Days begin at midnight UTC.
pub fn day_of(now: Moment) -> Int {
  claim 0 <= now.ms() - result * 24 * 60 * 60 * 1000 < 24 * 60 * 60 * 1000

  now.ms().floor_div(86_400_000)
}

pub fn rest_of_day(now: Moment) -> Duration { now.round_down(24h) + 24h - now }

pub type Notebook { pub readonly allowance: Allowance, pub readonly searches: List<Search> = [] }
  // No day has more searches than the allowance.
  // allow(slow-guard): a study has at most 91 days of 20 searches, and only the store reads one.
  claim every search in @searches { @searches.count(it => it.day == search.day) <= @allowance }

pub Notebook is store.Row

pub fn Notebook.new(allowance: Allowance) -> Notebook { Notebook { allowance } }

pub fn Notebook.searches_left(self, day: Int) -> Int {
  @allowance - @searches.count(it => it.day == day)
}

// Returns false if the day's allowance is spent.
pub fn Notebook.add(edit self, search: Search) -> Bool {
  claim result == ((old @searches).count(it => it.day == search.day) < @allowance)
  claim @searches == if result { old @searches + [search] } else { old @searches }
  claim @allowance == old @allowance

  if @searches_left(search.day) <= 0 { return false }
  @searches.push(search)
  true
}

pub spec fn Notebook.has_found(self, record: RecordId) -> Bool {
  any search in @searches { search.found.has(record) }
}

// Picks out the records that some search has found, from all of those in the archive.
pub fn Notebook.held(self, records: [Record]) -> List<Record> {
  claim result == records.filter(record => @has_found(record.id))

  found = Set.of(@searches.flat_map(search => search.found))
  records.filter(record => found.has(record.id))
}
