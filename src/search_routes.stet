// The routes for ordering searches, and for reading what they found.
import json { Json }
import server/http { Request, Response, SignedIn }
import server/verbs { Verbs }
import ./access
import ./notebook { day_of }
import ./records { Record, RecordId }
import ./search { Query }
import ./state { database }

pub fn add_routes(edit router: http.Router<Text>) {
  router.write("POST /studies/:id/searches", order)
  router.read("GET /studies/:id/searches", list_searches)
  router.read("GET /studies/:id/records", list_records)
}

data Delivery is Json { searches_left: Int, records: List<Record> }

fn order(caller: SignedIn<Text>, request: Request, id: Str, query: Query) -> Response {
  database.write(request, caller, (state, tx) => {
    archive = state.archive_of(id)
    access.edit_desk(edit state, tx, id, desk => {
      search = desk.order(archive, query, tx.now)
      http.json_of(200, Delivery {
        searches_left: desk.notebook.searches_left(day_of(tx.now)),
        records: search.found.map(found => archive.records[found]),
      })
    })
  })
}

data SearchView is Json { query: Query, found: List<RecordId> }
data SearchList is Json { searches_left: Int, searches: List<SearchView> }

fn list_searches(caller: SignedIn<Text>, request: Request, id: Str) -> SearchList {
  today = day_of(Clock.now())
  database.read(request, state => {
    desk = access.desk_of(state, access.viewer_for(caller), id)
    SearchList {
      searches_left: desk.notebook.searches_left(today),
      searches: desk.notebook.searches.map(it => SearchView { query: it.query, found: it.found }),
    }
  })
}

data RecordList is Json { records: List<Record> }

fn list_records(caller: SignedIn<Text>, request: Request, id: Str) -> RecordList {
  database.read(request, state => {
    desk = access.desk_of(state, access.viewer_for(caller), id)
    held = desk.notebook.held(state.archive_of(id).records)
    RecordList { records: held.sorted_by(record => record.year) }
  })
}
