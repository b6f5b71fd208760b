// The routes for ordering searches, and for reading what they found.
import json { Json }
import server/http { Request, Response, SignedIn }
import server/verbs { Verbs }
import ./access
import ./notebook { day_of }
import ./reading_room
import ./records { Record, RecordId }
import ./search { Query }
import ./state { database }

pub fn add_routes(edit router: http.Router<Text>) {
  router.write("POST /studies/:id/searches", order)
  router.read("GET /studies/:id/searches", list_searches)
  router.read("GET /studies/:id/records", list_records)
}

data Delivery is Json { searches_left: Int, records: List<Record> }

fn order(caller: SignedIn<Text>, request: Request, id: Str, query: Query) -> Response {
  database.write(request, caller, (state, tx) => {
    receipt = reading_room.order(edit state, tx, id, query)
    held = reading_room.held_records(state, access.writer_for(tx), id)
    delivered = receipt.found.map(found => {
      held.first_where(it => it.id == found) else panic("what a search found is held")
    })

    http.json_of(200, Delivery { searches_left: receipt.searches_left, records: delivered })
  })
}

data SearchView is Json { query: Query, found: List<RecordId> }
data SearchList is Json { searches_left: Int, searches: List<SearchView> }

fn list_searches(caller: SignedIn<Text>, request: Request, id: Str) -> SearchList {
  today = day_of(Clock.now())
  database.read(request, state => {
    desk = access.desk_of(state, access.viewer_for(caller), id)
    SearchList {
      searches_left: desk.notebook.searches_left(today),
      searches: desk.notebook.searches.map(it => SearchView { query: it.query, found: it.found }),
    }
  })
}

data RecordList is Json { records: List<Record> }

fn list_records(caller: SignedIn<Text>, request: Request, id: Str) -> RecordList {
  database.read(request, state => {
    held = reading_room.held_records(state, access.viewer_for(caller), id)
    RecordList { records: held.sorted_by(record => record.year) }
  })
}
