// The routes for a player's debrief.
import server/http { Request, SignedIn }
import server/verbs { Verbs }
import ./access
import ./debrief { Debrief, debrief_of }
import ./state { database }

pub fn add_routes(edit router: http.Router<Text>) { router.read("GET /studies/:id/debrief", show) }

fn show(caller: SignedIn<Text>, request: Request, id: Str) -> Debrief {
  database.read(request, state => {
    desk = access.desk_of(state, access.viewer_for(caller), id)
    debrief_of(desk, access.whole_archive(state, id), access.answer_key(state, id))
  })
}
