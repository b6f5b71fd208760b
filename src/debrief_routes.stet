// The routes for a player's debrief, and for sharing it with the convener.
import json { Json }
import server/http { Request, Response, SignedIn }
import server/verbs { Verbs }
import ./access
import ./class { Class }
import ./debrief { Debrief, debrief_of }
import ./state { database }

pub fn add_routes(edit router: http.Router<Text>) {
  router.read("GET /studies/:id/debrief", show)
  router.read("GET /studies/:id/sharing", show_sharing)
  router.write("PUT /studies/:id/sharing", share)
  router.write("DELETE /studies/:id/sharing", take_back)
  router.read("GET /studies/:id/class", show_class)
}

// An empty name is nobody's, so that a convener isn't sent their own debrief in place of another.
data Whose { player: Text? }
Whose is http.Query { null_is_none = false }

fn show(caller: SignedIn<Text>, request: Request, id: Str, whose: Whose) -> Debrief {
  // Someone who names a player is sent what's shared with them under that name, in that study.
  claim if succeeds and whose.player is some(wanted) {
    any access.shared_debrief(_, viewer, study_id, name) returned told {
      viewer.id() == caller.id and study_id == id and name == wanted and identical(result, told)
    }
  }

  database.read(request, state => {
    viewer = access.viewer_for(caller)
    if whose.player is some(name) { return access.shared_debrief(state, viewer, id, name) }

    desk = access.desk_of(state, viewer, id)
    debrief_of(desk, access.whole_archive(state, id), access.answer_key(state, id))
  })
}

data Sharing is Json { shared: Bool }

fn show_sharing(caller: SignedIn<Text>, request: Request, id: Str) -> Sharing {
  database.read(request, state => {
    Sharing { shared: access.is_sharing(state, access.viewer_for(caller), id) }
  })
}

fn share(caller: SignedIn<Text>, request: Request, id: Str) -> Response {
  database.write(request, caller, (state, tx) => {
    access.set_sharing(edit state, tx, id, is_shared: true)
    http.empty(204)
  })
}

fn take_back(caller: SignedIn<Text>, request: Request, id: Str) -> Response {
  database.write(request, caller, (state, tx) => {
    tx.allow_when_full()
    access.set_sharing(edit state, tx, id, is_shared: false)
    http.empty(204)
  })
}

fn show_class(caller: SignedIn<Text>, request: Request, id: Str) -> Class {
  claim if succeeds {
    any access.shared_class(_, viewer, study_id) returned taught {
      viewer.id() == caller.id and study_id == id and identical(result, taught)
    }
  }

  database.read(request, state => access.shared_class(state, access.viewer_for(caller), id))
}
