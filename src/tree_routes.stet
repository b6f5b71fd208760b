// The routes for a player's own tree.
import json { Json }
import server/http { Request, Response, SignedIn }
import server/verbs { Verbs }
import ./access
import ./household { Household }
import ./label { Label }
import ./reading_room
import ./records { EntryId }
import ./state { database }
import ./warnings { Warning }

pub fn add_routes(edit router: http.Router<Text>) {
  router.read("GET /studies/:id/tree", show)
  router.read("GET /studies/:id/warnings", list_warnings)
  router.write("PUT /studies/:id/people/:label", put_person)
  router.write("DELETE /studies/:id/people/:label", remove_person)
  router.write("POST /studies/:id/people/:label/merge", merge_people)
  router.write("PUT /studies/:id/households/:label", put_household)
  router.write("DELETE /studies/:id/households/:label", remove_household)
}

data TreeView is Json { people: Map<Label, List<EntryId>>, households: Map<Label, Household> }

fn show(caller: SignedIn<Text>, request: Request, id: Str) -> TreeView {
  database.read(request, state => {
    desk = access.desk_of(state, access.viewer_for(caller), id)
    TreeView { people: desk.tree.grouping(), households: desk.tree.households }
  })
}

data WarningList is Json { warnings: List<Warning> }

fn list_warnings(caller: SignedIn<Text>, request: Request, id: Str) -> WarningList {
  database.read(request, state => {
    WarningList { warnings: reading_room.warnings_for(state, access.viewer_for(caller), id) }
  })
}

data PersonBody is Json { entries: List<EntryId> }

fn put_person(
  caller: SignedIn<Text>,
  request: Request,
  id: Str,
  label: Label,
  person: PersonBody,
) -> Response {
  database.write(request, caller, (state, tx) => {
    reading_room.put_person(edit state, tx, id, label, person.entries)
    http.empty(204)
  })
}

fn remove_person(caller: SignedIn<Text>, request: Request, id: Str, label: Label) -> Response {
  database.write(request, caller, (state, tx) => {
    access.edit_desk(edit state, tx, id, desk => desk.remove_person(label))
    http.empty(204)
  })
}

data MergeBody is Json { duplicate: Label }

fn merge_people(
  caller: SignedIn<Text>,
  request: Request,
  id: Str,
  label: Label,
  body: MergeBody,
) -> Response {
  database.write(request, caller, (state, tx) => {
    access.edit_desk(edit state, tx, id, desk => desk.merge(label, body.duplicate))
    http.empty(204)
  })
}

fn put_household(
  caller: SignedIn<Text>,
  request: Request,
  id: Str,
  label: Label,
  household: Household,
) -> Response {
  database.write(request, caller, (state, tx) => {
    access.edit_desk(edit state, tx, id, desk => desk.put_household(label, household))
    http.empty(204)
  })
}

fn remove_household(caller: SignedIn<Text>, request: Request, id: Str, label: Label) -> Response {
  database.write(request, caller, (state, tx) => {
    access.edit_desk(edit state, tx, id, desk => desk.remove_household(label))
    http.empty(204)
  })
}
