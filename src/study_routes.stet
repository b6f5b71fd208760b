// The routes for opening, finding, joining and closing studies. Every member may see what they
// show.
import error
import json { Json }
import server/http { Created, Reply, Request, Response, SignedIn }
import server/jobs
import server/saved_state { Tx }
import server/verbs { Verbs }
import ./access
import ./archive
import ./reading_room { Catalog }
import ./state { State, database }
import ./study { Allowance, Study, Title, is_legible }

pub fn add_routes(edit router: http.Router<Text>) {
  router.read("GET /studies", list)
  router.write("POST /studies", open)
  router.read("GET /studies/:id", show)
  router.write("POST /studies/:id/players", join)
  router.read("GET /studies/:id/catalog", catalog)
  router.write("POST /studies/:id/close", close_early)
  router.write("DELETE /studies/:id/players/me", leave)
  router.background(
    () => jobs.when_due(database, it => it.studies.times(by => by.closes), close_on_time)
  )
}

data StudyView is Json {
  id: Text,
  title: Text,
  searches_per_day: Int,
  closes_at: Moment,
  is_closed: Bool,
  players: List<Text>,
}

fn view(id: Str, study: Study) -> StudyView {
  StudyView {
    id,
    title: study.title,
    searches_per_day: study.searches_per_day,
    closes_at: study.closes_at,
    is_closed: study.is_closed,
    players: study.players.values(),
  }
}

fn view_of(state: State, id: Str) -> StudyView { view(id, error.found(state.studies.get(id))) }

data Cursor is http.Query { from: Text = "" }
data StudyList { studies: List<StudyView>, next: Text? }
StudyList is Json { writes_null = true }

// The newest come first.
fn list(_: SignedIn<Text>, request: Request, cursor: Cursor) -> StudyList {
  database.read(request, state => {
    page = state.studies.all().reversed().page(cursor.from, 50, (id, study) => view(id, study))
    StudyList { studies: page.items, next: page.next }
  })
}

fn show(_: SignedIn<Text>, request: Request, id: Str) -> StudyView {
  database.read(request, state => view_of(state, id))
}

type Days = Int where 1 <= it <= 90
type NewTitle = Title where is_legible(it), "can't be only white space, or have a control character"
data NewStudy is Json { title: NewTitle, days: Days = 14, searches_per_day: Allowance = 5 }

fn open(caller: SignedIn<Text>, request: Request, new: NewStudy) -> Response {
  // The seed is never stored or sent, since it would give the answers away.
  seed = Random.bytes(8).load_le64(0)
  (invented, answer_key) = request.compute(() => {
    (shelves, answers) = archive.generate(seed)
    (Frozen.of(shelves), Frozen.of(answers))
  })

  database.write(request, caller, (state, tx) => {
    id = tx.new_id()
    study = Study {
      title: new.title,
      convener: tx.user_id,
      searches_per_day: new.searches_per_day,
      closes_at: tx.now + 24h * new.days,
    }

    state.add_study(id, study, invented, answer_key)
    state.enroll(tx, id)
    Created(view_of(state, id)).respond()
  })
}

// Joining again changes nothing.
fn join(caller: SignedIn<Text>, request: Request, id: Str) -> Response {
  database.write(request, caller, (state, tx) => {
    access.permit_play(state, tx, id)
    state.enroll(tx, id)
    http.json_of(200, view_of(state, id))
  })
}

fn close(edit state: State, edit tx: Tx, id: Str) {
  tx.allow_when_full()
  _ = state.studies.update(id, study => study.close(tx.now))
}

// The time is tested again here, in case the clock has been set back since the study fell due.
fn close_on_time(edit state: State, edit tx: Tx, id: Str) {
  if state.studies.get(id)?.is_open(tx.now) == false { close(edit state, edit tx, id) }
}

fn close_early(caller: SignedIn<Text>, request: Request, id: Str) -> Response {
  database.write(request, caller, (state, tx) => {
    access.permit_early_close(state, tx, id)
    close(edit state, edit tx, id)
    http.json_of(200, view_of(state, id))
  })
}

fn leave(caller: SignedIn<Text>, request: Request, id: Str) -> Response {
  database.write(request, caller, (state, tx) => {
    access.permit_leaving(state, tx, id)
    state.withdraw(id, tx.user_id)
    http.empty(204)
  })
}

fn catalog(_: SignedIn<Text>, request: Request, id: Str) -> Catalog {
  database.read(request, state => reading_room.catalog(state, id))
}
