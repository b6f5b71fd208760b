// The routes for studies.
import error
import json { Json }
import server/http { Created, Reply, Request, Response, SignedIn }
import server/private_rows { Private }
import server/verbs { Verbs }
import ./archive { Volume }
import ./state { database }
import ./study { Allowance, Study, Title }

pub fn add_routes(edit router: http.Router<Text>) {
  router.write("POST /studies", open)
  router.read("GET /studies/:id/catalog", catalog)
}

data StudyView is Json { id: Text, title: Text, searches_per_day: Int, closes_at: Moment }

fn view(id: Str, study: Study) -> StudyView {
  StudyView {
    id,
    title: study.title,
    searches_per_day: study.searches_per_day,
    closes_at: study.closes_at,
  }
}

type Days = Int where 1 <= it <= 90
data NewStudy is Json { title: Title, days: Days = 14, searches_per_day: Allowance = 5 }

fn open(caller: SignedIn<Text>, request: Request, new: NewStudy) -> Response {
  // The seed is never stored or sent, since it would give the answers away.
  seed = Random.bytes(8).load_le64(0)
  (invented, answer_key) = request.compute(() => archive.generate(seed))

  database.write(request, caller, (state, tx) => {
    id = tx.new_id()
    study = Study {
      title: new.title,
      convener: tx.user_id,
      searches_per_day: new.searches_per_day,
      closes_at: tx.now + 24h * new.days,
    }

    state.studies.insert(id, study)
    state.archives.insert(id, invented)
    state.answer_keys.insert(id, Private(id, answer_key))
    Created(view(id, study)).respond()
  })
}

data Catalog is Json { surname: Text, volumes: List<Volume> }

fn catalog(_: SignedIn<Text>, request: Request, id: Str) -> Catalog {
  database.read(request, state => {
    if not state.studies.has(id) { fail error.not_found() }
    shelves = state.archive_of(id)
    Catalog { surname: shelves.surname, volumes: shelves.volumes }
  })
}
